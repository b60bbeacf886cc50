// The frame that every screen is drawn in.
import calls { CallError }
import icons { Icon }
import router
import widgets/dialog
import ./store
import ./views/parts_screen
import ./views/plan_screen
import ./views/receive
import ./views/register
import ./views/sheet_screen

claim before store.delete_sheet(_) { dialog.confirm returned true }
claim before store.remove_band(_) { dialog.confirm returned true }
claim before store.remove_part(_) { dialog.confirm returned true }

pub view Layout(children: view()) {
  live section = router.segments().first() else ""

  <div class="shell">
    <header>
      <a class="brand" href="/"><Icon name={icons.package_search}/>"Incoming Goods"</a>
      <nav>
        <a href="/" aria-current={if @section == "" { "page" }}>
          <Icon name={icons.truck}/>"Receive"
        </a>
        <a href="/sheets" aria-current={if @section == "sheets" { "page" }}>
          <Icon name={icons.clipboard_list}/>"Register"
        </a>
        <a href="/parts" aria-current={if @section == "parts" { "page" }}>
          <Icon name={icons.ruler}/>"Parts"
        </a>
        <a href="/plan" aria-current={if @section == "plan" { "page" }}>
          <Icon name={icons.sliders_horizontal}/>"Plan"
        </a>
      </nav>
    </header>
    if store.has_unreadable {
      <p class="alert warning" role="alert">
        "Some saved data couldn't be read, so check the plan and the supplier's results."
      </p>
    }
    for name in store.unreadable_parts {
      <p class="alert warning" role="alert">
        "The saved part “{name}” couldn't be read, so it counts as unlisted until it's added again."
      </p>
    }
    children()
  </div>
  <dialog.ConfirmDialog/>
}

view NotFound(error: CallError) at else in Layout {
  <title>"Not found"</title>
  <main class="flow"><h1>{error.message}</h1></main>
}
