// The sample plan, one level at a time.
import fields
import icons { Icon }
import extra/data_table { column }
import widgets/dialog
import widgets/tabs
import ../app { Layout }
import ../rules/level_order
import ../rules/plan { Band, Bands, LotSize }
import ../rules/scheme { Limits }
import ../rules/switching { Level }
import ../store
import ../wording
import ./band_dialog { BandDialog }
import ./odds_chart { OddsCard }
import ./plan_settings { ChecklistCard, SwitchingCard }

action ask_to_restore() {
  skip if running

  is_sure = await dialog.confirm(
    "Restore the starting plan?",
    detail: "All your edits to the plan will be lost.",
    accept: "Restore",
    is_destructive: true,
  )
  if is_sure { store.restore_plan() }
}

view PlanScreen() at "/plan" in Layout {
  <title>"Sample plan"</title>
  <main class="flow">
    <header>
      <hgroup>
        <h1>"Sample plan"</h1>
        <p>
          "Edit this to match what you've agreed with your suppliers. A sheet that's already drawn keeps its samples and limits."
        </p>
      </hgroup>
      <button class="ghost" on.click={ask_to_restore()}>"Restore the starting plan"</button>
    </header>
    for band in store.plan.bands.all key band.from { <OrderWarning band={band}/> }
    <BandsCard/>
    <OddsCard/>
    <div class="workbench"><ChecklistCard/><SwitchingCard/></div>
  </main>
}

view OrderWarning(band: Band) {
  broken = level_order.broken_by(band)

  if not broken.is_empty() {
    <p class="alert warning out-of-order" role="status">
      "The levels of {wording.band_name(store.plan.bands, band.from)} are out of order."
      for at, rule in broken key at {
        (low, high) =
          (rule.figure.of(band.scheme(rule.low)), rule.figure.of(band.scheme(rule.high)))
        " {wording.figure_name(rule.figure)}: {rule.low.label}'s {low} is more than {rule.high.label}'s {high}."
      }
      " You can put it right one level at a time."
    </p>
  }
}

view BandsCard() {
  var level = Level.normal
  var editing: Band? = none
  var is_adding = false

  <div class="card stack">
    <div class="row">
      <tabs.Tabs
        id="levels"
        aria-label="Level of inspection"
        items={Level.all}
        selected={@level}
        on.select={@level = value}
      >
        view label(item) { {item.label} }
      </tabs.Tabs>
      <button class="end" on.click={@is_adding = true}>
        <Icon name={icons.plus}/>"Add a band"
      </button>
    </div>
    <tabs.Panel id="levels">
      <BandsTable level={@level} on.edit={@editing = store.plan.bands.covering(value)}/>
    </tabs.Panel>
    <small class="muted">
      "A count between pass and reject opens the second sample, and then both are counted together. One critical fault always rejects the lot."
    </small>
  </div>
  if @is_adding or @editing is not none {
    <BandDialog band={@editing} level={@level} on.close={(@editing, @is_adding) = (none, false)}/>
  }
}

pub data BandLine {
  from: LotSize,
  sizes: Text,
  cartons: Int,
  first: Int,
  second: Int,
  minor: Text,
  major: Text,
}

pub BandLine is fields.Fields

fn lines_of(bands: Bands, level: Level) -> List<BandLine> {
  var lines = List<BandLine>()
  for band in bands.all {
    scheme = band.scheme(level)
    lines.push(BandLine {
      from: band.from,
      sizes: wording.band_name(bands, band.from),
      cartons: band.cartons,
      first: scheme.first,
      second: scheme.second,
      minor: describe(scheme.minor, scheme.second),
      major: describe(scheme.major, scheme.second),
    })
  }

  lines
}

fn describe(limits: Limits, second: Int) -> Text {
  first = "pass {limits.accept} · reject {limits.reject}"
  if second == 0 { first } else { "{first} · both pass {limits.accept_both}" }
}

view BandsTable(level: Level, on.edit: LotSize) {
  live lines = lines_of(store.plan.bands, level)
  live columns = [
    column("sizes", "Lot size", sortable: false),
    column("cartons", "Cartons", sortable: false),
    column("first", "First sample", sortable: false),
    column("second", "Second sample", sortable: false),
    column("minor", "Minor", sortable: false),
    column("major", "Major", sortable: false),
    data_table.actions_column("Edit"),
  ]
  live query = data_table.Query { page_size: @lines.size }
  live table = data_table.table(@lines, line => "{line.from}", @columns, @query)

  <data_table.Table table={@table} label="Bands of lot sizes" class="bands">
    view cell(line, field) {
      if field == "actions" {
        <button
          class="ghost icon small"
          aria-label="Edit {line.sizes}"
          on.click={on.edit(line.from)}
        >
          <Icon name={icons.pencil}/>
        </button>
      } else {
        "{@table.cell_text(line, field)}"
      }
    }
  </data_table.Table>
}
