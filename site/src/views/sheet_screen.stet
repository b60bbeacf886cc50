// The screen for one sheet.
import ../app { Layout }
import ../rules/sheet { Sheet }
import ../store
import ../wording
import ./bench { Bench }
import ./record { IssuedRecord }

view SheetScreen(number: Int) at "/sheets/{number}" in Layout {
  live sheet = store.find(number)

  <title>{wording.sheet_name(number)}</title>
  if @sheet is some(sheet) {
    if sheet.is_open {
      <Bench sheet={sheet}><Heading sheet={sheet}/></Bench>
    } else {
      <IssuedRecord sheet={sheet}/>
    }
  } else if not store.is_loading {
    <main class="flow">
      <p class="empty">"This browser has no sheet {wording.sheet_name(number)}."</p>
    </main>
  }
}

view Heading(sheet: Sheet) {
  <header>
    <hgroup>
      <h1>{sheet.delivery.part}</h1>
      <p>
        "{wording.sheet_name(sheet.number)} · {sheet.delivery.supplier} · {wording.packing(sheet.lot)} "
        <span class="badge {wording.level_tone(sheet.level())}">
          "{sheet.level().label} inspection"
        </span>
      </p>
    </hgroup>
  </header>
}
