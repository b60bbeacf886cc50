// The screen for one sheet.
import ../app { Layout }
import ../store
import ../wording
import ./bench { Bench }
import ./heading { Heading }
import ./record { IssuedRecord }

view SheetScreen(number: Int) at "/sheets/{number}" in Layout {
  live sheet = store.find(number)

  <title>{wording.sheet_name(number)}</title>
  if @sheet is some(sheet) {
    if sheet.is_open {
      <Bench sheet={sheet}><Heading sheet={sheet}/></Bench>
    } else {
      <IssuedRecord sheet={sheet}/>
    }
  } else if not store.is_loading {
    <main class="flow">
      <p class="empty">"This browser has no sheet {wording.sheet_name(number)}."</p>
    </main>
  }
}
