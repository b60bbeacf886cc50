// An open sheet, where the pieces are examined.
import ../rules/sheet { Sheet }
import ../rules/trays
import ./cartons { Carton, Pallet }

pub view Bench(sheet: Sheet, children: view()) {
  <main class="flow">
    children()
    <div class="card stack">
      for pull in trays.pulls(sheet, :first) { <Carton sheet={sheet} pull={pull}/> }
    </div>
    <Pallet sheet={sheet}/>
  </main>
}
