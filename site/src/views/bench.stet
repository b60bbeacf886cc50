// An open sheet, where the pieces are examined.
import ../rules/sheet { Change, Sheet }
import ../rules/trays
import ../store
import ./cartons { Carton, Pallet }
import ./piece { PiecePanel }

pub view Bench(sheet: Sheet, children: view()) {
  var selected: Size = trays.starting_piece(sheet, :first) else 0

  fn choose(at: Size) {
    @selected = at
    Window.scroll_into_view("piece")
  }

  // Passing a piece that has faults leaves them as they are.
  fn pass_and_move_on(pieces: [Size]) {
    store.apply(sheet.number, pieces.map(at => Change.pass(at)))
    changed = store.find(sheet.number) else return
    last = pieces.last() else return
    @selected = trays.next_unexamined(changed, last) else last
  }

  <main class="flow">
    children()
    <div class="workbench">
      <div class="stack">
        <div class="card tray">
          for pull in trays.pulls(sheet, :first) {
            <Carton
              sheet={sheet}
              pull={pull}
              selected={@selected}
              on.select={choose(value)}
              on.pass={pass_and_move_on(value)}
            />
          }
        </div>
        <Pallet sheet={sheet}/>
      </div>
      <PiecePanel sheet={sheet} at={@selected} on.done={pass_and_move_on([@selected])}/>
    </div>
  </main>
}
