// The cartons that were drawn, and the pieces to pull from each.
import ../rules/sheet { Sheet }
import ../rules/trays { Pull }

const most_cartons_pictured = 240

pub view Carton(sheet: Sheet, pull: Pull) {
  <div class="carton">
    <div class="tag">
      <h3>"Carton {pull.carton}"</h3>
      <small>"Pull {pull.pieces.size}"</small>
    </div>
  </div>
}

pub view Pallet(sheet: Sheet) {
  live opened = trays.opened_cartons(sheet)
  live total = sheet.lot.cartons()

  <div class="card stack pallet">
    <p>
      <strong>"{@opened.size} of {@total.with_noun("carton", "cartons")} drawn. "</strong>
      <span class="muted">
        "Count them in the order that they were unloaded, with any short one last."
      </span>
    </p>
    if @total <= most_cartons_pictured {
      <ol aria-hidden="true">
        for carton in 1..=@total { <li class.opened={@opened.has(carton)}>"{carton}"</li> }
      </ol>
    }
  </div>
}
