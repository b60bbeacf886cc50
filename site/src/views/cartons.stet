// The cartons that were drawn, and the pieces to pull from each.
import icons { Icon }
import ../rules/sheet { Sheet }
import ../rules/trays { Pull, Tray }
import ../wording

const most_cartons_pictured = 240

pub view Carton(
  sheet: Sheet,
  pull: Pull,
  tray: Tray,
  selected: Size,
  on.select: Size,
  on.pass: List<Size>,
) {
  live rest = pull.pieces.filter(at => not sheet.entries[at].is_looked_over())

  <div class="carton">
    <div class="tag">
      <h3>"Carton {pull.carton}"</h3>
      <small>
        match tray {
          :first => "Pull {pull.pieces.size}"
          :second => "Pull {pull.pieces.size} more"
          :aside => "{pull.pieces.size} set aside"
        }
      </small>
    </div>
    <ol>
      for at in pull.pieces {
        <li>
          <Tile sheet={sheet} at={at} is_selected={at == selected} on.select={on.select(at)}/>
        </li>
      }
    </ol>
    <button
      class="small ghost"
      aria-label="Pass the rest of Carton {pull.carton}"
      disabled={@rest.is_empty()}
      on.click={on.pass(@rest)}
    >
      "Pass the rest"
    </button>
  </div>
}

// Each grade has a shape as well as a color.
view Tile(sheet: Sheet, at: Size, is_selected: Bool, on.select) {
  live grade = sheet.grade(at)
  live lack = wording.lack(sheet, at).map(it => ", lacks {it}")

  <button
    class="plain tile"
    class.begun={@lack is not none}
    data-grade={wording.grade_name(@grade)}
    aria-label="{wording.piece_name(sheet.picks[at])}: {wording.grade_name(@grade)}{@lack else ""}"
    aria-current={if is_selected { "true" }}
    on.click={on.select()}
  >
    match @grade {
      :unexamined => "{sheet.picks[at].nth}"
      :sound => <Icon name={icons.check}/>
      :faulty(:minor) => <Icon name={icons.circle_dot}/>
      :faulty(:major) => <Icon name={icons.triangle_alert}/>
      :faulty(:critical) => <Icon name={icons.octagon_x}/>
    }
  </button>
}

// This goes below the cartons, so that the tiles stay put as its lines come and go.
pub view Unfinished(sheet: Sheet, pulls: [Pull]) {
  live lines = pulls.flat_map(pull => lacks_in(sheet, pull))

  if not @lines.is_empty() {
    <div class="lacking">
      <h3 class="eyebrow">"Unfinished"</h3>
      for at, line in @lines key at { <p>{line}</p> }
    </div>
  }
}

// Pieces that lack the same things share a line.
fn lacks_in(sheet: Sheet, pull: Pull) -> List<Text> {
  var lines = List<Text>()
  for lack, pieces in pull.pieces.group_by(at => wording.lack(sheet, at)) {
    what = lack else continue
    numbers = pieces.map(at => "{sheet.picks[at].nth}").join(", ")
    which = if pieces.size == 1 { "piece {numbers} lacks" } else { "pieces {numbers} lack" }
    lines.push("Carton {pull.carton}, {which} {what}.")
  }

  lines
}

pub view Pallet(sheet: Sheet) {
  live drawn = sheet.drawn_cartons()
  live opened = trays.opened_cartons(sheet)
  live total = sheet.lot.cartons()

  <div class="card stack pallet">
    <p>
      <strong>"{@drawn.size} of {@total.with_noun("carton", "cartons")} drawn. "</strong>
      if @drawn.size > @opened.size {
        "Open {@opened.size}, and keep {@drawn.size - @opened.size} in reserve for a larger sample. "
      }
      <span class="muted">
        "Count them in the order that they were unloaded, with any short one last."
      </span>
    </p>
    if @total <= most_cartons_pictured {
      <ol aria-hidden="true">
        for carton in 1..=@total {
          <li class.drawn={@drawn.has(carton)} class.opened={@opened.has(carton)}>"{carton}"</li>
        }
      </ol>
    }
  </div>
}
