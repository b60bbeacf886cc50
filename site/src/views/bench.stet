// An open sheet, where the pieces are examined.
import widgets/shortcuts
import widgets/tabs
import ../rules/sheet { Change, Sheet }
import ../rules/trays { Tray }
import ../store
import ./cartons { Carton, Pallet, Unfinished }
import ./issue { IssueButton }
import ./keys
import ./offer { Offer }
import ./piece { PiecePanel, is_last_done, unlisted_fault }
import ./presses
import ./readings { focus_reading }
import ./verdict_card { VerdictCard }

fn where_to_start(sheet: Sheet) -> Size {
  trays.starting_piece(sheet, trays.tray_of(sheet, trays.required(sheet) - 1))
    else panic("a required piece is in its own tray")
}

pub view Bench(sheet: Sheet, children: view()) {
  // Correcting the quantities moves the pieces' positions, so this names the piece itself.
  var chosen = sheet.picks[where_to_start(sheet)]
  var listener = shortcuts.Listener()

  // The handlers read this, since `sheet` doesn't have what their own press has just entered.
  live latest = presses.latest(sheet)
  live selected: Size = sheet.picks.find(@chosen) else where_to_start(sheet)
  live tray = trays.tray_of(sheet, @selected)
  live pulls = trays.pulls(sheet, @tray)

  fn select(at: Size) { @chosen = sheet.picks[at] }

  task stay_in_the_sample {
    restart on sheet.lot

    select(if @tray == :aside { where_to_start(sheet) } else { @selected })
  }

  fn open_tray(wanted: Tray) {
    select(trays.starting_piece(@latest else return, wanted) else return)
  }

  fn choose(at: Size) {
    select(at)
    Window.scroll("piece", 0, 0)
    Window.scroll_into_view("piece")
  }

  // Passing a piece that has faults leaves them as they are.
  fn pass_and_move_on(pieces: [Size]) {
    store.apply(sheet.number, pieces.map(at => Change.pass(at)))
    last = pieces.last() else return
    next = trays.next_unfinished(@latest else return, last)
    select(next else last)
    if next is none { Window.scroll_into_view("verdict") }
  }

  // Returns false if the chosen piece has all its readings.
  fn focus_missing_reading() -> Bool {
    entry = @latest?.entries[@selected] else return false
    place =
      sheet.measurements().find_where(it => entry.reading(it.quantity) is none) else return false
    focus_reading(place)
    true
  }

  // On a phone this would cover the sheet with a keyboard, before she has seen what to pull.
  task start_measuring {
    if sheet.is_measured() and not Window.matches_media("(pointer: coarse)") {
      _ = focus_missing_reading()
    }
  }

  // The focus follows the work, so that a measured sample needs only the keyboard.
  fn finish_piece() {
    pass_and_move_on([@selected])
    if sheet.is_measured() and not focus_missing_reading() {
      is_examined = @latest?.is_examined(@selected) else return
      Window.focus(if is_examined { "verdict" } else { "next" })
    }
  }

  fn leave_the_readings() {
    Window.focus(if is_last_done(@latest else return, @selected) { "verdict" } else { "next" })
  }

  fn start_second_sample() {
    open_tray(:second)
    _ = focus_missing_reading()
  }

  fn press(event: KeyEvent) {
    key = @listener.press(event, keys.commands(sheet.is_measured())) else return
    match key {
      :step(steps) => select(trays.neighbor(sheet, @selected, steps) else return)
      // A key that's held down mustn't pass pieces that nobody has looked at.
      _ if event.repeat => return
      :pass => finish_piece()
      :measure => if not focus_missing_reading() { focus_reading(0) }
      :mark(severity) => store.apply(sheet.number, [:toggle(@selected, unlisted_fault(severity))])
    }
  }

  <main class="flow" on.keydown={press(event)}>
    children()
    if sheet.is_overruled() {
      <p class="alert warning overruled" role="alert">
        "This sheet has been reopened. Its record accepted the lot, but counting the faulty pieces that are set aside rejects it."
        " The acceptance counts for {sheet.delivery.supplier} until the record is issued again."
      </p>
    }
    <Offer sheet={sheet}/>
    <VerdictCard sheet={sheet}>
      if sheet.verdict() == :unfinished(:second) and @tray != :second {
        <button class="primary" on.click={start_second_sample()}>
          is_begun = trays.pieces_in(sheet, :second)
            .any(at => sheet.entries[at].is_begun(sheet.measurements()))
          if is_begun { "Back to the second sample" } else { "Pull {sheet.scheme().second} more" }
        </button>
      }
      <IssueButton sheet={sheet}/>
    </VerdictCard>
    <div class="workbench">
      <div class="stack">
        <div class="card samples">
          <TrayTabs sheet={sheet} selected={@tray} on.select={open_tray(value)}/>
          <tabs.Panel id="trays" class="tray">
            for pull in @pulls {
              <Carton
                sheet={sheet}
                pull={pull}
                tray={@tray}
                selected={@selected}
                on.select={choose(value)}
                on.pass={pass_and_move_on(value)}
              />
            }
          </tabs.Panel>
          <small class="muted">{advice(@tray)}</small>
          <Unfinished sheet={sheet} pulls={@pulls}/>
        </div>
        <Pallet sheet={sheet}/>
      </div>
      <PiecePanel
        sheet={sheet}
        at={@selected}
        on.measured={leave_the_readings()}
        on.done={finish_piece()}
      />
    </div>
  </main>
}

view TrayTabs(sheet: Sheet, selected: Tray, on.select: Tray) {
  // The chosen piece keeps its tab, even if a correction has just emptied that.
  live shown = Tray.all.filter(tray => tray == selected or trays.in_use(sheet).has(tray))

  <tabs.Tabs
    id="trays"
    aria-label="Samples"
    items={@shown}
    selected={selected}
    on.select={on.select(value)}
  >
    view label(tray) {
      pieces = trays.pieces_in(sheet, tray)
      "{tray.label} "
      <span class="badge">"{pieces.count(at => sheet.is_examined(at))}/{pieces.size}"</span>
    }
  </tabs.Tabs>
}

table advice(tray: Tray) -> Str {
  :first  => "Take pieces from the top, middle and bottom. Pass the rest of a carton once you've looked at them all."
  :second => "Take fresh pieces, and keep them apart from the first sample."
  :aside  => "A correction left these out of the sample. Their faults still count against what the level allows in all."
}
