// The chosen piece, with a section each for its minor, major and critical faults.
import icons { Icon }
import ../rules/faults { Entry, Fault, Severity }
import ../rules/sheet { Change, Sheet }
import ../rules/trays
import ../store
import ../wording
import ./keys { KeyHelp }
import ./presses
import ./readings { Readings }

pub fn unlisted_fault(severity: Severity) -> Fault {
  Fault { severity, name: "Other {severity.name}" }
}

// `on.measured` hears Enter in the last reading's field, and `on.done` the button that moves on.
pub view PiecePanel(sheet: Sheet, at: Size, on.measured, on.done) {
  live entry = sheet.entries[at]
  live spare = @entry.spare_readings(sheet.measurements())
  live checklist = sheet.checklist(store.plan.checklist)

  fn apply(change: Change) { store.apply(sheet.number, [change]) }

  <aside id="piece" class="card stack" aria-label="The chosen piece">
    <div aria-live="polite">
      <h2>{wording.piece_name(sheet.picks[at])}</h2>
      <p class="muted counted">{describe(sheet, at)}</p>
    </div>
    if sheet.is_measured() {
      <Readings sheet={sheet} at={at} on.done={on.measured()}/>
    }
    for severity in Severity.all {
      <FaultSection
        severity={severity}
        checklist={@checklist}
        entry={@entry}
        on.toggle={apply(:toggle(at, value))}
      />
    }
    <input
      key={sheet.picks[at]}
      aria-label="Note"
      placeholder={if sheet.is_measured() { "Note" } else { "Note or measurement" }}
      value={@entry.note}
      on.input={apply(:note(at, value))}
    />
    <div class="row">
      <button
        id="next"
        class="next"
        disabled={is_last_done(sheet, at)}
        on.keydown.enter={if event.repeat { event.prevent_default() }}
        // The first half of a double click has moved on, to a piece that nobody has looked at.
        on.click={if presses.is_first(event) { on.done() }}
      >
        if @entry.is_looked_over() {
          "Next piece" <Icon name={icons.arrow_right}/>
        } else {
          <Icon name={icons.check}/> "No faults"
        }
      </button>
      <button
        class="ghost"
        disabled={@entry == Entry {} and not presses.is_typing}
        on.click={apply(:clear(at))}
      >
        "Clear"
      </button>
    </div>
    if wording.lack(sheet, at) is some(lack) { <p class="lacks">"This piece lacks {lack}."</p> }
    if @spare > 0 {
      <small class="muted spare">
        "Kept from other requirements, and not counted: {@spare.with_noun("reading", "readings")}."
      </small>
    }
    <KeyHelp is_measured={sheet.is_measured()}/>
  </aside>
}

// Whether the piece is examined, and so is the rest of its tray.
pub fn is_last_done(sheet: Sheet, at: Size) -> Bool {
  sheet.is_examined(at) and trays.next_unfinished(sheet, at) is none
}

fn describe(sheet: Sheet, at: Size) -> Text {
  (entry, is_aside) = (sheet.entries[at], trays.tray_of(sheet, at) == :aside)
  faults = entry.faults.size + sheet.measurements().count(it => entry.is_outside(it))
  match sheet.grade(at) {
    :unexamined if entry.is_begun(sheet.measurements()) => "Unfinished."
    :unexamined => "Not examined yet."
    :sound => "No faults."
    :faulty(worst) if is_aside => "Set aside, but counts as {worst.name} on the whole sheet."
    :faulty(worst) if faults == 1 => "Counts as {worst.name}."
    :faulty(worst) => "{faults} faults. Counts once, as {worst.name}."
  }
}

view FaultSection(severity: Severity, checklist: [Fault], entry: Entry, on.toggle: Fault) {
  // A fault that has since left the checklist is still offered, so that it can be unticked.
  live offered = Set.of(checklist + [unlisted_fault(severity)] + entry.faults)

  <div class="faults" role="group" aria-label="{severity.label} faults" data-grade={severity.name}>
    <h3 class="eyebrow">{severity.label}</h3>
    for fault in @offered if fault.severity == severity key fault.name {
      <button class="small" aria-pressed={entry.faults.has(fault)} on.click={on.toggle(fault)}>
        {fault.name}
      </button>
    }
  </div>
}
