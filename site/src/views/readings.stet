// A field for each of the chosen piece's readings, with its limits beside it.
import browser
import ../rules/amounts { Amount, plain, read_amount }
import ../rules/measurements { Measurement }
import ../rules/sheet { Sheet }
import ../store
import ../wording
import ./presses

pub fn focus_reading(place: Int) { Window.focus("reading-{place}") }

// `on.done` hears Enter in the last field.
pub view Readings(sheet: Sheet, at: Size, on.done) {
  <div
    class="readings"
    role="group"
    aria-label="Readings"
    on.mount={await presses.watch_readings(element)}
  >
    for place, measurement in sheet.measurements() key measurement.quantity {
      <ReadingRow
        sheet={sheet}
        at={at}
        measurement={measurement}
        place={place}
        on.done={
          if place + 1 < sheet.measurements().size { focus_reading(place + 1) } else { on.done() }
        }
      />
    }
  </div>
}

view ReadingRow(sheet: Sheet, at: Size, measurement: Measurement, place: Int, on.done) {
  // This names its piece, since the click that left the field may have chosen another.
  var refusal: Text? = none

  live is_outside = sheet.entries[at].is_outside(measurement)

  <div class="reading" data-grade={if @is_outside { measurement.severity.name }}>
    <label for="reading-{place}">
      <strong>"{measurement.name} "</strong>
      <small class="limits">"{wording.limits(measurement)}, {measurement.severity.name}"</small>
    </label>
    <span class="mark" role="status">
      if @is_outside { "Outside" }
    </span>
    <ReadingField
      key={sheet.picks[at]}
      id="reading-{place}"
      aria-label={measurement.name}
      aria-description={wording.limits(measurement)}
      saved={sheet.entries[at].reading(measurement.quantity)}
      on.enter={
        @refusal = none
        store.apply(sheet.number, [:measure(at, measurement.quantity, value)])
      }
      on.refuse={@refusal = "{wording.piece_name(sheet.picks[at])}: {measurement.name} {value}"}
      on.done={on.done()}
    />
    if @refusal is some(message) { <p class="alert danger refusal" role="alert">{message}</p> }
  </div>
}

// It has no `inputmode`, since a phone's number pad may lack a minus, a point or Enter.
view ReadingField(saved: Amount?, on.enter: Amount?, on.refuse: Text, on.done, ...input) {
  live shown = saved.map(plain) else ""
  var typed = copy @shown

  task follow_the_sheet {
    restart on saved

    @typed = @shown
  }

  fn enter() -> Bool {
    amount = read_amount(@typed) catch e {
      on.refuse("can't be “{@typed.trim()}”. {e.message}")
      return false
    }

    on.enter(amount)
    true
  }

  <input
    ...
    autocomplete="off"
    enterkeyhint="next"
    value={edit @typed}
    // What's typed on arriving replaces a reading, and isn't added to the end of it.
    on.focus={browser.event_of(event.handle)?.target?.as<HTMLInputElement>()?.select()}
    on.change={if not enter() { @typed = @shown }}
    on.keydown={
      // The Enter or the 0 that led to this field may still be held down.
      if event.key == "Enter" or (event.key == "0" and event.repeat) { event.prevent_default() }
      if event.key == "Enter" and not event.repeat and enter() { on.done() }
    }
  />
}
