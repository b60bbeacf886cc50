// Adds a part, or edits one.
import icons { Icon }
import widgets/dialog
import ../rules/faults { Severity, relist }
import ../rules/measurement_draft { MeasurementDraft }
import ../rules/part_draft { PartDraft, too_many_measurements }
import ../rules/parts { Part, find_part, max_measurements }
import ../rules/problem { Problem }
import ../store
import ./plan_settings { Checklist }
import ./presses

// `part` is none for a new one, whose faults start as a copy of the plan's.
pub view PartDialog(part: Part?, on.close) {
  var draft = part.map(it => PartDraft(it)) else PartDraft { checklist: store.plan.checklist }
  var problem: Text? = none

  fn refuse(message: Str) {
    @problem = message
    Window.scroll_into_view("problem")
  }

  fn add_measurement() {
    if @draft.measurements.size >= max_measurements { return refuse(too_many_measurements) }
    @draft.measurements.push(MeasurementDraft {})
    Window.focus("measurement-{@draft.measurements.size}")
  }

  fn remove_measurement(at: Size) {
    _ = @draft.measurements.remove(at)
    @problem = none
  }

  fn save() {
    var edited = copy @draft
    if part is some(was) {
      saved = find_part(store.listed_parts, was.name)
        else fail Problem { message: "This part has been renamed or removed in another tab." }
      edited = edited.on_top_of(was, saved)
    }

    store.save_part(edited.checked(store.listed_parts, part?.name), part?.name)
    on.close()
  }

  <dialog.AlertDialog aria-label="A part's requirements" on.close={on.close()}>
    <form class="part" on.submit={save() catch e { refuse(e.message) }}>
      <h2>
        if part is none { "Add a part" } else { "Edit the part" }
      </h2>
      <label>"Part name" <input value={edit @draft.name}/></label>
      <h3 class="eyebrow">"Faults to look for"</h3>
      for severity in Severity.all {
        <Checklist
          severity={severity}
          faults={@draft.checklist}
          on.change={relist(edit @draft.checklist, severity, value)}
        />
      }
      <h3 class="eyebrow">"Measurements"</h3>
      for at in 0..@draft.measurements.size {
        <MeasurementFields
          number={at + 1}
          draft={edit @draft.measurements[at]}
          on.remove={remove_measurement(at)}
        />
      }
      <div class="row">
        <button type="button" on.click={add_measurement()}>
          <Icon name={icons.plus}/>"Add a measurement"
        </button>
        <small class="muted">"Give one limit or both. A reading on a limit is within it."</small>
      </div>
      if @problem is some(message) {
        <p id="problem" class="alert danger" role="alert">{message}</p>
      }
      <footer>
        <button type="button" on.click={on.close()}>"Cancel"</button>
        <button class="primary">"Save"</button>
      </footer>
    </form>
  </dialog.AlertDialog>
}

view MeasurementFields(number: Int, edit draft: MeasurementDraft, on.remove) {
  <div class="measurement">
    <label>
      "Name"
      <input
        id="measurement-{number}"
        aria-label="Name of measurement {number}"
        value={edit @draft.name}
      />
    </label>
    <label>
      "Unit"
      <input
        aria-label="Unit of measurement {number}"
        placeholder="Optional"
        autocapitalize="none"
        value={edit @draft.unit}
      />
    </label>
    <label>
      "Lower limit"
      <input aria-label="Lower limit of measurement {number}" value={edit @draft.lower}/>
    </label>
    <label>
      "Upper limit"
      <input aria-label="Upper limit of measurement {number}" value={edit @draft.upper}/>
    </label>
    <label>
      "Grade"
      <select aria-label="Grade of measurement {number}" value={edit @draft.severity}>
        for severity in Severity.all { <option value={severity.name}>{severity.label}</option> }
      </select>
    </label>
    <button
      type="button"
      class="ghost icon"
      aria-label="Remove measurement {number}"
      // The first half of a double click has moved the next measurement up to here.
      on.click={if presses.is_first(event) { on.remove() }}
    >
      <Icon name={icons.x}/>
    </button>
  </div>
}
