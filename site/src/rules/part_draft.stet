// A part as it's typed in, and what may be wrong with it.
import ./drafts { merged }
import ./faults { Fault }
import ./measurement_draft { MeasurementDraft }
import ./measurements { Measurement }
import ./names { name_key, tidied }
import ./parts { Part, Requirements, find_part, max_measurements }
import ./problem { Problem }

pub const too_many_measurements = "A part can have at most {max_measurements} measurements."

pub data PartDraft {
  name: Text = "",
  checklist: List<Fault>,
  measurements: List<MeasurementDraft> = [],
}

pub fn PartDraft.new(part: Part) -> PartDraft {
  PartDraft {
    name: part.name,
    checklist: part.requirements.checklist,
    measurements: part.requirements.measurements.map(measurement => MeasurementDraft(measurement)),
  }
}

// The part was `was` when this draft was made from it, and another tab may have saved it since.
pub fn PartDraft.on_top_of(self, was: Part, saved: Part) -> PartDraft {
  (before, now) = (PartDraft(was), PartDraft(saved))
  PartDraft {
    name: merged(before.name, @name, now.name),
    checklist: merged(before.checklist, @checklist, now.checklist),
    measurements: merged(before.measurements, @measurements, now.measurements),
  }
}

// `replaced` is the part's name before this edit, or none for a new part.
pub fn PartDraft.checked(self, listed: Map<Text, Part>, replaced: Text?) -> Part {
  // It never takes another part's name.
  claim if succeeds and listed.has(name_key(result.name)) {
    replaced is some(was) and name_key(was) == name_key(result.name)
  }

  claim if succeeds {
    result.name == tidied(@name)
      and result.requirements.checklist == @checklist
      and result.requirements.measurements.size == @measurements.size
      and every at, draft in @measurements {
        draft.checked() returns typed and result.requirements.measurements[at] == typed
      }
  }

  name = tidied(@name)
  if name.is_empty() { fail Problem { message: "The part needs a name." } }
  keeps_its_name = replaced is some(was) and name_key(was) == name_key(name)
  if not keeps_its_name and find_part(listed, name) is some(other) {
    fail Problem { message: "{other.name} is already listed." }
  }

  if @measurements.size > max_measurements { fail Problem { message: too_many_measurements } }
  var measurements = List<Measurement>()
  for draft in @measurements {
    next = draft.checked()
    if measurements.any(earlier => earlier.quantity.name_key == next.quantity.name_key) {
      fail Problem { message: "There's already a measurement named {next.name}." }
    }

    measurements.push(next)
  }

  Part { name, requirements: Requirements { checklist: @checklist, measurements } }
}
