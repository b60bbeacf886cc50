// When a drawn sheet may take a listed part's requirements.
import ./faults { Fault }
import ./names { name_key }
import ./parts { Part, Requirements, find_part }
import ./sheet { Sheet }

// The requirements that come with correcting the sheet's part to `name`, or none if it keeps its
// own.
pub fn brought_by(name: Str, sheet: Sheet, listed: Map<Text, Part>) -> Requirements? {
  claim if name_key(name) == name_key(sheet.delivery.part) {
    result is none
  } else {
    result == listed.get(name_key(name))?.requirements
  }

  if is_other_part(name, sheet) { find_part(listed, name)?.requirements } else { none }
}

pub fn is_other_part(name: Str, sheet: Sheet) -> Bool {
  name_key(name) != name_key(sheet.delivery.part)
}

// Its part's requirements, if they differ from its own in more than their order. `usual` are the
// plan's faults.
pub fn on_offer(sheet: Sheet, listed: Map<Text, Part>, usual: [Fault]) -> Requirements? {
  spec part = listed.get(name_key(sheet.delivery.part))
  claim result is none or result == part?.requirements

  // There's always an offer if the part asks for a measurement that the sheet doesn't, or the
  // reverse.
  claim if result is none and part is some(found) {
    (every it in found.requirements.measurements { sheet.measurements().has(it) })
      and (every it in sheet.measurements() { found.requirements.measurements.has(it) })
  }

  present = try find_part(listed, sheet.delivery.part)?.requirements
  are_the_same = have_the_same(present.measurements, sheet.measurements())
    and have_the_same(present.checklist, sheet.checklist(usual))
  if are_the_same { none } else { present }
}

fn have_the_same<T: Equal>(one: [T], other: [T]) -> Bool {
  one.all(item => other.has(item)) and other.all(item => one.has(item))
}
