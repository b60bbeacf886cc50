// The listed parts, and what each one is inspected for.
import json { Json }
import ./faults { Fault }
import ./measurements { Measurement }
import ./names { name_key }

pub const max_measurements = 10

// `checklist` has the faults that are offered for each piece.
pub data Requirements { checklist: List<Fault>, measurements: List<Measurement> = [] }
  where measurements.size <= max_measurements and have_own_names(measurements)

fn have_own_names(measurements: [Measurement]) -> Bool {
  every later in 0..measurements.size {
    every earlier in 0..later {
      measurements[earlier].quantity.name_key != measurements[later].quantity.name_key
    }
  }
}

pub data Part { name: Text, requirements: Requirements }

pub Part is Json

// `listed` has each part under its name's key, so no two can share a name.
pub fn find_part(listed: Map<Text, Part>, name: Str) -> Part? { listed.get(name_key(name)) }

pub fn part_names(listed: Map<Text, Part>) -> List<Text> {
  listed.keys().sorted().map(key => listed[key].name)
}
