// One thing to measure on each piece, and the limits that it has to be within.
import ./amounts { Amount }
import ./faults { Severity }
import ./names { name_key }

// What a reading is of. A unit's case counts, since mΩ isn't MΩ.
pub data Quantity { name_key: Text, unit: Text }

pub data Reading { quantity: Quantity, value: Amount }

pub data Measurement {
  name: Text,
  quantity: Quantity,
  severity: Severity,
  lower: Amount?,
  upper: Amount?,
} where quantity.name_key == name_key(name) and are_limits(lower, upper)

// There's at least one, and the lower isn't above the upper.
fn are_limits(lower: Amount?, upper: Amount?) -> Bool {
  low = lower else return upper is not none
  high = upper else return true
  low <= high
}

pub fn Measurement.allows(self, value: Amount) -> Bool {
  spec is_below = @lower is some(low) and value.units < low.units
  spec is_above = @upper is some(high) and value.units > high.units
  claim result == not (is_below or is_above)

  (@lower else value) <= value <= (@upper else value)
}
