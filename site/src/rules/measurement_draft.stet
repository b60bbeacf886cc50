// A measurement as it's typed in, and what may be wrong with it.
import ./amounts { Amount, plain, read_amount }
import ./faults { Severity }
import ./measurements { Measurement, Quantity }
import ./names { name_key, tidied }
import ./problem { Problem }

pub data MeasurementDraft {
  name: Text = "",
  unit: Text = "",
  severity: Severity = :major,
  lower: Text = "",
  upper: Text = "",
}

pub fn MeasurementDraft.new(measurement: Measurement) -> MeasurementDraft {
  MeasurementDraft {
    name: measurement.name,
    unit: measurement.quantity.unit,
    severity: measurement.severity,
    lower: measurement.lower.map(plain) else "",
    upper: measurement.upper.map(plain) else "",
  }
}

pub fn MeasurementDraft.checked(self) -> Measurement {
  // It has what was typed, each thing in its own place.
  claim if succeeds {
    result.name == tidied(@name)
      and result.quantity.unit == tidied(@unit)
      and result.severity == @severity
      and read_amount(@lower) returns lower
      and read_amount(@upper) returns upper
      and (result.lower, result.upper) == (lower, upper)
  }

  name = tidied(@name)
  if name.is_empty() { fail Problem { message: "Every measurement needs a name." } }
  (lower, upper) = (limit(@lower, "{name}'s lower limit"), limit(@upper, "{name}'s upper limit"))
  if lower is none and upper is none {
    fail Problem { message: "{name} needs a lower limit, an upper limit or both." }
  }

  if lower is some(low) and upper is some(high) and low > high {
    fail Problem { message: "{name}'s lower limit can't be above its upper limit." }
  }

  quantity = Quantity { name_key: name_key(name), unit: tidied(@unit) }
  Measurement { name, quantity, severity: @severity, lower, upper }
}

fn limit(typed: Str, field: Str) -> Amount? {
  read_amount(typed) catch e {
    fail Problem { message: "{field} can't be “{typed}”. {e.message}" }
  }
}
