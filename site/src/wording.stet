// The words and colors that several screens share.
import ./rules/amounts { Amount, plain }
import ./rules/draw { Lot, Pick }
import ./rules/faults { Grade }
import ./rules/level_order { Figure }
import ./rules/measurements { Measurement }
import ./rules/plan { Bands, LotSize }
import ./rules/sheet { Sheet }
import ./rules/switching { Level, Outcome, Standing, Switching }

pub fn sheet_name(number: Int) -> Text { "IR-{number.zero_pad(4)}" }

pub fn piece_name(pick: Pick) -> Text { "Carton {pick.carton}, piece {pick.nth}" }

pub fn pieces(count: Int) -> Text { count.with_noun("piece", "pieces") }

pub fn packing(lot: Lot) -> Text {
  "{pieces(lot.size)} in {lot.cartons().with_noun("carton", "cartons")}"
}

pub fn quantities(lot: Lot) -> Text {
  "{lot.size.with_commas()} in cartons of {lot.per_carton.with_commas()}"
}

pub table grade_name(grade: Grade) -> Literal {
  :unexamined        => "unexamined"
  :sound             => "sound"
  :faulty(:minor)    => "minor"
  :faulty(:major)    => "major"
  :faulty(:critical) => "critical"
}

pub fn in_units(amount: Amount, measurement: Measurement) -> Text {
  "{plain(amount)} {measurement.quantity.unit}".trim()
}

pub fn limits(measurement: Measurement) -> Text {
  match (measurement.lower, measurement.upper) {
    (some(low), some(high)) => "{plain(low)} to {in_units(high, measurement)}"
    (some(low), none) => "at least {in_units(low, measurement)}"
    (none, some(high)) => "at most {in_units(high, measurement)}"
    (none, none) => panic("a measurement has a limit")
  }
}

pub fn requirement(measurement: Measurement) -> Text {
  "{measurement.name}, {limits(measurement)}, {measurement.severity.name}"
}

// What keeps a piece from counting as examined, or none if it does, or hasn't been begun.
pub fn lack(sheet: Sheet, at: Size) -> Text? {
  entry = sheet.entries[at]
  if sheet.is_examined(at) or not entry.is_begun(sheet.measurements()) { return none }
  var lacked = entry.unmeasured(sheet.measurements()).map(measurement => measurement.name)
  if not entry.is_looked_over() { lacked.push("a pass or a ticked fault") }
  last = lacked.pop() else panic("an unfinished piece lacks something")
  if lacked.is_empty() { last } else { "{lacked.join(", ")} and {last}" }
}

pub fn span(low: Int, high: Int) -> Text {
  if low == high { low.with_commas() } else { "{low.with_commas()}–{high.with_commas()}" }
}

// The lot sizes of the band that starts at `from`.
pub fn band_name(bands: Bands, from: LotSize) -> Text {
  match bands.all.first_where(band => band.from > from) {
    some(next) => span(from, next.from - 1)
    none => "{from.with_commas()} and up"
  }
}

pub fn figure_name(figure: Figure) -> Text {
  match figure {
    :first => "“First sample”"
    :total => "The two samples together"
    :accept(severity) => "“{severity.label}: pass up to”"
    :reject(severity) => "“{severity.label}: reject from”"
    :in_all(severity) => "“{severity.label}: both pass up to”"
  }
}

pub table level_tone(level: Level) -> Literal {
  :reduced   => "success"
  :normal    => "primary"
  :tightened => "danger"
}

pub table outcome_tone(outcome: Outcome) -> Literal {
  :accepted           => "success"
  :accepted_on_second => "warning"
  :rejected           => "danger"
}

// Says what would move a supplier to another level.
pub fn outlook(standing: Standing, rules: Switching) -> Text {
  match standing.level {
    :reduced => "It stays reduced for as long as every lot passes on its first sample."
    :tightened => "It returns to normal after {in_a_row(rules.to_normal - standing.run)} accepted."
    :normal => {
      threat = match standing.notice {
        0 => "Two rejections within {rules.window} lots"
        1 => "A rejection of the next lot"
        else => "A rejection in the next {standing.notice} lots"
      }

      "{threat} would tighten it. It's reduced after {in_a_row(rules.to_reduced - standing.run)} accepted on the first sample."
    }
  }
}

fn in_a_row(lots: Int) -> Text {
  if lots == 1 { "1 more lot is" } else { "{lots} more lots in a row are" }
}
