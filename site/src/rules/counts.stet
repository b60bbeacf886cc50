// The figures on the verdict card and the record, which have to be those that the verdict rests on.
import ./amounts { Amount }
import ./faults { Grade, Severity, Tally, tally }
import ./measurements { Measurement }
import ./sheet { Sheet }
import ./trays { Tray, graded, in_order, in_use, pieces_in, required }
import ./verdict { Stage }

// Everything after the required pieces is either set aside or blank.
spec fn stretch(sheet: Sheet, tray: Tray) -> [Grade] {
  match tray {
    :first => sheet.grades()[..sheet.scheme().first]
    :second => sheet.grades()[sheet.scheme().first..required(sheet)]
    :aside => sheet.grades()[required(sheet)..]
  }
}

pub fn tally_of(sheet: Sheet, tray: Tray) -> Tally {
  claim every grade: Grade {
    result.under(grade)
      == graded(pieces_in(sheet, tray), sheet.entries, sheet.measurements(), grade)
  }

  claim every grade: Grade {
    (tray == :aside and grade == :unexamined)
      or result.under(grade) == stretch(sheet, tray).count_of(grade)
  }

  grades = pieces_in(sheet, tray).map(at => sheet.grade(at))
  prove if tray != :aside { grades == stretch(sheet, tray) }
  prove every grade: Grade {
    grades.count_of(grade)
      == graded(pieces_in(sheet, tray), sheet.entries, sheet.measurements(), grade)
  }

  prove stretch(sheet, :aside)
    == sheet.entries[required(sheet)..].map(entry => entry.grade(sheet.measurements()))
  prove every grade: Grade {
    stretch(sheet, :aside).count_of(grade)
      == sheet.entries[required(sheet)..].count(entry => entry.grade(sheet.measurements()) == grade)
  }

  tally(grades)
}

// The counts of the required pieces.
pub fn counted(sheet: Sheet) -> Tally {
  claim every grade: Grade {
    result.under(grade) == sheet.grades()[..required(sheet)].count_of(grade)
  }

  tally(sheet.grades()[..required(sheet)])
}

pub fn left_to_examine(sheet: Sheet) -> Size {
  claim (result == 0) == (sheet.examined() >= required(sheet))

  sheet.entries[..required(sheet)].count(entry => not entry.is_examined(sheet.measurements()))
}

// One severity's count on the verdict card, with the most that pass and the fewest that reject.
// If it `is_in_all`, these are for the whole sheet, and otherwise for the required pieces.
pub data CardCount { count: Size, bounds: (Int, Int), is_in_all: Bool }

// Pieces that are set aside join the count once the whole sheet has too many.
pub fn card_count(sheet: Sheet, severity: Severity) -> CardCount {
  spec pieces = if result.is_in_all { sheet.entries.size } else { required(sheet) }
  claim result.count == sheet.grades()[..pieces].count_of(:faulty(severity))
  claim if severity == :critical { result.count == sheet.grades().count_of(:faulty(:critical)) }
  claim result.bounds
    == if result.is_in_all {
      (sheet.scheme().allows_in_all(severity), sheet.scheme().allows_in_all(severity) + 1)
    } else {
      sheet.verdict().stage().bounds(sheet.scheme().limits(severity))
    }

  scheme = sheet.scheme()
  allowed = scheme.allows_in_all(severity)
  sampled = counted(sheet).of(severity)
  in_all = tally(sheet.grades()).of(severity)
  if in_all > sampled and in_all > allowed {
    CardCount { count: in_all, bounds: (allowed, allowed + 1), is_in_all: true }
  } else {
    bounds = sheet.verdict().stage().bounds(scheme.limits(severity))
    CardCount { count: sampled, bounds, is_in_all: false }
  }
}

// Someone who checks the card's counts against the limits beside them gets the same verdict.
pub proof fn the_counts_bear_out_the_verdict(sheet: Sheet, severity: Severity) {
  spec shown = card_count(sheet, severity)
  spec rejects = shown.count >= shown.bounds.1
  claim match sheet.verdict() {
    :unfinished(_) => not rejects and left_to_examine(sheet) > 0
    :accepted(_) => not rejects and shown.count <= shown.bounds.0 and left_to_examine(sheet) == 0
    :rejected(_, cause) => rejects or cause != severity
  }

  prove if sheet.verdict() is :unfinished(_) { sheet.examined() < required(sheet) }
  if sheet.verdict() is :rejected(stage, cause) { its_cause_is_over_a_limit(sheet, stage, cause) }
}

proof fn its_cause_is_over_a_limit(sheet: Sheet, stage: Stage, cause: Severity) {
  require sheet.verdict() == :rejected(stage, cause)

  spec sampled = sheet.grades()[..required(sheet)].count_of(:faulty(cause))
  claim sampled >= stage.bounds(sheet.scheme().limits(cause)).1
    or sheet.grades().count_of(:faulty(cause)) > sheet.scheme().allows_in_all(cause)
}

pub data Row { tray: Tray, pieces: Size, found: Tally }

// The record's table of counts.
pub fn rows(sheet: Sheet) -> List<Row> {
  claim every row in result {
    row.pieces == pieces_in(sheet, row.tray).size and row.found == tally_of(sheet, row.tray)
  }

  claim result.map(row => row.tray) == in_use(sheet)

  in_use(sheet)
    .map(tray => Row { tray, pieces: pieces_in(sheet, tray).size, found: tally_of(sheet, tray) })
}

// The record's rows add up to the verdict card's counts.
pub proof fn the_trays_add_up(sheet: Sheet, grade: Grade) {
  spec in_samples = tally_of(sheet, :first).under(grade) + tally_of(sheet, :second).under(grade)
  claim counted(sheet).under(grade) == in_samples
  claim if grade is :faulty(severity) {
    shown = card_count(sheet, severity)
    shown.count
      == in_samples + if shown.is_in_all { tally_of(sheet, :aside).under(grade) } else { 0 }
  }
}

// How many pieces on the whole sheet are counted under a fault, but haven't been fully examined.
pub fn faulty_and_unfinished(sheet: Sheet) -> Size {
  measurements = sheet.measurements()
  sheet.entries.count(
    entry => entry.grade(measurements) is :faulty(_) and not entry.is_examined(measurements)
  )
}

pub data Summary { readings: Size, lowest: Amount?, highest: Amount?, outside: Size }

// One measurement's readings over the whole sheet, including any that are set aside.
pub fn summary(sheet: Sheet, measurement: Measurement) -> Summary {
  spec quantity = measurement.quantity
  claim result.readings == sheet.entries.count(entry => entry.reading(quantity) is not none)
  claim result.outside == sheet.entries.count(entry => entry.is_outside(measurement))
  claim every entry in sheet.entries {
    if entry.reading(quantity) is some(value) {
      result.lowest is some(low) and result.highest is some(high) and low <= value <= high
    }
  }

  claim every end in [result.lowest, result.highest] {
    end is none or any entry in sheet.entries { entry.reading(quantity) == end }
  }

  values = sheet.entries.filter_map(entry => entry.reading(measurement.quantity))
  Summary {
    readings: values.size,
    lowest: values.min(),
    highest: values.max(),
    outside: values.count(value => not measurement.allows(value)),
  }
}

// The pieces that the record lists, which are those with a fault, ticked or measured, or a note.
pub fn with_findings(sheet: Sheet) -> List<Size> {
  claim every at: Size {
    has_finding = sheet.entries.get(at) is some(entry)
      and (entry.faults.size > 0
        or not entry.note.is_blank()
        or any it in sheet.measurements() { entry.is_outside(it) })
    result.count_of(at) == if has_finding { 1 } else { 0 }
  }

  shown = in_order(sheet, :first) + in_order(sheet, :second) + in_order(sheet, :aside)

  prove every at: Size {
    is_shown = at < required(sheet)
      or (at < sheet.entries.size and not sheet.entries[at].is_blank(sheet.measurements()))
    shown.count_of(at) == if is_shown { 1 } else { 0 }
  } by {
    trays.each_piece_is_in_one_tray(sheet, at)
  }

  shown.filter(at => sheet.grade(at) is :faulty(_) or not sheet.entries[at].note.is_blank())
}
