// The figures on the verdict card and the record, which have to be those that the verdict rests on.
import ./faults { Entry, Grade, Tally, tally }
import ./sheet { Sheet }
import ./trays { Tray, graded, in_order, in_use, pieces_in, required }

// Everything after the required pieces is either set aside or blank.
spec fn stretch(sheet: Sheet, tray: Tray) -> [Grade] {
  match tray {
    :first => sheet.grades()[..sheet.scheme().first]
    :second => sheet.grades()[sheet.scheme().first..required(sheet)]
    :aside => sheet.grades()[required(sheet)..]
  }
}

pub fn tally_of(sheet: Sheet, tray: Tray) -> Tally {
  claim every grade: Grade {
    result.under(grade) == graded(pieces_in(sheet, tray), sheet.entries, grade)
  }

  claim every grade: Grade {
    (tray == :aside and grade == :unexamined)
      or result.under(grade) == stretch(sheet, tray).count_of(grade)
  }

  grades = pieces_in(sheet, tray).map(at => sheet.entries[at].grade())
  prove if tray != :aside { grades == stretch(sheet, tray) }
  prove every grade: Grade {
    grades.count_of(grade) == graded(pieces_in(sheet, tray), sheet.entries, grade)
  }

  prove stretch(sheet, :aside) == sheet.entries[required(sheet)..].map(entry => entry.grade())
  prove every grade: Grade {
    stretch(sheet, :aside).count_of(grade)
      == sheet.entries[required(sheet)..].count(entry => entry.grade() == grade)
  }

  tally(grades)
}

// The counts on the verdict card. A critical piece counts even if it's set aside.
pub fn counted(sheet: Sheet) -> Tally {
  claim every grade: Grade {
    pieces = if grade == :faulty(:critical) { sheet.entries.size } else { required(sheet) }
    result.under(grade) == sheet.grades()[..pieces].count_of(grade)
  }

  // Someone who checks these counts against the limits beside them gets the same verdict.
  spec minor = sheet.verdict().stage().bounds(sheet.scheme().minor)
  spec major = sheet.verdict().stage().bounds(sheet.scheme().major)
  spec rejects = result.critical > 0 or result.minor >= minor.1 or result.major >= major.1
  spec passes = result.minor <= minor.0 and result.major <= major.0
  claim match sheet.verdict() {
    :unfinished(_) => not rejects and result.unexamined > 0
    :accepted(_) => not rejects and passes and result.unexamined == 0
    :rejected(_, :minor) => result.minor >= minor.1
    :rejected(_, :major) => result.major >= major.1
    :rejected(_, :critical) => result.critical > 0
  }

  grades = sheet.grades()
  Tally { ..tally(grades[..required(sheet)]), critical: tally(grades).critical }
}

pub data Row { tray: Tray, pieces: Size, found: Tally }

// The record's table of counts.
pub fn rows(sheet: Sheet) -> List<Row> {
  claim every row in result {
    row.pieces == pieces_in(sheet, row.tray).size and row.found == tally_of(sheet, row.tray)
  }

  claim result.map(row => row.tray) == in_use(sheet)

  in_use(sheet)
    .map(tray => Row { tray, pieces: pieces_in(sheet, tray).size, found: tally_of(sheet, tray) })
}

// The record's rows add up to the verdict card's counts.
pub proof fn the_trays_add_up(sheet: Sheet, grade: Grade) {
  spec in_samples = tally_of(sheet, :first).under(grade) + tally_of(sheet, :second).under(grade)
  spec set_aside = if grade == :faulty(:critical) {
    tally_of(sheet, :aside).under(grade)
  } else {
    0
  }

  claim counted(sheet).under(grade) == in_samples + set_aside
}

// The pieces that the record lists, which are those with a fault or a note.
pub fn with_findings(sheet: Sheet) -> List<Size> {
  claim every at: Size {
    has_finding =
      sheet.entries.get(at) is some(entry) and (entry.faults.size > 0 or not entry.note.is_blank())
    result.count_of(at) == if has_finding { 1 } else { 0 }
  }

  shown = in_order(sheet, :first) + in_order(sheet, :second) + in_order(sheet, :aside)

  prove every at: Size {
    is_shown = at < required(sheet) or (at < sheet.entries.size and sheet.entries[at] != Entry {})
    shown.count_of(at) == if is_shown { 1 } else { 0 }
  } by {
    trays.each_piece_is_in_one_tray(sheet, at)
  }

  shown.filter(
    at => not (sheet.entries[at].faults.is_empty() and sheet.entries[at].note.is_blank())
  )
}
