// Lays a sheet's pieces out as the clerk works through them: by sample, and then by carton.
import ./faults { Entry, Tally, tally }
import ./sheet { Sheet }

// A piece is set aside if it has an entry, but a correction has left it out of both samples.
pub table Tray | label: Str {
  first        | "First sample"
  second       | "Second sample"
  aside        | "Set aside"
}

// The pieces to take from one carton, by their positions on the sheet.
pub data Pull { key carton: Int, pieces: List<Size> }

// How many pieces the verdict is based on.
pub fn required(sheet: Sheet) -> Size {
  if sheet.verdict().stage() == :first { sheet.scheme().first } else { sheet.scheme().total() }
}

pub fn tray_of(sheet: Sheet, at: Size) -> Tray {
  if at < sheet.scheme().first { :first } else if at < required(sheet) { :second } else { :aside }
}

pub fn pieces_in(sheet: Sheet, tray: Tray) -> List<Size> {
  all: List<Size> = List.filled_by(sheet.picks.size, at => at)
  match tray {
    :first => all[..sheet.scheme().first]
    :second => all[sheet.scheme().first..required(sheet)]
    :aside => all[required(sheet)..].filter(at => sheet.entries[at] != Entry {})
  }
}

pub fn in_use(sheet: Sheet) -> List<Tray> {
  Tray.all.filter(tray => not pieces_in(sheet, tray).is_empty())
}

pub fn tally_of(sheet: Sheet, tray: Tray) -> Tally {
  tally(pieces_in(sheet, tray).map(at => sheet.entries[at].grade()))
}

pub fn pulls(sheet: Sheet, tray: Tray) -> List<Pull> {
  var by_carton = Map<Int, List<Size>>()
  for at in pieces_in(sheet, tray) { by_carton.get_or_insert(sheet.picks[at].carton, []).push(at) }
  by_carton.map((carton, pieces) => Pull { carton, pieces }).sorted_by(pull => pull.carton)
}

// This includes any that are in reserve, for a second sample or a stricter level.
pub fn drawn_cartons(sheet: Sheet) -> Set<Int> { Set.of(sheet.picks.map(pick => pick.carton)) }

pub fn opened_cartons(sheet: Sheet) -> List<Int> {
  Set.of(sheet.picks[..required(sheet)].map(pick => pick.carton)).keys().sorted()
}

// A tray's pieces in the order that they're shown.
pub fn in_order(sheet: Sheet, tray: Tray) -> List<Size> {
  pulls(sheet, tray).flat_map(pull => pull.pieces)
}

pub fn unexamined(sheet: Sheet, pieces: [Size]) -> List<Size> {
  pieces.filter(at => sheet.entries[at].grade() == :unexamined)
}

pub fn starting_piece(sheet: Sheet, tray: Tray) -> Size? {
  pieces = in_order(sheet, tray)
  (unexamined(sheet, pieces) + pieces).first()
}

// Goes round to any that were skipped. It never leaves the tray, so one press too many can't pass a
// piece that hasn't been pulled yet.
pub fn next_unexamined(sheet: Sheet, at: Size) -> Size? {
  pieces = in_order(sheet, tray_of(sheet, at))
  place = try pieces.find(at)
  unexamined(sheet, pieces[place + 1..] + pieces[..place]).first()
}

// The counts that the verdict rests on. A critical piece counts even if it's set aside.
pub fn counted(sheet: Sheet) -> Tally {
  grades = sheet.grades()
  Tally { ..tally(grades[..required(sheet)]), critical: tally(grades).critical }
}

// The piece that's `steps` further along the same tray.
pub fn neighbor(sheet: Sheet, at: Size, steps: Int) -> Size? {
  pieces = in_order(sheet, tray_of(sheet, at))
  place = try pieces.find(at)
  pieces.get(place + steps)
}
