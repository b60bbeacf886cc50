// Lays a sheet's pieces out as the clerk works through them: by sample, and then by carton.
import ./draw { Pick, all_differ }
import ./faults { Entry, Grade, Severity }
import ./measurements { Measurement }
import ./sheet { Sheet }
import ./verdict { judge_samples }

// A piece is set aside if it has an entry, but a correction has left it out of both samples.
pub table Tray | label: Str {
  first        | "First sample"
  second       | "Second sample"
  aside        | "Set aside"
}

// The pieces to take from one carton, by their positions on the sheet.
pub data Pull { key carton: Int, pieces: List<Size> }

// How many pieces the verdict is based on.
pub fn required(sheet: Sheet) -> Size {
  claim 1 <= sheet.scheme().first <= result <= sheet.entries.size

  if sheet.verdict().stage() == :first { sheet.scheme().first } else { sheet.scheme().total() }
}

// The verdict rests on the required pieces alone, and on how many faulty ones there are in all.
pub proof fn no_other_piece_matters(sheet: Sheet, other: Sheet) {
  require other.scheme() == sheet.scheme()
  require other.grades()[..required(sheet)] == sheet.grades()[..required(sheet)]
  require every at in 0..required(sheet) { other.is_examined(at) == sheet.is_examined(at) }
  require every severity: Severity {
    other.grades().count_of(:faulty(severity)) == sheet.grades().count_of(:faulty(severity))
  }

  claim other.verdict() == sheet.verdict()

  prove other.grades()[..sheet.scheme().first] == sheet.grades()[..sheet.scheme().first]
  prove other.grades().has(:faulty(:critical)) == sheet.grades().has(:faulty(:critical))
  prove judge_samples(other.scheme(), other.grades(), other.examined())
    == judge_samples(sheet.scheme(), sheet.grades(), sheet.examined())
}

// Each required piece belongs in just one of the samples. Any other is shown if it has an entry.
spec fn belongs(sheet: Sheet, at: Int, tray: Tray) -> Bool {
  match tray {
    :first => 0 <= at < sheet.scheme().first
    :second => sheet.scheme().first <= at < required(sheet)
    :aside => required(sheet) <= at < sheet.entries.size
      and not sheet.entries[at].is_blank(sheet.measurements())
  }
}

pub fn tray_of(sheet: Sheet, at: Size) -> Tray {
  claim every tray: Tray {
    if belongs(sheet, at, tray) { result == tray }
  }

  if at < sheet.scheme().first { :first } else if at < required(sheet) { :second } else { :aside }
}

pub fn pieces_in(sheet: Sheet, tray: Tray) -> List<Size> {
  claim all_differ(result) and every at: Size { result.has(at) == belongs(sheet, at, tray) }

  all: List<Size> = List.filled_by(sheet.picks.size, at => at)
  match tray {
    :first => all[..sheet.scheme().first]
    :second => all[sheet.scheme().first..required(sheet)]
    :aside => with_entries(sheet.entries, sheet.measurements(), required(sheet))
  }
}

// The pieces from `start` on that aren't blank. Leaving out the blank ones loses no examined piece.
fn with_entries(entries: [Entry], measurements: [Measurement], start: Size) -> List<Size> {
  proved require start <= entries.size
  claim all_differ(result)
  claim every at: Size {
    result.has(at) == (start <= at < entries.size and not entries[at].is_blank(measurements))
  }

  claim every grade: Grade {
    grade == :unexamined
      or graded(result, entries, measurements, grade)
        == entries[start..].count(entry => entry.grade(measurements) == grade)
  }

  var pieces = List<Size>()
  for done in start..entries.size {
    invariant every grade: Grade {
      grade == :unexamined
        or graded(pieces, entries, measurements, grade)
          == entries[start..done].count(entry => entry.grade(measurements) == grade)
    }

    if not entries[done].is_blank(measurements) { pieces.push(done) }
  }

  pieces
}

pub spec fn graded(
  pieces: [Size],
  entries: [Entry],
  measurements: [Measurement],
  grade: Grade,
) -> Int {
  pieces.count(at => entries.get(at)?.grade(measurements) == grade)
}

pub proof fn each_piece_is_in_one_tray(sheet: Sheet, at: Size) {
  spec is_shown = at < required(sheet)
    or (at < sheet.entries.size and not sheet.entries[at].is_blank(sheet.measurements()))
  spec first = pieces_in(sheet, :first).count_of(at)
  spec second = pieces_in(sheet, :second).count_of(at)
  spec aside = pieces_in(sheet, :aside).count_of(at)
  claim first + second + aside == if is_shown { 1 } else { 0 }
}

pub fn in_use(sheet: Sheet) -> List<Tray> {
  claim all_differ(result)
  claim every tray: Tray { result.has(tray) == (pieces_in(sheet, tray).size > 0) }

  Tray.all.filter(tray => not pieces_in(sheet, tray).is_empty())
}

pub fn pulls(sheet: Sheet, tray: Tray) -> List<Pull> {
  // The clerk is shown each of the tray's pieces just once, under the carton that it's drawn from.
  claim is_permutation(result.flat_map(pull => pull.pieces), pieces_in(sheet, tray))
  claim every pull in result {
    pull.pieces.size > 0 and every at in pull.pieces { sheet.picks.get(at)?.carton == pull.carton }
  }

  claim all_differ(result.map(pull => pull.carton))

  by_carton(pieces_in(sheet, tray), sheet.picks)
}

// Each pull has all of its carton's pieces, and no carton has two pulls.
spec fn are_cartons_of(pulls: [Pull], pieces: [Size], picks: [Pick]) -> Bool {
  all_differ(pulls.map(pull => pull.carton)) and every pull in pulls {
    pull.pieces == pieces.filter(at => picks.get(at)?.carton == pull.carton)
  }
}

fn by_carton(pieces: [Size], picks: [Pick]) -> List<Pull> {
  proved require every at in pieces { at < picks.size }
  claim is_permutation(result.flat_map(pull => pull.pieces), pieces)
  claim are_cartons_of(result, pieces, picks) and every pull in result { pull.pieces.size > 0 }

  groups = pieces.group_by(at => picks[at].carton)
  unsorted = groups.map((carton, group) => Pull { carton, pieces: group })
  prove every at in pieces {
    any pull in unsorted { pull.carton == picks[at].carton }
  }

  sorted = unsorted.sorted_by(pull => pull.carton)
  prove are_cartons_of(sorted, pieces, picks)

  // A piece is in its own carton's pull and no other, so joining the pulls gives it just once.
  prove every at: Size {
    sorted.flat_map(pull => pull.pieces).count_of(at) == pieces.count_of(at)
  } by {
    only_its_carton_has(at, sorted, pieces, picks)
  }

  sorted
}

proof fn only_its_carton_has(at: Size, pulls: [Pull], pieces: [Size], picks: [Pick]) {
  require are_cartons_of(pulls, pieces, picks)

  spec is_pulled = any pull in pulls { picks.get(at)?.carton == pull.carton }
  claim pulls.flat_map(pull => pull.pieces).count_of(at)
    == if is_pulled { pieces.count_of(at) } else { 0 }

  if pulls.size > 0 { only_its_carton_has(at, pulls[1..], pieces, picks) }
}

pub fn opened_cartons(sheet: Sheet) -> List<Int> {
  claim all_differ(result)
  claim every carton: Int {
    result.has(carton) == (any pick in sheet.picks[..required(sheet)] { pick.carton == carton })
  }

  Set.of(sheet.picks[..required(sheet)].map(pick => pick.carton)).keys().sorted()
}

// A tray's pieces in the order that they're shown.
pub fn in_order(sheet: Sheet, tray: Tray) -> List<Size> {
  claim is_permutation(result, pieces_in(sheet, tray))

  pulls(sheet, tray).flat_map(pull => pull.pieces)
}

pub fn unfinished(sheet: Sheet, pieces: [Size]) -> List<Size> {
  pieces.filter(at => not sheet.is_examined(at))
}

pub fn starting_piece(sheet: Sheet, tray: Tray) -> Size? {
  pieces = in_order(sheet, tray)
  (unfinished(sheet, pieces) + pieces).first()
}

// Goes round to any that were skipped. It never leaves the tray, so one press too many can't pass a
// piece that hasn't been pulled yet.
pub fn next_unfinished(sheet: Sheet, at: Size) -> Size? {
  pieces = in_order(sheet, tray_of(sheet, at))
  place = try pieces.find(at)
  unfinished(sheet, pieces[place + 1..] + pieces[..place]).first()
}

// The piece that's `steps` further along the same tray.
pub fn neighbor(sheet: Sheet, at: Size, steps: Int) -> Size? {
  pieces = in_order(sheet, tray_of(sheet, at))
  place = try pieces.find(at)
  pieces.get(place + steps)
}
