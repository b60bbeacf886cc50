import json
import ./amounts { Amount }
import ./draw { Lot }
import ./faults { Fault }
import ./measurements { Quantity }
import ./plan { Band, Bands }
import ./sheet { Arrival, Change, Delivery, Sheet }
import ./standard_plan { standard_plan }
import ./switching { History, Level }
import ./trays

const scratch = Fault { severity: :minor, name: "Scratch" }
const thousand = Lot { size: 1000, per_carton: 50 }

fn sheet_for(lot: Lot, seed: Int = 7) -> Sheet {
  arrival = Arrival { delivery: Delivery {}, lot, history: History {} }
  Sheet(1, arrival, standard_plan(), Clock.now(), seed)
}

fn resized(sheet: Sheet, lot: Lot) -> Sheet { sheet.after([:resize(lot, standard_plan().bands)]) }

fn pass(edit sheet: Sheet, pieces: [Size]) {
  for at in pieces { sheet.apply(:pass(at)) }
}

fn first(count: Size) -> List<Size> { List.filled_by(count, at => at) }

test "pieces that were worked on fill a smaller sample, wherever they were in the larger" {
  var sheet = sheet_for(thousand)
  pass(edit sheet, trays.in_order(sheet, :first)[..15])
  smaller = resized(sheet, Lot { size: 500, per_carton: 25 })
  expect smaller.verdict() == :accepted(:first) and trays.pieces_in(smaller, :aside).size == 2
}

test "a lot that would lack a drawn carton is refused, and the sheet stays as it was" {
  var sheet = sheet_for(thousand)
  pass(edit sheet, first(20))
  one_carton = Lot { size: 1000, per_carton: 1000 }
  expect sheet.refusal(one_carton, standard_plan().bands) is :lacks_carton(_)
  expect resized(sheet, one_carton) == sheet
}

test "only a changed size takes the plan's band as it is now" {
  sheet = sheet_for(thousand)
  edited = Bands(standard_plan().bands.covering(2000))
  repacked = sheet.after([:resize(Lot { size: 1000, per_carton: 51 }, edited)])
  expect repacked.band == sheet.band and repacked.first_lot() == thousand
  expect repacked.lot.per_carton == 51
  expect sheet.after([:resize(Lot { size: 999, per_carton: 50 }, edited)]).scheme().first == 32
  expect sheet.after([:resize(thousand, edited)]) == sheet
}

test "a small lot's samples are cut short, and grow again with it" {
  var sheet =
    resized(sheet_for(Lot { size: 1000, per_carton: 1000 }), Lot { size: 3, per_carton: 50 })

  expect sheet.scheme().first == 3 and sheet.scheme().second == 0
  pass(edit sheet, first(3))
  expect sheet.verdict() == :accepted(:first)
  expect resized(sheet, Lot { size: 30, per_carton: 50 }).verdict() == :unfinished(:first)
}

type Few = Int where 1 <= it <= 60
type Quantities { cartons: Few, per_carton: Few, missing: Few }

fn Quantities.lot(self) -> Lot {
  Lot { size: @cartons * @per_carton - @missing % @per_carton, per_carton: @per_carton }
}

test "a slip that's put right leaves the draw, the entries and the verdict as they were" (
  right: Quantities,
  slips: (Quantities, Quantities),
  faulty: (u8, u8),
  worked: Few,
  seed: Int,
) {
  var sheet = sheet_for(right.lot(), seed: seed)
  count = min(worked, sheet.picks.size)
  pass(edit sheet, first(count))
  for at in [faulty.0, faulty.1] { sheet.apply(:toggle(at % count, scratch)) }
  pass(edit sheet, first(count))
  back = resized(resized(resized(sheet, slips.0.lot()), slips.1.lot()), right.lot())
  expect back.picks == sheet.picks and back.entries == sheet.entries
  expect back.verdict() == sheet.verdict() and back.first_lot() == right.lot()
}

type Step =
  | pass_next(Few)
  | tick(u8, Fault)
  | measure(u8)
  | note(u8)
  | clear(u8)
  | relevel(Level)
  | resize(Quantities)

// Checks one correction against the ticket's words, going by pieces and not by their positions.
fn check_correction(was: Sheet, now: Sheet, lot: Lot) {
  band = standard_plan().bands.covering(lot.size)
  expect now.lot == lot and now.scheme() == band.scheme(was.level()).fitted(lot.size)
  expect Set.of(now.picks).size == now.picks.size
  for at, pick in was.picks {
    expect was.entries[at] == (now.picks.find(pick).map(it => now.entries[it]) else Entry {})
  }

  expect now.worked().size == was.worked().size
  usable = was.worked().count(piece => lot.has(piece.pick))
  for at in 0..band.most_pieces(lot.size) {
    expect lot.has(now.picks[at]) and (now.entries[at] != Entry {}) == (at < usable)
  }

  examined = was.worked().count(piece => lot.has(piece.pick) and piece.entry.is_looked_over())
  if now.verdict() is :accepted(_) { expect examined >= trays.required(now) }
  expect json.try_decode<Sheet>(json.encode(now)) == now
}

test "any run of work and corrections keeps each entry on its piece, and samples only the lot" (
  entered: Quantities,
  steps: List<Step>,
  seed: Int,
) {
  var sheet = sheet_for(entered.lot(), seed: seed)
  for step in steps {
    size = sheet.picks.size
    match step {
      :pass_next(count) => pass(edit sheet, first(min(size, sheet.examined() + count)))
      :tick(at, fault) => sheet.apply(:toggle(at % size, fault))
      :measure(at) =>
        sheet.apply(:measure(at % size, Quantity { name_key: "length", unit: "" }, Amount(7)))
      :note(at) => sheet.apply(:note(at % size, "Dull"))
      :clear(at) => sheet.apply(:clear(at % size))
      :relevel(start) => sheet.apply(:correct(Delivery {}, History { start }))
      :resize(quantities) => {
        now = resized(sheet, quantities.lot())
        if now.lot != sheet.lot { check_correction(sheet, now, quantities.lot()) }
        sheet = now
      }
    }
  }

  expect sheet.first_lot() == entered.lot()
}

test "going back to an untouched draw doesn't move a fault out of the first sample" {
  (entered, seed) = (Lot { size: 1200, per_carton: 50 }, each(0..20))
  var sheet = resized(sheet_for(entered, seed: seed), Lot { size: 600, per_carton: 25 })
  expect sheet.lot.size == 600
  for at in [18, 19] { sheet.apply(:toggle(at, scratch)) }
  pass(edit sheet, first(39))
  expect sheet.verdict() == :unfinished(:second)
  expect resized(sheet, entered).verdict() == :unfinished(:second)
}
