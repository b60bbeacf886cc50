import ../draw { counts_by_carton }
import ../standard_plan { standard_plan }

const scratch = Fault { severity: :minor, name: "Scratch" }
const thousand = Lot { size: 1000, per_carton: 50 }

fn resized(sheet: Sheet, lot: Lot) -> Sheet { sheet.after([:resize(lot, standard_plan().bands)]) }

fn pass(edit sheet: Sheet, pieces: [Size]) {
  for at in pieces { sheet.apply(:pass(at)) }
}

fn first(count: Size) -> List<Size> { List.filled_by(count, at => at) }

test "pieces that were worked on fill a smaller sample, wherever they were in the larger" {
  var sheet = sheet_for(thousand)
  pass(edit sheet, trays.in_order(sheet, :first)[..15])
  smaller = resized(sheet, Lot { size: 500, per_carton: 25 })
  expect smaller.verdict() == :accepted(:first) and trays.pieces_in(smaller, :aside).size == 2
}

test "a lot that would lack a drawn carton is refused, and the sheet stays as it was" {
  var sheet = sheet_for(thousand)
  pass(edit sheet, first(20))
  one_carton = Lot { size: 1000, per_carton: 1000 }
  expect sheet.refusal(one_carton, standard_plan().bands) is :lacks_carton(_)
  expect resized(sheet, one_carton) == sheet
}

test "only a changed size takes the plan's band as it is now" {
  sheet = sheet_for(thousand)
  edited = Bands(standard_plan().bands.covering(2000))
  repacked = sheet.after([:resize(Lot { size: 1000, per_carton: 51 }, edited)])
  expect repacked.band == sheet.band and repacked.first_lot() == thousand
  expect repacked.lot.per_carton == 51
  expect sheet.after([:resize(Lot { size: 999, per_carton: 50 }, edited)]).scheme().first == 32
  expect sheet.after([:resize(thousand, edited)]) == sheet
}

test "a small lot's samples are cut short, and grow again with it" {
  var sheet =
    resized(sheet_for(Lot { size: 1000, per_carton: 1000 }), Lot { size: 3, per_carton: 50 })

  expect sheet.scheme().first == 3 and sheet.scheme().second == 0
  pass(edit sheet, first(3))
  expect sheet.verdict() == :accepted(:first)
  expect resized(sheet, Lot { size: 30, per_carton: 50 }).verdict() == :unfinished(:first)
}

test "a plan that opens more cartons than its samples have pieces doesn't refuse every correction" {
  bands = Bands(Band { ..standard_plan().bands.covering(100), cartons: 100 })
  sheet = sheet_for(thousand, bands: bands)
  expect sheet.drawn_cartons().size == 16
  expect sheet.refusal(Lot { size: 995, per_carton: 50 }, bands) is none
}

type Few = Int where 1 <= it <= 60
type Quantities { cartons: Few, per_carton: Few, missing: Few }

fn Quantities.lot(self) -> Lot {
  Lot { size: @cartons * @per_carton - @missing % @per_carton, per_carton: @per_carton }
}

test "a slip that's put right leaves the draw, the entries and the verdict as they were" (
  right: Quantities,
  slips: (Quantities, Quantities),
  faulty: (u8, u8),
  worked: Few,
  seed: Int,
) {
  var sheet = sheet_for(right.lot(), seed: seed)
  count = min(worked, sheet.picks.size)
  pass(edit sheet, first(count))
  for at in [faulty.0, faulty.1] { sheet.apply(:toggle(at % count, scratch)) }
  pass(edit sheet, first(count))
  slip = Quantities { ..slips.1, cartons: right.cartons }
  back =
    resized(resized(resized(resized(sheet, slips.0.lot()), slip.lot()), slips.1.lot()), right.lot())
  expect back.picks == sheet.picks and back.entries == sheet.entries
  expect back.verdict() == sheet.verdict() and back.first_lot() == right.lot()
}

type Step =
  | pass_next(Few)
  | tick(u8, Fault)
  | measure(u8)
  | note(u8)
  | clear(u8)
  | relevel(Level)
  | resize(Quantities)
  | repack(per_carton: Few, missing: Few)

// A slow model of whether README.md's rules let `lot` be taken, which goes through it a piece at a
// time. `drawn` has the cartons that the sheet was drawn with.
fn will_do(sheet: Sheet, drawn: Set<Int>, lot: Lot) -> Bool {
  all = List.filled_by(lot.size, at => Pick {
    carton: at / lot.per_carton + 1,
    nth: at % lot.per_carton + 1,
  })

  cartons = Set.of(all.map(pick => pick.carton))
  band = standard_plan().bands.covering(lot.size)
  held = all.count(pick => drawn.has(pick.carton))
  cartons.has_all(drawn)
    and sheet.worked().all(piece => all.has(piece.pick))
    and cartons.size <= sheet.first_lot().cartons()
    and (drawn.size >= band.cartons or drawn.size == cartons.size)
    and Level.all.all(level => held >= band.scheme(level).fitted(lot.size).total())
}

// Checks one correction against README.md's rules, going by pieces and not by their positions.
fn check_correction(was: Sheet, now: Sheet, lot: Lot) {
  band = standard_plan().bands.covering(lot.size)
  expect now.lot == lot and now.scheme() == band.scheme(was.level()).fitted(lot.size)
  expect Set.of(now.picks).size == now.picks.size
  for at, pick in was.picks {
    expect was.entries[at] == (now.picks.find(pick).map(it => now.entries[it]) else Entry {})
  }

  worked = was.worked().size
  expect now.worked().size == worked and was.worked().all(piece => lot.has(piece.pick))
  for at in 0..band.most_pieces(lot.size) {
    expect lot.has(now.picks[at]) and (now.entries[at] != Entry {}) == (at < worked)
  }

  examined = was.worked().count(piece => piece.entry.is_looked_over())
  if now.verdict() is :accepted(_) { expect examined >= trays.required(now) }
  expect json.try_decode<Sheet>(json.encode(now)) == now
}

fn corrected(sheet: Sheet, drawn: Set<Int>, lot: Lot) -> Sheet {
  now = resized(sheet, lot)
  if lot != sheet.lot and will_do(sheet, drawn, lot) {
    check_correction(sheet, now, lot)
  } else {
    expect now == sheet
  }

  expect now.drawn_cartons() == drawn and now.picks.all(pick => drawn.has(pick.carton))
  now
}

test "any run of work and corrections keeps the cartons, and each entry on its piece" (
  entered: Quantities,
  steps: List<Step>,
  seed: Int,
) {
  var sheet = sheet_for(entered.lot(), seed: seed)
  drawn = Set.of(sheet.picks.map(pick => pick.carton))
  for step in steps {
    size = sheet.picks.size
    match step {
      :pass_next(count) => pass(edit sheet, first(min(size, sheet.examined() + count)))
      :tick(at, fault) => sheet.apply(:toggle(at % size, fault))
      :measure(at) =>
        sheet.apply(:measure(at % size, Quantity { name_key: "length", unit: "" }, Amount(7)))
      :note(at) => sheet.apply(:note(at % size, "Dull"))
      :clear(at) => sheet.apply(:clear(at % size))
      :relevel(start) => sheet.apply(:correct(Delivery {}, History { start }))
      :resize(quantities) => sheet = corrected(sheet, drawn, quantities.lot())
      // Few lots that are chosen at random have the right number of cartons.
      :repack(per_carton, missing) =>
        sheet = corrected(sheet, drawn, Quantities { ..entered, per_carton, missing }.lot())
    }
  }

  expect sheet.first_lot() == entered.lot()
}

test "going back to an untouched draw doesn't move a fault out of the first sample" {
  (entered, seed) = (Lot { size: 1200, per_carton: 50 }, each(0..20))
  var sheet = resized(sheet_for(entered, seed: seed), Lot { size: 600, per_carton: 25 })
  expect sheet.lot.size == 600
  for at in [18, 19] { sheet.apply(:toggle(at, scratch)) }
  pass(edit sheet, first(39))
  expect sheet.verdict() == :unfinished(:second)
  expect resized(sheet, entered).verdict() == :unfinished(:second)
}

// A draw of 64 pieces over four cartons, of which the clerk has been asked for 20.
fn drawn_from(lot: Lot, seed: Int) -> Drawn {
  picks = draw(lot, 4, 64, seed)
  Drawn { lot, asked: picks[..20], others: picks[20..] }
}

fn redealt(was: Drawn, lot: Lot, spread: Spread, count: Size) -> List<Pick> {
  redeal(was, Set.of(cartons_of(was.asked + was.others)), lot, spread, count)
}

test "a draw that still fits its lot is only cut short or carried on" {
  (per_carton, seed) = (each(50, 3, 1), each(0..5))
  was = drawn_from(Lot { size: 1000, per_carton }, seed)
  repacked = Lot { size: 2000, per_carton: 2 * per_carton }
  expect redealt(was, repacked, 4, 100)[..64] == was.asked + was.others
  expect redealt(was, repacked, 3, 40) == was.asked + was.others[..20]
}

test "a carton in reserve is opened if the plan opens more, or if the open ones hold too few" {
  was = drawn_from(Lot { size: 1000, per_carton: 10 }, 7)
  wider = redealt(was, Lot { size: 4000, per_carton: 40 }, 5, 160)
  expect counts_by_carton(wider[..50]) == [10, 10, 10, 10, 10]
  shallower = redealt(was, Lot { size: 400, per_carton: 4 }, 4, 18)
  expect counts_by_carton(shallower) == [4, 4, 4, 4, 1, 1]
  for picks in [wider, shallower] {
    expect cartons_of(was.asked + was.others).starts_with(cartons_of(picks))
  }
}

type Small = Int where 1 <= it <= 40

test "a corrected draw can take a whole lot, however it was and is packed" (
  sizes: (Small, Small),
  packing: (Small, Small),
  spread: Small,
  asked: Small,
  seed: Int,
) {
  lot = Lot { size: sizes.0, per_carton: packing.0 }
  picks = draw(lot, spread, lot.size, seed)
  was = Drawn { lot, asked: picks.first_items(asked), others: picks[min(asked, lot.size)..] }
  corrected = Lot { size: sizes.1, per_carton: packing.1 }
  all = draw(corrected, 1, corrected.size, 0)
  whole = redeal(was, Set.of(cartons_of(all)), corrected, spread, corrected.size)
  expect Set.of(whole) == Set.of(all)
}
