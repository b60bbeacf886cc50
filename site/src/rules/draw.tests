fn counts_by_carton(picks: [Pick]) -> List<Int> {
  var counts = Map<Int, Int>()
  for pick in picks { counts.get_or_insert(pick.carton, 0) += 1 }
  counts.values()
}

test "every sample is spread evenly over the same cartons" {
  picks = draw(Lot { size: 4000, per_carton: 100 }, 5, 160, 7)
  expect counts_by_carton(picks[..32]) == [7, 7, 6, 6, 6]
  expect counts_by_carton(picks) == [32, 32, 32, 32, 32]
}

test "more cartons are opened when the first ones run out" {
  expect counts_by_carton(draw(Lot { size: 400, per_carton: 4 }, 2, 11, 7)) == [4, 4, 2, 1]
  expect draw(Lot { size: 1_000_000_000, per_carton: 1 }, 100, 1000, 7).size == 1000
}

type Few = Int where 1 <= it <= 40

test "a draw can take a whole lot, however it's packed" (
  size: Few,
  per_carton: Few,
  spread: Few,
  seed: Int,
) {
  counts = counts_by_carton(draw(Lot { size, per_carton }, spread, size, seed))
  expect counts.sum() == size
  expect counts.count(count => count == per_carton) == size / per_carton
}

test "each carton is about as likely to come first" {
  var firsts = List<Pick>()
  for seed in 0..2000 {
    firsts.extend(draw(Lot { size: 95, per_carton: 10 }, 3, 1, seed))
  }

  counts = counts_by_carton(firsts)
  expect counts.size == 10 and counts.all(count => 150 < count < 250)
}

test "a draw opens as many cartons as were forecast" (
  size: Few,
  per_carton: Few,
  spread: Few,
  wanted: Few,
  seed: Int,
) {
  (lot, pieces) = (Lot { size, per_carton }, min(size, wanted))
  opened = counts_by_carton(draw(lot, spread, pieces, seed)).size
  (fewest, is_exact) = lot.fewest_cartons(spread, pieces)
  expect if is_exact { opened == fewest } else { opened >= fewest }
}

// A draw of 64 pieces over four cartons, of which the clerk has been asked for 20.
fn drawn_from(lot: Lot, seed: Int) -> Drawn {
  picks = draw(lot, 4, 64, seed)
  Drawn { lot, asked: picks[..20], others: picks[20..] }
}

const thousand = Lot { size: 1000, per_carton: 50 }

fn redealt(was: Drawn, lot: Lot, spread: Spread, count: Size) -> List<Pick> {
  redeal(was, Set.of(cartons_of(was.asked + was.others)), lot, spread, count)
}

test "a draw that still fits its lot is only cut short or carried on" {
  (per_carton, seed) = (each(50, 3, 1), each(0..5))
  was = drawn_from(Lot { size: 1000, per_carton }, seed)
  repacked = Lot { size: 2000, per_carton: 2 * per_carton }
  expect redealt(was, repacked, 4, 100)[..64] == was.asked + was.others
  expect redealt(was, repacked, 3, 40) == was.asked + was.others[..20]
}

test "a carton in reserve is opened if the plan opens more, or if the open ones hold too few" {
  was = drawn_from(Lot { size: 1000, per_carton: 10 }, 7)
  wider = redealt(was, Lot { size: 4000, per_carton: 40 }, 5, 160)
  expect counts_by_carton(wider[..50]) == [10, 10, 10, 10, 10]
  shallower = redealt(was, Lot { size: 400, per_carton: 4 }, 4, 18)
  expect counts_by_carton(shallower) == [4, 4, 4, 4, 1, 1]
  for picks in [wider, shallower] {
    expect cartons_of(was.asked + was.others).starts_with(cartons_of(picks))
  }
}

test "a corrected draw can take a whole lot, however it was and is packed" (
  sizes: (Few, Few),
  packing: (Few, Few),
  spread: Few,
  asked: Few,
  seed: Int,
) {
  lot = Lot { size: sizes.0, per_carton: packing.0 }
  picks = draw(lot, spread, lot.size, seed)
  was = Drawn { lot, asked: picks.first_items(asked), others: picks[min(asked, lot.size)..] }
  corrected = Lot { size: sizes.1, per_carton: packing.1 }
  all = draw(corrected, 1, corrected.size, 0)
  whole = redeal(was, Set.of(cartons_of(all)), corrected, spread, corrected.size)
  expect Set.of(whole) == Set.of(all)
}
