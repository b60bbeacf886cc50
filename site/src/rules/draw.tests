pub fn counts_by_carton(picks: [Pick]) -> List<Int> {
  var counts = Map<Int, Int>()
  for pick in picks { counts.get_or_insert(pick.carton, 0) += 1 }
  counts.values()
}

test "every sample is spread evenly over the same cartons" {
  picks = draw(Lot { size: 4000, per_carton: 100 }, 5, 160, 7)
  expect counts_by_carton(picks[..32]) == [7, 7, 6, 6, 6]
  expect counts_by_carton(picks) == [32, 32, 32, 32, 32]
}

test "more cartons are opened when the first ones run out" {
  expect counts_by_carton(draw(Lot { size: 400, per_carton: 4 }, 2, 11, 7)) == [4, 4, 2, 1]
  expect draw(Lot { size: 1_000_000_000, per_carton: 1 }, 100, 1000, 7).size == 1000
}

type Few = Int where 1 <= it <= 40

test "a draw can take a whole lot, however it's packed" (
  size: Few,
  per_carton: Few,
  spread: Few,
  seed: Int,
) {
  counts = counts_by_carton(draw(Lot { size, per_carton }, spread, size, seed))
  expect counts.sum() == size
  expect counts.count(count => count == per_carton) == size / per_carton
}

test "each carton is about as likely to come first" {
  var firsts = List<Pick>()
  for seed in 0..2000 {
    firsts.extend(draw(Lot { size: 95, per_carton: 10 }, 3, 1, seed))
  }

  counts = counts_by_carton(firsts)
  expect counts.size == 10 and counts.all(count => 150 < count < 250)
}

test "a draw opens as many cartons as were forecast" (
  size: Few,
  per_carton: Few,
  spread: Few,
  wanted: Few,
  seed: Int,
) {
  (lot, pieces) = (Lot { size, per_carton }, min(size, wanted))
  opened = counts_by_carton(draw(lot, spread, pieces, seed)).size
  (fewest, is_exact) = lot.fewest_cartons(spread, pieces)
  expect if is_exact { opened == fewest } else { opened >= fewest }
}
