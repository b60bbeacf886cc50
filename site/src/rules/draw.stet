// Draws cartons at random, and says which pieces to pull from them.
import random { Rng }
import ./plan { LotSize, Spread }

// Cartons are numbered from 1, and only the last may be short.
pub data Lot { size: LotSize, per_carton: LotSize }

pub fn Lot.cartons(self) -> Int { @size.ceil_div(@per_carton) }

// How many pieces these cartons of the lot hold between them.
pub fn Lot.held_by(self, cartons: [Int]) -> Int {
  cartons.sum(carton => min(@per_carton, @size - (carton - 1) * @per_carton))
}

// The `nth` piece that's pulled from a carton, counting from 1.
pub data Pick { carton: Int, nth: Int }

pub fn Lot.has(self, pick: Pick) -> Bool {
  // A carton holds what the full ones before it have left, up to a cartonful.
  spec holds = min(@per_carton, @size - (pick.carton - 1) * @per_carton)
  claim result == (pick.carton >= 1 and 1 <= pick.nth <= holds)

  1 <= pick.carton <= @cartons()
    and 1 <= pick.nth <= @per_carton
    and (pick.carton - 1) * @per_carton + pick.nth <= @size
}

pub spec fn all_differ<T: Equal>(items: [T]) -> Bool {
  every later in 0..items.size {
    every earlier in 0..later { items[earlier] != items[later] }
  }
}

// Returns the pieces in the order that the samples use them. They come from `spread` cartons in
// turn, so a sample of any size is spread evenly. More cartons are drawn only if those run out.
pub fn draw(lot: Lot, spread: Size, count: Size, seed: Int) -> List<Pick> {
  require spread >= 1 and count <= lot.size
  claim result.size == count and all_differ(result)
  claim every pick in result { lot.has(pick) }

  var rng = random.new(seed), opened = List<Int>(), picks = List<Pick>()
  while picks.size < count {
    // Each round uses fresh cartons, so it repeats no pick.
    invariant every pick in picks { lot.has(pick) and opened.has(pick.carton) }

    wanted = min(spread, lot.cartons() - opened.size)
    cartons = draw_cartons(lot, wanted, opened, edit rng)
    picks.extend(deal(lot, cartons, count - picks.size))
    opened.extend(cartons)
  }

  picks.truncate(count)
  picks
}

fn draw_cartons(lot: Lot, count: Size, opened: [Int], edit rng: Rng) -> List<Int> {
  claim all_differ(result) and every carton in result { not opened.has(carton) }

  var cartons = List<Int>()
  while cartons.size < count {
    carton = rng.between(1, lot.cartons())
    if not cartons.has(carton) and not opened.has(carton) { cartons.push(carton) }
  }

  cartons
}

// Takes a piece from each carton in turn, until there are at least `count` or the cartons are
// empty.
pub fn deal(lot: Lot, cartons: [Int], count: Int) -> List<Pick> {
  proved require all_differ(cartons)
  claim all_differ(result) and every pick in result { lot.has(pick) and cartons.has(pick.carton) }

  var picks = List<Pick>()
  for nth in 1..=min(lot.per_carton, count) {
    // Each turn goes one piece deeper, so it repeats no pick.
    invariant every done in picks {
      lot.has(done) and cartons.has(done.carton) and done.nth < nth
    }

    if picks.size >= count { break }
    for carton in cartons {
      invariant all_differ(picks)

      pick = Pick { carton, nth }
      if lot.has(pick) { picks.push(pick) }
    }
  }

  picks
}

pub fn cartons_of(picks: [Pick]) -> List<Int> { Set.of(picks.map(pick => pick.carton)).keys() }

// The fewest cartons that a sample can come from, and whether every draw opens just that many.
pub fn Lot.fewest_cartons(self, spread: Spread, pieces: Size) -> (Int, Bool) {
  planned = min(spread, min(@cartons(), pieces))
  fewest = max(planned, pieces.ceil_div(@per_carton))
  shortfall = @cartons() * @per_carton - @size
  always_hold_enough = planned * @per_carton - shortfall >= pieces
  (fewest, always_hold_enough or fewest == min(@cartons(), pieces))
}
