// The sample plan, which has a scheme for every lot size at every level of inspection.
import json { Json }
import ./faults { Fault }
import ./level_order { Rule }
import ./scheme { Limits, Scheme }
import ./switching { Level, Switching }

pub const max_lot_size = 1_000_000_000

// A `where`'s message can't name a constant, so change this one along with `max_lot_size`.
pub type LotSize = Int
  where 1 <= it <= max_lot_size, "Enter a whole number from 1 to 1,000,000,000."

pub type Spread = Int where 1 <= it <= 100, "Enter a whole number from 1 to 100."

// A band covers the lot sizes from its `from` up to the next band's. Its samples are spread over
// `cartons` cartons at every level, so a change of level needs no new draw.
pub data Band { from: LotSize, cartons: Spread, reduced: Scheme, normal: Scheme, tightened: Scheme }

pub fn Band.scheme(self, level: Level) -> Scheme {
  match level {
    :reduced => @reduced
    :normal => @normal
    :tightened => @tightened
  }
}

pub fn Band.set_scheme(edit self, level: Level, scheme: Scheme) {
  claim every other: Level {
    @scheme(other) == if other == level { scheme } else { (old self).scheme(other) }
  }

  match level {
    :reduced => @reduced = scheme
    :normal => @normal = scheme
    :tightened => @tightened = scheme
  }
}

// The most pieces that any level could ask for.
pub fn Band.most_pieces(self, lot_size: LotSize) -> Size {
  min(lot_size, max(@reduced.total(), max(@normal.total(), @tightened.total())))
}

spec fn are_no_higher(limits: Limits, other: Limits) -> Bool {
  limits.accept <= other.accept and limits.reject <= other.reject
}

// No sample shrinks at a stricter level, and none of Tightened's limits is above Normal's.
pub spec fn Band.is_in_order(self) -> Bool {
  @reduced.first <= @normal.first <= @tightened.first
    and @reduced.total() <= @normal.total() <= @tightened.total()
    and are_no_higher(@tightened.minor, @normal.minor)
    and are_no_higher(@tightened.major, @normal.major)
    and @tightened.allows_in_all(:minor) <= @normal.allows_in_all(:minor)
    and @tightened.allows_in_all(:major) <= @normal.allows_in_all(:major)
}

pub type Bands { pub readonly all: List<Band> }
  // Every lot size is in exactly one band.
  claim @all.size >= 1 and @all[0].from == 1
  // allow(slow-guard): Bands are entered by hand, so there are only a few.
  claim every later in 0..@all.size {
    every earlier in 0..later { @all[earlier].from < @all[later].from }
  }
  // No edit puts a band's levels out of order, though a plan may have been saved that way.
  claim every method {
    if (every band in old @all { band.is_in_order() }) {
      every band in @all { band.is_in_order() }
    }
  }

pub fn Bands.new(only: Band) -> Bands { Bands { all: [Band { ..only, from: 1 }] } }

fn Bands.position_for(self, lot_size: LotSize) -> Size {
  @all.find_last_where(band => band.from <= lot_size) else panic("the first band starts at 1")
}

pub fn Bands.covering(self, lot_size: LotSize) -> Band {
  claim @all.has(result) and result.from <= lot_size
  claim every band in @all { band.from <= result.from or band.from > lot_size }

  @all[@position_for(lot_size)]
}

pub data OutOfOrder { rule: Rule }

// Adds a band, in place of any that starts at the same size. `replaced` is where it started before
// this edit, or none for a new band.
pub fn Bands.put(edit self, band: Band, replaced: LotSize? = none) {
  claim if band.is_in_order() { succeeds }
  claim if fails { identical(self, old self) } else { @all.has(band) }
  claim every other in @all { other == band or (old @all).has(other) }
  claim every other in old @all {
    other.from == band.from or other.from == replaced or @all.has(other)
  }

  // Only a band that was out of order can be left so, whatever state the others are in.
  claim if succeeds and not band.is_in_order() {
    replaced is some(from) and not (old self).covering(from).is_in_order()
  }

  broken = match replaced {
    some(from) => level_order.worsened_by(band, @covering(from))
    none => level_order.broken_by(band).first()
  }

  if broken is some(rule) { fail OutOfOrder { rule } }
  if replaced is some(from) { @remove(from) }
  at = @position_for(band.from)
  if @all[at].from == band.from { @all[at] = band } else { @all.insert(at + 1, band) }
}

// The band below takes over the lots of one that's removed, so the first has to stay.
pub fn Bands.remove(edit self, from: LotSize) {
  claim every band in old @all { @all.has(band) == (band.from != from or from == 1) }
  claim every band in @all { (old @all).has(band) }

  at = @position_for(from)
  if at > 0 and @all[at].from == from { _ = @all.remove(at) }
}

// `checklist` has the faults that are offered for each piece.
pub data Plan { bands: Bands, switching: Switching, checklist: List<Fault> }

pub Bands is Json
pub Plan is Json
