// A double sampling scheme: how many pieces to pull, and how many of them may be faulty.
import ./faults { Severity }

// The sheet draws a tile for every piece, and this keeps it quick.
pub const max_sample = 500

pub type SampleSize = Int where 0 <= it <= max_sample
pub type Limit = Int where 0 <= it <= 2 * max_sample

// The limits on the pieces of one severity. The first sample passes with `accept` or fewer, and
// fails with `reject` or more. Between those, both samples together may have `accept_both`.
pub data Limits { accept: Limit, reject: Limit, accept_both: Limit }
  where accept < reject <= accept_both + 1

// Whether a first sample can be inconclusive.
pub fn Limits.has_gap(self) -> Bool { @reject > @accept + 1 }

pub data Scheme { first: SampleSize, second: SampleSize, major: Limits, minor: Limits }
  where first >= 1 and (second >= 1 or not (major.has_gap() or minor.has_gap()))

pub fn Scheme.total(self) -> Size { @first + @second }

pub fn Scheme.limits(self, severity: Severity) -> Limits {
  match severity {
    :minor => @minor
    :major => @major
    :critical => Limits { accept: 0, reject: 1, accept_both: 0 }
  }
}

// The most faulty pieces that both samples may have, or the only one if there's no second.
pub fn Scheme.allows_in_all(self, severity: Severity) -> Limit {
  limits = @limits(severity)
  if @second == 0 { limits.accept } else { limits.accept_both }
}

// If the lot is too small for both samples, they're cut short. The limits shrink with them, or a
// lot of three could be accepted with three faulty pieces.
pub fn Scheme.fitted(self, lot_size: Size) -> Scheme {
  require lot_size >= 1
  claim result.first == min(@first, lot_size) and result.total() == min(@total(), lot_size)
  claim if lot_size >= @total() { result == self }
  claim if @major.accept < @first { result.major.accept < result.first }
  claim if @minor.accept < @first { result.minor.accept < result.first }
  claim if @major.accept < @first and @major.accept_both < @total() {
    result.major.accept_both < result.total()
  }

  claim if @minor.accept < @first and @minor.accept_both < @total() {
    result.minor.accept_both < result.total()
  }

  if lot_size >= @total() { return self }
  first = min(@first, lot_size)
  Scheme {
    first,
    second: lot_size - first,
    major: @shrink(@major, lot_size),
    minor: @shrink(@minor, lot_size),
  }
}

fn Scheme.shrink(self, limits: Limits, lot_size: Size) -> Limits {
  require 1 <= lot_size < @total()
  claim result.accept <= limits.accept and result.reject <= limits.reject
  claim result.accept_both <= limits.accept_both

  if lot_size <= @first {
    accept = limits.accept * lot_size / @first
    return Limits { accept, reject: accept + 1, accept_both: accept }
  }

  accept_both = max(limits.accept, limits.accept_both * lot_size / @total())
  Limits { accept: limits.accept, reject: min(limits.reject, accept_both + 1), accept_both }
}

pub fn Scheme.can_be_inconclusive(self) -> Bool { @major.has_gap() or @minor.has_gap() }
