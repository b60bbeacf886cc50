// A scheme as it's typed in, and what may be wrong with it.
import ./problem { Problem }
import ./scheme { Limits, Scheme, max_sample }

pub data LimitsDraft { accept: Int?, reject: Int?, accept_both: Int? }
pub data SchemeDraft { first: Int?, second: Int?, minor: LimitsDraft, major: LimitsDraft }

pub fn SchemeDraft.new(scheme: Scheme) -> SchemeDraft {
  SchemeDraft {
    first: scheme.first,
    second: scheme.second,
    minor: LimitsDraft(scheme.minor),
    major: LimitsDraft(scheme.major),
  }
}

fn LimitsDraft.new(limits: Limits) -> LimitsDraft {
  LimitsDraft { accept: limits.accept, reject: limits.reject, accept_both: limits.accept_both }
}

spec fn LimitsDraft.gives(self, limits: Limits, second: Int) -> Bool {
  @accept == limits.accept
    and @reject == limits.reject
    and (second == 0 or @accept_both == limits.accept_both)
}

pub fn SchemeDraft.checked(self) -> Scheme {
  // No limit is so high that a sample would pass with that fault on every piece.
  claim if succeeds { max(result.minor.accept, result.major.accept) < result.first }
  claim if succeeds {
    max(result.minor.accept_both, result.major.accept_both) < result.total()
  }

  // The plan has the numbers that were typed, each in its own place.
  claim if succeeds {
    @first == result.first
      and @second == result.second
      and @minor.gives(result.minor, result.second)
      and @major.gives(result.major, result.second)
  }

  first = within(@first, 1, max_sample, "First sample")
  second = within(@second, 0, max_sample, "Second sample")
  Scheme {
    first,
    second,
    minor: @minor.checked("Minor", first, second),
    major: @major.checked("Major", first, second),
  }
}

fn LimitsDraft.checked(self, name: Str, first: Int, second: Int) -> Limits {
  accept = within(@accept, 0, first - 1, "{name}: pass up to")
  if second == 0 {
    if @reject != accept + 1 {
      fail Problem {
        message: "With no second sample, “{name}: reject from” has to be {accept + 1}.",
      }
    }

    return Limits { accept, reject: accept + 1, accept_both: accept }
  }

  reject = within(@reject, accept + 1, first + second, "{name}: reject from")
  accept_both = within(@accept_both, reject - 1, first + second - 1, "{name}: both pass up to")
  Limits { accept, reject, accept_both }
}

fn within(typed: Int?, low: Int, high: Int, field: Str) -> Int {
  if typed is some(number) and low <= number <= high { return number }
  fail Problem { message: "“{field}” has to be from {low} to {high}." }
}
