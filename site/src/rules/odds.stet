// How likely a scheme is to accept a lot in which some share of the pieces have a major fault, and
// the rest have none. Pieces are taken to be independent, which is close for a large lot.
import ./scheme { Scheme }

pub fn chance_of_acceptance(scheme: Scheme, share: F64) -> F64 {
  limits = scheme.major
  first = binomial(scheme.first, share, limits.reject - 1)
  second = binomial(scheme.second, share, limits.accept_both)
  var chance = 0.0
  for found, likelihood in first {
    passes = if found <= limits.accept {
      1.0
    } else {
      second[..limits.accept_both - found + 1].sum()
    }

    chance += likelihood * passes
  }

  chance
}

// The chance of each number of faulty pieces in a sample, from 0 to `most`.
fn binomial(size: Int, share: F64, most: Int) -> List<F64> {
  require 0.0 <= share < 1.0

  var chances: List<F64> = [(1.0 - share).pow(F64(size))]
  for count in 0..most {
    chances.push(
      chances[count] * F64(max(size - count, 0)) / F64(count + 1) * share / (1.0 - share)
    )
  }

  chances
}
