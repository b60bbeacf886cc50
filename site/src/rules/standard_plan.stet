// The plan that the page starts with. It's in the style of the published double sampling tables,
// but isn't a copy of any of them.
import ./faults { Fault, Severity }
import ./plan { Band, Bands, LotSize, Plan, Spread }
import ./scheme { Limits, SampleSize, Scheme }
import ./switching { Switching }

// Where each band starts, and how many cartons it opens.
const starts: List<(LotSize, Spread)> = [
  (1, 2), (151, 3), (281, 4), (501, 4), (1201, 4), (3201, 5), (10_001, 8), (35_001, 10),
]

const sizes: List<SampleSize> = [2, 3, 5, 8, 13, 20, 32, 50, 80, 125, 200]

const limits: List<Limits> = [
  Limits { accept: 0, reject: 1, accept_both: 0 },
  Limits { accept: 0, reject: 2, accept_both: 1 },
  Limits { accept: 0, reject: 2, accept_both: 1 },
  Limits { accept: 0, reject: 3, accept_both: 3 },
  Limits { accept: 1, reject: 4, accept_both: 4 },
  Limits { accept: 2, reject: 5, accept_both: 6 },
  Limits { accept: 3, reject: 7, accept_both: 8 },
  Limits { accept: 5, reject: 9, accept_both: 12 },
  Limits { accept: 7, reject: 11, accept_both: 18 },
]

// Each band is one step further along the sizes and the limits. Tightened inspection holds a larger
// sample to the normal limits, and reduced inspection borrows the scheme from two bands below.
fn band_at(step: Size) -> Band {
  (from, cartons) = starts[step]
  Band {
    from,
    cartons,
    reduced: scheme_at(sizes[step], step - 2),
    normal: scheme_at(sizes[step + 2], step),
    tightened: scheme_at(sizes[step + 3], step),
  }
}

fn scheme_at(size: SampleSize, step: Int) -> Scheme {
  Scheme {
    first: size,
    second: size,
    major: limits[max(step - 1, 0)],
    minor: limits[max(step + 1, 0)],
  }
}

fn named(severity: Severity, names: [Str]) -> List<Fault> {
  names.map(name => Fault { severity, name })
}

pub fn standard_plan() -> Plan {
  var bands = Bands(band_at(0))
  for step in 1..starts.size {
    bands.put(band_at(step)) catch _ { panic("the starting plan's levels are in order") }
  }

  Plan {
    bands,
    switching: Switching { window: 5, to_normal: 5, to_reduced: 10 },
    checklist: named(:minor, ["Scratch", "Burr", "Poor finish"])
      + named(:major, ["Wrong size", "Bent", "Part missing"])
      + named(:critical, ["Cracked", "Sharp edge", "Wrong material"]),
  }
}
