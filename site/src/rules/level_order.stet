// Finds where a band would inspect a lot more easily at a stricter level.
import ./faults { Severity }
import ./plan { Band }
import ./scheme { Scheme }
import ./switching { Level }

pub type Figure = first | total | accept(Severity) | reject(Severity) | in_all(Severity)

pub fn Figure.of(self, scheme: Scheme) -> Size {
  match self {
    :first => scheme.first
    :total => scheme.total()
    :accept(severity) => scheme.limits(severity).accept
    :reject(severity) => scheme.limits(severity).reject
    :in_all(severity) => scheme.allows_in_all(severity)
  }
}

// The figure may be no larger at the level `low` than it is at `high`.
pub data Rule { figure: Figure, low: Level, high: Level }

const rules: List<Rule> = [
  Rule { figure: :first, low: :reduced, high: :normal },
  Rule { figure: :first, low: :normal, high: :tightened },
  Rule { figure: :total, low: :reduced, high: :normal },
  Rule { figure: :total, low: :normal, high: :tightened },
  Rule { figure: :accept(:minor), low: :tightened, high: :normal },
  Rule { figure: :reject(:minor), low: :tightened, high: :normal },
  Rule { figure: :in_all(:minor), low: :tightened, high: :normal },
  Rule { figure: :accept(:major), low: :tightened, high: :normal },
  Rule { figure: :reject(:major), low: :tightened, high: :normal },
  Rule { figure: :in_all(:major), low: :tightened, high: :normal },
]

// How far the band is from keeping this rule, which is 0 if it keeps it.
fn Rule.excess(self, band: Band) -> Int {
  max(Int(@figure.of(band.scheme(@low))) - @figure.of(band.scheme(@high)), 0)
}

pub fn broken_by(band: Band) -> List<Rule> {
  claim result.is_empty() == band.is_in_order()

  rules.filter(rule => rule.excess(band) > 0)
}

// The first rule that an edit newly breaks, or breaks by more. One that was broken already doesn't
// stand in the way, so a band that was saved out of order can be put right a level at a time.
pub fn worsened_by(edited: Band, was: Band) -> Rule? {
  claim if was.is_in_order() or edited.is_in_order() { (result is none) == edited.is_in_order() }

  rules.first_where(rule => rule.excess(edited) > rule.excess(was))
}
