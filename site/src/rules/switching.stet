// How a supplier's results set the strictness of its next inspection.

pub table Level | label: Str {
  reduced       | "Reduced"
  normal        | "Normal"
  tightened     | "Tightened"
}

pub fn Level.is_easier_than(self, other: Level) -> Bool { Int(self) < Int(other) }

pub fn stricter(a: Level, b: Level) -> Level {
  if a.is_easier_than(b) { b } else { a }
}

pub table Outcome    | label: Str {
  accepted           | "Accepted"
  accepted_on_second | "Accepted on second sample"
  rejected           | "Rejected"
}

pub type LotCount = Int where 2 <= it <= 50, "Enter a whole number from 2 to 50."

// Two rejections within `window` lots tighten inspection. The others are the runs of good lots that
// ease it from tightened to normal, and from normal to reduced.
pub data Switching { window: LotCount, to_normal: LotCount, to_reduced: LotCount }

pub type Run = Int where 0 <= it < 50

pub data Standing {
  level: Level,
  run: Run = 0,     // The good lots in a row that count toward an easier level.
  notice: Run = 0,  // A rejection in this many coming lots would be the second in the window.
}

pub fn Standing.after(self, outcome: Outcome, rules: Switching) -> Standing {
  // A rejection never eases inspection, and a clean acceptance never tightens it.
  claim if outcome == :rejected {
    result.level != :reduced and Int(result.level) >= Int(@level)
  }

  claim if outcome == :accepted { Int(result.level) <= Int(@level) }
  claim if @level == :tightened { result.level != :reduced }

  if outcome == :rejected {
    tightens = @level == :tightened or @notice > 0
    return Standing { level: if tightens { :tightened } else { :normal }, notice: rules.window - 1 }
  }

  (run, notice) = (@run + 1, max(@notice - 1, 0))
  is_clean = outcome == :accepted
  match @level {
    :tightened if run < rules.to_normal => Standing { level: :tightened, run, notice }
    :normal if is_clean and run < rules.to_reduced => Standing { level: :normal, run, notice }
    :normal | :reduced if is_clean => Standing { level: :reduced, notice }
    else => Standing { level: :normal, notice }
  }
}

pub proof fn two_rejections_in_a_row_tighten(standing: Standing, rules: Switching) {
  claim standing.after(:rejected, rules).after(:rejected, rules).level == :tightened
}

// `sheet` is the number of the sheet that the result came from, or none if it was entered by hand.
// A rejection that `tightens` does so even if it's the only one in its window.
pub data PastLot { outcome: Outcome, sheet: Int? = none, tightens: Bool = false }
  where outcome == :rejected or not tightens

// A supplier's results, oldest first, and the level that it was on before them.
pub data History { start: Level = :normal, lots: List<PastLot> = [] }

pub fn History.standing(self, rules: Switching) -> Standing {
  var standing = Standing { level: @start }
  for lot in @lots {
    standing = standing.after(lot.outcome, rules)
    if lot.tightens { standing.level = :tightened }
  }

  standing
}
