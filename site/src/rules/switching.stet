// How a supplier's results set the strictness of its next inspection.

pub table Level | label: Str {
  reduced       | "Reduced"
  normal        | "Normal"
  tightened     | "Tightened"
}

pub fn Level.is_easier_than(self, other: Level) -> Bool { Int(self) < Int(other) }

pub fn stricter(a: Level, b: Level) -> Level {
  if a.is_easier_than(b) { b } else { a }
}

pub table Outcome    | label: Str {
  accepted           | "Accepted"
  accepted_on_second | "Accepted on second sample"
  rejected           | "Rejected"
}

pub type LotCount = Int where 2 <= it <= 50, "Enter a whole number from 2 to 50."

// Two rejections within `window` lots tighten inspection. The others are the runs of good lots that
// ease it from tightened to normal, and from normal to reduced.
pub data Switching { window: LotCount, to_normal: LotCount, to_reduced: LotCount }

pub type Run = Int where 0 <= it < 50

pub data Standing {
  level: Level,
  run: Run = 0,     // The good lots in a row that count toward an easier level.
  notice: Run = 0,  // A rejection in this many coming lots would be the second in the window.
}

pub fn Standing.after(self, outcome: Outcome, rules: Switching) -> Standing {
  // A rejection never eases inspection, and a clean acceptance never tightens it.
  claim if outcome == :rejected {
    result.level != :reduced and Int(result.level) >= Int(@level)
  }

  claim if outcome == :accepted { Int(result.level) <= Int(@level) }
  claim if @level == :tightened { result.level != :reduced }

  if outcome == :rejected {
    tightens = @level == :tightened or @notice > 0
    return Standing { level: if tightens { :tightened } else { :normal }, notice: rules.window - 1 }
  }

  (run, notice) = (@run + 1, max(@notice - 1, 0))
  is_clean = outcome == :accepted
  match @level {
    :tightened if run < rules.to_normal => Standing { level: :tightened, run, notice }
    :normal if is_clean and run < rules.to_reduced => Standing { level: :normal, run, notice }
    :normal | :reduced if is_clean => Standing { level: :reduced, notice }
    else => Standing { level: :normal, notice }
  }
}

pub proof fn two_rejections_in_a_row_tighten(standing: Standing, rules: Switching) {
  claim standing.after(:rejected, rules).after(:rejected, rules).level == :tightened
}

// `sheet` is the number of the sheet that the result came from, or none if it was entered by hand.
// A rejection that `tightens` does so even if it's the only one in its window.
pub data PastLot { outcome: Outcome, sheet: Int? = none, tightens: Bool = false }
  where outcome == :rejected or not tightens

// A supplier's results, oldest first, and the level that it was on before them.
pub data History { start: Level = :normal, lots: List<PastLot> = [] }

// The level after the first `count` results, as the plan words it. This looks back over the lots,
// where the code keeps counters.
pub spec fn History.level_after(self, count: Int, rules: Switching) -> Level {
  decreases max(count, 0)

  if not (0 < count <= @lots.size) { return @start }
  lot = @lots[count - 1]
  level = @level_after(count - 1, rules)
  if lot.outcome == :rejected {
    is_second = any at in max(count - rules.window, 0)..count - 1 { @lots[at].outcome == :rejected }
    return if level == :tightened or is_second or lot.tightens { :tightened } else { :normal }
  }

  if level == :reduced {
    return if lot.outcome == :accepted { :reduced } else { :normal }
  }

  needed = if level == :tightened { rules.to_normal } else { rules.to_reduced }
  has_earned_easing = count >= needed and every at in count - needed..count {
    @level_after(at, rules) == level and helps_to_ease(@lots[at].outcome, level)
  }

  if not has_earned_easing { level } else if level == :tightened { :normal } else { :reduced }
}

// A lot that needed a second sample helps to end tightened inspection, but not to earn reduced.
spec fn helps_to_ease(outcome: Outcome, level: Level) -> Bool {
  match level {
    :tightened => outcome != :rejected
    :normal => outcome == :accepted
    :reduced => false
  }
}

pub spec fn History.level(self, rules: Switching) -> Level { @level_after(@lots.size, rules) }

// Whether the first `count` results end in exactly `run` lots that help to ease their last level.
spec fn History.has_run(self, count: Int, run: Int, rules: Switching) -> Bool {
  level = @level_after(count, rules)
  run <= count <= @lots.size and every at in max(count - run - 1, 0)..count {
    (@level_after(at, rules) == level and helps_to_ease(@lots[at].outcome, level))
      == (at >= count - run)
  }
}

// Whether `notice` is what's left of the latest rejection's window.
spec fn has_notice(lots: [PastLot], notice: Int, rules: Switching) -> Bool {
  latest = lots.size + notice - rules.window
  (notice == 0 or lots.get(latest)?.outcome == :rejected)
    and every at, lot in lots { at <= latest or lot.outcome != :rejected }
}

pub fn History.standing(self, rules: Switching) -> Standing {
  claim result.level == @level(rules)
  claim @has_run(@lots.size, result.run, rules) and has_notice(@lots, result.notice, rules)

  // The smallest sample is never used while a recent lot was rejected or doubtful.
  claim if result.level == :reduced {
    every at in max(@lots.size - rules.to_reduced, 0)..@lots.size { @lots[at].outcome == :accepted }
  }

  var standing = Standing { level: @start }
  for done, lot in @lots {
    invariant standing.level == @level_after(done, rules)
    invariant @has_run(done, standing.run, rules)
    invariant has_notice(@lots[..done], standing.notice, rules)

    standing = standing.after(lot.outcome, rules)
    if lot.tightens { standing.level = :tightened }
  }

  standing
}

// Whether the level is still as strict as this rejection made it, whatever the plan's rules are.
pub spec fn History.upholds(self, rejection: PastLot) -> Bool {
  every rules: Switching {
    if rejection.tightens { @level(rules) == :tightened } else { @level(rules) != :reduced }
  }
}

pub fn History.followed_by(self, rejections: [PastLot]) -> History {
  proved require every lot in rejections { lot.outcome == :rejected }
  claim every lot in rejections { result.upholds(lot) }

  longer = History { ..self, lots: @lots + rejections }
  prove every at, lot in rejections { longer.upholds(lot) } by {
    longer.rejection_is_upheld(@lots.size + at)
  }

  longer
}

// Only an acceptance can undo what the rejection at `at` did.
proof fn History.rejection_is_upheld(self, at: Int) {
  require 0 <= at < @lots.size
  require every later in at..@lots.size { @lots[later].outcome == :rejected }
  claim @upholds(@lots[at])
}
