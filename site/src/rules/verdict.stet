// Decides a lot from the grades of its sampled pieces. Those are in one list, with the first
// sample's at the front, then the second's, and then any that the scheme doesn't call for.
// An unfinished piece can have a faulty grade, so `examined` says how many pieces come before the
// first one that's unfinished.
import ./faults { Grade, Severity, tally }
import ./scheme { Limits, Scheme }

pub type Stage = first | second

// The most faulty pieces that pass at this stage, and the fewest that reject the lot.
pub fn Stage.bounds(self, limits: Limits) -> (Int, Int) {
  match self {
    :first => (limits.accept, limits.reject)
    :second => (limits.accept_both, limits.accept_both + 1)
  }
}

// A rejection says which kind of fault was over its limit.
pub type Verdict = unfinished(Stage) | accepted(Stage) | rejected(Stage, Severity)

// The sample that the verdict was reached on, or is waiting for.
pub fn Verdict.stage(self) -> Stage {
  match self {
    :unfinished(stage) | :accepted(stage) | :rejected(stage, _) => stage
  }
}

spec fn faulty(grades: [Grade], severity: Severity) -> Int {
  grades.count(grade => grade == :faulty(severity))
}

// The samples decide the lot, unless the whole sheet has more faulty pieces than they could.
pub fn judge(scheme: Scheme, grades: [Grade], examined: Size) -> Verdict {
  require grades.size >= scheme.total()
  spec by_samples = judge_samples(scheme, grades, examined)
  spec has_too_many = faulty(grades, :major) > scheme.allows_in_all(:major)
    or faulty(grades, :minor) > scheme.allows_in_all(:minor)

  claim if has_too_many and by_samples is not :rejected(_, _) {
    result is :rejected(_, cause) and faulty(grades, cause) > scheme.allows_in_all(cause)
  } else {
    result == by_samples
  }

  // Pieces that are set aside never call for a second sample.
  claim result.stage() == by_samples.stage()

  verdict = judge_samples(scheme, grades, examined)
  if verdict is :rejected(_, _) { return verdict }
  found = tally(grades)
  if found.major > scheme.allows_in_all(:major) { return :rejected(verdict.stage(), :major) }
  if found.minor > scheme.allows_in_all(:minor) { return :rejected(verdict.stage(), :minor) }
  verdict
}

// A lot is rejected as soon as that's certain, but is only accepted on a complete sample. Of the
// pieces that are set aside, this counts only the critical ones.
pub fn judge_samples(scheme: Scheme, grades: [Grade], examined: Size) -> Verdict {
  require grades.size >= scheme.total()
  spec one = grades[..scheme.first]
  spec two = grades[..scheme.total()]
  spec has_critical = any grade in grades { grade == :faulty(:critical) }
  spec first_passes =
    faulty(one, :major) <= scheme.major.accept and faulty(one, :minor) <= scheme.minor.accept
  spec first_fails =
    faulty(one, :major) >= scheme.major.reject or faulty(one, :minor) >= scheme.minor.reject
  spec is_inconclusive = examined >= one.size and not first_passes and not first_fails
  spec both_pass = faulty(two, :major) <= scheme.major.accept_both
    and faulty(two, :minor) <= scheme.minor.accept_both

  claim (result is :rejected(_, _))
    == (has_critical or first_fails or (is_inconclusive and not both_pass))
  claim (result == :accepted(:first))
    == (not has_critical and examined >= one.size and first_passes)
  claim (result == :accepted(:second))
    == (not has_critical and is_inconclusive and both_pass and examined >= two.size)
  claim (result == :unfinished(:second))
    == (not has_critical and is_inconclusive and both_pass and examined < two.size)

  // The stage decides which pieces the clerk is shown, so it has to be right for a rejection too.
  claim (result.stage() == :second) == (is_inconclusive and faulty(one, :critical) == 0)

  claim if result is :rejected(stage, cause) {
    counted = if cause == :critical { grades } else if stage == :first { one } else { two }
    faulty(counted, cause) >= stage.bounds(scheme.limits(cause)).1
  }

  // The clerk is never kept waiting when there's nothing left for her to examine.
  claim if result == :unfinished(:first) { examined < one.size }
  claim if result == :unfinished(:second) { scheme.second > 0 }

  verdict = judge_first(scheme, grades[..scheme.first], examined)
    else judge_both(scheme, grades[..scheme.total()], examined)

  // A correction can leave a piece out of the sample, but a critical fault can't be unseen.
  if grades.has(:faulty(:critical)) { :rejected(verdict.stage(), :critical) } else { verdict }
}

// Returns none if the first sample is inconclusive.
fn judge_first(scheme: Scheme, grades: [Grade], examined: Size) -> Verdict? {
  found = tally(grades)
  if found.critical > 0 { return :rejected(:first, :critical) }
  if found.major >= scheme.major.reject { return :rejected(:first, :major) }
  if found.minor >= scheme.minor.reject { return :rejected(:first, :minor) }
  if examined < grades.size { return :unfinished(:first) }
  if found.major > scheme.major.accept or found.minor > scheme.minor.accept { return none }
  :accepted(:first)
}

fn judge_both(scheme: Scheme, grades: [Grade], examined: Size) -> Verdict {
  found = tally(grades)
  if found.major > scheme.major.accept_both { return :rejected(:second, :major) }
  if found.minor > scheme.minor.accept_both { return :rejected(:second, :minor) }
  if examined < grades.size { :unfinished(:second) } else { :accepted(:second) }
}

// Finding a fault in a piece that had been passed never gets a lot accepted.
pub proof fn a_new_fault_never_helps(
  scheme: Scheme,
  grades: [Grade],
  worse: [Grade],
  examined: Size,
  at: Size,
  severity: Severity,
) {
  require grades.size >= scheme.total() and at < grades.size and grades[at] == :sound
  require worse == grades.with_item_at(at, :faulty(severity))
  claim if judge(scheme, worse, examined) is :accepted(_) {
    judge(scheme, grades, examined) is :accepted(_)
  }
}
