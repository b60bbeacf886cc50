import ./standard_plan { standard_plan }
import ./switching { Level }

test "every standard scheme can be saved unchanged" {
  for band in standard_plan().bands.all {
    for level in Level.all {
      expect SchemeDraft(band.scheme(level)).checked() == band.scheme(level)
    }
  }
}

fn is_kept_or_refused(draft: SchemeDraft) -> Bool {
  scheme = draft.checked() catch problem { return problem.message.contains("has to be") }
  draft.first == scheme.first and draft.major.reject == scheme.major.reject
}

test "whatever is typed gives a scheme or a problem, and never a panic" (draft: SchemeDraft) {
  expect is_kept_or_refused(draft)
}

type Digit = Int where 0 <= it <= 4

test "so do numbers that are near the bounds" (
  first: Digit,
  second: Digit,
  limits: (Digit, Digit, Digit),
) {
  typed = LimitsDraft { accept: limits.0, reject: limits.1, accept_both: limits.2 }
  expect is_kept_or_refused(SchemeDraft { first, second, minor: typed, major: typed })
}
