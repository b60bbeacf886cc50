import ./standard_plan { standard_plan }
import ./switching { Level }

test "every standard scheme can be saved unchanged" {
  for band in standard_plan().bands.all {
    for level in Level.all {
      expect SchemeDraft(band.scheme(level)).checked() == band.scheme(level)
    }
  }
}

test "whatever is typed gives a scheme or a problem, and never a panic" (draft: SchemeDraft) {
  scheme = draft.checked() catch _ { return }
  expect draft.first == scheme.first and draft.major.reject == scheme.major.reject
}
