import ./switching { Outcome }

fn outcome_of(mark: u8) -> Outcome {
  if mark == 'R' { :rejected } else { :accepted }
}

fn results(marks: Str) -> History {
  History { lots: marks.bytes.map(mark => PastLot { outcome: outcome_of(mark) }) }
}

fn shown(was: Str, typed: Str, saved: Str) -> History {
  Edited { was: results(was), typed: results(typed) }.on_top_of(results(saved))
}

test "the clerk's results aren't added again if a sheet has been given the same ones" {
  expect shown("A", "AR", "AR") == results("AR")
}

test "a result that she removed stays out until the saved ones change" {
  expect shown("ARA", "AAR", "ARA") == results("AAR")
  expect shown("ARA", "AAR", "ARAA") == results("ARAAR")
}

test "the starting level follows the saved one, unless she has changed it" {
  (reduced, tightened) = (History { start: :reduced }, History { start: :tightened })
  expect Edited { was: History {}, typed: results("A") }.on_top_of(tightened).start == :tightened
  expect Edited { was: History {}, typed: tightened }.on_top_of(reduced).start == :tightened
}
