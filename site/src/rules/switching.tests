const usual = Switching { window: 5, to_normal: 5, to_reduced: 10 }

table outcome_of(mark: u8) -> Outcome {
  'a'  => :accepted
  '2'  => :accepted_on_second
  else => :rejected
}

fn level_after(marks: Str, start: Level = :normal) -> Level {
  lots = marks.bytes.map(mark => PastLot { outcome: outcome_of(mark) })
  History { start, lots }.standing(usual).level
}

test "two rejections within five lots tighten inspection" {
  expect level_after("") == :normal
  expect level_after("R") == :normal
  expect level_after("RaaaR") == :tightened
  expect level_after("RaaaaR") == :normal
  expect level_after("RaR", start: :reduced) == :tightened
}

test "five accepted lots in a row end tightened inspection" {
  expect level_after("RRaaaa") == :tightened
  expect level_after("RRaa2aa") == :normal
  expect level_after("aaaaRaaaa", start: :tightened) == :tightened
}

test "ten lots in a row that pass a normal first sample earn reduced inspection" {
  expect level_after("a".repeat(9)) == :normal
  expect level_after("a".repeat(10)) == :reduced
  expect level_after("aaaaa2aaaaa") == :normal
  expect level_after("a".repeat(14), start: :tightened) == :normal
  expect level_after("a".repeat(15), start: :tightened) == :reduced
}

test "reduced inspection lasts only while first samples pass" {
  expect level_after("a", start: :reduced) == :reduced
  expect level_after("2", start: :reduced) == :normal
  expect level_after("R", start: :reduced) == :normal
}
