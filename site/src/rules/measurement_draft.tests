fn length(lower: Str, upper: Str) -> MeasurementDraft {
  MeasurementDraft { name: "Length", unit: "mm", lower, upper }
}

fn refusal(draft: MeasurementDraft) -> Text? {
  _ = draft.checked() catch e { return e.message }
  none
}

test "a reading on a limit is within it, and the least step beyond is outside" {
  both = length("75.8", "76.2").checked()
  expect both.allows(75.8) and both.allows(76.2)
  expect not both.allows(75.7999) and not both.allows(76.2001)
  at_least = length("8", "").checked()
  expect at_least.allows(8) and at_least.allows(999_999) and not at_least.allows(7.9999)
  at_most = length("", "0.3").checked()
  expect at_most.allows(0.3) and at_most.allows(-999_999) and not at_most.allows(0.3001)
}

test "a measurement needs a name, and a limit or two in order" {
  expect refusal(MeasurementDraft { name: " ", lower: "1" }) == "Every measurement needs a name."
  expect refusal(length("", " ")) == "Length needs a lower limit, an upper limit or both."
  expect refusal(length("5", "4.9")) == "Length's lower limit can't be above its upper limit."
  expect refusal(length("5", "5.00001"))
    == "Length's upper limit can't be “5.00001”. Use at most four digits after the point."
  for draft in [length("-0.05", "0.05"), length("5", "5"), length("9", "10"), length("", "0")] {
    expect MeasurementDraft(draft.checked()) == draft
  }
}

test "a name's case and spacing don't make another quantity, but a unit's case does" {
  play = MeasurementDraft { name: "Pin play", unit: "mm", upper: "1" }
  quantity = play.checked().quantity
  expect MeasurementDraft { ..play, name: " PIN  play", unit: "mm " }.checked().quantity == quantity
  expect MeasurementDraft { ..play, unit: "Mm" }.checked().quantity != quantity
}
