import ./sheet { Delivery }
import ./suppliers_helpers {
  Steps, accept, after_steps, issue, receive, results, with_a_held_rejection,
}

test "sheets that were open together both count, however the name was typed" {
  var sheets = List<Sheet>()
  for supplier in ["Acme", "Birch", "ACME"] { receive(edit sheets, supplier) }
  expect issue(edit sheets, 2) == :normal
  expect issue(edit sheets, 1) == :normal
  expect issue(edit sheets, 0) == :tightened
  expect names(sheets) == ["ACME", "Birch"]
}

test "an extra space in a name doesn't lose the supplier's rejections" {
  var sheets = List<Sheet>()
  receive(edit sheets, "Acme Ltd", by_hand: [:rejected, :rejected])
  receive(edit sheets, "Acme  Ltd")
  expect sheets[1].level() == :tightened
}

test "names that look alike are one supplier's, and names with other words aren't" {
  gap = each(" ", "  ", "\t", "\u{a0}", "\u{202f}", " \u{3000}")
  typed = each("Café{gap}Ltd", "{gap}CAFÉ{gap}LTD{gap}", "cafe\u{301}{gap}ltd")
  var sheets = List<Sheet>()
  for supplier in ["Café Ltd", "CaféLtd", "Café", "Cafe Ltd", typed] {
    receive(edit sheets, supplier)
  }

  expect sheets_of(sheets, typed).map(sheet => sheet.number) == [1, 5]
  expect names(sheets).size == 4
}

test "a revised record replaces its result, and a deleted one takes it away" {
  var sheets = List<Sheet>()
  receive(edit sheets, "Acme")
  _ = issue(edit sheets, 0)
  receive(edit sheets, "Acme", by_hand: [:accepted_on_second])
  _ = issue(edit sheets, 1)
  expect results(sheets) == [:rejected, :accepted_on_second, :rejected]

  sheets[0].reopen()
  sheets[0].apply(:clear(0))
  sheets[0].apply(:pass(0))
  expect results(sheets) == [:rejected, :accepted_on_second, :rejected]
  expect issue(edit sheets, 0) == :normal
  expect results(sheets) == [:accepted, :accepted_on_second, :rejected]
  expect results(sheets[1..]) == [:accepted_on_second, :rejected]
}

// The supplier's results by their sheets' numbers, with 0 for one that was entered by hand.
fn order(sheets: [Sheet]) -> List<Int> {
  history_of(sheets, "Acme").lots.map(lot => lot.sheet else 0)
}

test "sheets count by number, and a result that was entered by hand stays after those before it" {
  var sheets = List<Sheet>()
  for _ in 0..3 { receive(edit sheets, "Acme") }
  _ = accept(edit sheets, 2)
  receive(edit sheets, "Acme", by_hand: [:accepted])
  for at in [3, 1, 0] { _ = accept(edit sheets, at) }
  expect order(sheets) == [1, 2, 3, 0, 4]
}

test "a held rejection counts after a sheet that was drawn before it, however late that's signed" {
  var sheets = with_a_held_rejection()
  receive(edit sheets, "Acme")
  for at in [2, 1] { _ = accept(edit sheets, at) }
  expect order(sheets) == [2, 1, 3]
  sheets[0].reopen()
  _ = accept(edit sheets, 0)
  expect order(sheets) == [1, 2, 3]
}

test "results count in order of delivery, and a held one after the sheets that were drawn by then" (
  steps: Steps,
) {
  sheets = after_steps(steps, 15)
  var expected = List<Int>()
  own = sheets_of(sheets, "Acme").filter(sheet => not sheet.records.is_empty())
  for number in 1..=30 {
    expected.extend(
      own.filter(it => it.number == number and it.hold() is none).map(it => it.number)
    )
    expected.extend(own.filter(it => it.hold()?.newest_sheet == number).map(it => it.number))
  }

  expect order(sheets).filter(number => number > 0) == expected
}

test "a sheet that was drawn with its results out of order keeps them, but its record puts them right" {
  var sheets = List<Sheet>()
  rejected = each(1, 2)
  for number in 1..=5 {
    receive(edit sheets, "Acme")
    _ = if number == rejected {
      issue(edit sheets, number - 1)
    } else {
      accept(edit sheets, number - 1)
    }
  }

  receive(edit sheets, "Acme")
  var swapped = copy sheets[5].history
  swapped.lots.swap(0, 1)
  sheets[5].apply(:correct(Delivery { supplier: "Acme" }, swapped))
  expect issue(edit sheets, 5) == if rejected == 2 { :tightened } else { :normal }
  expect order(sheets) == [1, 2, 3, 4, 5, 6] and sheets[5].history == swapped
}
