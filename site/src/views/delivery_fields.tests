import test_tabs { css, open_tab }

with test_tabs

test "from the keyboard, each press removes a result, and the focus stays in its place" {
  tab = open_tab("/")
  for outcome in ["Accepted", "Rejected", "Rejected", "Accepted"] { tab.click("Add: {outcome}") }
  tab.press_in("Remove result 2", "enter")
  tab.press("enter")
  expect tab.texts(css(".lots .badge")) == ["Accepted", "Accepted"]
}

test "only the last 20 results are shown, after a count of the earlier ones" {
  tab = open_tab("/")
  for _ in 0..2 { tab.click("Add: Rejected") }
  for _ in 0..20 { tab.click("Add: Accepted on second sample") }
  seconds = List<Text>.filled(20, "Second sample")
  expect tab.texts(css(".lots li")) == ["2 earlier, then"] + seconds
  expect tab.texts(css(".level")) == ["Normal inspection"]
  for number in [22, 21] { tab.click("Remove result {number}") }
  expect tab.texts(css(".lots li")) == ["Rejected", "Rejected"] + seconds[..18]
}
