import test_tabs { css, open_tab }

with test_tabs

test "from the keyboard, each press removes a result, and the focus stays in its place" {
  tab = open_tab("/")
  for outcome in ["Accepted", "Rejected", "Rejected", "Accepted"] { tab.click("Add: {outcome}") }
  tab.press_in("Remove result 2", "enter")
  tab.press("enter")
  expect tab.texts(css(".lots .badge")) == ["Accepted", "Accepted"]
}
