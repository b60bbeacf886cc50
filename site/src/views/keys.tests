import test_tabs { css }
import ../helpers { cartons, start_sheet }

with test_tabs

test "a sample is entered from the keyboard, and extra presses don't run into the second" {
  tab = start_sheet()
  for key in ["0", "1", "2", "0", "3", "right", "left", "3", "2"] { tab.press(key) }
  for _ in 0..55 { tab.press("0") }
  expect tab.texts(css(".count")) == ["0 pieces", "2 pieces", "0 pieces"]
  expect tab.texts(css("[role=tab]")) == ["First sample 50/50", "Second sample 0/50"]
  tab.press_in("First sample 50/50", "right")
  expect tab.texts(css("#piece h2")) == ["{cartons(tab)[0]}, piece 11"]
}

test "a digit in a note isn't a shortcut" {
  tab = start_sheet()
  tab.press_in("Note", "3")
  expect tab.is_visible("50 pieces still to examine.")
}

test "a key that's held down passes just one piece" {
  tab = start_sheet()
  tab.key_down("0")
  tab.key_repeat("0")
  tab.key_up("0")
  expect tab.is_visible("49 pieces still to examine.")
  tab.focus("No faults")
  tab.key_down("enter")
  tab.key_repeat("enter")
  tab.key_up("enter")
  expect tab.is_visible("48 pieces still to examine.")
}
