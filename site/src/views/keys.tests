import test_tabs { BrowserTab, css }
import ../helpers { cartons, draw_lot, find_good, measure, start_sheet, verdict, with_hinge_listed }

with test_tabs

test "a sample is entered from the keyboard, and extra presses don't run into the second" {
  tab = start_sheet()
  for key in ["0", "1", "2", "0", "3", "right", "left", "3", "2"] { tab.press(key) }
  for _ in 0..55 { tab.press("0") }
  expect tab.texts(css(".count")) == ["0 pieces", "2 pieces", "0 pieces"]
  expect tab.texts(css("[role=tab]")) == ["First sample 50/50", "Second sample 0/50"]
  tab.press_in("First sample 50/50", "right")
  expect tab.texts(css("#piece h2")) == ["{cartons(tab)[0]}, piece 11"]
}

test "a digit in a note isn't a shortcut" {
  tab = start_sheet()
  tab.press_in("Note", "3")
  expect tab.is_visible("50 pieces still to examine.")
}

test "a key that's held down passes just one piece" {
  tab = start_sheet()
  tab.key_down("0")
  tab.key_repeat("0")
  tab.key_up("0")
  expect tab.is_visible("49 pieces still to examine.")
  tab.focus("No faults")
  tab.key_down("enter")
  tab.key_repeat("enter")
  tab.key_up("enter")
  expect tab.is_visible("48 pieces still to examine.")
}

// Presses each character's key, with a semicolon for Enter.
fn key_in(tab: BrowserTab, keys: Str) {
  for key in keys.chars {
    tab.press(if key == ';' { "enter" } else { "{key}" })
  }
}

test "both measured samples are entered from the keyboard alone" {
  set_time_limit(120s)
  tab = with_hinge_listed()
  draw_lot(tab, size: 100, per_carton: 10)
  key_in(tab, "76;10;0.1;;76.1;11;0.2;075.9;12;0;1;76;13;0.3;;76;14;0.1;;;0")
  expect tab.texts(css("[role=tab]")) == ["First sample 5/5", "Second sample 0/5"]
  expect tab.texts(css(".count")) == ["1 piece", "0 pieces", "0 pieces"]
  tab.press("tab")
  key_in(tab, ";" + "76;10;0.1;;".repeat(5))
  expect verdict(tab)
    == "Accept the lot: Both samples are complete, and together they're within the limits."
}

test "M goes to the readings, where what's typed replaces what was there" {
  set_time_limit(120s)
  tab = with_hinge_listed()
  draw_lot(tab, size: 100, per_carton: 10)
  find_good(tab, 5)
  tab.press("left")
  key_in(tab, "m76.1;9;;")
  expect ["Length", "Plating", "Pin play"].map(field => tab.value(field)) == ["76.1", "9", "0.1"]
  expect tab.is_focused(css("#verdict")) and tab.is_visible("Accept the lot")
}

test "a key that's held down doesn't run on into the next piece's readings" {
  tab = with_hinge_listed()
  draw_lot(tab, size: 100, per_carton: 10)
  measure(tab)
  key = each("0", "enter")
  tab.key_down(key)
  for _ in 0..5 { tab.key_repeat(key) }
  tab.key_up(key)
  expect tab.is_focused("Length") and tab.value("Length") == ""
  expect verdict(tab) == "No verdict yet: 4 pieces still to examine."
}
