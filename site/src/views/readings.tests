import test_tabs { BrowserTab, css, open_tab, wait }
import ../helpers {
  accepted_on_first, cartons, choose, draw_lot, enter_reading, find_good, measure, pass_the_rest,
  rejected_for_one, ten_names, verdict, with_hinge_listed, with_ten_measurements,
}

with test_tabs

fn five_good_hinges() -> BrowserTab {
  tab = with_hinge_listed()
  draw_lot(tab, size: 100, per_carton: 10)
  find_good(tab, 5)
  tab
}

test "passing a piece supplies no reading, and readings don't pass it" {
  set_time_limit(120s)
  tab = with_hinge_listed()
  draw_lot(tab, size: 100, per_carton: 10)
  expect tab.texts(css(".reading label")) == [
    "Length 75.8 to 76.2 mm, major",
    "Plating at least 8 µm, minor",
    "Pin play at most 0.3 mm, critical",
  ]
  pass_the_rest(tab)
  expect verdict(tab) == "No verdict yet: 5 pieces still to examine."
  for _ in 0..4 {
    measure(tab)
    tab.click("Next piece")
  }

  measure(tab, readings: ["76", "", "0.1"])
  expect verdict(tab) == "No verdict yet: 1 piece still to examine."
  expect tab.texts(css(".lacking p")) == ["{tab.texts(css("#piece h2"))[0]} lacks Plating."]
  enter_reading(tab, "Plating", "10")
  expect verdict(tab) == accepted_on_first
  enter_reading(tab, "Plating", "")
  expect verdict(tab) == "No verdict yet: 1 piece still to examine."

  draw_lot(tab, size: 100, per_carton: 10)
  for _ in 0..5 {
    measure(tab)
    tab.press("right")
  }

  expect verdict(tab) == "No verdict yet: 5 pieces still to examine."
  pass_the_rest(tab)
  expect verdict(tab) == accepted_on_first
}

test "a reading on a limit is within it, and no pass overrules one that's outside" {
  tab = five_good_hinges()
  for (field, reading) in [
    ("Length", "75.8"), ("Length", "76.2"), ("Length", "76.2000"), ("Plating", "8"),
    ("Pin play", "0.3"),
  ] {
    enter_reading(tab, field, reading)
    expect verdict(tab) == accepted_on_first and not tab.is_visible("Outside")
  }

  for reading in ["75.7999", "76.2001"] {
    enter_reading(tab, "Length", reading)
    expect verdict(tab) == rejected_for_one and tab.is_visible("Outside")
    expect tab.texts(css(".reading[data-grade=major] strong")) == ["Length"]
    tab.click("Clear")
    expect tab.value("Length") == "" and not tab.is_visible("Outside")
    measure(tab, readings: [reading, "10", "0.1"])
    pass_the_rest(tab)
    tab.press_in("Clear", "0")
    expect verdict(tab) == rejected_for_one
  }
}

test "anything but a number is refused and changes nothing, and a digit isn't a shortcut" {
  tab = five_good_hinges()
  piece = tab.texts(css("#piece h2"))[0]
  enter_reading(tab, "Length", "76.2001")
  for (typed, why) in [
    ("76,1", "Use only digits, a point and a leading minus, as in -0.05."),
    ("76.12345", "Use at most four digits after the point."),
    ("abc", "Use only digits, a point and a leading minus, as in -0.05."),
  ] {
    enter_reading(tab, "Length", typed)
    expect tab.texts(css(".refusal")) == ["{piece}: Length can't be “{typed}”. {why}"]
    expect verdict(tab) == rejected_for_one and tab.is_focused("Length")
  }

  tab.type("Length", "")
  for key in ["7", "6", ".", "1", "3"] {
    tab.press(key)
    expect verdict(tab) == rejected_for_one and tab.count(css("[aria-pressed=true]")) == 0
  }

  tab.press("enter")
  expect verdict(tab) == accepted_on_first and tab.count(css(".refusal")) == 0
}

test "leaving a field enters its reading on its own piece, or still says why not" {
  set_time_limit(120s)
  tab = five_good_hinges()
  choose(tab, 1, 1)
  tab.type("Length", "76.1")
  choose(tab, 1, 2)
  expect tab.value("Length") == "76"
  tab.type("Length", "76,5")
  tab.click("Note")
  expect tab.value("Length") == "76"
  tab.type("Length", "76,6")
  choose(tab, 1, 1)
  expect tab.has_text(css(".refusal"), "{cartons(tab)[0]}, piece 2: Length can't be “76,6”.")
  tab.reload()
  expect tab.value("Length") == "76.1" and verdict(tab) == accepted_on_first
}

test "two tabs can measure one piece" {
  tab = with_hinge_listed()
  draw_lot(tab, size: 100, per_carton: 10)
  other = open_tab("/sheets/1")
  other.type("Plating", "9")
  enter_reading(tab, "Length", "76.1")
  wait(1s)
  other.press("enter")
  other.focus("Length")
  enter_reading(tab, "Length", "75.9")
  wait(1s)
  other.focus("Note")
  wait(1s)
  for each_tab in [tab, other] {
    expect each_tab.value("Length") == "75.9" and each_tab.value("Plating") == "9"
  }
}

test "ten readings are entered on a phone, and the next piece's name is then in sight" {
  set_time_limit(120s)
  tab = with_ten_measurements()
  (width, height) = each((360, 740), (1280, 600))
  tab.resize(width, height)
  draw_lot(tab, size: 100, per_carton: 10)
  for name in ten_names() {
    field = tab.bounding_box(name)
    expect tab.is_focused(name) and not field.overlaps(tab.bounding_box(css("nav")))
    tab.paste(name, "-999999.9999")
    tab.press("enter")
  }

  expect not tab.overflows_horizontally(css("html, .reading input"))
  tab.click("No faults")
  expect tab.is_focused(ten_names()[0])
  bar = tab.bounding_box(css(".shell > header"))
  expect tab.bounding_box(css("#piece h2")).y >= max(bar.height, tab.bounding_box(css("#piece")).y)
}
