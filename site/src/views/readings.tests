import json
import test_tabs { BrowserTab, css, open_blank_tab, open_tab, wait }
import ../helpers {
  accepted_on_first, cartons, choose, draw_lot, find_good, hinge, list_part, measure, pass_the_rest,
  verdict, ten_names, with_hinge_listed, with_ten_measurements,
}
import ../rules/amounts { Amount }
import ../rules/draw { Lot }
import ../rules/faults { Fault }
import ../rules/measurement_draft { MeasurementDraft }
import ../rules/part_draft { PartDraft }
import ../rules/parts { Part }
import ../rules/sheet { sheet_for }
import ../rules/standard_plan { standard_plan }

with test_tabs

const rejected_for_one =
  "Reject the lot: 1 piece in the first sample counted as major, and the plan rejects at 1."

fn five_good_hinges() -> BrowserTab {
  tab = with_hinge_listed()
  draw_lot(tab, size: 100, per_carton: 10)
  find_good(tab, 5)
  tab
}

fn enter(tab: BrowserTab, field: Str, reading: Str) {
  tab.type(field, reading)
  tab.press("enter")
}

test "passing a piece supplies no reading, and readings don't pass it" {
  tab = with_hinge_listed()
  draw_lot(tab, size: 100, per_carton: 10)
  expect tab.texts(css(".reading label")) == [
    "Length 75.8 to 76.2 mm, major",
    "Plating at least 8 µm, minor",
    "Pin play at most 0.3 mm, critical",
  ]
  pass_the_rest(tab)
  expect verdict(tab) == "No verdict yet: 5 pieces still to examine."
  for _ in 0..4 {
    measure(tab)
    tab.click("Next piece")
  }

  measure(tab, readings: ["76", "", "0.1"])
  expect verdict(tab) == "No verdict yet: 1 piece still to examine."
  expect tab.texts(css(".lacking p")) == ["{tab.texts(css("#piece h2"))[0]} lacks Plating."]
  enter(tab, "Plating", "10")
  expect verdict(tab) == accepted_on_first
  enter(tab, "Plating", "")
  expect verdict(tab) == "No verdict yet: 1 piece still to examine."

  draw_lot(tab, size: 100, per_carton: 10)
  for _ in 0..5 {
    measure(tab)
    tab.press("right")
  }

  expect verdict(tab) == "No verdict yet: 5 pieces still to examine."
  pass_the_rest(tab)
  expect verdict(tab) == accepted_on_first
}

test "a reading on a limit is within it, and no pass overrules one that's outside" {
  tab = five_good_hinges()
  for (field, reading) in [
    ("Length", "75.8"), ("Length", "76.2"), ("Length", "76.2000"), ("Plating", "8"),
    ("Pin play", "0.3"),
  ] {
    enter(tab, field, reading)
    expect verdict(tab) == accepted_on_first and not tab.is_visible("Outside")
  }

  for reading in ["75.7999", "76.2001"] {
    enter(tab, "Length", reading)
    expect verdict(tab) == rejected_for_one and tab.is_visible("Outside")
    expect tab.texts(css(".reading[data-grade=major] strong")) == ["Length"]
    tab.click("Clear")
    expect tab.value("Length") == "" and not tab.is_visible("Outside")
    measure(tab, readings: [reading, "10", "0.1"])
    pass_the_rest(tab)
    tab.press_in("Clear", "0")
    expect verdict(tab) == rejected_for_one
  }
}

test "anything but a number is refused and changes nothing, and a digit isn't a shortcut" {
  tab = five_good_hinges()
  piece = tab.texts(css("#piece h2"))[0]
  enter(tab, "Length", "76.2001")
  for (typed, why) in [
    ("76,1", "Use only digits, a point and a leading minus, as in -0.05."),
    ("76.12345", "Use at most four digits after the point."),
    ("abc", "Use only digits, a point and a leading minus, as in -0.05."),
  ] {
    enter(tab, "Length", typed)
    expect tab.texts(css(".refusal")) == ["{piece}: Length can't be “{typed}”. {why}"]
    expect verdict(tab) == rejected_for_one and tab.is_focused("Length")
  }

  tab.type("Length", "")
  for key in ["7", "6", ".", "1", "3"] {
    tab.press(key)
    expect verdict(tab) == rejected_for_one and tab.count(css("[aria-pressed=true]")) == 0
  }

  tab.press("enter")
  expect verdict(tab) == accepted_on_first and tab.count(css(".refusal")) == 0
}

test "leaving a field enters its reading on its own piece, or still says why not" {
  set_time_limit(120s)
  tab = five_good_hinges()
  choose(tab, 1, 1)
  tab.type("Length", "76.1")
  choose(tab, 1, 2)
  expect tab.value("Length") == "76"
  tab.type("Length", "76,5")
  tab.click("Note")
  expect tab.value("Length") == "76"
  tab.type("Length", "76,6")
  choose(tab, 1, 1)
  expect tab.has_text(css(".refusal"), "{cartons(tab)[0]}, piece 2: Length can't be “76,6”.")
  tab.reload()
  expect tab.value("Length") == "76.1" and verdict(tab) == accepted_on_first
}

test "two tabs can measure one piece" {
  tab = with_hinge_listed()
  draw_lot(tab, size: 100, per_carton: 10)
  other = open_tab("/sheets/1")
  other.type("Plating", "9")
  enter(tab, "Length", "76.1")
  wait(1s)
  other.press("enter")
  other.focus("Length")
  enter(tab, "Length", "75.9")
  wait(1s)
  other.focus("Note")
  wait(1s)
  for each_tab in [tab, other] {
    expect each_tab.value("Length") == "75.9" and each_tab.value("Plating") == "9"
  }
}

test "ten readings are entered on a phone, and the next piece's name is then in sight" {
  set_time_limit(120s)
  tab = with_ten_measurements()
  (width, height) = each((360, 740), (1280, 600))
  tab.resize(width, height)
  draw_lot(tab, size: 100, per_carton: 10)
  for name in ten_names() {
    field = tab.bounding_box(name)
    expect tab.is_focused(name) and not field.overlaps(tab.bounding_box(css("nav")))
    tab.paste(name, "-999999.9999")
    tab.press("enter")
  }

  expect not tab.overflows_horizontally(css("html, .reading input"))
  tab.click("No faults")
  expect tab.is_focused(ten_names()[0])
  bar = tab.bounding_box(css(".shell > header"))
  expect tab.bounding_box(css("#piece h2")).y >= max(bar.height, tab.bounding_box(css("#piece")).y)
}

test "a tap on Clear takes away a reading that's still being typed" {
  set_time_limit(120s)
  tab = with_ten_measurements()
  draw_lot(tab, size: 100, per_carton: 10)
  tab.click("Burr")
  tab.type("Hole 3", "5")
  tab.tap("Clear")
  expect tab.value("Hole 3") == "" and tab.is_visible("Not examined yet.")
}

const rejected_for_a_crack = "Reject the lot: 1 piece had a critical fault, and none is allowed."

fn phone_with_length_typed(size: Int, per_carton: Int, length: Str) -> BrowserTab {
  tab = open_blank_tab()
  tab.add_touch_screen()
  tab.visit("/")
  tab.resize(390, 844)
  list_part(tab, "Hinge", hinge[..1])
  draw_lot(tab, size: size, per_carton: per_carton)
  tab.type("Length", length)
  tab.scroll_by(css("#piece h2"), 0.0, 450.0)
  tab
}

test "a tap on a fault isn't lost to the reading that it enters" {
  set_time_limit(120s)
  tab = phone_with_length_typed(100, 10, "76")
  tab.tap("Cracked")
  expect verdict(tab) == rejected_for_a_crack and tab.value("Length") == "76"
}

test "a tap on No faults moves on, so the next reading doesn't overwrite a bad one" {
  set_time_limit(120s)
  tab = phone_with_length_typed(1000, 50, "77")
  tab.tap("No faults")
  expect tab.texts(css("#piece h2")) == ["{cartons(tab)[0]}, piece 2"]
  enter(tab, "Length", "76")
  choose(tab, 1, 1)
  expect tab.value("Length") == "77"
  expect tab.texts(css(".count")) == ["0 pieces", "1 piece", "0 pieces"]
}

test "a click on a fault isn't lost when a refusal comes or goes" {
  set_time_limit(120s)
  tab = with_hinge_listed()
  tab.resize(1280, 900)
  draw_lot(tab, size: 100, per_carton: 10)
  measure(tab, readings: ["76", "10", "0,1"])
  tab.type("Pin play", "0.1")
  tab.click("Cracked")
  expect verdict(tab) == rejected_for_a_crack and tab.value("Pin play") == "0.1"
  expect tab.count(css(".refusal")) == 0

  draw_lot(tab, size: 100, per_carton: 10)
  tab.type("Length", "76,1")
  tab.click("Cracked")
  expect tab.has_text(css(".refusal"), "Length can't be “76,1”. Use only digits")
  expect tab.texts(css("[aria-pressed=true]")) == ["Cracked"] and tab.value("Length") == ""
}

fn hinge_up_to(upper: Str) -> Part {
  length = MeasurementDraft { name: "Length", unit: "mm", severity: :major, lower: "75.8", upper }
  draft = PartDraft { name: "Hinge", checklist: standard_plan().checklist, measurements: [length] }
  draft.checked(Map(), none) catch _ { panic("the part is sound") }
}

type Progress = untouched | accepted | inconclusive

fn hinge_sheet(progress: Progress) -> Sheet {
  requirements = hinge_up_to("76.2").requirements
  var sheet = sheet_for(Lot { size: 100, per_carton: 100 }, requirements: requirements)
  if progress == :untouched { return sheet }
  for at in 0..5 {
    sheet.apply(:measure(at, requirements.measurements[0].quantity, Amount(76)))
    sheet.apply(:pass(at))
  }

  if progress == :inconclusive {
    sheet.apply(:toggle(1, Fault { severity: :minor, name: "Burr" }))
  }

  sheet
}

// Presses each control while a reading is being typed, and again once its field has been left.
fn expect_no_press_lost(progress: Progress, controls: [Text], reading: Str, is_touch: Bool) {
  tab = open_tab("/")
  if is_touch { tab.resize(390, 844) } else { tab.resize(1280, 900) }
  tab.store_file("parts/hinge", json.encode(hinge_up_to("78")).bytes)
  for control in controls {
    var screens = List<Text>()
    for is_left_first in [false, true] {
      tab.store_file("sheets/1", json.encode(hinge_sheet(progress)).bytes)
      tab.visit("/sheets/1")
      if progress == :inconclusive { tab.click("First sample 5/5") }
      tab.type("Length", reading)
      if is_left_first { tab.focus("Note") }

      // A rejection takes the second sample's controls away, and a refusal leaves nothing to clear.
      if not is_left_first or (tab.count(control) > 0 and not tab.is_disabled(control)) {
        if is_touch { tab.tap(control) } else { tab.click(control) }
      }

      screens.push(tab.screen())
    }

    expect screens[0] == screens[1]
  }
}

test "any press in the piece's panel does what it would if the reading's field had been left first" {
  set_time_limit(120s)
  controls: List<Text> = ["Bent", "No faults", "Clear", "Note", css(".reading label")]
  expect_no_press_lost(:untouched, controls, each("76.1", "77", "7,6"), each(false, true))
}

test "any press on the rest of the sheet does what it would if the field had been left first" {
  set_time_limit(120s)
  controls: List<Text> = [
    "Carton 1, piece 2: unexamined", "Pass the rest of Carton 1", "Take the new requirements",
    "Correct details", "Delete",
  ]
  expect_no_press_lost(:untouched, controls, each("76.1", "77", "7,6"), each(false, true))
}

test "a press on a control that rests on the verdict follows the reading, even if that changes it" {
  set_time_limit(120s)
  (reading, is_touch) = (each("76.1", "77", "7,6"), each(false, true))
  expect_no_press_lost(:accepted, ["Issue the record"], reading, is_touch)
  expect_no_press_lost(:inconclusive, ["Pull 5 more", "Second sample 0/5"], reading, is_touch)
}

test "a press that's dragged off its control only enters the reading" {
  set_time_limit(120s)
  tab = with_hinge_listed()
  draw_lot(tab, size: 100, per_carton: 10)
  tab.type("Length", "77")
  tab.point_at("Cracked", 5.0, 5.0)
  tab.pointer_down()
  tab.point_at("Burr", 5.0, 5.0)
  tab.pointer_up()
  expect verdict(tab) == rejected_for_one and tab.count(css("[aria-pressed=true]")) == 0
}
