import json
import test_tabs { BrowserTab, css, open_blank_tab, open_tab, wait }
import ../helpers {
  cartons, choose, draw_lot, enter_delivery, enter_reading, hinge, list_part, measure,
  rejected_for_one, start_sheet, verdict, with_hinge_listed, with_ten_measurements,
}
import ../rules/amounts { Amount }
import ../rules/draw { Lot }
import ../rules/faults { Fault }
import ../rules/measurement_draft { MeasurementDraft }
import ../rules/part_draft { PartDraft }
import ../rules/parts { Part }
import ../rules/sheet { Sheet, sheet_for }
import ../rules/standard_plan { standard_plan }

with test_tabs

const rejected_for_a_crack = "Reject the lot: 1 piece had a critical fault, and none is allowed."

fn phone_with_length_typed(size: Int, per_carton: Int, length: Str) -> BrowserTab {
  tab = open_blank_tab()
  tab.add_touch_screen()
  tab.visit("/")
  tab.resize(390, 844)
  list_part(tab, "Hinge", hinge[..1])
  draw_lot(tab, size: size, per_carton: per_carton)
  tab.type("Length", length)
  tab.scroll_by(css("#piece h2"), 0.0, 450.0)
  tab
}

test "a tap on a fault isn't lost to the reading that it enters" {
  set_time_limit(120s)
  tab = phone_with_length_typed(100, 10, "76")
  tab.tap("Cracked")
  expect verdict(tab) == rejected_for_a_crack and tab.value("Length") == "76"
}

test "a tap on No faults moves on, so the next reading doesn't overwrite a bad one" {
  set_time_limit(120s)
  tab = phone_with_length_typed(1000, 50, "77")
  tab.tap("No faults")
  expect tab.texts(css("#piece h2")) == ["{cartons(tab)[0]}, piece 2"]
  enter_reading(tab, "Length", "76")
  choose(tab, 1, 1)
  expect tab.value("Length") == "77"
  expect tab.texts(css(".count")) == ["0 pieces", "1 piece", "0 pieces"]
}

test "a click on a fault isn't lost when a refusal comes or goes" {
  set_time_limit(120s)
  tab = with_hinge_listed()
  tab.resize(1280, 900)
  draw_lot(tab, size: 100, per_carton: 10)
  measure(tab, readings: ["76", "10", "0,1"])
  tab.type("Pin play", "0.1")
  tab.click("Cracked")
  expect verdict(tab) == rejected_for_a_crack and tab.value("Pin play") == "0.1"
  expect tab.count(css(".refusal")) == 0

  draw_lot(tab, size: 100, per_carton: 10)
  tab.type("Length", "76,1")
  tab.click("Cracked")
  expect tab.has_text(css(".refusal"), "Length can't be “76,1”. Use only digits")
  expect tab.texts(css("[aria-pressed=true]")) == ["Cracked"] and tab.value("Length") == ""
}

test "a tap on Clear takes away a reading that's still being typed" {
  set_time_limit(120s)
  tab = with_ten_measurements()
  draw_lot(tab, size: 100, per_carton: 10)
  tab.click("Burr")
  tab.type("Hole 3", "5")
  tab.tap("Clear")
  expect tab.value("Hole 3") == "" and tab.is_visible("Not examined yet.")
}

test "a reading that's left half typed by going back doesn't enable Clear on another sheet" {
  tab = with_hinge_listed()
  draw_lot(tab, part: "Washer")
  draw_lot(tab)
  tab.type("Length", "7")
  expect not tab.is_disabled("Clear")
  tab.back()
  tab.click("IR-0001, Washer")
  expect tab.is_disabled("Clear")
}

test "a press that's dragged off its control only enters the reading" {
  set_time_limit(120s)
  tab = with_hinge_listed()
  draw_lot(tab, size: 100, per_carton: 10)
  tab.type("Length", "77")
  tab.point_at("Cracked", 5.0, 5.0)
  tab.pointer_down()
  tab.point_at("Burr", 5.0, 5.0)
  tab.pointer_up()
  expect verdict(tab) == rejected_for_one and tab.count(css("[aria-pressed=true]")) == 0
}

fn hinge_up_to(upper: Str) -> Part {
  length = MeasurementDraft { name: "Length", unit: "mm", severity: :major, lower: "75.8", upper }
  draft = PartDraft { name: "Hinge", checklist: standard_plan().checklist, measurements: [length] }
  draft.checked(Map(), none) catch _ { panic("the part is sound") }
}

type Progress = untouched | accepted | inconclusive

fn hinge_sheet(progress: Progress) -> Sheet {
  requirements = hinge_up_to("76.2").requirements
  var sheet = sheet_for(Lot { size: 100, per_carton: 100 }, requirements: requirements)
  if progress == :untouched { return sheet }
  for at in 0..5 {
    sheet.apply(:measure(at, requirements.measurements[0].quantity, Amount(76)))
    sheet.apply(:pass(at))
  }

  if progress == :inconclusive {
    sheet.apply(:toggle(1, Fault { severity: :minor, name: "Burr" }))
  }

  sheet
}

// Presses each control while a reading is being typed, and again once its field has been left.
fn expect_no_press_lost(progress: Progress, controls: [Text], reading: Str, is_touch: Bool) {
  tab = open_tab("/")
  if is_touch { tab.resize(390, 844) } else { tab.resize(1280, 900) }
  tab.store_file("parts/hinge", json.encode(hinge_up_to("78")).bytes)
  for control in controls {
    var screens = List<Text>()
    for is_left_first in [false, true] {
      tab.store_file("sheets/1", json.encode(hinge_sheet(progress)).bytes)
      tab.visit("/sheets/1")
      if progress == :inconclusive { tab.click("First sample 5/5") }
      tab.type("Length", reading)
      if is_left_first { tab.focus("Note") }

      // A rejection takes the second sample's controls away, and a refusal leaves nothing to clear.
      if not is_left_first or (tab.count(control) > 0 and not tab.is_disabled(control)) {
        if is_touch { tab.tap(control) } else { tab.click(control) }
      }

      screens.push(tab.screen())
    }

    expect screens[0] == screens[1]
  }
}

test "any press in the piece's panel does what it would if the reading's field had been left first" {
  set_time_limit(120s)
  controls: List<Text> = ["Bent", "No faults", "Clear", "Note", css(".reading label")]
  expect_no_press_lost(:untouched, controls, each("76.1", "77", "7,6"), each(false, true))
}

test "any press on the rest of the sheet does what it would if the field had been left first" {
  set_time_limit(120s)
  controls: List<Text> = [
    "Carton 1, piece 2: unexamined", "Pass the rest of Carton 1", "Take the new requirements",
    "Correct details", "Delete",
  ]
  expect_no_press_lost(:untouched, controls, each("76.1", "77", "7,6"), each(false, true))
}

test "a press on a control that rests on the verdict follows the reading, even if that changes it" {
  set_time_limit(120s)
  (reading, is_touch) = (each("76.1", "77", "7,6"), each(false, true))
  expect_no_press_lost(:accepted, ["Issue the record"], reading, is_touch)
  expect_no_press_lost(:inconclusive, ["Pull 5 more", "Second sample 0/5"], reading, is_touch)
}

test "a double click on Next piece doesn't pass the piece that it leads to" {
  tab = start_sheet(size: 100)
  for _ in 0..3 { tab.press("0") }
  choose(tab, 1, 1)
  tab.double_click("Next piece")
  expect tab.texts(css(".reason")) == ["2 pieces still to examine."]
}

test "no double click in the panel examines any piece but the chosen one" {
  set_time_limit(120s)
  tab = start_sheet(size: 100)
  tab.click(each("Note", "Burr"))
  for control in tab.texts(css("#piece button:not([disabled])")) {
    choose(tab, 1, 1)
    tab.double_click(control)
    expect tab.count(css("li:not(:first-child) .tile[data-grade=unexamined]")) == 4
  }
}

fn double_press(tab: BrowserTab, target: Str, is_touch: Bool) {
  if not is_touch { return tab.double_click(target) }
  for _ in 0..2 {
    tab.finger_down(target, 10.0, 10.0)
    tab.finger_up()
  }
}

test "a double click or tap removes just its own result, wherever that is in either list" {
  set_time_limit(120s)
  (is_correcting, is_touch) = (each(false, true), each(false, true))
  tab = if is_correcting { start_sheet() } else { open_tab("/") }
  if is_correcting { tab.click("Correct details") } else { enter_delivery(tab) }
  var expected = List<Text>()
  for outcome in ["Rejected", "Rejected", "Accepted", "Accepted", "Rejected", "Rejected"] {
    tab.click("Add: {outcome}")
    expected.push(outcome)
  }

  for number in [5, 3, 1, 2] {
    double_press(tab, "Remove result {number}", is_touch)
    _ = expected.remove(number - 1)
    expect tab.texts(css(".lots .badge")) == expected
    wait(1s)
  }

  // The two rejections that are left still count, and two separate clicks remove both.
  if is_correcting {
    expect tab.has_text(css(".effect"), "Tightened inspection, with a first sample of 80.")
  } else {
    expect tab.texts(css(".level, .pull strong")) == ["Tightened inspection", "Pull 80 pieces"]
  }

  for _ in 0..2 { tab.click("Remove result 1") }
  expect tab.count(css(".lots .badge")) == 0
}
