// Steps that the page tests share.
import json
import test_tabs { BrowserTab, css, open_tab }
import ./rules/measurement_draft { MeasurementDraft }
import ./rules/part_draft { PartDraft }
import ./rules/parts { Part }
import ./rules/standard_plan { standard_plan }

pub const unreadable_warning =
  "Some saved data couldn't be read, so check the plan and the supplier's results."

pub fn enter_delivery(
  tab: BrowserTab,
  size: Int = 4000,
  per_carton: Int = 100,
  supplier: Str = "Acme",
  part: Str = "Hinge",
) {
  tab.type("Supplier", supplier)
  tab.type("Part", part)
  tab.type("Pieces in the lot", "{size}")
  tab.type("Pieces per carton", "{per_carton}")
}

// Goes to Receive from any screen, enters a delivery with `results` added by hand, and draws it.
// On the starting plan at Normal, a lot of 100 pulls 5, one of 1,000 pulls 20, and 4,000 pulls 50.
pub fn draw_lot(
  tab: BrowserTab,
  size: Int = 4000,
  per_carton: Int = 100,
  supplier: Str = "Acme",
  part: Str = "Hinge",
  results: [Str] = [],
) {
  tab.click("Receive")
  enter_delivery(tab, size: size, per_carton: per_carton, supplier: supplier, part: part)
  for outcome in results { tab.click("Add: {outcome}") }
  tab.click("Draw the cartons")
}

// Opens a tab, and draws a lot in it.
pub fn start_sheet(size: Int = 4000, per_carton: Int = 100, results: [Str] = []) -> BrowserTab {
  tab = open_tab("/")
  draw_lot(tab, size: size, per_carton: per_carton, results: results)
  tab
}

pub fn cartons(tab: BrowserTab) -> List<Text> { tab.texts(css(".carton h3")) }

// Chooses a piece by its carton's row on the sheet and its place in that row, both counted from 1.
pub fn choose(tab: BrowserTab, row: Int, place: Int) {
  tab.click(css(".carton:nth-of-type({row}) li:nth-child({place}) .tile"))
}

// Gives a fault to each of the next `count` pieces.
pub fn find_faults(tab: BrowserTab, fault: Str, count: Int) {
  for _ in 0..count {
    tab.click(fault)
    tab.click("Next piece")
  }
}

pub fn pass_the_rest(tab: BrowserTab) {
  for carton in cartons(tab) {
    if not tab.is_disabled("Pass the rest of {carton}") { tab.click("Pass the rest of {carton}") }
  }
}

pub fn passed_thousand() -> BrowserTab {
  tab = start_sheet(size: 1000, per_carton: 50)
  pass_the_rest(tab)
  tab
}

pub fn type_quantities(tab: BrowserTab, size: Int, per_carton: Int) {
  tab.click("Correct details")
  tab.type("Pieces in the lot", "{size}")
  tab.type("Pieces per carton", "{per_carton}")
}

pub fn correct_quantities(tab: BrowserTab, size: Int, per_carton: Int) {
  type_quantities(tab, size, per_carton)
  tab.click("Save")
}

pub fn issue_record(tab: BrowserTab) {
  tab.click("Issue the record")
  tab.type("Inspected by", "Ines")
  tab.click("Sign and issue")
}

// The facts at the top of a record, each as in "Supplier: Acme".
pub fn facts(tab: BrowserTab) -> List<Text> {
  (names, texts) = (tab.texts(css("dt")), tab.texts(css("dd")))
  List.filled_by(names.size, at => "{names[at]}: {texts[at]}")
}

// What the record gives under this name, or none if it has no such fact.
pub fn fact(tab: BrowserTab, name: Str) -> Text? {
  at = try tab.texts(css("dt")).find_where(it => it == name)
  tab.texts(css("dd"))[at]
}

// The rows of a table, each with " | " between its cells.
pub fn rows(tab: BrowserTab, table: Str) -> List<Text> {
  cells = tab.texts(css("{table} tbody :is(td, th)"))
  var joined = List<Text>()
  for row in cells.chunks(tab.count(css("{table} thead th"))) { joined.push(row.join(" | ")) }
  joined
}

// Each measurement is its name, unit, lower limit, upper limit and grade, with commas between.
pub const hinge: List<Text> = [
  "Length,mm,75.8,76.2,Major",
  "Plating,µm,8,,Minor",
  "Pin play,mm,,0.3,Critical",
]

pub fn add_measurement(tab: BrowserTab, measurement: Str) {
  tab.click("Add a measurement")
  number = tab.count(css(".measurement"))
  for at, text in measurement.split(',').list() {
    field = ["Name", "Unit", "Lower limit", "Upper limit", "Grade"][at]
    if not text.is_empty() { tab.type("{field} of measurement {number}", text) }
  }
}

pub fn list_part(tab: BrowserTab, name: Str, measurements: [Text]) {
  for control in ["Parts", "Add a part"] { tab.click(control) }
  tab.type("Part name", name)
  for measurement in measurements { add_measurement(tab, measurement) }
  tab.click("Save")
}

pub fn with_hinge_listed() -> BrowserTab {
  tab = open_tab("/")
  list_part(tab, "Hinge", hinge)
  tab
}

pub fn enter_reading(tab: BrowserTab, field: Str, reading: Str) {
  tab.type(field, reading)
  tab.press("enter")
}

// Types the chosen hinge's Length, Plating and Pin play, or as many of them as are given.
pub fn measure(tab: BrowserTab, readings: [Str] = ["76", "10", "0.1"]) {
  for at, reading in readings {
    enter_reading(tab, ["Length", "Plating", "Pin play"][at], reading)
  }
}

// Gives good readings and a pass to each of the next `count` pieces.
pub fn find_good(tab: BrowserTab, count: Int) {
  for _ in 0..count {
    measure(tab)
    tab.click("No faults")
  }
}

pub fn verdict(tab: BrowserTab) -> Text { tab.texts(css(".verdict h2, .reason")).join(": ") }

pub const accepted_on_first = "Accept the lot: The first sample is complete, and within its limits."

pub const rejected_for_one =
  "Reject the lot: 1 piece in the first sample counted as major, and the plan rejects at 1."

// Ten measurements, among them one with a long name and one with an unbroken name.
pub fn ten_names() -> List<Text> {
  var names: List<Text> = ["Distance between the two outer screw holes", "W".repeat(30)]
  for number in 3..=10 { names.push("Hole {number}") }
  names
}

// Hinge with those, and the longest limits. Typing them all would be slow in Chromium.
pub fn widest_part() -> Part {
  measurements = ten_names().map(name => MeasurementDraft {
    name,
    unit: "mm",
    severity: :critical,
    lower: "-999999.9998",
    upper: "999999.9998",
  })

  draft = PartDraft { name: "Hinge", checklist: standard_plan().checklist, measurements }
  draft.checked(Map(), none) catch _ { panic("the part is sound") }
}

pub fn with_ten_measurements() -> BrowserTab {
  tab = open_tab("/")
  tab.store_file("parts/hinge", json.encode(widest_part()).bytes)
  tab.reload()
  tab
}
