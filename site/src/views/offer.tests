import test_tabs { BrowserTab, css, open_tab, role, wait }
import ../helpers {
  accepted_on_first, add_measurement, cartons, draw_lot, find_good, issue_record, list_part,
  measure, pass_the_rest, rows, start_sheet, verdict, with_hinge_listed,
}

with test_tabs

fn edit_hinge(tab: BrowserTab, field: Str, text: Str) {
  for control in ["Parts", "Edit Hinge"] { tab.click(control) }
  tab.type(field, text)
  tab.click("Save")
  tab.visit("/sheets/1")
}

test "a wider limit changes no record or verdict until the sheet takes it" {
  tab = with_hinge_listed()
  draw_lot(tab, size: 100, per_carton: 10)
  drawn = cartons(tab)
  find_good(tab, 5)
  measure(tab, readings: ["76.3"])
  expect tab.count(css(".offer")) == 0
  issue_record(tab)
  was = tab.texts(css(".record"))

  edit_hinge(tab, "Upper limit of measurement 1", "76.4")
  tab.reload()
  expect tab.texts(css(".record")) == was and tab.texts(css(".stamp")) == ["Rejected"]
  expect rows(tab, ".measured")[0] == "Length | 75.8 to 76.2 mm | major | 5 | 76 | 76.3 | 1"

  tab.click("Reopen to correct")
  expect tab.is_visible("Reject the lot")
  expect tab.texts(css(".difference, .foretold")) == [
    "Only on Parts: Length, 75.8 to 76.4 mm, major.",
    "Only on this sheet: Length, 75.8 to 76.2 mm, major.",
    "The verdict will be: Accept the lot. The first sample is complete, and within its limits.",
  ]
  tab.click("Take the new requirements")
  expect verdict(tab) == accepted_on_first and cartons(tab) == drawn
  expect tab.count(css(".offer")) == 0

  taken = tab.texts(css("main"))
  for control in ["Parts", "Remove Hinge", "Remove it"] { tab.click(control) }
  tab.visit("/sheets/1")
  expect tab.texts(css("main")) == taken and tab.value("Length") == "76"
}

test "a reading outlasts a respelled name, and counts for nothing in another unit" {
  tab = with_hinge_listed()
  draw_lot(tab, size: 100, per_carton: 10)
  find_good(tab, 5)
  for (field, text, expected, length) in [
    ("Name of measurement 1", "LENGTH", "Accept the lot", "76"),
    ("Unit of measurement 1", "in", "No verdict yet", ""),
    ("Unit of measurement 1", "mm", "Accept the lot", "76"),
  ] {
    edit_hinge(tab, field, text)
    expect tab.texts(css(".foretold strong")) == ["{expected}."]
    tab.click("Take the new requirements")
    expect tab.is_visible(expected) and tab.value("LENGTH") == length
  }
}

test "a part that's listed after the draw is offered only if it asks for something else" {
  tab = open_tab("/")
  draw_lot(tab, size: 100, per_carton: 10)
  pass_the_rest(tab)
  other = open_tab("/")
  list_part(other, "Hinge", [])
  wait(1s)
  expect tab.count(css(".offer")) == 0
  edit_hinge(other, "Major faults to look for", "Stiff")
  wait(1s)
  expect tab.texts(css(".difference")) == ["Only on Parts: Stiff, major."]
  expect not tab.is_visible(role(:button, "Stiff"))
  tab.click("Take the new requirements")
  expect tab.is_visible(role(:button, "Stiff")) and verdict(tab) == accepted_on_first
}

test "a tick keeps its grade when the sheet takes requirements that grade it otherwise" {
  tab = start_sheet(size: 1000, per_carton: 50)
  tab.click("Scratch")
  pass_the_rest(tab)
  list_part(tab, "Hinge", [])
  edit_hinge(tab, "Critical faults to look for", "Scratch")
  expect tab.texts(css(".difference")) == ["Only on Parts: Scratch, critical."]
  tab.click("Take the new requirements")
  expect verdict(tab) == accepted_on_first and tab.count(css(".offer")) == 0
  expect tab.texts(css(".count")) == ["1 piece", "0 pieces", "0 pieces"]
}

test "requirements that differ only in order aren't offered, and only a new sheet has that order" {
  length = "Length,mm,75.8,76.2,Major"
  tab = open_tab("/")
  list_part(tab, "Hinge", [length, "Width,mm,10,11,Minor"])
  draw_lot(tab, size: 100, per_carton: 10)
  for control in ["Parts", "Edit Hinge", "Remove measurement 1"] { tab.click(control) }
  add_measurement(tab, length)
  tab.click("Save")
  tab.visit("/sheets/1")
  expect tab.count(css(".offer")) == 0 and tab.texts(css(".reading strong")) == ["Length", "Width"]
  draw_lot(tab, size: 100, per_carton: 10)
  expect tab.texts(css(".reading strong")) == ["Width", "Length"]
}
