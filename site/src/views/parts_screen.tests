import test_tabs { BrowserTab, css, open_tab, wait }
import ../helpers {
  add_measurement, draw_lot, find_good, issue_record, list_part, rows, with_hinge_listed,
}

with test_tabs

const measured = "Length, 75.8 to 76.2 mm, major; Plating, at least 8 µm, minor; Pin play, at most 0.3 mm, critical"

fn cells(tab: BrowserTab, column: Int) -> List<Text> {
  tab.texts(css(".parts tbody tr > :nth-child({column})"))
}

fn problem(tab: BrowserTab) -> List<Text> { tab.texts(css("dialog [role=alert]")) }

test "a part is added with a copy of the plan's faults, and outlasts a reload" {
  tab = with_hinge_listed()
  tab.click("Plan")
  tab.type("Minor faults to look for", "Rust")
  tab.press("enter")
  list_part(tab, "Gasket 1/2", [])
  tab.reload()
  others = "Wrong size, Bent, Part missing, Cracked, Sharp edge, Wrong material"
  expect rows(tab, ".parts") == [
    "Gasket 1/2 | None | Scratch, Burr, Poor finish, Rust, {others} | ",
    "Hinge | {measured} | Scratch, Burr, Poor finish, {others} | ",
  ]
}

test "a second part can't have the same name" {
  tab = with_hinge_listed()
  list_part(tab, " HINGE ", [])
  expect problem(tab) == ["Hinge is already listed."]
  tab.click("Cancel")
  expect cells(tab, 2) == [measured]
}

test "a measurement is refused with the reason, and a sound one is taken" {
  tab = with_hinge_listed()
  tab.click("Edit Hinge")
  for (typed, why) in [
    ("Length,in,3,4", "There's already a measurement named Length."),
    ("Bow,mm", "Bow needs a lower limit, an upper limit or both."),
    ("Bow,mm,5,4.9", "Bow's lower limit can't be above its upper limit."),
  ] {
    add_measurement(tab, typed)
    tab.click("Save")
    expect problem(tab) == [why]
    tab.click("Remove measurement 4")
  }

  add_measurement(tab, "Bow,,-0.05,0.05,Minor")
  tab.click("Save")
  expect cells(tab, 2) == ["{measured}; Bow, -0.05 to 0.05, minor"]
}

test "an eleventh measurement is refused" {
  tab = with_hinge_listed()
  tab.click("Edit Hinge")
  for number in 4..=10 { add_measurement(tab, "Hole {number},,1") }
  expect problem(tab).is_empty()
  tab.click("Add a measurement")
  expect problem(tab) == ["A part can have at most 10 measurements."]
  expect tab.count(css(".measurement")) == 10
}

test "a part can be renamed, and lose a measurement" {
  tab = with_hinge_listed()
  name = each("Butt hinge", "HINGE")
  tab.click("Edit Hinge")
  tab.type("Part name", name)
  tab.double_click("Remove measurement 1")
  tab.click("Save")
  tab.reload()
  expect cells(tab, 1) == [name]
  expect cells(tab, 2) == ["Plating, at least 8 µm, minor; Pin play, at most 0.3 mm, critical"]
}

test "a part is removed only after a yes" {
  tab = with_hinge_listed()
  for control in ["Remove Hinge", "Keep it"] { tab.click(control) }
  expect cells(tab, 1) == ["Hinge"]
  for control in ["Remove Hinge", "Remove it"] { tab.click(control) }
  expect tab.has_text(css(".parts"), "No parts yet.")
}

test "two tabs that edit one part both keep their change, unless it has gone" {
  (tab, other) = (with_hinge_listed(), open_tab("/parts"))
  for each_tab in [tab, other] { each_tab.click("Edit Hinge") }
  other.type("Upper limit of measurement 1", "76.4")
  other.click("Save")
  wait(1s)
  tab.type("Major faults to look for", "Stiff")
  tab.press("enter")
  tab.click("Save")
  expect cells(tab, 2) == [measured.replace("76.2", "76.4")] and cells(tab, 3)[0].contains("Stiff")

  tab.click("Edit Hinge")
  for control in ["Remove Hinge", "Remove it"] { other.click(control) }
  wait(1s)
  tab.click("Save")
  expect problem(tab) == ["This part has been renamed or removed in another tab."]
}

test "nothing that's done on Parts touches a drawn sheet or a record" {
  set_time_limit(120s)
  tab = with_hinge_listed()
  for is_issued in [true, false] {
    draw_lot(tab, size: 100, per_carton: 10)
    find_good(tab, 5)
    if is_issued { issue_record(tab) }
  }

  wait(1s)
  keys = ["sheets/1", "sheets/2"]
  was = keys.map(key => tab.stored_file(key)?.text())
  for control in ["Parts", "Edit Hinge", "Remove measurement 2"] { tab.click(control) }
  tab.type("Upper limit of measurement 1", "75.9")
  add_measurement(tab, "Width,mm,50")
  for control in ["Save", "Edit Hinge"] { tab.click(control) }
  tab.type("Part name", "Latch")
  for control in ["Save", "Remove Latch", "Remove it"] { tab.click(control) }
  list_part(tab, "Hinge", ["Length,mm,,1,Critical"])
  wait(1s)
  expect keys.map(key => tab.stored_file(key)?.text()) == was and not was.has(none)
  tab.visit("/sheets/2")
  expect tab.texts(css(".verdict h2")) == ["Accept the lot"]
}

test "a part is found again after a reload, whatever is in its name" {
  name = each("Nut 1/2", "50%2F nut", "Öse..")
  tab = open_tab("/")
  list_part(tab, name, ["Bore,,1"])
  tab.reload()
  draw_lot(tab, size: 100, per_carton: 10, part: name)
  expect tab.texts(css(".reading strong")) == ["Bore"]
}

test "a part that can't be read is owned up to, and the others are kept" {
  warning =
    "The saved part “washer” couldn't be read, so it counts as unlisted until it's added again."
  tab = with_hinge_listed()
  expect not tab.is_visible(warning)
  tab.store_file("parts/washer", "damaged".bytes)
  tab.reload()
  expect tab.is_visible(warning) and cells(tab, 1) == ["Hinge"]
  list_part(tab, "Washer", [])
  expect not tab.is_visible(warning)
}
