import json
import test_tabs { BrowserTab, css, open_tab, wait }
import ./helpers {
  correct_quantities, draw_lot, issue_record, pass_the_rest, rows, start_sheet, unreadable_warning,
  verdict, widest_part, with_ten_measurements,
}
import ./rules/amounts { Amount }
import ./rules/draw { Lot }
import ./rules/faults { Fault }
import ./rules/plan { Band, Bands }
import ./rules/scheme { Limits, Scheme }
import ./rules/sheet { Sheet, sheet_for }

with test_tabs

test "README.md's example goes as it says" {
  tab = open_tab("/")
  tab.click("Try it with 4,000 hinges")
  expect tab.count(css(".lots .badge")) == 4 and tab.is_visible("Normal inspection")
  expect tab.texts(css(".pull"))[0].starts_with("Pull 50 pieces from 5 of 40 cartons")
  tab.click("Draw the cartons")
  expect tab.has_text(css("hgroup"), "IR-0001") and tab.count(css(".carton")) == 5
  expect verdict(tab) == "No verdict yet: 50 pieces still to examine."
  for control in ["Bent", "Next piece", "Bent"] { tab.click(control) }
  pass_the_rest(tab)
  expect tab.is_visible("Second sample needed")
  tab.click("Pull 50 more")
  pass_the_rest(tab)
  expect tab.is_visible("Accept the lot")
  issue_record(tab)
  expect tab.texts(css(".stamp, .next-level h2"))
    == ["Accepted", "Next inspection of this supplier: Normal"]
}

test "an unknown address keeps the way back" {
  tab = open_tab("/nowhere")
  tab.click("Receive")
  expect tab.texts(css("h1")) == ["Receive a delivery"]
}

test "every screen fits a phone" {
  set_time_limit(120s)
  tab = start_sheet()
  tab.resize(360, 740)
  pass_the_rest(tab)
  expect not tab.overflows_horizontally(css("html"))
  tab.click("Correct details")
  expect not tab.overflows_horizontally(css("dialog"))
  tab.click("Cancel")
  issue_record(tab)
  for address in ["/", "/sheets", "/sheets/1", "/parts", "/plan"] {
    tab.visit(address)
    expect not tab.overflows_horizontally(css("html"))
  }
}

fn wander_from(address: Str) {
  tab = start_sheet(size: 200, per_carton: 3)
  tab.visit(address)
  tab.run_random_steps(60)
}

test "random use doesn't break a sheet" {
  set_time_limit(120s)
  wander_from("/sheets/1")
}

test "random use doesn't break the plan" {
  set_time_limit(120s)
  wander_from("/plan")
}

test "random use doesn't break the first screen" {
  set_time_limit(120s)
  wander_from("/")
}

test "random use doesn't break the register" {
  set_time_limit(120s)
  wander_from("/sheets")
}

test "random use doesn't break the parts, or a sheet with measurements" {
  set_time_limit(120s)
  tab = with_ten_measurements()
  draw_lot(tab, size: 100, per_carton: 10)
  tab.visit(each("/parts", "/sheets/1"))
  tab.run_random_steps(60)
}

test "the largest samples can be drawn, entered and issued" {
  set_time_limit(120s)
  tab = open_tab("/plan")
  for level in ["Tightened", "Normal"] {
    for control in [level, "Edit 35,001 and up"] { tab.click(control) }
    for field in ["First sample", "Second sample"] { tab.type(field, "500") }
    tab.click("Save")
  }

  draw_lot(tab, size: 1_000_000_000, per_carton: 1)
  expect tab.count(css(".carton")) == 500
  for key in ["0", "0", "3"] { tab.press(key) }
  issue_record(tab)
  expect rows(tab, ".counts") == ["First sample | 500 | 497 | 2 | 0 | 0 | 1"]
  tab.click("Reopen to correct")
  issue_record(tab)
  expect tab.is_visible("Revision 2")
}

// Both samples have 500 pieces with ten readings each, and only the last piece's pass is missing.
fn largest_measured_sheet() -> Sheet {
  limits = Limits { accept: 0, reject: 2, accept_both: 1 }
  scheme = Scheme { first: 500, second: 500, major: limits, minor: limits }
  band = Band { from: 1, cartons: 100, reduced: scheme, normal: scheme, tightened: scheme }
  lot = Lot { size: 1_000_000_000, per_carton: 1 }
  var sheet = sheet_for(lot, requirements: widest_part().requirements, bands: Bands(band))
  for at in 0..1000 {
    for it in copy sheet.measurements() { sheet.apply(:measure(at, it.quantity, Amount(at))) }
    if at < 999 { sheet.apply(:pass(at)) }
  }

  sheet.apply(:toggle(0, Fault { severity: :minor, name: "Burr" }))
  sheet
}

fn open_largest() -> BrowserTab {
  tab = with_ten_measurements()
  tab.store_file("sheets/1", json.encode(largest_measured_sheet()).bytes)
  tab.visit("/sheets/1")
  tab
}

test "the largest samples can be finished and issued with ten measurements" {
  set_time_limit(120s)
  tab = open_largest()
  expect verdict(tab).ends_with("Both now count together. 1 piece still to examine.")
  tab.type("Hole 10", "-1")
  for _ in 0..2 { tab.press("enter") }
  issue_record(tab)
  expect rows(tab, ".counts")
    == ["First sample | 500 | 0 | 499 | 1 | 0 | 0", "Second sample | 500 | 0 | 500 | 0 | 0 | 0"]
  expect rows(tab, ".measured")[9].ends_with("| 1000 | -1 | 998 | 0")
}

test "the largest samples' lot can be corrected by a piece and back, but not to the smallest" {
  set_time_limit(120s)
  tab = open_largest()
  correct_quantities(tab, 1, 1)
  expect tab.has_text(css("dialog .refusal"), "the corrected lot would have only 1 carton.")
  tab.click("Cancel")
  correct_quantities(tab, 999_999_999, 1)
  expect tab.texts(css("[role=tab]")) == ["First sample 125/125", "Set aside 874/875"]
  correct_quantities(tab, 1_000_000_000, 1)
  issue_record(tab)
  expect rows(tab, ".counts")
    == ["First sample | 125 | 0 | 124 | 1 | 0 | 0", "Set aside | 875 | 1 | 874 | 0 | 0 | 0"]
  expect rows(tab, ".measured")[9].ends_with("| 1000 | 0 | 999 | 0")
}

test "every field of a delivery, a piece and the plan's rules outlasts a reload" {
  set_time_limit(120s)
  tab = start_sheet(size: 100)
  (address, place) =
    each(("/", "form"), ("/sheets/1", "#piece"), ("/plan", ".workbench > .card:last-child"))
  tab.visit(address)
  var fields = tab.texts(css("{place} label:has(input)"))
  if tab.count("Note") > 0 { fields.push("Note") }
  expect fields.size == tab.count(css("{place} input")) and fields.size > 0
  for field in fields {
    tab.type(field, "17")
    tab.reload()
    expect tab.value(field) == "17"
  }
}

data Entered { field: Text, text: Text, level: Text = "Normal" }

// Each tab opens its dialog before either has saved, and each changes just one field.
fn both_are_kept(mine: Entered, theirs: Entered, open_dialog: fn(BrowserTab, Entered)) -> Bool {
  edits = [(start_sheet(size: 1), theirs), (open_tab("/"), mine)]
  for (tab, entered) in edits { open_dialog(tab, entered) }
  for (tab, entered) in edits {
    tab.type(entered.field, entered.text)
    tab.click("Save")
    wait(1s)
  }

  for (tab, entered) in edits { open_dialog(tab, entered) }
  edits[0].0.value(theirs.field) == theirs.text and edits[1].0.value(mine.field) == mine.text
}

test "two tabs that correct different details of a sheet both keep their change" {
  fields = [
    Entered { field: "Supplier", text: "Birch" },
    Entered { field: "Part", text: "Latch" },
    Entered { field: "Delivery note", text: "DN-7" },
    Entered { field: "Pieces in the lot", text: "95" },
    Entered { field: "Pieces per carton", text: "125" },
  ]
  at = each(0..fields.size)
  expect both_are_kept(fields[at], fields[(at + 1) % fields.size], (tab, _) => {
    tab.visit("/sheets/1")
    tab.click("Correct details")
  })
}

test "two tabs that edit different parts of a band both keep their change" {
  fields = [
    Entered { field: "Cartons to open", text: "9" },
    Entered { field: "First sample", text: "60" },
    Entered { field: "First sample", text: "200", level: "Tightened" },
    Entered { field: "Second sample", text: "30", level: "Reduced" },
  ]
  at = each(0..fields.size)
  expect both_are_kept(fields[at], fields[(at + 1) % fields.size], (tab, entered) => {
    tab.visit("/plan")
    tab.click(entered.level)
    tab.click("Edit 3,201–10,000")
  })
}

test "a sheet that can't be read is owned up to, and isn't written over" {
  tab = open_tab("/sheets")
  tab.store_file("sheets/1", "damaged".bytes)
  tab.reload()
  expect tab.count(css("[role=alert]", text: unreadable_warning)) == 1
  draw_lot(tab)
  expect tab.address() == "/sheets/2" and tab.stored_file("sheets/1")?.text() == "damaged"
}

test "the clerk is told if a saved sheet can't be read" {
  tab = open_tab("/")
  expect tab.count(css(".alert")) == 0
  tab.store_file("sheets/1", "damaged".bytes)
  tab.reload()
  expect tab.has_text(css(".alert"), "Some saved data couldn't be read")
}

test "every screen warns if a sheet or the plan can't be read" {
  tab = start_sheet(size: 1)
  expect not tab.is_visible(unreadable_warning)
  if each(false, true) {
    tab.store(:unsent, "plan", "damaged")
  } else {
    tab.store_file("sheets/2", "damaged".bytes)
  }

  for address in ["/", "/sheets", "/sheets/1", "/sheets/2", "/plan"] {
    tab.visit(address)
    expect tab.is_visible(unreadable_warning)
  }
}

test "saving, loading and deleting a sound sheet never flash that warning" {
  tab = start_sheet(size: 1)
  always(
    () => not tab.is_visible(unreadable_warning),
    () => {
      tab.click("Cracked")
      tab.reload()
      for control in ["Delete", "Delete the sheet"] { tab.click(control) }
      wait(1s)
    },
  )
}
