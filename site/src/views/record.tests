import test_tabs { BrowserTab, css, open_tab, wait }
import ../helpers {
  cartons, correct_quantities, draw_lot, enter_delivery, fact, facts, find_faults, issue_record,
  pass_the_rest, rows, start_sheet,
}

with test_tabs

test "the record gives the draw, the counts, the findings and the next level" {
  tab = start_sheet()
  drawn = cartons(tab)
  tab.click("Scratch")
  tab.type("Note", "2 mm out")
  find_faults(tab, "Bent", 2)
  pass_the_rest(tab)
  tab.click("Pull 50 more")
  find_faults(tab, "Burr", 1)
  expect not tab.is_visible("Issue the record")
  pass_the_rest(tab)
  issue_record(tab)
  tab.reload()

  expect tab.texts(css(".stamp, .next-level h2"))
    == ["Accepted", "Next inspection of this supplier: Normal"]
  numbers = drawn.join(", ").replace("Carton ", "")
  expect facts(tab).starts_with([
    "Supplier: Acme",
    "Part: Hinge",
    "Delivery note: None",
    "Lot: 4,000 pieces in 40 cartons",
    "Inspection: Normal",
    "Cartons sampled: {numbers}",
    "Inspected by: Ines",
  ])
  expect rows(tab, ".counts")
    == ["First sample | 50 | 0 | 48 | 0 | 2 | 0", "Second sample | 50 | 0 | 49 | 1 | 0 | 0"]
  expect tab.texts(css(".allowance"))
    == ["The two samples together pass with at most 8 minor, 4 major and no critical."]
  expect rows(tab, ".findings") == [
    "{drawn[0]}, piece 1 | First sample | major | Scratch, Bent, “2 mm out”",
    "{drawn[0]}, piece 2 | First sample | major | Bent",
    "{drawn[0]}, piece 11 | Second sample | minor | Burr",
  ]
}

test "a long list of findings is all there" {
  tab = start_sheet()
  find_faults(tab, "Burr", 30)
  issue_record(tab)
  expect rows(tab, ".counts") == ["First sample | 50 | 20 | 0 | 30 | 0 | 0"]
  expect rows(tab, ".findings").size == 30
}

test "a second rejection tightens the supplier's next inspection, and nobody else's" {
  tab = start_sheet()
  tab.click("Cracked")
  issue_record(tab)
  draw_lot(tab, supplier: "acme ")
  tab.click("Cracked")
  issue_record(tab)
  expect tab.texts(css(".stamp, .next-level span")) == ["Rejected", "Tightened"]
  expect tab.is_visible("It returns to normal after 5 more lots in a row are accepted.")

  tab.click("Next delivery")
  enter_delivery(tab)
  expect tab.texts(css(".lots li")) == ["Rejected IR-0001", "Rejected IR-0002"]
  expect tab.is_visible("Pull 80 pieces")
  tab.click("Add: Accepted")
  enter_delivery(tab, supplier: "Birch")
  expect tab.is_visible("Pull 50 pieces")
}

test "a corrected record is issued as a revision" {
  tab = start_sheet()
  tab.click("Cracked")
  tab.click("Issue the record")
  tab.click("Sign and issue")
  expect tab.count(css(".stamp")) == 0
  tab.click("Cancel")
  issue_record(tab)
  tab.click("Reopen to correct")
  tab.click(css(".tile[data-grade=critical]"))
  tab.click("Cracked")
  pass_the_rest(tab)
  issue_record(tab)
  expect tab.texts(css(".stamp")) == ["Accepted"] and tab.is_visible("Revision 2")
  expect tab.has_text(css(".replaced"), "Replaces revision 1 (Rejected), signed by Ines")
  expect tab.is_visible("No faults were found.")
}

test "a fault that a correction set aside is still on the record" {
  tab = open_tab("/plan")
  tab.click("Edit 1–150")
  tab.type("Second sample", "3")
  tab.click("Save")
  tab.click("Receive")
  enter_delivery(tab, size: 100)
  expect tab.has_text(css(".pull"), "and 3 more if those are inconclusive")
  tab.click("Draw the cartons")
  tab.click("Burr")
  pass_the_rest(tab)
  tab.click("Pull 3 more")
  tab.click("Scratch")
  tab.click("First sample 5/5")
  tab.click("Burr")
  tab.click("No faults")
  issue_record(tab)
  expect tab.texts(css(".stamp")) == ["Accepted"]
  expect rows(tab, ".counts")[1] == "Set aside | 1 | 0 | 0 | 1 | 0 | 0"
  expect rows(tab, ".findings") == ["Carton 1, piece 6 | Set aside | minor | Scratch"]
}

test "a rejection on an older, tightened sheet keeps the supplier's next sheet tightened" {
  tab = start_sheet()
  draw_lot(tab)
  tab.visit("/sheets/1")
  for control in ["Correct details", "Add: Rejected", "Add: Rejected", "Save", "Cracked"] {
    tab.click(control)
  }

  issue_record(tab)
  expect fact(tab, "Inspection") == "Tightened"
  expect tab.texts(css(".stamp, .next-level span")) == ["Rejected", "Tightened"]

  tab.reload()
  tab.click("Next delivery")
  enter_delivery(tab)
  expect tab.texts(css(".lots li")) == ["Rejected and tightened IR-0001"]
  tab.click("Draw the cartons")
  expect tab.is_visible("80 pieces still to examine.")
}

test "the record doesn't call a carton sampled if it stayed in reserve" {
  tab = start_sheet(size: 100, per_carton: 1)
  opened = cartons(tab)
  pass_the_rest(tab)
  issue_record(tab)
  expect opened.size == 5
  expect fact(tab, "Cartons sampled") == opened.join(", ").replace("Carton ", "")
}

test "the signing dialog doesn't come back by itself" {
  tab = start_sheet(size: 1)
  other = open_tab("/sheets/1")
  for control in ["No faults", "Issue the record"] { tab.click(control) }
  wait(1s)
  other.click("Clear")
  wait(1s)
  tab.click("Cracked")
  expect tab.is_visible("Reject the lot") and not tab.is_visible("Sign and issue")
}

test "the signing dialog stays open just as long as its outcome stands" {
  tab = start_sheet(size: 1)
  other = open_tab("/sheets/1")
  for control in [each("No faults", "Cracked"), "Issue the record"] { tab.click(control) }
  wait(1s)
  verdict = other.texts(css("#verdict h2"))
  var has_stood = true
  for control in [each("Burr", "Cracked"), "Bent"] {
    other.click(control)
    wait(1s)
    has_stood = has_stood and other.texts(css("#verdict h2")) == verdict
    expect tab.is_visible("Sign and issue") == has_stood
  }
}

fn printed_with(note: Str, width: Int) -> BrowserTab {
  tab = start_sheet()
  tab.type("Note", note)
  find_faults(tab, "Cracked", 2)
  issue_record(tab)
  tab.set_printing(true)
  tab.resize(width, 1000)
  tab
}

// The second finding has no note, so it should be no taller than the one row of counts.
fn is_legible(tab: BrowserTab) -> Bool {
  line = tab.bounding_box(css(".counts tbody tr")).height
  tab.bounding_boxes(css(".findings tbody tr"))[1].height < line + 1.0
    and not tab.overflows_horizontally(css("html"))
}

test "a long note doesn't break up the carton numbers and grades on a printout" {
  set_time_limit(120s)
  expect is_legible(printed_with("a long note ".repeat(20), 720))
}

test "every shape of note prints legibly, on small paper too" {
  set_time_limit(120s)
  expect is_legible(printed_with(each("2 mm", "word ".repeat(40), "9".repeat(120)), 500))
}

fn accept_lots(tab: BrowserTab, count: Int) {
  for _ in 0..count {
    draw_lot(tab, size: 20)
    pass_the_rest(tab)
    issue_record(tab)
  }
}

test "mending a typo on an old rejection doesn't tighten the supplier again" {
  set_time_limit(120s)
  tab = start_sheet(size: 20, results: ["Rejected"])
  tab.click("Cracked")
  issue_record(tab)
  accept_lots(tab, 5)
  expect tab.texts(css(".next-level span")) == ["Normal"]

  tab.visit("/sheets/1")
  expect tab.texts(css(".next-level span")) == ["Tightened"]
  for control in ["Reopen to correct", "Correct details"] { tab.click(control) }
  tab.type("Part", "Butt hinge")
  tab.click("Save")
  tab.reload()
  issue_record(tab)
  said = tab.texts(css(".next-level > *"))

  tab.click("Next delivery")
  enter_delivery(tab)
  expect tab.is_visible("Pull 50 pieces")
  outlook = "Two rejections within 5 lots would tighten it. It's reduced after 10 more lots in a row are accepted on the first sample."
  expect tab.texts(css(".outlook")) == [outlook]
  expect said == [
    "Next inspection of this supplier: Tightened",
    "That's repeated from the last revision.",
    "The level that applies now: Normal",
    outlook,
  ]
}

test "issuing an old rejection unchanged doesn't make it a recent one" {
  set_time_limit(120s)
  tab = start_sheet(size: 20)
  tab.click("Cracked")
  issue_record(tab)
  accept_lots(tab, 10)
  tab.visit("/sheets/1")
  tab.click("Reopen to correct")
  issue_record(tab)

  draw_lot(tab, size: 20)
  tab.click("Cracked")
  issue_record(tab)
  expect fact(tab, "Inspection") == "Reduced"
  expect tab.texts(css(".stamp, .next-level span")) == ["Rejected", "Normal"]
}

// What the record says of the lot, and of any correction to it.
fn quantities(tab: BrowserTab) -> List<Text> {
  facts(tab).filter(it => it.cut(':').0 is "Lot" | "First entered" | "Corrected to")
}

test "the record and Register give the corrected quantities, and the record the first ones too" {
  tab = start_sheet(size: 1000, per_carton: 50)
  pass_the_rest(tab)
  if each(false, true) { correct_quantities(tab, 2000, 100) }
  correct_quantities(tab, 995, 50)
  issue_record(tab)
  tab.reload()
  expect quantities(tab) == [
    "Lot: 995 pieces in 20 cartons",
    "First entered: 1,000 in cartons of 50",
    "Corrected to: 995 in cartons of 50",
  ]
  tab.click("Register")
  expect rows(tab, "table")[0].ends_with("| 995 | Normal | Accepted | Normal")
}

test "the record gives the first quantities only while they differ, even if just in the packing" {
  tab = start_sheet(size: 1000, per_carton: 50)
  tab.click("Scratch")
  pass_the_rest(tab)
  correct_quantities(tab, 500, 25)
  correct_quantities(tab, 1000, 50)
  issue_record(tab)
  expect quantities(tab) == ["Lot: 1,000 pieces in 20 cartons"]
  tab.click("Reopen to correct")
  correct_quantities(tab, 1000, 51)
  issue_record(tab)
  expect quantities(tab)[1..]
    == ["First entered: 1,000 in cartons of 50", "Corrected to: 1,000 in cartons of 51"]
}

test "a revision that differs only in its quantities is a repeat" {
  tab = start_sheet(size: 1000, per_carton: 50)
  pass_the_rest(tab)
  issue_record(tab)
  tab.click("Reopen to correct")
  correct_quantities(tab, 995, 50)
  issue_record(tab)
  expect tab.is_visible("Revision 2") and tab.texts(css(".next-level span")) == ["Normal"]
  tab.click("Next delivery")
  enter_delivery(tab)
  expect tab.texts(css(".lots li")) == ["Accepted IR-0001"]
}

test "correcting an old rejection's quantities doesn't tighten the supplier again" {
  set_time_limit(120s)
  tab = start_sheet(size: 20, results: ["Rejected"])
  tab.click("Cracked")
  issue_record(tab)
  accept_lots(tab, 5)
  tab.visit("/sheets/1")
  tab.click("Reopen to correct")
  correct_quantities(tab, 2000, 2000)
  issue_record(tab)
  expect tab.texts(css(".next-level span")) == ["Tightened", "Normal"]
}

test "a record that's signed late counts in its place, so two rejections in five still tighten" {
  set_time_limit(120s)
  tab = start_sheet(size: 20, per_carton: 20)
  pass_the_rest(tab)
  draw_lot(tab, size: 20, per_carton: 20)
  tab.click("Cracked")
  issue_record(tab)
  draw_lot(tab, size: 20, per_carton: 20)
  pass_the_rest(tab)
  for number in [1, 3] {
    tab.visit("/sheets/{number}")
    issue_record(tab)
  }

  accept_lots(tab, 2)
  draw_lot(tab, size: 20, per_carton: 20)
  tab.click("Cracked")
  issue_record(tab)
  expect tab.texts(css(".next-level span")) == ["Tightened"]
  tab.click("Receive")
  enter_delivery(tab)
  expect tab.texts(css(".lots small")) == List.filled_by(6, at => "IR-000{at + 1}")
  expect tab.is_visible("Pull 80 pieces")
}
