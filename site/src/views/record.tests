import test_tabs { BrowserTab, css, open_tab }
import ../helpers {
  cartons, correct_quantities, enter_delivery, fact, facts, find_faults, issue_record,
  pass_the_rest, rows, start_sheet,
}

with test_tabs

test "the record gives the draw, the counts, the findings and the next level" {
  tab = start_sheet()
  drawn = cartons(tab)
  tab.click("Scratch")
  tab.type("Note", "2 mm out")
  find_faults(tab, "Bent", 2)
  pass_the_rest(tab)
  tab.click("Pull 50 more")
  find_faults(tab, "Burr", 1)
  expect not tab.is_visible("Issue the record")
  pass_the_rest(tab)
  issue_record(tab)
  tab.reload()

  expect tab.texts(css(".stamp, .next-level h2"))
    == ["Accepted", "Next inspection of this supplier: Normal"]
  numbers = drawn.join(", ").replace("Carton ", "")
  expect facts(tab).starts_with([
    "Supplier: Acme",
    "Part: Hinge",
    "Delivery note: None",
    "Lot: 4,000 pieces in 40 cartons",
    "Inspection: Normal",
    "Cartons sampled: {numbers}",
    "Inspected by: Ines",
  ])
  expect rows(tab, ".counts")
    == ["First sample | 50 | 0 | 48 | 0 | 2 | 0", "Second sample | 50 | 0 | 49 | 1 | 0 | 0"]
  expect tab.texts(css(".allowance"))
    == ["The two samples together pass with at most 8 minor, 4 major and no critical."]
  expect rows(tab, ".findings") == [
    "{drawn[0]}, piece 1 | First sample | major | Scratch, Bent, “2 mm out”",
    "{drawn[0]}, piece 2 | First sample | major | Bent",
    "{drawn[0]}, piece 11 | Second sample | minor | Burr",
  ]
}

test "a long list of findings is all there" {
  tab = start_sheet()
  find_faults(tab, "Burr", 30)
  issue_record(tab)
  expect rows(tab, ".counts") == ["First sample | 50 | 20 | 0 | 30 | 0 | 0"]
  expect rows(tab, ".findings").size == 30
}

test "a fault that a correction set aside is still on the record" {
  tab = open_tab("/plan")
  tab.click("Edit 1–150")
  tab.type("Second sample", "3")
  tab.click("Save")
  tab.click("Receive")
  enter_delivery(tab, size: 100)
  expect tab.has_text(css(".pull"), "and 3 more if those are inconclusive")
  tab.click("Draw the cartons")
  tab.click("Burr")
  pass_the_rest(tab)
  tab.click("Pull 3 more")
  tab.click("Scratch")
  tab.click("First sample 5/5")
  tab.click("Burr")
  tab.click("No faults")
  issue_record(tab)
  expect tab.texts(css(".stamp")) == ["Accepted"]
  expect rows(tab, ".counts")[1] == "Set aside | 1 | 0 | 0 | 1 | 0 | 0"
  expect rows(tab, ".findings") == ["Carton 1, piece 6 | Set aside | minor | Scratch"]
}

test "the record doesn't call a carton sampled if it stayed in reserve" {
  tab = start_sheet(size: 100, per_carton: 1)
  opened = cartons(tab)
  pass_the_rest(tab)
  issue_record(tab)
  expect opened.size == 5
  expect fact(tab, "Cartons sampled") == opened.join(", ").replace("Carton ", "")
}

// What the record says of the lot, and of any correction to it.
fn quantities(tab: BrowserTab) -> List<Text> {
  facts(tab).filter(it => it.cut(':').0 is "Lot" | "First entered" | "Corrected to")
}

test "the record and Register give the corrected quantities, and the record the first ones too" {
  tab = start_sheet(size: 1000, per_carton: 50)
  pass_the_rest(tab)
  if each(false, true) { correct_quantities(tab, 2000, 100) }
  correct_quantities(tab, 995, 50)
  issue_record(tab)
  tab.reload()
  expect quantities(tab) == [
    "Lot: 995 pieces in 20 cartons",
    "First entered: 1,000 in cartons of 50",
    "Corrected to: 995 in cartons of 50",
  ]
  tab.click("Register")
  expect rows(tab, "table")[0].ends_with("| 995 | Normal | Accepted | Normal")
}

test "the record gives the first quantities only while they differ, even if just in the packing" {
  tab = start_sheet(size: 1000, per_carton: 50)
  tab.click("Scratch")
  pass_the_rest(tab)
  correct_quantities(tab, 500, 25)
  correct_quantities(tab, 1000, 50)
  issue_record(tab)
  expect quantities(tab) == ["Lot: 1,000 pieces in 20 cartons"]
  tab.click("Reopen to correct")
  correct_quantities(tab, 1000, 51)
  issue_record(tab)
  expect quantities(tab)[1..]
    == ["First entered: 1,000 in cartons of 50", "Corrected to: 1,000 in cartons of 51"]
}

fn printed_with(note: Str, width: Int) -> BrowserTab {
  tab = start_sheet()
  tab.type("Note", note)
  find_faults(tab, "Cracked", 2)
  issue_record(tab)
  tab.set_printing(true)
  tab.resize(width, 1000)
  tab
}

// The second finding has no note, so it should be no taller than the one row of counts.
fn is_legible(tab: BrowserTab) -> Bool {
  line = tab.bounding_box(css(".counts tbody tr")).height
  tab.bounding_boxes(css(".findings tbody tr"))[1].height < line + 1.0
    and not tab.overflows_horizontally(css("html"))
}

test "a long note doesn't break up the carton numbers and grades on a printout" {
  set_time_limit(120s)
  expect is_legible(printed_with("a long note ".repeat(20), 720))
}

test "every shape of note prints legibly, on small paper too" {
  set_time_limit(120s)
  expect is_legible(printed_with(each("2 mm", "word ".repeat(40), "9".repeat(120)), 500))
}
