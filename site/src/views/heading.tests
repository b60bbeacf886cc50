import test_tabs { BrowserTab, css, open_tab, wait }
import ../helpers {
  accepted_on_first, cartons, draw_lot, enter_delivery, find_good, issue_record, list_part, measure,
  pass_the_rest, rows, start_sheet, verdict, with_hinge_listed,
}

with test_tabs

test "correcting the supplier's results resizes the sample in the same cartons" {
  tab = start_sheet()
  drawn = cartons(tab)
  pass_the_rest(tab)
  tab.click("Correct details")
  tab.click("Add: Rejected")
  tab.click("Add: Rejected")
  tab.type("Supplier", "Acme Ltd")
  expect tab.has_text(css(".effect"), "Tightened inspection, with a first sample of 80.")
  tab.click("Save")
  expect tab.has_text(css("hgroup"), "Acme Ltd")
  expect tab.is_visible("30 pieces still to examine.") and cartons(tab) == drawn
  expect tab.texts(css(".carton small")) == List.filled(5, "Pull 16")
}

test "a correction that's canceled leaves nothing behind" {
  tab = start_sheet()
  tab.click("Correct details")
  tab.type("Level before these results", "Reduced")
  tab.click("Cancel")
  tab.click("Correct details")
  tab.click("Save")
  expect tab.is_visible("50 pieces still to examine.")
}

test "a sheet is deleted only after a yes, and its number isn't used again" {
  tab = start_sheet()
  tab.click("Delete")
  tab.click("Cancel")
  expect tab.is_visible("No verdict yet")
  tab.click("Delete")
  tab.click("Delete the sheet")
  enter_delivery(tab)
  tab.click("Draw the cartons")
  expect tab.address() == "/sheets/2"
  tab.visit("/sheets/1")
  expect tab.is_visible("This browser has no sheet IR-0001.")
}

test "correcting an older sheet points to the supplier's newest" {
  tab = start_sheet()
  tab.click("Receive")
  enter_delivery(tab)
  tab.click("Draw the cartons")
  tab.visit("/sheets/1")
  tab.click("Correct details")
  expect tab.has_text(css(".effect"), "Later inspections follow the results on IR-0002")
}

test "correcting a sheet doesn't bring in results that were issued after its draw" {
  tab = start_sheet()
  for _ in 0..2 {
    tab.click("Receive")
    enter_delivery(tab)
    tab.click("Draw the cartons")
    tab.click("Cracked")
    issue_record(tab)
  }

  tab.visit("/sheets/1")
  tab.click("Correct details")
  tab.click("Save")
  expect tab.is_visible("50 pieces still to examine.")
}

test "mending a supplier's name doesn't let later lots shrink the sample" {
  tab = start_sheet()
  tab.click("Receive")
  enter_delivery(tab, supplier: "Acme Ltd")
  for _ in 0..10 { tab.click("Add: Accepted") }
  tab.click("Draw the cartons")
  tab.visit("/sheets/1")
  tab.click("Correct details")
  tab.type("Supplier", "Acme Ltd")
  tab.press("enter")
  expect tab.texts(css(".reason")) == ["50 pieces still to examine."]
}

test "a sheet whose supplier is corrected lists that supplier's earlier lots, and no others" {
  (wrong, typed) = (each(1..=3), each("Acmee", "Birch"))
  tab = open_tab("/")
  for number in 1..=4 {
    supplier = if number == wrong { typed } else if number == 4 { "Birch" } else { "Acme" }
    enter_delivery(tab, size: 1, supplier: supplier)
    tab.click("Draw the cartons")
    tab.click("Cracked")
    if number != wrong { issue_record(tab) }
    tab.click("Receive")
  }

  tab.visit("/sheets/{wrong}")
  tab.click("Correct details")
  tab.type("Supplier", "Acme")
  tab.press("enter")
  tab.click("Correct details")
  expect tab.texts(css(".lots small")) == List.filled_by(wrong - 1, at => "IR-000{at + 1}")
}

test "mending a typo doesn't undo results that another tab has added meanwhile" {
  tab = start_sheet()
  other = open_tab("/sheets/1")
  tab.click("Correct details")
  for control in ["Correct details", "Add: Rejected", "Add: Rejected", "Save"] {
    other.click(control)
  }

  wait(1m)
  tab.type("Part", "Butt hinge")
  tab.click("Save")
  expect tab.texts(css("h1, .reason")) == ["Butt hinge", "80 pieces still to examine."]
}

test "deleting a sheet warns that the results entered on it go too" {
  tab = start_sheet()
  for control in ["Correct details", "Add: Rejected", "Add: Rejected", "Save", "Delete"] {
    tab.click(control)
  }

  expect tab.has_text(css("dialog"), "any results that were entered by hand only on this sheet")
  expect tab.has_text(
    css("dialog"),
    "The next inspection of Acme will be Normal, and not Tightened.",
  )
}

fn next_level(tab: BrowserTab) -> Text {
  tab.click("Receive")
  enter_delivery(tab, size: 1)
  tab.texts(css(".level"))[0].replace(" inspection", "")
}

test "the question names the supplier's new level exactly when deleting would change it" {
  (added, deleted) = (each("Add: Accepted", "Add: Rejected"), each(1..=2))
  tab = start_sheet(size: 1)
  tab.click("Cracked")
  issue_record(tab)
  _ = next_level(tab)
  for control in [added, "Draw the cartons"] { tab.click(control) }
  was = next_level(tab)
  tab.visit("/sheets/{deleted}")
  if deleted == 1 { tab.click("Reopen to correct") }
  tab.click("Delete")
  question = tab.texts(css("dialog"))[0]
  tab.click("Delete the sheet")
  now = next_level(tab)
  expect question.contains("next inspection") == (now != was)
  expect question.contains("will be {now}, and not {was}") == (now != was)
}

// Returns what the dialog said before the correction was saved.
fn correct_part(tab: BrowserTab, name: Str) -> List<Text> {
  tab.click("Correct details")
  tab.type("Part", name)
  said = tab.texts(css(".new-part p"))
  tab.press("enter")
  said
}

const bracket: List<Text> = ["Length,mm,75.9,76.1,Minor", "Hole,mm,5,5.2,Major"]

test "a listed part brings its requirements, an unlisted one keeps the sheet's, and readings return" {
  tab = with_hinge_listed()
  list_part(tab, "Bracket", bracket)
  draw_lot(tab, 100)
  drawn = cartons(tab)
  find_good(tab, 5)
  measure(tab, readings: ["76.2"])
  tab.type("Note", "Dull")
  expect verdict(tab) == accepted_on_first

  expect correct_part(tab, "bracket") == [
    "bracket is listed, so the sheet will take its requirements.",
    "The verdict will be: No verdict yet. 5 pieces still to examine.",
  ]
  expect verdict(tab) == "No verdict yet: 5 pieces still to examine." and cartons(tab) == drawn
  expect tab.texts(css(".count")) == ["1 piece", "0 pieces", "0 pieces"]
  pulled =
    tab.texts(css(".carton small")).map(pull => if pull == "Pull 3" { "1, 2, 3" } else { "1, 2" })
  expect tab.texts(css(".lacking p"))
    == [0, 1].map(at => "{drawn[at]}, pieces {pulled[at]} lack Hole.")
  expect tab.texts(css(".spare")) == ["Kept from other requirements, and not counted: 2 readings."]

  expect correct_part(tab, "Hinge")[1].starts_with("The verdict will be: Accept the lot.")
  expect correct_part(tab, "Brass hinge")[0]
    == "Brass hinge isn't listed, so the sheet keeps its own requirements."
  expect verdict(tab) == accepted_on_first and tab.value("Note") == "Dull"
  issue_record(tab)
  expect rows(tab, ".measured") == [
    "Length | 75.8 to 76.2 mm | major | 5 | 76 | 76.2 | 0",
    "Plating | at least 8 µm | minor | 5 | 10 | 10 | 0",
    "Pin play | at most 0.3 mm | critical | 5 | 0.1 | 0.1 | 0",
  ]
}

test "respelling the part doesn't bring its new requirements" {
  tab = with_hinge_listed()
  draw_lot(tab, 100)
  for control in ["Parts", "Edit Hinge", "Remove measurement 1", "Save"] { tab.click(control) }
  tab.visit("/sheets/1")
  expect correct_part(tab, " HINGE").is_empty()
  expect tab.texts(css("h1")) == ["HINGE"] and tab.count(css(".reading")) == 3
}

test "a piece that has only readings that count for nothing isn't set aside" {
  tab = with_hinge_listed()
  list_part(tab, "Bracket", bracket)
  draw_lot(tab, 100)
  tab.click("Burr")
  measure(tab)
  tab.click("Next piece")
  find_good(tab, 4)
  tab.click("Pull 5 more")
  measure(tab, readings: ["", "", "0.5"])
  expect tab.is_visible("Reject the lot")
  _ = correct_part(tab, "Bracket")
  tab.click("First sample 0/5")
  expect tab.is_visible("No verdict yet") and tab.texts(css("[role=tab]")) == ["First sample 0/5"]
}
