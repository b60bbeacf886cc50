import test_tabs { BrowserTab, css, open_tab, wait }
import ../helpers { cartons, enter_delivery, issue_record, pass_the_rest, start_sheet }

with test_tabs

test "correcting the supplier's results resizes the sample in the same cartons" {
  tab = start_sheet()
  drawn = cartons(tab)
  pass_the_rest(tab)
  tab.click("Correct details")
  tab.click("Add: Rejected")
  tab.click("Add: Rejected")
  tab.type("Supplier", "Acme Ltd")
  expect tab.has_text(css(".effect"), "Tightened inspection, with a first sample of 80.")
  tab.click("Save")
  expect tab.has_text(css("hgroup"), "Acme Ltd")
  expect tab.is_visible("30 pieces still to examine.") and cartons(tab) == drawn
  expect tab.texts(css(".carton small")) == List.filled(5, "Pull 16")
}

test "a correction that's canceled leaves nothing behind" {
  tab = start_sheet()
  tab.click("Correct details")
  tab.type("Level before these results", "Reduced")
  tab.click("Cancel")
  tab.click("Correct details")
  tab.click("Save")
  expect tab.is_visible("50 pieces still to examine.")
}

test "a sheet is deleted only after a yes, and its number isn't used again" {
  tab = start_sheet()
  tab.click("Delete")
  tab.click("Cancel")
  expect tab.is_visible("No verdict yet")
  tab.click("Delete")
  tab.click("Delete the sheet")
  enter_delivery(tab)
  tab.click("Draw the cartons")
  expect tab.address() == "/sheets/2"
  tab.visit("/sheets/1")
  expect tab.is_visible("This browser has no sheet IR-0001.")
}

test "correcting an older sheet points to the supplier's newest" {
  tab = start_sheet()
  tab.click("Receive")
  enter_delivery(tab)
  tab.click("Draw the cartons")
  tab.visit("/sheets/1")
  tab.click("Correct details")
  expect tab.has_text(css(".effect"), "Later inspections follow the results on IR-0002")
}

test "correcting a sheet doesn't bring in results that were issued after its draw" {
  tab = start_sheet()
  for _ in 0..2 {
    tab.click("Receive")
    enter_delivery(tab)
    tab.click("Draw the cartons")
    tab.click("Cracked")
    issue_record(tab)
  }

  tab.visit("/sheets/1")
  tab.click("Correct details")
  tab.click("Save")
  expect tab.is_visible("50 pieces still to examine.")
}

test "mending a supplier's name doesn't let later lots shrink the sample" {
  tab = start_sheet()
  tab.click("Receive")
  enter_delivery(tab, supplier: "Acme Ltd")
  for _ in 0..10 { tab.click("Add: Accepted") }
  tab.click("Draw the cartons")
  tab.visit("/sheets/1")
  tab.click("Correct details")
  tab.type("Supplier", "Acme Ltd")
  tab.press("enter")
  expect tab.texts(css(".reason")) == ["50 pieces still to examine."]
}

test "a sheet whose supplier is corrected lists that supplier's earlier lots, and no others" {
  (wrong, typed) = (each(1..=3), each("Acmee", "Birch"))
  tab = open_tab("/")
  for number in 1..=4 {
    supplier = if number == wrong { typed } else if number == 4 { "Birch" } else { "Acme" }
    enter_delivery(tab, size: 1, supplier: supplier)
    tab.click("Draw the cartons")
    tab.click("Cracked")
    if number != wrong { issue_record(tab) }
    tab.click("Receive")
  }

  tab.visit("/sheets/{wrong}")
  tab.click("Correct details")
  tab.type("Supplier", "Acme")
  tab.press("enter")
  tab.click("Correct details")
  expect tab.texts(css(".lots small")) == List.filled_by(wrong - 1, at => "IR-000{at + 1}")
}

test "mending a typo doesn't undo results that another tab has added meanwhile" {
  tab = start_sheet()
  other = open_tab("/sheets/1")
  tab.click("Correct details")
  for control in ["Correct details", "Add: Rejected", "Add: Rejected", "Save"] {
    other.click(control)
  }

  wait(1m)
  tab.type("Part", "Butt hinge")
  tab.click("Save")
  expect tab.texts(css("h1, .reason")) == ["Butt hinge", "80 pieces still to examine."]
}

test "deleting a sheet warns that the results entered on it go too" {
  tab = start_sheet()
  for control in ["Correct details", "Add: Rejected", "Add: Rejected", "Save", "Delete"] {
    tab.click(control)
  }

  expect tab.has_text(css("dialog"), "any results that were entered by hand only on this sheet")
  expect tab.has_text(
    css("dialog"),
    "The next inspection of Acme will be Normal, and not Tightened.",
  )
}

fn next_level(tab: BrowserTab) -> Text {
  tab.click("Receive")
  enter_delivery(tab, size: 1)
  tab.texts(css(".level"))[0].replace(" inspection", "")
}

test "the question names the supplier's new level exactly when deleting would change it" {
  (added, deleted) = (each("Add: Accepted", "Add: Rejected"), each(1..=2))
  tab = start_sheet(size: 1)
  tab.click("Cracked")
  issue_record(tab)
  _ = next_level(tab)
  for control in [added, "Draw the cartons"] { tab.click(control) }
  was = next_level(tab)
  tab.visit("/sheets/{deleted}")
  if deleted == 1 { tab.click("Reopen to correct") }
  tab.click("Delete")
  question = tab.texts(css("dialog"))[0]
  tab.click("Delete the sheet")
  now = next_level(tab)
  expect question.contains("next inspection") == (now != was)
  expect question.contains("will be {now}, and not {was}") == (now != was)
}
