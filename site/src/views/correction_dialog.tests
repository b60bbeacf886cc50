// Correcting the supplier and its results. The other correction_*.tests have the part and the lot.
import test_tabs { css, open_tab, wait }
import ../helpers { cartons, draw_lot, issue_record, pass_the_rest, start_sheet }

with test_tabs

test "a correction that's canceled leaves nothing behind" {
  tab = start_sheet()
  tab.click("Correct details")
  tab.type("Level before these results", "Reduced")
  tab.click("Cancel")
  tab.click("Correct details")
  tab.click("Save")
  expect tab.is_visible("50 pieces still to examine.")
}

test "correcting the supplier's results resizes the sample in the same cartons" {
  tab = start_sheet()
  drawn = cartons(tab)
  pass_the_rest(tab)
  tab.click("Correct details")
  tab.click("Add: Rejected")
  tab.click("Add: Rejected")
  tab.type("Supplier", "Acme Ltd")
  expect tab.has_text(css(".effect"), "Tightened inspection, with a first sample of 80.")
  tab.click("Save")
  expect tab.has_text(css("hgroup"), "Acme Ltd")
  expect tab.is_visible("30 pieces still to examine.") and cartons(tab) == drawn
  expect tab.texts(css(".carton small")) == List.filled(5, "Pull 16")
}

test "correcting an older sheet points to the supplier's newest" {
  tab = start_sheet()
  draw_lot(tab)
  tab.visit("/sheets/1")
  tab.click("Correct details")
  expect tab.has_text(css(".effect"), "Later inspections follow the results on IR-0002")
}

test "correcting a sheet doesn't bring in results that were issued after its draw" {
  tab = start_sheet()
  for _ in 0..2 {
    draw_lot(tab)
    tab.click("Cracked")
    issue_record(tab)
  }

  tab.visit("/sheets/1")
  tab.click("Correct details")
  tab.click("Save")
  expect tab.is_visible("50 pieces still to examine.")
}

test "mending a supplier's name doesn't let later lots shrink the sample" {
  tab = start_sheet()
  draw_lot(tab, supplier: "Acme Ltd", results: List.filled(10, "Accepted"))
  tab.visit("/sheets/1")
  tab.click("Correct details")
  tab.type("Supplier", "Acme Ltd")
  tab.press("enter")
  expect tab.texts(css(".reason")) == ["50 pieces still to examine."]
}

test "a sheet whose supplier is corrected lists that supplier's earlier lots, and no others" {
  (wrong, typed) = (each(1..=3), each("Acmee", "Birch"))
  tab = open_tab("/")
  for number in 1..=4 {
    supplier = if number == wrong { typed } else if number == 4 { "Birch" } else { "Acme" }
    draw_lot(tab, size: 1, supplier: supplier)
    tab.click("Cracked")
    if number != wrong { issue_record(tab) }
  }

  tab.visit("/sheets/{wrong}")
  tab.click("Correct details")
  tab.type("Supplier", "Acme")
  tab.press("enter")
  tab.click("Correct details")
  expect tab.texts(css(".lots small")) == List.filled_by(wrong - 1, at => "IR-000{at + 1}")
}

test "mending a typo doesn't undo results that another tab has added meanwhile" {
  tab = start_sheet()
  other = open_tab("/sheets/1")
  tab.click("Correct details")
  for control in ["Correct details", "Add: Rejected", "Add: Rejected", "Save"] {
    other.click(control)
  }

  wait(1m)
  tab.type("Part", "Butt hinge")
  tab.click("Save")
  expect tab.texts(css("h1, .reason")) == ["Butt hinge", "80 pieces still to examine."]
}
