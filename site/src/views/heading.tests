import test_tabs { BrowserTab, css }
import ../helpers { draw_lot, enter_delivery, issue_record, start_sheet }

with test_tabs

test "a sheet is deleted only after a yes, and its number isn't used again" {
  tab = start_sheet()
  tab.click("Delete")
  tab.click("Cancel")
  expect tab.is_visible("No verdict yet")
  tab.click("Delete")
  tab.click("Delete the sheet")
  expect tab.address() == "/"
  draw_lot(tab)
  expect tab.address() == "/sheets/2"
  tab.visit("/sheets/1")
  expect tab.is_visible("This browser has no sheet IR-0001.")
}

test "deleting a sheet warns that the results entered on it go too" {
  tab = start_sheet()
  for control in ["Correct details", "Add: Rejected", "Add: Rejected", "Save", "Delete"] {
    tab.click(control)
  }

  expect tab.has_text(css("dialog"), "any results that were entered by hand only on this sheet")
  expect tab.has_text(
    css("dialog"),
    "The next inspection of Acme will be Normal, and not Tightened.",
  )
}

fn next_level(tab: BrowserTab) -> Text {
  tab.click("Receive")
  enter_delivery(tab, size: 1)
  tab.texts(css(".level"))[0].replace(" inspection", "")
}

test "the question names the supplier's new level exactly when deleting would change it" {
  (added, deleted) = (each("Accepted", "Rejected"), each(1..=2))
  tab = start_sheet(size: 1)
  tab.click("Cracked")
  issue_record(tab)
  draw_lot(tab, size: 1, results: [added])
  was = next_level(tab)
  tab.visit("/sheets/{deleted}")
  if deleted == 1 { tab.click("Reopen to correct") }
  tab.click("Delete")
  question = tab.texts(css("dialog"))[0]
  tab.click("Delete the sheet")
  now = next_level(tab)
  expect question.contains("next inspection") == (now != was)
  expect question.contains("will be {now}, and not {was}") == (now != was)
}
