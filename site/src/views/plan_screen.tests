import test_tabs { BrowserTab, css, open_tab, wait }
import ../helpers { enter_delivery, rows, start_sheet }

with test_tabs

test "an edit applies to its own level, and only to sheets that are drawn later" {
  tab = start_sheet()
  tab.click("Plan")
  tab.click("Edit 3,201–10,000")
  tab.type("Cartons to open", "3")
  tab.type("First sample", "12")
  tab.type("Major: pass up to", "0")
  tab.click("Save")
  tab.reload()
  expect rows(tab, ".bands")[5]
    == "3,201–10,000 | 3 | 12 | 50 | pass 3 · reject 7 · both pass 8 | pass 0 · reject 4 · both pass 4 | "
  tab.click("Tightened")
  expect rows(tab, ".bands")[5].starts_with("3,201–10,000 | 3 | 80 | 80 |")

  tab.visit("/sheets/1")
  expect tab.is_visible("50 pieces still to examine.")
  tab.click("Receive")
  enter_delivery(tab)
  tab.click("Draw the cartons")
  expect tab.texts(css(".carton small")) == ["Pull 4", "Pull 4", "Pull 4"]
}

test "a scheme that couldn't decide a lot is refused, with the reason" {
  tab = open_tab("/plan")
  before = rows(tab, ".bands")
  tab.click("Edit 3,201–10,000")
  tab.type("Major: reject from", "1")
  tab.click("Save")
  expect tab.is_visible("“Major: reject from” has to be from 2 to 100.")
  tab.type("Second sample", "0")
  tab.click("Save")
  expect tab.is_visible("With no second sample, “Minor: reject from” has to be 4.")
  tab.type("Smallest lot", "151")
  tab.click("Save")
  expect tab.is_visible("Another band already starts at 151.")
  tab.click("Cancel")
  expect rows(tab, ".bands") == before
}

test "bands are added, moved, removed and restored" {
  tab = open_tab("/plan")
  sizes = css(".bands tbody tr > :first-child")
  tab.click("Add a band")
  tab.type("Smallest lot", "51")
  tab.click("Add")
  tab.click("Edit 151–280")
  tab.type("Smallest lot", "101")
  tab.click("Save")
  tab.click("Edit 281–500")
  tab.click("Remove the band")
  expect tab.texts(sizes)[..4] == ["1–50", "51–100", "101–500", "501–1,200"]
  tab.click("Restore the starting plan")
  tab.click("Restore")
  expect tab.texts(sizes)[..2] == ["1–150", "151–280"] and tab.texts(sizes)[7] == "35,001 and up"
}

test "saving a band doesn't bring it back once another tab has removed it" {
  (tab, other) = (open_tab("/plan"), open_tab("/plan"))
  tab.click("Edit 151–280")
  for control in ["Edit 151–280", "Remove the band"] { other.click(control) }
  wait(1m)
  tab.click("Save")
  expect tab.is_visible("This band has been moved or removed in another tab.")
  tab.click("Cancel")
  expect rows(tab, ".bands")[0].starts_with("1–280 |")
}

// Edits one number in the band from 3,201, and returns why it was refused, if it was.
fn refusal(tab: BrowserTab, level: Str, field: Str, number: Int) -> Text? {
  for control in [level, "Edit 3,201–10,000"] { tab.click(control) }
  before = rows(tab, ".bands")
  tab.type(field, "{number}")
  tab.click("Save")
  message = try tab.texts(css("dialog [role=alert]")).first()
  expect tab.value(field) == "{number}"
  tab.click("Cancel")
  expect rows(tab, ".bands") == before
  message
}

test "an edit that would put the levels out of order is refused, with the number in its way" {
  tab = open_tab("/plan")
  expect refusal(tab, "Normal", "First sample", 200)
    == "“First sample” can't be more than Tightened's 80."
  expect refusal(tab, "Tightened", "First sample", 200) is none
  expect refusal(tab, "Normal", "First sample", 200) is none
  expect rows(tab, ".bands")[5].starts_with("3,201–10,000 | 5 | 200 | 50 |")
  expect refusal(tab, "Tightened", "Major: both pass up to", 5)
    == "“Major: both pass up to” can't be more than Normal's 4."
  expect refusal(tab, "Reduced", "First sample", 200) is none
  expect refusal(tab, "Reduced", "First sample", 201)
    == "“First sample” can't be more than Normal's 200."
}
