import json
import test_tabs { BrowserTab, css, open_tab, wait }
import ../helpers { draw_lot, enter_delivery, rows, start_sheet }
import ../rules/standard_plan { standard_plan }

with test_tabs

test "an edit applies to its own level, and only to sheets that are drawn later" {
  tab = start_sheet()
  tab.click("Plan")
  tab.click("Edit 3,201–10,000")
  tab.type("Cartons to open", "3")
  tab.type("First sample", "21")
  tab.type("Major: pass up to", "2")
  tab.click("Save")
  tab.reload()
  expect rows(tab, ".bands")[5]
    == "3,201–10,000 | 3 | 21 | 50 | pass 3 · reject 7 · both pass 8 | pass 2 · reject 4 · both pass 4 | "
  tab.click("Tightened")
  expect rows(tab, ".bands")[5].starts_with("3,201–10,000 | 3 | 80 | 80 |")

  tab.visit("/sheets/1")
  expect tab.is_visible("50 pieces still to examine.")
  draw_lot(tab)
  expect tab.texts(css(".carton small")) == ["Pull 7", "Pull 7", "Pull 7"]
}

test "a scheme that couldn't decide a lot is refused, with the reason" {
  tab = open_tab("/plan")
  before = rows(tab, ".bands")
  tab.click("Edit 3,201–10,000")
  tab.type("Major: reject from", "1")
  tab.click("Save")
  expect tab.is_visible("“Major: reject from” has to be from 2 to 100.")
  tab.type("Second sample", "0")
  tab.click("Save")
  expect tab.is_visible("With no second sample, “Minor: reject from” has to be 4.")
  tab.type("Smallest lot", "151")
  tab.click("Save")
  expect tab.is_visible("Another band already starts at 151.")
  tab.click("Cancel")
  expect rows(tab, ".bands") == before
}

test "bands are added, moved, removed and restored" {
  tab = open_tab("/plan")
  sizes = css(".bands tbody tr > :first-child")
  tab.click("Add a band")
  tab.type("Smallest lot", "51")
  tab.click("Add")
  tab.click("Edit 151–280")
  tab.type("Smallest lot", "101")
  tab.click("Save")
  tab.click("Edit 281–500")
  tab.click("Remove the band")
  tab.click("Remove it")
  expect tab.texts(sizes)[..4] == ["1–50", "51–100", "101–500", "501–1,200"]
  tab.click("Restore the starting plan")
  tab.click("Restore")
  expect tab.texts(sizes)[..2] == ["1–150", "151–280"] and tab.texts(sizes)[7] == "35,001 and up"
}

test "saving a band doesn't bring it back once another tab has removed it" {
  (tab, other) = (open_tab("/plan"), open_tab("/plan"))
  tab.click("Edit 151–280")
  for control in ["Edit 151–280", "Remove the band", "Remove it"] { other.click(control) }
  wait(1m)
  tab.click("Save")
  expect tab.is_visible("This band has been moved or removed in another tab.")
  tab.click("Cancel")
  expect rows(tab, ".bands")[0].starts_with("1–280 |")
}

// Edits one number in the band from 3,201, and returns why it was refused, if it was.
fn refusal(tab: BrowserTab, level: Str, field: Str, number: Int) -> Text? {
  for control in [level, "Edit 3,201–10,000"] { tab.click(control) }
  before = rows(tab, ".bands")
  tab.type(field, "{number}")
  tab.click("Save")
  message = try tab.texts(css("dialog [role=alert]")).first()
  expect tab.value(field) == "{number}"
  tab.click("Cancel")
  expect rows(tab, ".bands") == before
  message
}

test "an edit that would put the levels out of order is refused, with the number in its way" {
  tab = open_tab("/plan")
  expect refusal(tab, "Normal", "First sample", 200)
    == "“First sample” can't be more than Tightened's 80."
  expect refusal(tab, "Tightened", "First sample", 200) is none
  expect refusal(tab, "Normal", "First sample", 200) is none
  expect rows(tab, ".bands")[5].starts_with("3,201–10,000 | 5 | 200 | 50 |")
  expect refusal(tab, "Tightened", "Major: both pass up to", 5)
    == "“Major: both pass up to” can't be more than Normal's 4."
  expect refusal(tab, "Reduced", "First sample", 200) is none
  expect refusal(tab, "Reduced", "First sample", 201)
    == "“First sample” can't be more than Normal's 200."
}

test "both samples together and each limit are kept in order, from either side" {
  tab = open_tab("/plan")
  expect refusal(tab, "Reduced", "Second sample", 81)
    == "The two samples together can't be more than Normal's 100."
  expect refusal(tab, "Tightened", "Second sample", 19)
    == "The two samples together can't be less than Normal's 100."
  for (level, field, number, in_the_way) in [
    ("Normal", "First sample", 19, "less than Reduced's 20"),
    ("Normal", "Minor: pass up to", 2, "less than Tightened's 3"),
    ("Tightened", "Minor: reject from", 8, "more than Normal's 7"),
    ("Normal", "Minor: both pass up to", 7, "less than Tightened's 8"),
    ("Tightened", "Major: pass up to", 2, "more than Normal's 1"),
    ("Normal", "Major: reject from", 3, "less than Tightened's 4"),
  ] {
    expect refusal(tab, level, field, number) == "“{field}” can't be {in_the_way}."
  }

  expect refusal(tab, "Reduced", "Major: both pass up to", 5) is none
}

test "with no second sample, Normal's only limit is the one that Tightened's two are held to" {
  tab = open_tab("/plan")
  for control in ["Tightened", "Edit 1–150"] { tab.click(control) }
  tab.type("Minor: reject from", "1")
  for control in ["Save", "Normal", "Edit 1–150"] { tab.click(control) }
  tab.type("Second sample", "0")
  tab.type("Minor: reject from", "1")
  tab.click("Save")
  expect tab.texts(css("dialog [role=alert]")) == [
    "“Minor: both pass up to” can't be less than Tightened's 1. Normal has no second sample, so its “Minor: pass up to” stands for that.",
  ]
}

test "two tabs can't put a band out of order between them" {
  (tab, other) = (open_tab("/plan"), open_tab("/plan"))
  tab.click("Edit 3,201–10,000")
  tab.type("First sample", "70")
  expect refusal(other, "Tightened", "First sample", 60) is none
  wait(1s)
  tab.click("Save")
  expect tab.is_visible("“First sample” can't be more than Tightened's 60.")
}

// The band from 3,201 has first samples of 300, 200 and 80.
fn with_a_plan_out_of_order() -> BrowserTab {
  // No edit can make such a plan, so two numbers that nothing else has are swapped in its text.
  var plan = standard_plan(), band = standard_plan().bands.covering(4000)
  (band.reduced.first, band.normal.first) = (21, 51)
  plan.bands.put(band)
  saved = json.encode(plan).replace(":21,", ":300,").replace(":51,", ":200,")

  tab = open_tab("/plan")
  expect tab.count(css(".out-of-order")) == 0
  tab.store(:unsent, "plan", saved)
  tab.reload()
  tab
}

test "a saved plan that's out of order still works, but its band can't be copied" {
  tab = with_a_plan_out_of_order()
  tab.click("Add a band")
  tab.type("Smallest lot", "5000")
  tab.click("Add")
  expect tab.is_visible(
    "It would be a copy of 3,201–10,000, so put that band's levels in order first."
  )
  tab.type("Smallest lot", "50")
  tab.click("Add")
  expect rows(tab, ".bands")[0].starts_with("1–49 |")
  expect refusal(tab, "Normal", "Smallest lot", 3000) is none
  tab.click("Receive")
  enter_delivery(tab, size: 3000)
  expect tab.is_visible("Pull 200 pieces")
}

test "Plan names a band that's out of order, which can be put right a level at a time" {
  tab = with_a_plan_out_of_order()
  expect refusal(tab, "Reduced", "First sample", 301) is not none
  expect refusal(tab, "Tightened", "Major: pass up to", 2) is not none
  expect refusal(tab, "Normal", "Cartons to open", 9) is none
  expect refusal(tab, "Reduced", "First sample", 20) is none
  expect refusal(tab, "Normal", "First sample", 100) is none
  expect tab.texts(css(".out-of-order")) == [
    "The levels of 3,201–10,000 are out of order. “First sample”: Normal's 100 is more than Tightened's 80. You can put it right one level at a time.",
  ]
  expect refusal(tab, "Tightened", "First sample", 100) is none
  expect tab.count(css(".out-of-order")) == 0
}

test "a band is removed only after a yes, to a question that says which will take over" {
  (answer, pulled) = each(("Keep it", 8), ("Remove it", 5))
  tab = open_tab("/plan")
  tab.click("Edit 151–280")
  tab.type("First sample", "9")
  tab.click("Remove the band")
  expect tab.is_visible("The band from 1 will cover lots of 151–280.")
  tab.click(answer)
  if answer == "Keep it" {
    expect tab.value("First sample") == "9"
    tab.click("Cancel")
  }

  tab.click("Receive")
  enter_delivery(tab, size: 200)
  expect tab.is_visible("Pull {pulled} pieces")
}

test "a yes doesn't count if another tab has since changed which band would take over" {
  (tab, other) = (open_tab("/plan"), open_tab("/plan"))
  for control in ["Edit 35,001 and up", "Remove the band"] { tab.click(control) }
  expect tab.is_visible("The band from 10,001 will cover lots of 35,001 and up.")
  for control in ["Edit 10,001–35,000", "Remove the band", "Remove it"] { other.click(control) }
  wait(1s)
  tab.click("Remove it")
  expect tab.is_visible("The bands have changed in another tab, so this one was kept.")
  tab.click("Remove the band")
  expect tab.is_visible("The band from 3,201 will cover lots of 35,001 and up.")
}
