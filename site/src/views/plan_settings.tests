import test_tabs { css, open_tab, wait }
import ../helpers { draw_lot, fact, issue_record, pass_the_rest, start_sheet }

with test_tabs

test "the levels change by the edited rules, and a number that's out of range is ignored" {
  tab = open_tab("/plan")
  tab.type("Tighten at two rejections within this many lots", "7")
  tab.type("Return to normal after this many accepted in a row", "3")
  tab.type("Reduce after this many first samples pass in a row", "2")
  tab.type("Tighten at two rejections within this many lots", "1")
  tab.click("Receive")
  expect tab.texts(css(".outlook")) == [
    "Two rejections within 7 lots would tighten it. It's reduced after 2 more lots in a row are accepted on the first sample.",
  ]
  tab.type("Level before these results", "Tightened")
  expect tab.is_visible("It returns to normal after 3 more lots in a row are accepted.")
}

test "a fault that leaves the checklist stays on the pieces that have it" {
  tab = start_sheet()
  tab.click("Burr")
  tab.click("Plan")
  tab.click(css("[data-grade=minor] .chip:nth-child(2) .chip-remove"))
  tab.type("Minor faults to look for", "Rust")
  tab.press("enter")
  tab.visit("/sheets/1")
  offered = css(".faults[data-grade=minor] button")
  expect tab.texts(offered) == ["Scratch", "Poor finish", "Rust", "Other minor"]
  tab.click(css(".tile[data-grade=minor]"))
  expect tab.texts(offered) == ["Scratch", "Poor finish", "Rust", "Other minor", "Burr"]
}

test "a sheet keeps the rules that it was drawn under, and its record follows today's" {
  to_reduced = "Reduce after this many first samples pass in a row"
  tab = open_tab("/plan")
  tab.type(to_reduced, "2")
  draw_lot(tab, results: ["Accepted", "Accepted"])
  tab.click("Plan")
  tab.type(to_reduced, "7")
  tab.click("Register")
  tab.click("IR-0001")
  tab.click("Correct details")
  expect tab.has_text(css(".effect"), "Reduced inspection, with a first sample of 20.")
  tab.click("Save")
  expect tab.is_visible("20 pieces still to examine.")

  pass_the_rest(tab)
  issue_record(tab)
  expect fact(tab, "Inspection") == "Reduced"
  expect tab.texts(css(".stamp, .next-level span")) == ["Accepted", "Normal"]
  expect tab.has_text(css(".next-level"), "It's reduced after 4 more lots")
}

test "a switching number outlasts Back, and a half-typed one isn't kept" {
  window = "Tighten at two rejections within this many lots"
  tab = open_tab("/")
  tab.click("Plan")
  tab.type(window, "9")
  tab.back()
  expect tab.has_text(css(".outlook"), "within 9 lots")

  // On the way to 70, which is too many, the field reads 7.
  tab.click("Plan")
  tab.type(window, "7")
  tab.press("0")
  expect tab.value(window) == "70"
  tab.back()
  expect tab.has_text(css(".outlook"), "within 9 lots")
}

test "a switching number follows another tab, and the restored plan" {
  window = "Tighten at two rejections within this many lots"
  (tab, other) = (open_tab("/plan"), open_tab("/plan"))
  other.type(window, "9")
  wait(1s)
  expect tab.value(window) == "9"
  for control in ["Restore the starting plan", "Restore"] { tab.click(control) }
  expect tab.value(window) == "5"
}
