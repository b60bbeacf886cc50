import test_tabs { css, open_tab, wait }
import ../helpers { draw_lot, fact, issue_record, pass_the_rest, start_sheet }

with test_tabs

test "a corrected record is issued as a revision" {
  tab = start_sheet()
  tab.click("Cracked")
  tab.click("Issue the record")
  tab.click("Sign and issue")
  expect tab.count(css(".stamp")) == 0
  tab.click("Cancel")
  issue_record(tab)
  tab.click("Reopen to correct")
  tab.click(css(".tile[data-grade=critical]"))
  tab.click("Cracked")
  pass_the_rest(tab)
  issue_record(tab)
  expect tab.texts(css(".stamp")) == ["Accepted"] and tab.is_visible("Revision 2")
  expect tab.has_text(css(".replaced"), "Replaces revision 1 (Rejected), signed by Ines")
  expect tab.is_visible("No faults were found.")
}

test "the inspector's name is trimmed, and is offered for the next record even after a reload" {
  tab = start_sheet(size: 1)
  for control in ["No faults", "Issue the record"] { tab.click(control) }
  tab.type("Inspected by", "  Ines ")
  tab.click("Sign and issue")
  expect fact(tab, "Inspected by") == "Ines"

  draw_lot(tab, size: 1)
  tab.click("No faults")
  tab.reload()
  tab.click("Issue the record")
  expect tab.value("Inspected by") == "Ines"
  tab.click("Sign and issue")
  expect tab.texts(css("h1")) == ["IR-0002"] and fact(tab, "Inspected by") == "Ines"
}

test "the signing dialog doesn't come back by itself" {
  tab = start_sheet(size: 1)
  other = open_tab("/sheets/1")
  for control in ["No faults", "Issue the record"] { tab.click(control) }
  wait(1s)
  other.click("Clear")
  wait(1s)
  tab.click("Cracked")
  expect tab.is_visible("Reject the lot") and not tab.is_visible("Sign and issue")
}

test "the signing dialog stays open just as long as its outcome stands" {
  tab = start_sheet(size: 1)
  other = open_tab("/sheets/1")
  for control in [each("No faults", "Cracked"), "Issue the record"] { tab.click(control) }
  wait(1s)
  verdict = other.texts(css("#verdict h2"))
  var has_stood = true
  for control in [each("Burr", "Cracked"), "Bent"] {
    other.click(control)
    wait(1s)
    has_stood = has_stood and other.texts(css("#verdict h2")) == verdict
    expect tab.is_visible("Sign and issue") == has_stood
  }
}
