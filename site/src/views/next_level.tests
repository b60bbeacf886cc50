// The level that a record gives, and that the supplier's next sheet starts from.
import test_tabs { BrowserTab, css }
import ../helpers {
  correct_quantities, draw_lot, enter_delivery, fact, issue_record, pass_the_rest, start_sheet,
  verdict,
}

with test_tabs

fn accept_lots(tab: BrowserTab, count: Int) {
  for _ in 0..count {
    draw_lot(tab, size: 20)
    pass_the_rest(tab)
    issue_record(tab)
  }
}

test "a second rejection tightens the supplier's next inspection, and nobody else's" {
  tab = start_sheet()
  tab.click("Cracked")
  issue_record(tab)
  draw_lot(tab, supplier: "acme ")
  tab.click("Cracked")
  issue_record(tab)
  expect tab.texts(css(".stamp, .next-level span")) == ["Rejected", "Tightened"]
  expect tab.is_visible("It returns to normal after 5 more lots in a row are accepted.")

  tab.click("Next delivery")
  enter_delivery(tab)
  expect tab.texts(css(".lots li")) == ["Rejected IR-0001", "Rejected IR-0002"]
  expect tab.is_visible("Pull 80 pieces")
  tab.click("Add: Accepted")
  enter_delivery(tab, supplier: "Birch")
  expect tab.is_visible("Pull 50 pieces")
}

test "a record that's signed late counts in its place, so two rejections in five still tighten" {
  set_time_limit(120s)
  tab = start_sheet(size: 20, per_carton: 20)
  pass_the_rest(tab)
  draw_lot(tab, size: 20, per_carton: 20)
  tab.click("Cracked")
  issue_record(tab)
  draw_lot(tab, size: 20, per_carton: 20)
  pass_the_rest(tab)
  for number in [1, 3] {
    tab.visit("/sheets/{number}")
    issue_record(tab)
  }

  accept_lots(tab, 2)
  draw_lot(tab, size: 20, per_carton: 20)
  tab.click("Cracked")
  issue_record(tab)
  expect tab.texts(css(".next-level span")) == ["Tightened"]
  tab.click("Receive")
  enter_delivery(tab)
  expect tab.texts(css(".lots small")) == List.filled_by(6, at => "IR-000{at + 1}")
  expect tab.is_visible("Pull 80 pieces")
}

test "a rejection on an older, tightened sheet keeps the supplier's next sheet tightened" {
  tab = start_sheet()
  draw_lot(tab)
  tab.visit("/sheets/1")
  for control in ["Correct details", "Add: Rejected", "Add: Rejected", "Save", "Cracked"] {
    tab.click(control)
  }

  issue_record(tab)
  expect fact(tab, "Inspection") == "Tightened"
  expect tab.texts(css(".stamp, .next-level span")) == ["Rejected", "Tightened"]

  tab.reload()
  tab.click("Next delivery")
  enter_delivery(tab)
  expect tab.texts(css(".lots li")) == ["Rejected and tightened IR-0001"]
  tab.click("Draw the cartons")
  expect tab.is_visible("80 pieces still to examine.")
}

test "an open sheet keeps its level when an earlier result is revised" {
  tab = start_sheet(size: 20, per_carton: 20, results: List.filled(9, "Accepted"))
  pass_the_rest(tab)
  issue_record(tab)
  expect tab.texts(css(".next-level span")) == ["Reduced"]
  draw_lot(tab)
  expect verdict(tab) == "No verdict yet: 20 pieces still to examine."

  tab.visit("/sheets/1")
  for control in ["Reopen to correct", "Cracked"] { tab.click(control) }
  issue_record(tab)
  expect tab.texts(css(".stamp, .next-level span")) == ["Rejected", "Normal"]
  tab.visit("/sheets/2")
  expect tab.is_visible("Reduced inspection")
  expect verdict(tab) == "No verdict yet: 20 pieces still to examine."
  tab.click("Receive")
  enter_delivery(tab)
  expect tab.is_visible("Pull 50 pieces")
}

test "issuing an old rejection unchanged doesn't make it a recent one" {
  set_time_limit(120s)
  tab = start_sheet(size: 20)
  tab.click("Cracked")
  issue_record(tab)
  accept_lots(tab, 10)
  tab.visit("/sheets/1")
  tab.click("Reopen to correct")
  issue_record(tab)

  draw_lot(tab, size: 20)
  tab.click("Cracked")
  issue_record(tab)
  expect fact(tab, "Inspection") == "Reduced"
  expect tab.texts(css(".stamp, .next-level span")) == ["Rejected", "Normal"]
}

test "mending a typo on an old rejection doesn't tighten the supplier again" {
  set_time_limit(120s)
  tab = start_sheet(size: 20, results: ["Rejected"])
  tab.click("Cracked")
  issue_record(tab)
  accept_lots(tab, 5)
  expect tab.texts(css(".next-level span")) == ["Normal"]

  tab.visit("/sheets/1")
  expect tab.texts(css(".next-level span")) == ["Tightened"]
  for control in ["Reopen to correct", "Correct details"] { tab.click(control) }
  tab.type("Part", "Butt hinge")
  tab.click("Save")
  tab.reload()
  issue_record(tab)
  said = tab.texts(css(".next-level > *"))

  tab.click("Next delivery")
  enter_delivery(tab)
  expect tab.is_visible("Pull 50 pieces")
  outlook = "Two rejections within 5 lots would tighten it. It's reduced after 10 more lots in a row are accepted on the first sample."
  expect tab.texts(css(".outlook")) == [outlook]
  expect said == [
    "Next inspection of this supplier: Tightened",
    "That's repeated from the last revision.",
    "The level that applies now: Normal",
    outlook,
  ]
}

test "correcting an old rejection's quantities doesn't tighten the supplier again" {
  set_time_limit(120s)
  tab = start_sheet(size: 20, results: ["Rejected"])
  tab.click("Cracked")
  issue_record(tab)
  accept_lots(tab, 5)
  tab.visit("/sheets/1")
  tab.click("Reopen to correct")
  correct_quantities(tab, 2000, 2000)
  issue_record(tab)
  expect tab.texts(css(".next-level span")) == ["Tightened", "Normal"]
}

test "a revision that differs only in its quantities is a repeat" {
  tab = start_sheet(size: 1000, per_carton: 50)
  pass_the_rest(tab)
  issue_record(tab)
  tab.click("Reopen to correct")
  correct_quantities(tab, 995, 50)
  issue_record(tab)
  expect tab.is_visible("Revision 2") and tab.texts(css(".next-level span")) == ["Normal"]
  tab.click("Next delivery")
  enter_delivery(tab)
  expect tab.texts(css(".lots li")) == ["Accepted IR-0001"]
}
