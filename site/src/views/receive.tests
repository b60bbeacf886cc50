import test_tabs { css, open_tab, wait }
import ../helpers {
  draw_lot, enter_delivery, issue_record, list_part, pass_the_rest, start_sheet, with_hinge_listed,
}

with test_tabs

test "the sample follows the lot size" {
  tab = open_tab("/")
  expect tab.count(css(".pull")) == 0
  enter_delivery(tab)
  expect tab.texts(css(".pull"))
    == ["Pull 50 pieces from 5 of 40 cartons, and 50 more if those are inconclusive"]
  expect tab.texts(css("[data-grade=minor] li")) == ["0–3 pass", "4–6 pull more", "7+ reject"]
  expect tab.texts(css("[data-grade=major] li")) == ["0–1 pass", "2–3 pull more", "4+ reject"]
  expect tab.texts(css("[data-grade=critical] li")) == ["0 pass", "1+ reject"]
  enter_delivery(tab, size: 1001, per_carton: 2)
  expect tab.texts(css(".pull"))
    == ["Pull 20 pieces from at least 10 of 501 cartons, and 20 more if those are inconclusive"]

  // With only three pieces to spare, the limits shrink until nothing is inconclusive.
  enter_delivery(tab, size: 8, per_carton: 4)
  expect tab.texts(css(".pull")) == ["Pull 5 pieces from 2 of 2 cartons"]
  enter_delivery(tab, size: 3)
  expect tab.texts(css(".pull")) == ["Pull 3 pieces from 1 of 1 carton"]
}

test "Receive doesn't say that the quantities are final" {
  expect not open_tab("/").screen().contains("can't be changed")
}

test "the sample follows the supplier's results" {
  tab = open_tab("/")
  tab.click("Add: Rejected")
  tab.click("Add: Accepted")
  enter_delivery(tab)
  expect tab.texts(css(".outlook")) == [
    "A rejection in the next 3 lots would tighten it. It's reduced after 9 more lots in a row are accepted on the first sample.",
  ]
  tab.click("Add: Rejected")
  expect tab.texts(css(".level, .pull strong")) == ["Tightened inspection", "Pull 80 pieces"]
  tab.click("Remove result 3")
  expect tab.texts(css(".level, .pull strong")) == ["Normal inspection", "Pull 50 pieces"]
  tab.click("Remove result 1")
  tab.type("Level before these results", "Reduced")
  expect tab.texts(css(".lots li")) == ["Accepted"]
  expect tab.texts(css(".level, .pull strong")) == ["Reduced inspection", "Pull 20 pieces"]
}

test "the outlook counts down to the next change of level" {
  tab = open_tab("/")
  tab.click("Add: Rejected")
  for (accepted, level, outlook) in [
    (
      3,
      "Normal",
      "A rejection of the next lot would tighten it. It's reduced after 7 more lots in a row are accepted on the first sample.",
    ),
    (
      6,
      "Normal",
      "Two rejections within 5 lots would tighten it. It's reduced after 1 more lot is accepted on the first sample.",
    ),
    (1, "Reduced", "It stays reduced for as long as every lot passes on its first sample."),
  ] {
    for _ in 0..accepted { tab.click("Add: Accepted") }
    expect tab.texts(css(".level, .outlook")) == ["{level} inspection", outlook]
  }
}

test "results that were entered by hand come from the tenth sheet, and not the ninth" {
  tab = open_tab("/")
  for number in 1..=10 {
    draw_lot(tab, size: 1, results: if number == 10 { ["Rejected"] } else { [] })
  }

  tab.click("Receive")
  tab.reload()
  enter_delivery(tab)
  expect tab.texts(css(".lots li")) == ["Rejected"]
}

test "listed parts are suggested, and what will be measured is said before the draw" {
  tab = with_hinge_listed()
  for name in ["Gasket", "Butt hinge"] { list_part(tab, name, []) }
  tab.click("Receive")
  expect tab.count(css(".to-measure")) == 0
  tab.type("Part", "hin")
  expect tab.texts(css("[role=option]")) == ["Butt hinge", "Hinge"]
  expect tab.texts(css(".to-measure"))
    == ["hin isn't listed on Parts, so it has Plan's faults and nothing to measure."]
  tab.click(css("[role=option]", text: "Butt hinge"))
  expect tab.texts(css(".to-measure"))
    == ["Butt hinge has its own faults to look for, and nothing to measure."]
  enter_delivery(tab, part: " HINGE ")
  expect tab.texts(css(".to-measure li")) == [
    "Length, 75.8 to 76.2 mm, major",
    "Plating, at least 8 µm, minor",
    "Pin play, at most 0.3 mm, critical",
  ]
  expect tab.is_visible("Pull 50 pieces")
}

test "a new sheet offers its own part's faults, and an unlisted part has the plan's" {
  offered = css(".faults[data-grade=major] button")
  usual: List<Text> = ["Wrong size", "Bent", "Part missing", "Other major"]
  tab = with_hinge_listed()
  draw_lot(tab, size: 100, per_carton: 10)
  for control in ["Parts", "Edit Hinge"] { tab.click(control) }
  tab.type("Major faults to look for", "Stiff")
  tab.click("Save")
  draw_lot(tab, size: 100, per_carton: 10)
  expect tab.texts(offered) == ["Wrong size", "Bent", "Part missing", "Stiff", "Other major"]

  draw_lot(tab, size: 100, per_carton: 10, part: "Washer")
  expect tab.texts(offered) == usual and tab.count(css("#piece input")) == 1
  pass_the_rest(tab)
  expect tab.is_visible("Accept the lot")

  tab.click("Plan")
  tab.type("Major faults to look for", "Rust")
  tab.press("enter")
  tab.visit("/sheets/1")
  expect tab.texts(offered) == usual
}

test "the example's results aren't given to a real supplier" {
  tab = open_tab("/")
  tab.click("Try it with 4,000 hinges")
  expect tab.texts(css(".lots .badge")) == ["Accepted", "Accepted", "Rejected", "Accepted"]
  enter_delivery(tab)
  expect tab.count(css(".lots .badge")) == 0
}

test "trying the example leaves any other supplier's results as they were" {
  tab = start_sheet()
  tab.click("Receive")
  (supplier, added) = (each("Acme", "Birch", ""), each(0, 2))
  enter_delivery(tab, supplier: supplier)
  for _ in 0..added { tab.click("Add: Rejected") }
  tab.click("Try it with 4,000 hinges")
  expect tab.count(css(".lots .badge")) == 4
  enter_delivery(tab, supplier: supplier)
  expect tab.texts(css(".lots .badge")) == List<Text>.filled(added, "Rejected")
}

test "a half-filled form outlasts a look at the plan, and is emptied by the draw" {
  tab = open_tab("/")
  enter_delivery(tab)
  tab.type("Pieces in the lot", "12,000")
  tab.click("Plan")
  tab.click("Receive")
  expect tab.is_visible("Pull 80 pieces")
  tab.click("Draw the cartons")
  tab.back()
  expect tab.value("Supplier") == "" and tab.value("Pieces in the lot") == ""
}

test "a half-filled form outlasts a reload, until its cartons are drawn" {
  tab = open_tab("/")
  enter_delivery(tab)
  for _ in 0..2 { tab.click("Add: Rejected") }
  tab.reload()
  expect tab.value("Supplier") == "Acme" and tab.is_visible("Pull 80 pieces")
  expect open_tab("/").value("Supplier") == ""
  tab.click("Draw the cartons")
  tab.visit("/")
  expect tab.value("Supplier") == "" and tab.count(css(".lots .badge")) == 0
}

test "a rejection that's issued while the form is half filled counts for the draw" {
  tab = start_sheet()
  other = open_tab("/sheets/1")
  tab.click("Receive")
  enter_delivery(tab)
  tab.click("Add: Rejected")
  other.click("Cracked")
  issue_record(other)
  wait(1s)
  expect tab.texts(css(".lots li")) == ["Rejected", "Rejected IR-0001"]
  tab.click("Draw the cartons")
  expect tab.is_visible("80 pieces still to examine.")
}

test "a half-filled form starts from a record that rests on corrected results" {
  tab = start_sheet()
  tab.click("Receive")
  enter_delivery(tab)
  for control in [
    "Add: Accepted", "IR-0001, Hinge", "Correct details", "Add: Rejected", "Save", "Cracked",
  ] {
    tab.click(control)
  }

  issue_record(tab)
  expect tab.texts(css(".next-level span")) == ["Tightened"]
  tab.click("Next delivery")
  expect tab.texts(css(".level")) == ["Tightened inspection"]
}

test "a half-filled form keeps its results when the supplier's only sheet is deleted" {
  tab = start_sheet()
  tab.click("Receive")
  enter_delivery(tab)
  for control in ["Add: Rejected", "IR-0001, Hinge", "Delete", "Delete the sheet"] {
    tab.click(control)
  }

  expect tab.texts(css(".lots li")) == ["Rejected"]
}

type Step = add_here | add_on_sheet | draw_sheet | delete_sheet

// Each kind of step comes just after each kind, and the last sheet is deleted too.
const walk: List<Step> = [
  :add_here, :add_here, :draw_sheet, :draw_sheet, :add_on_sheet, :add_on_sheet, :add_here,
  :add_on_sheet, :draw_sheet, :add_here, :delete_sheet, :draw_sheet, :delete_sheet, :add_on_sheet,
  :delete_sheet, :delete_sheet, :add_here, :delete_sheet,
]

test "the form lists the saved results and then the clerk's, whatever another tab does" {
  set_time_limit(120s)
  (tab, other) = (open_tab("/"), open_tab("/"))
  enter_delivery(tab)

  // Each sheet is its address, and the number of rejections that have been entered on it.
  var sheets = List<(Text, Int)>(), added = 0
  for step in List.filled(each(0, 1), Step.draw_sheet) + walk {
    match step {
      :add_here => {
        tab.click("Add: Accepted")
        added += 1
      }
      :draw_sheet => {
        other.visit("/")
        draw_lot(other, size: 1, results: ["Rejected"])
        sheets.push((other.address(), (sheets.last()?.1 else 0) + 1))
      }
      :add_on_sheet => if sheets.pop() is some((address, rejections)) {
        other.visit(address)
        for control in ["Correct details", "Add: Rejected", "Save"] { other.click(control) }
        sheets.push((address, rejections + 1))
      }
      :delete_sheet => if sheets.pop() is some((address, _)) {
        other.visit(address)
        for control in ["Delete", "Delete the sheet"] { other.click(control) }
      }
    }

    wait(1s)
    expect tab.texts(css(".lots .badge"))
      == List<Text>.filled(sheets.last()?.1 else 0, "Rejected")
        + List<Text>.filled(added, "Accepted")
  }
}
