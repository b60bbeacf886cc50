import test_tabs { css, open_tab }
import ../helpers {
  cartons, choose, draw_lot, enter_delivery, find_good, measure, pass_the_rest, start_sheet,
  verdict, with_hinge_listed,
}

with test_tabs

test "the sheet says how many to pull from which cartons, and a reload keeps them" {
  tab = start_sheet(size: 2950)
  expect tab.texts(css("hgroup p"))
    == ["IR-0001 · Acme · 2,950 pieces in 30 cartons Normal inspection"]
  expect tab.texts(css(".carton small")) == ["Pull 8", "Pull 8", "Pull 8", "Pull 8"]
  expect tab.is_visible("4 of 30 cartons drawn.") and tab.count(css(".pallet li")) == 30
  drawn = cartons(tab)
  expect tab.texts(css(".pallet .opened")).map(number => "Carton {number}") == drawn
  tab.reload()
  expect cartons(tab) == drawn
}

test "nothing is drawn for a form that's half filled or wrong" {
  tab = open_tab("/")
  tab.click("Draw the cartons")
  enter_delivery(tab, size: 0)
  tab.click("Draw the cartons")
  enter_delivery(tab, supplier: "  ")
  tab.click("Draw the cartons")
  expect tab.address() == "/"
  tab.click("Try it with 4,000 hinges")
  tab.double_click("Draw the cartons")
  expect tab.address() == "/sheets/1" and tab.count(css(".tile[data-grade=unexamined]")) == 50
  tab.visit("/sheets/2")
  expect tab.is_visible("This browser has no sheet IR-0002.")
}

test "the largest lot is drawn without picturing every carton" {
  tab = start_sheet(size: 1_000_000_000)
  expect tab.is_visible("10 of 10,000,000 cartons drawn.") and tab.count(css(".pallet li")) == 0
}

test "small cartons are drawn in reserve, so a correction never adds to the draw" {
  tab = start_sheet(size: 100, per_carton: 1)
  drawn = tab.texts(css(".pallet .drawn"))
  expect tab.has_text(css(".pallet"), "16 of 100 cartons drawn. Open 5, and keep 11 in reserve")
  pass_the_rest(tab)
  tab.click("Burr")
  expect tab.has_text(css(".pallet"), "16 of 100 cartons drawn. Open 10, and keep 6 in reserve")
  expect tab.texts(css(".pallet .drawn")) == drawn
}

test "the sheet says which pieces are unfinished and what they lack, and Next piece finds them" {
  tab = with_hinge_listed()
  draw_lot(tab, size: 1000, per_carton: 50)
  drawn = cartons(tab)
  expect tab.count(css(".lacking, .lacks, .begun")) == 0
  measure(tab, readings: ["76.5"])
  choose(tab, 1, 2)
  find_good(tab, 1)
  measure(tab)
  tab.click("Pass the rest of {drawn[1]}")
  expect tab.texts(css(".lacking p")) == [
    "{drawn[0]}, piece 1 lacks Plating, Pin play and a pass or a ticked fault.",
    "{drawn[0]}, piece 3 lacks a pass or a ticked fault.",
    "{drawn[1]}, pieces 1, 2, 3, 4, 5 lack Length, Plating and Pin play.",
  ]
  expect tab.count(css(".begun")) == 7 and tab.texts(css("[role=tab]")) == ["First sample 1/20"]

  tab.click("{drawn[0]}, piece 1: major, lacks Plating, Pin play and a pass or a ticked fault")
  tab.click("No faults")
  expect tab.texts(css("#piece h2, .counted")) == ["{drawn[0]}, piece 3", "Unfinished."]
  choose(tab, 4, 5)
  find_good(tab, 1)
  expect tab.texts(css("#piece h2, .counted, .lacks"))
    == ["{drawn[0]}, piece 1", "Counts as major.", "This piece lacks Plating and Pin play."]
}

test "a faulty piece with no readings holds up the second sample" {
  set_time_limit(120s)
  tab = with_hinge_listed()
  draw_lot(tab, size: 1000, per_carton: 50)
  find_good(tab, 19)
  tab.click("Bent")
  expect verdict(tab) == "No verdict yet: 1 piece still to examine."
  expect tab.texts(css(".count")) == ["0 pieces", "1 piece", "0 pieces"]
  expect tab.texts(css("[role=tab]")) == ["First sample 19/20"]
  measure(tab)
  expect tab.texts(css("[role=tab]")) == ["First sample 20/20", "Second sample 0/20"]
  tab.click("Pull 20 more")
  measure(tab, readings: ["76"])
  tab.click("First sample 20/20")
  expect tab.is_visible("Back to the second sample")
}
