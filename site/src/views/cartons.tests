import test_tabs { css, open_tab }
import ../helpers { cartons, enter_delivery, pass_the_rest, start_sheet }

with test_tabs

test "the sheet says how many to pull from which cartons, and a reload keeps them" {
  tab = start_sheet(size: 2950)
  expect tab.texts(css("hgroup p"))
    == ["IR-0001 · Acme · 2,950 pieces in 30 cartons Normal inspection"]
  expect tab.texts(css(".carton small")) == ["Pull 8", "Pull 8", "Pull 8", "Pull 8"]
  expect tab.is_visible("4 of 30 cartons drawn.") and tab.count(css(".pallet li")) == 30
  drawn = cartons(tab)
  expect tab.texts(css(".pallet .opened")).map(number => "Carton {number}") == drawn
  tab.reload()
  expect cartons(tab) == drawn
}

test "nothing is drawn for a form that's half filled or wrong" {
  tab = open_tab("/")
  tab.click("Draw the cartons")
  enter_delivery(tab, size: 0)
  tab.click("Draw the cartons")
  enter_delivery(tab, supplier: "  ")
  tab.click("Draw the cartons")
  expect tab.address() == "/"
  tab.click("Try it with 4,000 hinges")
  tab.double_click("Draw the cartons")
  expect tab.address() == "/sheets/1" and tab.count(css(".tile[data-grade=unexamined]")) == 50
  tab.visit("/sheets/2")
  expect tab.is_visible("This browser has no sheet IR-0002.")
}

test "the largest lot is drawn without picturing every carton" {
  tab = start_sheet(size: 1_000_000_000)
  expect tab.is_visible("10 of 10,000,000 cartons drawn.") and tab.count(css(".pallet li")) == 0
}

test "small cartons are drawn in reserve, so a correction never adds to the draw" {
  tab = start_sheet(size: 100, per_carton: 1)
  drawn = tab.texts(css(".pallet .drawn"))
  expect tab.has_text(css(".pallet"), "16 of 100 cartons drawn. Open 5, and keep 11 in reserve")
  pass_the_rest(tab)
  tab.click("Burr")
  expect tab.has_text(css(".pallet"), "16 of 100 cartons drawn. Open 10, and keep 6 in reserve")
  expect tab.texts(css(".pallet .drawn")) == drawn
}
