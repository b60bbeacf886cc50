// Correcting a sheet's part, and the requirements that come with it.
import test_tabs { BrowserTab, css }
import ../helpers {
  accepted_on_first, cartons, draw_lot, find_good, issue_record, list_part, measure, rows, verdict,
  with_hinge_listed,
}

with test_tabs

// Returns what the dialog said before the correction was saved.
fn correct_part(tab: BrowserTab, name: Str) -> List<Text> {
  tab.click("Correct details")
  tab.type("Part", name)
  said = tab.texts(css(".new-part p"))
  tab.press("enter")
  said
}

const bracket: List<Text> = ["Length,mm,75.9,76.1,Minor", "Hole,mm,5,5.2,Major"]

test "a listed part brings its requirements, an unlisted one keeps the sheet's, and readings return" {
  tab = with_hinge_listed()
  list_part(tab, "Bracket", bracket)
  draw_lot(tab, size: 100, per_carton: 10)
  drawn = cartons(tab)
  find_good(tab, 5)
  measure(tab, readings: ["76.2"])
  tab.type("Note", "Dull")
  expect verdict(tab) == accepted_on_first

  expect correct_part(tab, "bracket") == [
    "bracket is listed, so the sheet will take its requirements.",
    "The verdict will be: No verdict yet. 5 pieces still to examine.",
  ]
  expect verdict(tab) == "No verdict yet: 5 pieces still to examine." and cartons(tab) == drawn
  expect tab.texts(css(".count")) == ["1 piece", "0 pieces", "0 pieces"]
  pulled =
    tab.texts(css(".carton small")).map(pull => if pull == "Pull 3" { "1, 2, 3" } else { "1, 2" })
  expect tab.texts(css(".lacking p"))
    == [0, 1].map(at => "{drawn[at]}, pieces {pulled[at]} lack Hole.")
  expect tab.texts(css(".spare")) == ["Kept from other requirements, and not counted: 2 readings."]

  expect correct_part(tab, "Hinge")[1].starts_with("The verdict will be: Accept the lot.")
  expect correct_part(tab, "Brass hinge")[0]
    == "Brass hinge isn't listed, so the sheet keeps its own requirements."
  expect verdict(tab) == accepted_on_first and tab.value("Note") == "Dull"
  issue_record(tab)
  expect rows(tab, ".measured") == [
    "Length | 75.8 to 76.2 mm | major | 5 | 76 | 76.2 | 0",
    "Plating | at least 8 µm | minor | 5 | 10 | 10 | 0",
    "Pin play | at most 0.3 mm | critical | 5 | 0.1 | 0.1 | 0",
  ]
}

test "respelling the part doesn't bring its new requirements" {
  tab = with_hinge_listed()
  draw_lot(tab, size: 100, per_carton: 10)
  for control in ["Parts", "Edit Hinge", "Remove measurement 1", "Save"] { tab.click(control) }
  tab.visit("/sheets/1")
  expect correct_part(tab, " HINGE").is_empty()
  expect tab.texts(css("h1")) == ["HINGE"] and tab.count(css(".reading")) == 3
}

test "a piece that has only readings that count for nothing isn't set aside" {
  tab = with_hinge_listed()
  list_part(tab, "Bracket", bracket)
  draw_lot(tab, size: 100, per_carton: 10)
  tab.click("Burr")
  measure(tab)
  tab.click("Next piece")
  find_good(tab, 4)
  tab.click("Pull 5 more")
  measure(tab, readings: ["", "", "0.5"])
  expect tab.is_visible("Reject the lot")
  _ = correct_part(tab, "Bracket")
  tab.click("First sample 0/5")
  expect tab.is_visible("No verdict yet") and tab.texts(css("[role=tab]")) == ["First sample 0/5"]
}
