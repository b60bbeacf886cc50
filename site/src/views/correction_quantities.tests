// What corrected quantities do to the samples, the verdict and the clerk's work.
import test_tabs { BrowserTab, css, open_tab, wait }
import ../helpers {
  accepted_on_first, cartons, choose, correct_quantities, draw_lot, issue_record, list_part,
  measure, pass_the_rest, passed_thousand, rows, start_sheet, type_quantities, verdict,
  with_hinge_listed,
}

with test_tabs

// The first sample and the verdict, as the dialog tells them.
fn foretold(tab: BrowserTab) -> Text {
  sample = tab.texts(css(".effect"))[0].cut('.').0
  "{sample}. {tab.texts(css("dialog .foretold")).join("")}"
}

fn scratch_first_piece_of(tab: BrowserTab, rows_of_cartons: [Int]) {
  for row in rows_of_cartons {
    choose(tab, row, 1)
    tab.click("Scratch")
  }

  pass_the_rest(tab)
}

test "a lot that's a few short is still accepted" {
  tab = passed_thousand()
  type_quantities(tab, 995, 50)
  expect foretold(tab).starts_with(
    "Normal inspection, with a first sample of 20. The verdict will be: Accept the lot."
  )
  tab.click("Save")
  expect tab.has_text(css("hgroup"), "995 pieces in 20 cartons")
  expect verdict(tab) == accepted_on_first
}

test "a larger lot asks for more pieces from the same cartons, but only once it's saved" {
  tab = passed_thousand()
  drawn = cartons(tab)
  type_quantities(tab, 2000, 100)
  expect foretold(tab)
    == "Normal inspection, with a first sample of 32. The verdict will be: No verdict yet. 12 pieces still to examine."
  tab.click("Cancel")
  expect tab.has_text(css("hgroup"), "1,000 pieces") and verdict(tab) == accepted_on_first
  correct_quantities(tab, 2000, 100)
  expect verdict(tab) == "No verdict yet: 12 pieces still to examine."
  tab.reload()
  expect verdict(tab) == "No verdict yet: 12 pieces still to examine." and cartons(tab) == drawn
  pass_the_rest(tab)
  expect verdict(tab) == accepted_on_first
}

test "a larger lot's limits can make a second sample needless" {
  tab = start_sheet(size: 1000, per_carton: 50)
  scratch_first_piece_of(tab, [1, 2])
  expect tab.is_visible("Second sample needed")
  correct_quantities(tab, 2000, 100)
  expect verdict(tab) == "No verdict yet: 12 pieces still to examine."
  pass_the_rest(tab)
  expect verdict(tab) == accepted_on_first
  expect tab.texts(css(".count")) == ["2 pieces", "0 pieces", "0 pieces"]
}

test "a smaller lot's second sample takes the spare pieces, and correcting it back restores all" {
  tab = start_sheet(size: 1000, per_carton: 50)
  scratch_first_piece_of(tab, [1])
  was = tab.texts(css(".samples"))
  scratched = css(".tile[aria-label='{cartons(tab)[0]}, piece 1: minor']")
  correct_quantities(tab, 500, 25)
  expect verdict(tab)
    == "Second sample needed: The first was inconclusive, with 1 minor. Both now count together. 6 pieces still to examine."
  expect tab.texts(css("[role=tab]")) == ["First sample 13/13", "Second sample 7/13"]
  correct_quantities(tab, 1000, 50)
  expect verdict(tab) == accepted_on_first and tab.texts(css(".samples")) == was
  expect tab.count(scratched) == 1 and tab.count(css(".tile[data-grade=sound]")) == 19
}

test "a smaller lot can set aside the piece that called for a second sample, until it's put back" {
  tab = start_sheet(size: 1000, per_carton: 50)
  choose(tab, 1, 5)
  tab.click("Bent")
  pass_the_rest(tab)
  needed = "Second sample needed: The first was inconclusive, with 1 major. Both now count together. 20 pieces still to examine."
  expect verdict(tab) == needed
  correct_quantities(tab, 500, 25)
  expect verdict(tab) == accepted_on_first and tab.is_visible("Set aside: 1 major.")
  expect tab.texts(css("[role=tab]")) == ["First sample 13/13", "Set aside 7/7"]
  correct_quantities(tab, 1000, 50)
  expect verdict(tab) == needed
}

// Edits the band from 501 on Plan, and goes back to the sheet.
fn edit_band(tab: BrowserTab, field: Str, number: Int) {
  for control in ["Plan", "Edit 501–1,200"] { tab.click(control) }
  tab.type(field, "{number}")
  tab.click("Save")
  tab.visit("/sheets/1")
}

test "an edit to Plan reaches a sheet only when its size is corrected, even back to what it was" {
  tab = passed_thousand()
  correct_quantities(tab, 995, 50)
  edit_band(tab, "First sample", 24)
  expect verdict(tab) == accepted_on_first
  correct_quantities(tab, 995, 51)
  expect verdict(tab) == accepted_on_first and tab.count(css("dialog")) == 0
  correct_quantities(tab, 1000, 50)
  expect verdict(tab) == "No verdict yet: 4 pieces still to examine."
  expect tab.texts(css("[role=tab]")) == ["First sample 20/24"]

  edit_band(tab, "Cartons to open", 5)
  correct_quantities(tab, 995, 50)
  expect tab.has_text(
    css("dialog .refusal"),
    "Plan opens 5 cartons for the corrected lot, and the draw has only 4.",
  )
  tab.click("Cancel")
  correct_quantities(tab, 1000, 51)
  expect tab.count(css("dialog")) == 0
  tab.click("Correct details")
  expect tab.value("Pieces per carton") == "51"
}

test "cartons in reserve stay drawn when a smaller lot has no need of them" {
  // The samples of 501 can take 64 pieces, from 12 cartons, and those of 500 take 40, from 8.
  tab = start_sheet(size: 501, per_carton: 6)
  drawn = tab.texts(css(".pallet .drawn"))
  for size in [500, 501] {
    correct_quantities(tab, size, 6)
    tab.reload()
    expect tab.has_text(css("hgroup"), "{size} pieces")
    expect tab.texts(css(".pallet .drawn")) == drawn and drawn.size == 12
  }
}

test "the quantities, the level and the part are corrected together" {
  tab = with_hinge_listed()
  draw_lot(tab, size: 1000, per_carton: 50, part: "Latch")
  pass_the_rest(tab)
  type_quantities(tab, 2000, 100)
  tab.type("Part", "Hinge")
  tab.type("Level before these results", "Tightened")
  expect foretold(tab)
    == "Tightened inspection, with a first sample of 50. The verdict will be: No verdict yet. 50 pieces still to examine."
  tab.click("Save")
  expect verdict(tab) == "No verdict yet: 50 pieces still to examine."
  expect tab.count(css(".tile.begun")) == 20 and tab.has_text(css("hgroup"), "2,000 pieces")
}

test "readings outlast a correction, and the added pieces need theirs" {
  tab = open_tab("/")
  list_part(tab, "Hinge", ["Length,mm,75.8,76.2,Major"])
  draw_lot(tab, size: 1000, per_carton: 50)
  for _ in 0..20 {
    measure(tab, readings: ["76"])
    tab.click("No faults")
  }

  correct_quantities(tab, 2000, 100)
  pass_the_rest(tab)
  expect verdict(tab) == "No verdict yet: 12 pieces still to examine."
  expect tab.texts(css(".lacking p")) == cartons(tab).map(it => "{it}, pieces 6, 7, 8 lack Length.")
  for _ in 0..12 {
    measure(tab, readings: ["76.1"])
    if not tab.is_disabled("Next piece") { tab.click("Next piece") }
  }

  expect verdict(tab) == accepted_on_first
  issue_record(tab)
  expect rows(tab, ".measured") == ["Length | 75.8 to 76.2 mm | major | 32 | 76 | 76.1 | 0"]
}

test "a reading that's half typed stays with its piece when another tab corrects the lot" {
  tab = with_hinge_listed()
  draw_lot(tab, size: 1000, per_carton: 50)
  choose(tab, 4, 5)
  measure(tab)
  choose(tab, 1, 2)
  piece = tab.texts(css("#piece h2"))
  tab.type("Length", "77")
  correct_quantities(open_tab("/sheets/1"), 2000, 100)
  wait(1s)
  expect tab.has_text(css("hgroup"), "2,000 pieces") and tab.texts(css("#piece h2")) == piece
  tab.press("enter")
  expect tab.count(css(".tile[aria-label^='{piece[0]}: major']")) == 1
}

test "if the chosen piece leaves the draw, the next one is chosen and stays so" {
  tab = start_sheet()
  choose(tab, 5, 10)
  correct_quantities(tab, 360, 9)
  tab.click("Burr")
  expect tab.texts(css("#piece h2, .counted")) == ["{cartons(tab)[0]}, piece 1", "Counts as minor."]
}

test "a piece that a correction has set aside can still be corrected, and stays chosen" {
  tab = passed_thousand()
  correct_quantities(tab, 100, 5)
  tab.click("Set aside 15/15")
  for fault in ["Burr", "Cracked"] { tab.click(fault) }
  expect tab.texts(css(".counted")) == ["Set aside, but counts as critical on the whole sheet."]
  expect tab.is_visible("Reject the lot")
}
