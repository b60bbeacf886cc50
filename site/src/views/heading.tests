import test_tabs { BrowserTab, css, open_tab, wait }
import ../helpers {
  accepted_on_first, cartons, choose, correct_quantities, draw_lot, enter_delivery, find_good,
  issue_record, list_part, measure, pass_the_rest, rows, start_sheet, type_quantities, verdict,
  with_hinge_listed,
}

with test_tabs

test "correcting the supplier's results resizes the sample in the same cartons" {
  tab = start_sheet()
  drawn = cartons(tab)
  pass_the_rest(tab)
  tab.click("Correct details")
  tab.click("Add: Rejected")
  tab.click("Add: Rejected")
  tab.type("Supplier", "Acme Ltd")
  expect tab.has_text(css(".effect"), "Tightened inspection, with a first sample of 80.")
  tab.click("Save")
  expect tab.has_text(css("hgroup"), "Acme Ltd")
  expect tab.is_visible("30 pieces still to examine.") and cartons(tab) == drawn
  expect tab.texts(css(".carton small")) == List.filled(5, "Pull 16")
}

test "a correction that's canceled leaves nothing behind" {
  tab = start_sheet()
  tab.click("Correct details")
  tab.type("Level before these results", "Reduced")
  tab.click("Cancel")
  tab.click("Correct details")
  tab.click("Save")
  expect tab.is_visible("50 pieces still to examine.")
}

test "a sheet is deleted only after a yes, and its number isn't used again" {
  tab = start_sheet()
  tab.click("Delete")
  tab.click("Cancel")
  expect tab.is_visible("No verdict yet")
  tab.click("Delete")
  tab.click("Delete the sheet")
  expect tab.address() == "/"
  draw_lot(tab)
  expect tab.address() == "/sheets/2"
  tab.visit("/sheets/1")
  expect tab.is_visible("This browser has no sheet IR-0001.")
}

test "correcting an older sheet points to the supplier's newest" {
  tab = start_sheet()
  draw_lot(tab)
  tab.visit("/sheets/1")
  tab.click("Correct details")
  expect tab.has_text(css(".effect"), "Later inspections follow the results on IR-0002")
}

test "correcting a sheet doesn't bring in results that were issued after its draw" {
  tab = start_sheet()
  for _ in 0..2 {
    draw_lot(tab)
    tab.click("Cracked")
    issue_record(tab)
  }

  tab.visit("/sheets/1")
  tab.click("Correct details")
  tab.click("Save")
  expect tab.is_visible("50 pieces still to examine.")
}

test "mending a supplier's name doesn't let later lots shrink the sample" {
  tab = start_sheet()
  draw_lot(tab, supplier: "Acme Ltd", results: List.filled(10, "Accepted"))
  tab.visit("/sheets/1")
  tab.click("Correct details")
  tab.type("Supplier", "Acme Ltd")
  tab.press("enter")
  expect tab.texts(css(".reason")) == ["50 pieces still to examine."]
}

test "a sheet whose supplier is corrected lists that supplier's earlier lots, and no others" {
  (wrong, typed) = (each(1..=3), each("Acmee", "Birch"))
  tab = open_tab("/")
  for number in 1..=4 {
    supplier = if number == wrong { typed } else if number == 4 { "Birch" } else { "Acme" }
    draw_lot(tab, size: 1, supplier: supplier)
    tab.click("Cracked")
    if number != wrong { issue_record(tab) }
  }

  tab.visit("/sheets/{wrong}")
  tab.click("Correct details")
  tab.type("Supplier", "Acme")
  tab.press("enter")
  tab.click("Correct details")
  expect tab.texts(css(".lots small")) == List.filled_by(wrong - 1, at => "IR-000{at + 1}")
}

test "mending a typo doesn't undo results that another tab has added meanwhile" {
  tab = start_sheet()
  other = open_tab("/sheets/1")
  tab.click("Correct details")
  for control in ["Correct details", "Add: Rejected", "Add: Rejected", "Save"] {
    other.click(control)
  }

  wait(1m)
  tab.type("Part", "Butt hinge")
  tab.click("Save")
  expect tab.texts(css("h1, .reason")) == ["Butt hinge", "80 pieces still to examine."]
}

test "deleting a sheet warns that the results entered on it go too" {
  tab = start_sheet()
  for control in ["Correct details", "Add: Rejected", "Add: Rejected", "Save", "Delete"] {
    tab.click(control)
  }

  expect tab.has_text(css("dialog"), "any results that were entered by hand only on this sheet")
  expect tab.has_text(
    css("dialog"),
    "The next inspection of Acme will be Normal, and not Tightened.",
  )
}

fn next_level(tab: BrowserTab) -> Text {
  tab.click("Receive")
  enter_delivery(tab, size: 1)
  tab.texts(css(".level"))[0].replace(" inspection", "")
}

test "the question names the supplier's new level exactly when deleting would change it" {
  (added, deleted) = (each("Accepted", "Rejected"), each(1..=2))
  tab = start_sheet(size: 1)
  tab.click("Cracked")
  issue_record(tab)
  draw_lot(tab, size: 1, results: [added])
  was = next_level(tab)
  tab.visit("/sheets/{deleted}")
  if deleted == 1 { tab.click("Reopen to correct") }
  tab.click("Delete")
  question = tab.texts(css("dialog"))[0]
  tab.click("Delete the sheet")
  now = next_level(tab)
  expect question.contains("next inspection") == (now != was)
  expect question.contains("will be {now}, and not {was}") == (now != was)
}

// Returns what the dialog said before the correction was saved.
fn correct_part(tab: BrowserTab, name: Str) -> List<Text> {
  tab.click("Correct details")
  tab.type("Part", name)
  said = tab.texts(css(".new-part p"))
  tab.press("enter")
  said
}

const bracket: List<Text> = ["Length,mm,75.9,76.1,Minor", "Hole,mm,5,5.2,Major"]

test "a listed part brings its requirements, an unlisted one keeps the sheet's, and readings return" {
  tab = with_hinge_listed()
  list_part(tab, "Bracket", bracket)
  draw_lot(tab, size: 100, per_carton: 10)
  drawn = cartons(tab)
  find_good(tab, 5)
  measure(tab, readings: ["76.2"])
  tab.type("Note", "Dull")
  expect verdict(tab) == accepted_on_first

  expect correct_part(tab, "bracket") == [
    "bracket is listed, so the sheet will take its requirements.",
    "The verdict will be: No verdict yet. 5 pieces still to examine.",
  ]
  expect verdict(tab) == "No verdict yet: 5 pieces still to examine." and cartons(tab) == drawn
  expect tab.texts(css(".count")) == ["1 piece", "0 pieces", "0 pieces"]
  pulled =
    tab.texts(css(".carton small")).map(pull => if pull == "Pull 3" { "1, 2, 3" } else { "1, 2" })
  expect tab.texts(css(".lacking p"))
    == [0, 1].map(at => "{drawn[at]}, pieces {pulled[at]} lack Hole.")
  expect tab.texts(css(".spare")) == ["Kept from other requirements, and not counted: 2 readings."]

  expect correct_part(tab, "Hinge")[1].starts_with("The verdict will be: Accept the lot.")
  expect correct_part(tab, "Brass hinge")[0]
    == "Brass hinge isn't listed, so the sheet keeps its own requirements."
  expect verdict(tab) == accepted_on_first and tab.value("Note") == "Dull"
  issue_record(tab)
  expect rows(tab, ".measured") == [
    "Length | 75.8 to 76.2 mm | major | 5 | 76 | 76.2 | 0",
    "Plating | at least 8 µm | minor | 5 | 10 | 10 | 0",
    "Pin play | at most 0.3 mm | critical | 5 | 0.1 | 0.1 | 0",
  ]
}

test "respelling the part doesn't bring its new requirements" {
  tab = with_hinge_listed()
  draw_lot(tab, size: 100, per_carton: 10)
  for control in ["Parts", "Edit Hinge", "Remove measurement 1", "Save"] { tab.click(control) }
  tab.visit("/sheets/1")
  expect correct_part(tab, " HINGE").is_empty()
  expect tab.texts(css("h1")) == ["HINGE"] and tab.count(css(".reading")) == 3
}

test "a piece that has only readings that count for nothing isn't set aside" {
  tab = with_hinge_listed()
  list_part(tab, "Bracket", bracket)
  draw_lot(tab, size: 100, per_carton: 10)
  tab.click("Burr")
  measure(tab)
  tab.click("Next piece")
  find_good(tab, 4)
  tab.click("Pull 5 more")
  measure(tab, readings: ["", "", "0.5"])
  expect tab.is_visible("Reject the lot")
  _ = correct_part(tab, "Bracket")
  tab.click("First sample 0/5")
  expect tab.is_visible("No verdict yet") and tab.texts(css("[role=tab]")) == ["First sample 0/5"]
}

fn passed_thousand() -> BrowserTab {
  tab = start_sheet(size: 1000, per_carton: 50)
  pass_the_rest(tab)
  tab
}

// The first sample and the verdict, as the dialog tells them.
fn foretold(tab: BrowserTab) -> Text {
  sample = tab.texts(css(".effect"))[0].cut('.').0
  "{sample}. {tab.texts(css("dialog .foretold")).join("")}"
}

test "a lot that's a few short is still accepted" {
  tab = passed_thousand()
  type_quantities(tab, 995, 50)
  expect foretold(tab).starts_with(
    "Normal inspection, with a first sample of 20. The verdict will be: Accept the lot."
  )
  tab.click("Save")
  expect tab.has_text(css("hgroup"), "995 pieces in 20 cartons")
  expect verdict(tab) == accepted_on_first
}

test "a larger lot asks for more pieces from the same cartons, but only once it's saved" {
  tab = passed_thousand()
  drawn = cartons(tab)
  type_quantities(tab, 2000, 100)
  expect foretold(tab)
    == "Normal inspection, with a first sample of 32. The verdict will be: No verdict yet. 12 pieces still to examine."
  tab.click("Cancel")
  expect tab.has_text(css("hgroup"), "1,000 pieces") and verdict(tab) == accepted_on_first
  correct_quantities(tab, 2000, 100)
  expect verdict(tab) == "No verdict yet: 12 pieces still to examine."
  tab.reload()
  expect verdict(tab) == "No verdict yet: 12 pieces still to examine." and cartons(tab) == drawn
  pass_the_rest(tab)
  expect verdict(tab) == accepted_on_first
}

fn scratch_first_piece_of(tab: BrowserTab, rows_of_cartons: [Int]) {
  for row in rows_of_cartons {
    choose(tab, row, 1)
    tab.click("Scratch")
  }

  pass_the_rest(tab)
}

test "a larger lot's limits can make a second sample needless" {
  tab = start_sheet(size: 1000, per_carton: 50)
  scratch_first_piece_of(tab, [1, 2])
  expect tab.is_visible("Second sample needed")
  correct_quantities(tab, 2000, 100)
  expect verdict(tab) == "No verdict yet: 12 pieces still to examine."
  pass_the_rest(tab)
  expect verdict(tab) == accepted_on_first
  expect tab.texts(css(".count")) == ["2 pieces", "0 pieces", "0 pieces"]
}

test "a smaller lot's second sample takes the spare pieces, and correcting it back restores all" {
  tab = start_sheet(size: 1000, per_carton: 50)
  scratch_first_piece_of(tab, [1])
  was = tab.texts(css(".samples"))
  scratched = css(".tile[aria-label='{cartons(tab)[0]}, piece 1: minor']")
  correct_quantities(tab, 500, 25)
  expect verdict(tab)
    == "Second sample needed: The first was inconclusive, with 1 minor. Both now count together. 6 pieces still to examine."
  expect tab.texts(css("[role=tab]")) == ["First sample 13/13", "Second sample 7/13"]
  correct_quantities(tab, 1000, 50)
  expect verdict(tab) == accepted_on_first and tab.texts(css(".samples")) == was
  expect tab.count(scratched) == 1 and tab.count(css(".tile[data-grade=sound]")) == 19
}

test "readings outlast a correction, and the added pieces need theirs" {
  tab = open_tab("/")
  list_part(tab, "Hinge", ["Length,mm,75.8,76.2,Major"])
  draw_lot(tab, size: 1000, per_carton: 50)
  for _ in 0..20 {
    measure(tab, readings: ["76"])
    tab.click("No faults")
  }

  correct_quantities(tab, 2000, 100)
  pass_the_rest(tab)
  expect verdict(tab) == "No verdict yet: 12 pieces still to examine."
  expect tab.texts(css(".lacking p")) == cartons(tab).map(it => "{it}, pieces 6, 7, 8 lack Length.")
  for _ in 0..12 {
    measure(tab, readings: ["76.1"])
    if not tab.is_disabled("Next piece") { tab.click("Next piece") }
  }

  expect verdict(tab) == accepted_on_first
  issue_record(tab)
  expect rows(tab, ".measured") == ["Length | 75.8 to 76.2 mm | major | 32 | 76 | 76.1 | 0"]
}

test "a quantity that Receive wouldn't take is refused with the reason, and nothing is saved" {
  (field, typed) =
    (each("Pieces in the lot", "Pieces per carton"), each("0", "12.5", "1,000,000,001", ""))
  tab = passed_thousand()
  issue_record(tab)
  expect tab.count("Correct details") == 0
  for control in ["Reopen to correct", "Correct details"] { tab.click(control) }
  tab.type("Delivery note", "DN-7")
  tab.type(field, typed)
  tab.click("Save")
  expect tab.texts(css("dialog .alert"))
    == ["{field} has to be a whole number from 1 to 1,000,000,000."]
  for control in ["Cancel", "Correct details"] { tab.click(control) }
  expect ["Delivery note", "Pieces in the lot", "Pieces per carton"].map(it => tab.value(it))
    == ["", "1000", "50"]
}

test "the quantities, the level and the part are corrected together" {
  tab = with_hinge_listed()
  draw_lot(tab, size: 1000, per_carton: 50, part: "Latch")
  pass_the_rest(tab)
  type_quantities(tab, 2000, 100)
  tab.type("Part", "Hinge")
  tab.type("Level before these results", "Tightened")
  expect foretold(tab)
    == "Tightened inspection, with a first sample of 50. The verdict will be: No verdict yet. 50 pieces still to examine."
  tab.click("Save")
  expect verdict(tab) == "No verdict yet: 50 pieces still to examine."
  expect tab.count(css(".tile.begun")) == 20 and tab.has_text(css("hgroup"), "2,000 pieces")
}

test "a smaller lot that would lack her work is refused, and the record has every piece" {
  tab = passed_thousand()
  expect refusal_of(tab, 80, 4)
    .ends_with("piece 5 has been worked on, but the corrected lot wouldn't have it.")
  issue_record(tab)
  expect rows(tab, ".counts") == ["First sample | 20 | 0 | 20 | 0 | 0 | 0"]
}

test "a reading that's half typed stays with its piece when another tab corrects the lot" {
  tab = with_hinge_listed()
  draw_lot(tab, size: 1000, per_carton: 50)
  choose(tab, 4, 5)
  measure(tab)
  choose(tab, 1, 2)
  piece = tab.texts(css("#piece h2"))
  tab.type("Length", "77")
  correct_quantities(open_tab("/sheets/1"), 2000, 100)
  wait(1s)
  expect tab.has_text(css("hgroup"), "2,000 pieces") and tab.texts(css("#piece h2")) == piece
  tab.press("enter")
  expect tab.count(css(".tile[aria-label^='{piece[0]}: major']")) == 1
}

test "if the chosen piece leaves the draw, the next one is chosen and stays so" {
  tab = start_sheet()
  choose(tab, 5, 10)
  correct_quantities(tab, 360, 9)
  tab.click("Burr")
  expect tab.texts(css("#piece h2, .counted")) == ["{cartons(tab)[0]}, piece 1", "Counts as minor."]
}

test "a piece that a correction has set aside can still be corrected, and stays chosen" {
  tab = passed_thousand()
  correct_quantities(tab, 100, 5)
  tab.click("Set aside 15/15")
  for fault in ["Burr", "Cracked"] { tab.click(fault) }
  expect tab.texts(css(".counted")) == ["Set aside, but counts as critical on the whole sheet."]
  expect tab.is_visible("Reject the lot")
}

// The quantities, the verdict, the cartons, and the pieces with their grades.
fn as_it_stands(tab: BrowserTab) -> List<Text> {
  tab.texts(css("hgroup p, .verdict, .pallet p, .pallet .drawn"))
    + ["sound", "minor", "major"].map(it => "{tab.count(css(".tile[data-grade={it}]"))} {it}")
}

// Tries to save these quantities with a delivery note, sees that nothing changes, and returns why.
fn refusal_of(tab: BrowserTab, size: Int, per_carton: Int) -> Text {
  was = as_it_stands(tab)
  type_quantities(tab, size, per_carton)
  tab.type("Delivery note", "DN-7")
  said = tab.texts(css("dialog .alert")).join(" ")
  tab.click("Save")
  expect as_it_stands(tab) == was and tab.count(css("dialog")) == 1
  tab.reload()
  expect as_it_stands(tab) == was
  tab.click("Correct details")
  expect tab.value("Delivery note") == ""
  tab.click("Cancel")
  said.strip_suffix(" Such a lot needs a new sheet.") else panic("the dialog said: {said}")
}

// Draws 1,000 in cartons of 50, again and again until the cartons' numbers are as wanted.
fn thousand_drawn_until(is_wanted: fn([Int]) -> Bool) -> BrowserTab {
  tab = open_tab("/")
  loop {
    draw_lot(tab, size: 1000, per_carton: 50)
    if is_wanted(cartons(tab).filter_map(carton => carton.cut(' ').1?.to_int())) { return tab }
  }
}

test "other packing doesn't swap out the carton that rejected the lot" {
  tab = thousand_drawn_until(drawn => drawn[2] <= 10 < drawn[3])
  for place in 1..=4 {
    choose(tab, 4, place)
    tab.click("Scratch")
  }

  pass_the_rest(tab)
  expect refusal_of(tab, 1000, 100)
    == "{cartons(tab)[3]} was drawn, but the corrected lot would have only 10 cartons."
  expect tab.is_visible("Reject the lot")
}

test "correcting the size twice doesn't skip the rest of a second sample" {
  tab = thousand_drawn_until(drawn => drawn[1] <= 10 < drawn[2])
  drawn = cartons(tab)
  doubt = "The first was inconclusive, with 1 major. Both now count together."
  choose(tab, 4, 1)
  tab.click("Bent")
  pass_the_rest(tab)
  tab.click("Pull 20 more")
  for carton in drawn[..2] { tab.click("Pass the rest of {carton}") }
  needed = "Second sample needed: {doubt} 10 pieces still to examine."
  expect verdict(tab) == needed
  expect refusal_of(tab, 500, 50)
    == "{drawn[2]} was drawn, but the corrected lot would have only 10 cartons."
  correct_quantities(tab, 500, 25)
  expect verdict(tab).starts_with("Accept the lot: Both samples") and cartons(tab) == drawn
  correct_quantities(tab, 995, 50)
  expect verdict(tab) == needed and cartons(tab) == drawn
}

test "a lot can't lose a drawn carton, or gain any" {
  (was, now, why) = each(
    ((10, 2), (10, 10), "Carton 2 was drawn, but the corrected lot would have only 1 carton."),
    ((4000, 100), (4000, 4000), "was drawn, but the corrected lot would have only 1 carton."),
    ((1000, 1000), (1000, 50), "would have 20 cartons, and it had only 1 at the draw."),
    ((600, 50), (1200, 50), "would have 24 cartons, and it had only 12 at the draw."),
    ((1000, 50), (1001, 50), "would have 21 cartons, and it had only 20 at the draw."),
  )
  expect refusal_of(start_sheet(size: was.0, per_carton: was.1), now.0, now.1).ends_with(why)
}

test "a lot that would need another carton opened is refused" {
  tab = start_sheet(size: 1000, per_carton: 50)
  drawn = cartons(tab)
  expect refusal_of(tab, 4000, 200)
    == "Plan opens 5 cartons for the corrected lot, and the draw has only 4."
  expect refusal_of(tab, 40, 2)
    == "The cartons that were drawn would hold only 8 pieces, and the corrected lot's samples may need 16."
  correct_quantities(tab, 2000, 100)
  expect cartons(tab) == drawn and tab.texts(css(".carton small")) == List.filled(4, "Pull 8")
}

test "a lot can lose a carton that wasn't drawn, and have it back" {
  tab = thousand_drawn_until(drawn => not drawn.has(20))
  drawn = cartons(tab)
  pass_the_rest(tab)
  for (size, packing) in [(950, "950 pieces in 19 cartons"), (1000, "1,000 pieces in 20 cartons")] {
    correct_quantities(tab, size, 50)
    expect tab.has_text(css("hgroup"), packing)
    expect verdict(tab) == accepted_on_first and cartons(tab) == drawn
  }
}

test "a drawn last carton has to keep the pieces that were worked on" {
  set_time_limit(120s)
  tab = thousand_drawn_until(drawn => drawn.has(20))
  drawn = cartons(tab)
  pass_the_rest(tab)
  expect refusal_of(tab, 950, 50)
    == "Carton 20 was drawn, but the corrected lot would have only 19 cartons."
  expect refusal_of(tab, 954, 50)
    == "Carton 20, piece 5 has been worked on, but the corrected lot wouldn't have it."
  correct_quantities(tab, 955, 50)
  expect tab.has_text(css("hgroup"), "955 pieces")
  expect verdict(tab) == accepted_on_first and cartons(tab) == drawn
}

test "cartons in reserve stay drawn when a smaller lot has no need of them" {
  // The samples of 501 can take 64 pieces, from 12 cartons, and those of 500 take 40, from 8.
  tab = start_sheet(size: 501, per_carton: 6)
  drawn = tab.texts(css(".pallet .drawn"))
  for size in [500, 501] {
    correct_quantities(tab, size, 6)
    tab.reload()
    expect tab.has_text(css("hgroup"), "{size} pieces")
    expect tab.texts(css(".pallet .drawn")) == drawn and drawn.size == 12
  }
}

test "quantities are refused once another tab works on a piece that they lack" {
  tab = start_sheet(size: 1000, per_carton: 1000)
  type_quantities(tab, 19, 1000)
  expect tab.count(css("dialog .refusal")) == 0
  other = open_tab("/sheets/1")
  choose(other, 1, 20)
  other.click("Cracked")
  wait(1s)
  tab.click("Save")
  expect tab.has_text(css("dialog .refusal"), "Carton 1, piece 20 has been worked on")
  expect tab.has_text(css("hgroup"), "1,000 pieces")
}
