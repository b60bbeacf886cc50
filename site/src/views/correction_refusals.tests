// Quantities that Correct details refuses, and those that it only just takes.
import test_tabs { BrowserTab, css, open_tab, wait }
import ../helpers {
  accepted_on_first, cartons, choose, correct_quantities, draw_lot, issue_record, pass_the_rest,
  passed_thousand, rows, start_sheet, type_quantities, verdict,
}

with test_tabs

// Draws 1,000 in cartons of 50, again and again until the cartons' numbers are as wanted.
fn thousand_drawn_until(is_wanted: fn([Int]) -> Bool) -> BrowserTab {
  tab = open_tab("/")
  loop {
    draw_lot(tab, size: 1000, per_carton: 50)
    if is_wanted(cartons(tab).filter_map(carton => carton.cut(' ').1?.to_int())) { return tab }
  }
}

// The quantities, the verdict, the cartons, and the pieces with their grades.
fn as_it_stands(tab: BrowserTab) -> List<Text> {
  tab.texts(css("hgroup p, .verdict, .pallet p, .pallet .drawn"))
    + ["sound", "minor", "major"].map(it => "{tab.count(css(".tile[data-grade={it}]"))} {it}")
}

// Tries to save these quantities with a delivery note, sees that nothing changes, and returns why.
fn refusal_of(tab: BrowserTab, size: Int, per_carton: Int) -> Text {
  was = as_it_stands(tab)
  type_quantities(tab, size, per_carton)
  tab.type("Delivery note", "DN-7")
  said = tab.texts(css("dialog .alert")).join(" ")
  tab.click("Save")
  expect as_it_stands(tab) == was and tab.count(css("dialog")) == 1
  tab.reload()
  expect as_it_stands(tab) == was
  tab.click("Correct details")
  expect tab.value("Delivery note") == ""
  tab.click("Cancel")
  said.strip_suffix(" Such a lot needs a new sheet.") else panic("the dialog said: {said}")
}

test "a quantity that Receive wouldn't take is refused with the reason, and nothing is saved" {
  (field, typed) =
    (each("Pieces in the lot", "Pieces per carton"), each("0", "12.5", "1,000,000,001", ""))
  tab = passed_thousand()
  issue_record(tab)
  expect tab.count("Correct details") == 0
  for control in ["Reopen to correct", "Correct details"] { tab.click(control) }
  tab.type("Delivery note", "DN-7")
  tab.type(field, typed)
  tab.click("Save")
  expect tab.texts(css("dialog .alert"))
    == ["{field} has to be a whole number from 1 to 1,000,000,000."]
  for control in ["Cancel", "Correct details"] { tab.click(control) }
  expect ["Delivery note", "Pieces in the lot", "Pieces per carton"].map(it => tab.value(it))
    == ["", "1000", "50"]
}

test "a lot can't lose a drawn carton, or gain any" {
  (was, now, why) = each(
    ((10, 2), (10, 10), "Carton 2 was drawn, but the corrected lot would have only 1 carton."),
    ((4000, 100), (4000, 4000), "was drawn, but the corrected lot would have only 1 carton."),
    ((1000, 1000), (1000, 50), "would have 20 cartons, and it had only 1 at the draw."),
    ((600, 50), (1200, 50), "would have 24 cartons, and it had only 12 at the draw."),
    ((1000, 50), (1001, 50), "would have 21 cartons, and it had only 20 at the draw."),
  )
  expect refusal_of(start_sheet(size: was.0, per_carton: was.1), now.0, now.1).ends_with(why)
}

test "a lot can lose a carton that wasn't drawn, and have it back" {
  tab = thousand_drawn_until(drawn => not drawn.has(20))
  drawn = cartons(tab)
  pass_the_rest(tab)
  for (size, packing) in [(950, "950 pieces in 19 cartons"), (1000, "1,000 pieces in 20 cartons")] {
    correct_quantities(tab, size, 50)
    expect tab.has_text(css("hgroup"), packing)
    expect verdict(tab) == accepted_on_first and cartons(tab) == drawn
  }
}

test "other packing doesn't swap out the carton that rejected the lot" {
  tab = thousand_drawn_until(drawn => drawn[2] <= 10 < drawn[3])
  for place in 1..=4 {
    choose(tab, 4, place)
    tab.click("Scratch")
  }

  pass_the_rest(tab)
  expect refusal_of(tab, 1000, 100)
    == "{cartons(tab)[3]} was drawn, but the corrected lot would have only 10 cartons."
  expect tab.is_visible("Reject the lot")
}

test "correcting the size twice doesn't skip the rest of a second sample" {
  tab = thousand_drawn_until(drawn => drawn[1] <= 10 < drawn[2])
  drawn = cartons(tab)
  doubt = "The first was inconclusive, with 1 major. Both now count together."
  choose(tab, 4, 1)
  tab.click("Bent")
  pass_the_rest(tab)
  tab.click("Pull 20 more")
  for carton in drawn[..2] { tab.click("Pass the rest of {carton}") }
  needed = "Second sample needed: {doubt} 10 pieces still to examine."
  expect verdict(tab) == needed
  expect refusal_of(tab, 500, 50)
    == "{drawn[2]} was drawn, but the corrected lot would have only 10 cartons."
  correct_quantities(tab, 500, 25)
  expect verdict(tab).starts_with("Accept the lot: Both samples") and cartons(tab) == drawn
  correct_quantities(tab, 995, 50)
  expect verdict(tab) == needed and cartons(tab) == drawn
}

test "a smaller lot that would lack her work is refused, and the record has every piece" {
  tab = passed_thousand()
  expect refusal_of(tab, 80, 4)
    .ends_with("piece 5 has been worked on, but the corrected lot wouldn't have it.")
  issue_record(tab)
  expect rows(tab, ".counts") == ["First sample | 20 | 0 | 20 | 0 | 0 | 0"]
}

test "a drawn last carton has to keep the pieces that were worked on" {
  set_time_limit(120s)
  tab = thousand_drawn_until(drawn => drawn.has(20))
  drawn = cartons(tab)
  pass_the_rest(tab)
  expect refusal_of(tab, 950, 50)
    == "Carton 20 was drawn, but the corrected lot would have only 19 cartons."
  expect refusal_of(tab, 954, 50)
    == "Carton 20, piece 5 has been worked on, but the corrected lot wouldn't have it."
  correct_quantities(tab, 955, 50)
  expect tab.has_text(css("hgroup"), "955 pieces")
  expect verdict(tab) == accepted_on_first and cartons(tab) == drawn
}

test "quantities are refused once another tab works on a piece that they lack" {
  tab = start_sheet(size: 1000, per_carton: 1000)
  type_quantities(tab, 19, 1000)
  expect tab.count(css("dialog .refusal")) == 0
  other = open_tab("/sheets/1")
  choose(other, 1, 20)
  other.click("Cracked")
  wait(1s)
  tab.click("Save")
  expect tab.has_text(css("dialog .refusal"), "Carton 1, piece 20 has been worked on")
  expect tab.has_text(css("hgroup"), "1,000 pieces")
}

test "a lot that would need another carton opened is refused" {
  tab = start_sheet(size: 1000, per_carton: 50)
  drawn = cartons(tab)
  expect refusal_of(tab, 4000, 200)
    == "Plan opens 5 cartons for the corrected lot, and the draw has only 4."
  expect refusal_of(tab, 40, 2)
    == "The cartons that were drawn would hold only 8 pieces, and the corrected lot's samples may need 16."
  correct_quantities(tab, 2000, 100)
  expect cartons(tab) == drawn and tab.texts(css(".carton small")) == List.filled(4, "Pull 8")
}
