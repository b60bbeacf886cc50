import test_tabs { BrowserTab, css }
import ../helpers {
  accepted_on_first, cartons, choose, draw_lot, find_good, issue_record, measure, rows, verdict,
  ten_names, with_hinge_listed, with_ten_measurements,
}

with test_tabs

fn thousand_hinges() -> BrowserTab {
  tab = with_hinge_listed()
  draw_lot(tab, size: 1000, per_carton: 50)
  tab
}

test "a piece counts once under its worst fault, ticked or measured, and the record has them all" {
  tab = thousand_hinges()
  find_good(tab, 19)
  piece = tab.texts(css("#piece h2"))[0]
  measure(tab, readings: ["76.5", "7", "0.1"])
  tab.click("Scratch")
  expect tab.texts(css(".count")) == ["0 pieces", "1 piece", "0 pieces"]
  expect tab.is_visible("3 faults. Counts once, as major.")
    and tab.is_visible("Second sample needed")

  measure(tab, readings: ["76"])
  expect tab.texts(css(".count")) == ["1 piece", "0 pieces", "0 pieces"]
  expect verdict(tab) == accepted_on_first
  issue_record(tab)
  expect rows(tab, ".measured") == [
    "Length | 75.8 to 76.2 mm | major | 20 | 76 | 76 | 0",
    "Plating | at least 8 µm | minor | 20 | 7 | 10 | 1",
    "Pin play | at most 0.3 mm | critical | 20 | 0.1 | 0.1 | 0",
  ]
  expect rows(tab, ".findings")
    == ["{piece} | First sample | minor | Scratch, Plating 7 µm (at least 8 µm)"]
  expect tab.count(css(".left-unfinished")) == 0
}

test "one critical reading rejects the lot at once, and the record says that its piece was unfinished" {
  tab = thousand_hinges()
  measure(tab, readings: ["", "", "0.31"])
  expect verdict(tab) == "Reject the lot: 1 piece had a critical fault, and none is allowed."
  issue_record(tab)
  expect rows(tab, ".counts") == ["First sample | 20 | 19 | 0 | 0 | 0 | 1"]
  expect tab.texts(css(".left-unfinished"))
    == ["1 faulty piece was unfinished. It's counted once, under its grade."]
  expect rows(tab, ".measured")[0] == "Length | 75.8 to 76.2 mm | major | 0 | None | None | 0"
}

test "readings on unfinished pieces still count once they're set aside" {
  tab = thousand_hinges()
  drawn = cartons(tab)
  measure(tab, readings: ["76.5", "10", "0.1"])
  tab.click("No faults")
  find_good(tab, 19)
  tab.click("Pull 20 more")
  for place in [1, 2] {
    choose(tab, 1, place)
    measure(tab, readings: ["76.4"])
  }

  expect verdict(tab)
    == "Reject the lot: 3 pieces in the two samples counted as major, and the plan rejects at 2."
  tab.click("First sample 20/20")
  measure(tab, readings: ["76"])
  expect verdict(tab)
    == "Reject the lot: 2 pieces counted as major, 2 of them set aside, and Normal inspection allows 1 in all."
  issue_record(tab)
  expect tab.has_text(css(".left-unfinished"), "2 faulty pieces were unfinished.")

  for control in ["Reopen to correct", "Set aside 0/2"] { tab.click(control) }
  measure(tab, readings: ["76"])
  expect verdict(tab) == accepted_on_first and tab.is_visible("Set aside: 1 major.")
  issue_record(tab)
  expect rows(tab, ".counts")
    == ["First sample | 20 | 0 | 20 | 0 | 0 | 0", "Set aside | 2 | 1 | 0 | 0 | 1 | 0"]
  expect rows(tab, ".measured")[0] == "Length | 75.8 to 76.2 mm | major | 22 | 76 | 76.4 | 1"
  expect rows(tab, ".findings")
    == ["{drawn[0]}, piece 7 | Set aside | major | Length 76.4 mm (75.8 to 76.2 mm)"]
}

fn with_ten_readings_outside() -> BrowserTab {
  tab = with_ten_measurements()
  draw_lot(tab, size: 100, per_carton: 10)
  for name in ten_names() {
    tab.paste(name, "-999999.9999")
    tab.press("enter")
  }

  tab
}

test "a record with ten measurements prints legibly, on small paper too" {
  set_time_limit(120s)
  tab = with_ten_readings_outside()
  issue_record(tab)
  expect rows(tab, ".measured").size == 10
  tab.set_printing(true)
  for width in [720, 500] {
    tab.resize(width, 1000)
    expect not tab.overflows_horizontally(css("html"))

    // This row has a short name, so it should be no taller than its limits on four short lines.
    expect tab.bounding_box(css(".measured tbody tr:last-child")).height < 70.0
  }
}
