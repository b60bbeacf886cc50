import test_tabs { BrowserTab, css, open_tab, wait }
import ../helpers { cartons, choose, start_sheet }

with test_tabs

test "a piece takes the color of its worst fault" {
  tab = start_sheet()
  for fault in ["Scratch", "Bent", "Burr"] { tab.click(fault) }
  expect tab.texts(css(".counted")) == ["3 faults. Counts once, as major."]
  expect tab.texts(css("[aria-pressed=true]")) == ["Scratch", "Burr", "Bent"]
  expect tab.count(css(".tile[data-grade=major]")) == 1
  tab.click("Bent")
  expect tab.texts(css(".counted")) == ["2 faults. Counts once, as minor."]
  tab.click("Clear")
  expect tab.count(css(".tile[data-grade=unexamined]")) == 50
}

test "the next piece is the next unexamined one, going round to any that were skipped" {
  tab = start_sheet()
  drawn = cartons(tab)
  tab.click("No faults")
  choose(tab, 5, 10)
  expect tab.texts(css("#piece h2")) == ["{drawn[4]}, piece 10"]
  tab.click("No faults")
  expect tab.texts(css("#piece h2")) == ["{drawn[0]}, piece 2"]
  tab.click("Burr")
  tab.click("Pass the rest of {drawn[0]}")
  expect tab.texts(css("#piece h2")) == ["{drawn[1]}, piece 1"]
  expect tab.count(css(".tile[data-grade=sound]")) == 10
  expect tab.count(css(".tile[data-grade=minor]")) == 1
}

test "a note stays with its piece" {
  tab = start_sheet()
  tab.type("Note", "74.2 mm")
  tab.click("No faults")
  expect tab.value("Note") == ""
  tab.reload()
  choose(tab, 1, 1)
  expect tab.value("Note") == "74.2 mm"
}

test "two tabs can work on one sheet" {
  tab = start_sheet()
  other = open_tab("/sheets/1")
  choose(other, 2, 1)
  for _ in 0..3 {
    tab.click("No faults")
    other.click("No faults")
  }

  wait(1s)
  expect tab.count(css(".tile[data-grade=sound]")) == 6
  expect other.count(css(".tile[data-grade=sound]")) == 6
}

fn is_the_only_one_examined(tab: BrowserTab, tile: Str) -> Bool {
  tab.count(tile) == 1 and tab.count(css(".tile[data-grade=unexamined]")) == 49
}

test "each control and key changes the chosen piece, and no other" {
  tab = start_sheet()
  piece = "{cartons(tab)[2]}, piece 4"
  tab.click("{piece}: unexamined")
  tab.click("Burr")
  expect is_the_only_one_examined(tab, "{piece}: minor")
  tab.press("2")
  expect is_the_only_one_examined(tab, "{piece}: major")
  tab.click("Clear")
  tab.press("0")
  expect is_the_only_one_examined(tab, "{piece}: sound")
  tab.click("{piece}: sound")
  tab.click("Clear")
  tab.click("No faults")
  expect is_the_only_one_examined(tab, "{piece}: sound")
  tab.click("Pass the rest of {cartons(tab)[2]}")
  expect tab.count(css(".carton:nth-of-type(3) .tile[data-grade=sound]")) == 10
  expect tab.count(css(".tile[data-grade=unexamined]")) == 40
}
