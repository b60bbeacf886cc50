import test_tabs { BrowserTab, css }
import ../helpers { cartons, choose, issue_record, pass_the_rest, rows, start_sheet }

with test_tabs

// Fifty pieces are examined, and the level is then corrected to reduced. That leaves each carton's
// pieces 1 to 4 in the first sample, 5 to 8 in the second, and 9 and 10 set aside.
fn with_three_trays() -> BrowserTab {
  tab = start_sheet()
  pass_the_rest(tab)
  for (row, piece, control) in [
    (1, 1, "Burr"), (3, 2, "Burr"), (5, 4, "Burr"), (5, 4, "Bent"),
    (1, 5, "Burr"), (2, 6, "Clear"), (5, 8, "Clear"),
    (1, 9, "Bent"), (2, 9, "Bent"), (3, 9, "Clear"), (5, 10, "Cracked"),
  ] {
    choose(tab, row, piece)
    tab.click(control)
  }

  tab.click("Correct details")
  tab.type("Level before these results", "Reduced")
  tab.click("Save")
  tab
}

test "after a correction, each piece is shown once, in its own tray and with its own entry" {
  tab = with_three_trays()
  drawn = cartons(tab)
  for (label, first_piece, marks) in [
    ("First sample 20/20", 1, ["m...", "....", ".m..", "....", "...M"]),
    ("Second sample 18/20", 5, ["m...", ".?..", "....", "....", "...?"]),
    ("Set aside 9/9", 9, ["M.", "M.", " .", "..", ".C"]),
  ] {
    tab.click(label)
    expect cartons(tab) == drawn
    for row, carton in drawn {
      tiles = ".carton:nth-of-type({row + 1}) .tile"
      expect tab.count(css(tiles)) == marks[row].trim().size
      for at, mark in marks[row].bytes {
        if mark == ' ' { continue }
        name = "{carton}, piece {first_piece + at}: {grade_of(mark)}"
        expect tab.count(css("{tiles}[aria-label='{name}']")) == 1
      }
    }
  }
}

table grade_of(mark: u8) -> Str {
  '.'  => "sound"
  'm'  => "minor"
  'M'  => "major"
  'C'  => "critical"
  else => "unexamined"
}

test "the card counts both samples and the faults set aside that are too many, and the record agrees" {
  tab = with_three_trays()
  drawn = cartons(tab)
  expect tab.texts(css(".count")) == ["3 pieces", "3 pieces in all", "1 piece in all"]
  expect tab.texts(css(".reached")) == ["0–4 pass", "2+ reject", "1+ reject"]
  expect tab.is_visible("Set aside: 2 major, 1 critical.")
  issue_record(tab)
  expect tab.is_visible("Set aside: 2 major, 1 critical.")
  expect tab.texts(css(".stamp, .next-level span")) == ["Rejected", "Normal"]
  expect rows(tab, ".counts") == [
    "First sample | 20 | 0 | 17 | 2 | 1 | 0",
    "Second sample | 20 | 2 | 17 | 1 | 0 | 0",
    "Set aside | 9 | 0 | 6 | 0 | 2 | 1",
  ]
  expect rows(tab, ".findings") == [
    "{drawn[0]}, piece 1 | First sample | minor | Burr",
    "{drawn[2]}, piece 2 | First sample | minor | Burr",
    "{drawn[4]}, piece 4 | First sample | major | Burr, Bent",
    "{drawn[0]}, piece 5 | Second sample | minor | Burr",
    "{drawn[0]}, piece 9 | Set aside | major | Bent",
    "{drawn[1]}, piece 9 | Set aside | major | Bent",
    "{drawn[4]}, piece 10 | Set aside | critical | Cracked",
  ]
}
