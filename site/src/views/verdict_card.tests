import test_tabs { BrowserTab, css }
import ../helpers {
  accepted_on_first, cartons, choose, find_faults, issue_record, pass_the_rest, rows, start_sheet,
  verdict,
}

with test_tabs

fn on_second_sample() -> BrowserTab {
  tab = start_sheet()
  find_faults(tab, "Bent", 2)
  pass_the_rest(tab)
  tab.click("Pull 50 more")
  tab
}

test "a lot isn't accepted while one piece is unexamined" {
  tab = start_sheet()
  expect verdict(tab) == "No verdict yet: 50 pieces still to examine."
  pass_the_rest(tab)
  expect verdict(tab) == accepted_on_first
  choose(tab, 3, 4)
  tab.click("Clear")
  expect verdict(tab) == "No verdict yet: 1 piece still to examine."
  expect tab.texts(css("[role=tab]")) == ["First sample 49/50"]
}

test "the gauges count a piece once, under its worst fault" {
  tab = start_sheet()
  find_faults(tab, "Burr", 4)
  tab.click("Scratch")
  tab.click("Bent")
  expect tab.texts(css(".count")) == ["4 pieces", "1 piece", "0 pieces"]
  expect tab.texts(css(".reached")) == ["4–6 pull more", "0–1 pass", "0 pass"]
  tab.click("Cracked")
  expect tab.texts(css(".count")) == ["4 pieces", "0 pieces", "1 piece"]
  expect tab.texts(css(".reached")) == ["4–6 pull more", "0–1 pass", "1+ reject"]
  expect verdict(tab) == "Reject the lot: 1 piece had a critical fault, and none is allowed."
  tab.click("Clear")
  find_faults(tab, "Burr", 3)
  expect verdict(tab)
    == "Reject the lot: 7 pieces in the first sample counted as minor, and the plan rejects at 7."
}

test "an inconclusive first sample opens a second, and the two are added up" {
  tab = on_second_sample()
  expect verdict(tab)
    == "Second sample needed: The first was inconclusive, with 2 major. Both now count together. 50 pieces still to examine."
  expect tab.texts(css("[role=tab]")) == ["First sample 50/50", "Second sample 0/50"]
  expect tab.texts(css(".carton small")) == List.filled(5, "Pull 10 more")
  find_faults(tab, "Bent", 2)
  pass_the_rest(tab)
  expect tab.is_visible("Accept the lot")
  expect tab.texts(css(".reached")) == ["0–8 pass", "0–4 pass", "0 pass"]
  tab.click("Bent")
  expect verdict(tab)
    == "Reject the lot: 5 pieces in the two samples counted as major, and the plan rejects at 5."
}

test "a correction sets the second sample aside, and another brings it back as it was" {
  tab = on_second_sample()
  drawn = cartons(tab)
  find_faults(tab, "Bent", 1)
  tab.click("First sample 50/50")
  tab.click("Clear")
  tab.click("No faults")
  expect tab.is_visible("Accept the lot") and cartons(tab) == drawn
  expect tab.texts(css(".count")) == ["0 pieces", "1 piece", "0 pieces"]

  tab.click("Set aside 1/1")
  tab.click("Cracked")
  expect verdict(tab) == "Reject the lot: 1 piece had a critical fault, and none is allowed."
  tab.click("Cracked")

  tab.click("First sample 50/50")
  tab.click("Bent")
  expect tab.is_visible("Back to the second sample")
  tab.reload()
  expect tab.texts(css("[role=tab][aria-selected=true]")) == ["Second sample 1/50"]
  expect tab.texts(css(".count")) == ["0 pieces", "3 pieces", "0 pieces"]
  expect cartons(tab) == drawn
}

test "the reason for a second sample gives the first sample's counts alone" {
  tab = start_sheet()
  find_faults(tab, "Burr", 4)
  find_faults(tab, "Bent", 2)
  pass_the_rest(tab)
  tab.click("Pull 50 more")
  find_faults(tab, "Bent", 1)
  expect verdict(tab)
    == "Second sample needed: The first was inconclusive, with 4 minor and 2 major. Both now count together. 49 pieces still to examine."
}

fn set_aside(tab: BrowserTab) -> List<Text> { tab.texts(css(".set-aside strong")) }

test "five bent pieces reject the lot, even once a correction has set four of them aside" {
  tab = on_second_sample()
  drawn = cartons(tab)
  find_faults(tab, "Bent", 4)
  expect tab.is_visible("Reject the lot")

  why = "5 pieces counted as major, 4 of them set aside, and Normal inspection allows 4 in all."
  tab.click("First sample 50/50")
  for control in ["Bent", "No faults"] {
    tab.click(control)
    expect verdict(tab) == "Reject the lot: {why}" and set_aside(tab) == ["Set aside: 4 major."]
  }

  expect tab.texts(css(".count")) == ["0 pieces", "5 pieces in all", "0 pieces"]
  expect tab.texts(css(".reached")) == ["0–3 pass", "5+ reject", "0 pass"]
  issue_record(tab)
  expect tab.texts(css(".stamp, .reason")) == ["Rejected", why]
  expect set_aside(tab) == ["Set aside: 4 major."]

  for control in ["Reopen to correct", "Set aside 4/4", "Bent", "No faults"] { tab.click(control) }
  expect verdict(tab) == accepted_on_first
  expect tab.texts(css(".count")) == ["0 pieces", "1 piece", "0 pieces"]
  expect set_aside(tab) == ["Set aside: 3 major."]
  tab.click("First sample 50/50")
  expect cartons(tab) == drawn
}

test "correcting the level to an easier one doesn't hide the faults that it sets aside" {
  tab = start_sheet()
  choose(tab, 1, 7)
  find_faults(tab, "Bent", 4)
  pass_the_rest(tab)
  expect tab.is_visible("Reject the lot") and set_aside(tab).is_empty()
  tab.click("Correct details")
  for _ in 0..10 { tab.click("Add: Accepted") }
  tab.click("Save")
  expect tab.texts(css("[role=tab]")) == ["First sample 20/20", "Set aside 30/30"]
  expect verdict(tab)
    == "Reject the lot: 4 pieces counted as major, 4 of them set aside, and Reduced inspection allows 1 in all."
}

// Four scratched pieces call for a second sample, which rejects the lot. One of the four is then
// found to be bent too.
fn regraded_after_finding(fault: Str, count: Int) -> BrowserTab {
  tab = start_sheet()
  find_faults(tab, "Scratch", 4)
  pass_the_rest(tab)
  tab.click("Pull 50 more")
  find_faults(tab, fault, count)
  pass_the_rest(tab)
  expect tab.is_visible("Reject the lot")
  for control in ["First sample 50/50", "Bent"] { tab.click(control) }
  tab
}

test "a worse fault in the first sample doesn't hide the second's major pieces" {
  expect verdict(regraded_after_finding("Bent", 10))
    == "Reject the lot: 11 pieces counted as major, 10 of them set aside, and Normal inspection allows 4 in all."
}

test "a minor piece that's regraded as major no longer counts against the minor limit" {
  tab = regraded_after_finding("Scratch", 5)
  expect verdict(tab) == accepted_on_first
  expect tab.texts(css(".count")) == ["3 pieces", "1 piece", "0 pieces"]
  expect set_aside(tab) == ["Set aside: 5 minor."]
  issue_record(tab)
  expect rows(tab, ".counts")
    == ["First sample | 50 | 0 | 46 | 3 | 1 | 0", "Set aside | 50 | 0 | 45 | 5 | 0 | 0"]
  expect tab.texts(css(".set-aside"))
    == ["Set aside: 5 minor. The whole sheet may have at most 8 minor, 4 major and no critical."]
}
