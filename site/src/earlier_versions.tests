// What earlier versions saved still opens, and can be worked on.
import test_tabs { BrowserTab, css, open_tab }
import ./helpers {
  accepted_on_first, cartons, correct_quantities, enter_delivery, hinge, issue_record, list_part,
  pass_the_rest, rows, unreadable_warning, verdict,
}

with test_tabs

// The first version accepted this lot with a bent piece set aside, where its level allows none.
const accepted: Str = embed "rules/sheet_v1_accepted.json"

// The version from before there were parts saved this record for a lot of hinges.
const before_parts: Str = embed "rules/sheet_before_parts.json"

// A version that could swap cartons corrected this from cartons of 50 to 100, and put carton 1 in
// place of 15.
const redrawn: Str = embed "rules/sheet_redrawn.json"

// A tab that's reloaded just after a release has a form that the release before it saved.
const half_filled: Str = embed "views/receive_form.json"

fn open_saved(saved: Str) -> BrowserTab {
  tab = open_tab("/sheets/1")
  tab.store_file("sheets/1", saved.bytes)
  tab.reload()
  tab
}

fn results_of_acme(tab: BrowserTab) -> List<Text> {
  tab.click("Receive")
  enter_delivery(tab)
  tab.texts(css(".lots li"))
}

test "a saved acceptance with too many faults is reopened, and counts until it's issued again" {
  tab = open_saved(accepted)
  expect not tab.is_visible(unreadable_warning)
  expect tab.has_text(css(".overruled"), "counting the faulty pieces that are set aside rejects it")
  expect tab.texts(css(".verdict h2, .reason")) == [
    "Reject the lot",
    "1 piece counted as major, though it's set aside, and Normal inspection allows 0 in all.",
  ]
  tab.type("Note", "Checked again")
  expect results_of_acme(tab) == ["Accepted IR-0001"]

  tab.visit("/sheets/1")
  expect tab.count(css(".overruled")) == 1
  issue_record(tab)
  tab.reload()
  expect tab.texts(css(".stamp")) == ["Rejected"] and tab.is_visible("Revision 2")
  expect results_of_acme(tab) == ["Rejected IR-0001"]
}

test "a saved acceptance stays in force if the faults that it set aside are few enough" {
  tab = open_saved(accepted.replace(`"major", "name": "Bent"`, `"minor", "name": "Burr"`))
  expect tab.texts(css(".stamp, .set-aside strong")) == ["Accepted", "Set aside: 1 minor."]
  tab.click("Reopen to correct")
  expect tab.count(css(".overruled")) == 0
}

test "a saved acceptance that its own samples never bore out still isn't read" {
  tab = open_saved(accepted.replace(`"is_passed": true`, `"is_passed": false`))
  expect tab.is_visible(unreadable_warning)
}

test "a record from before there were parts opens as it was, even once its part is listed" {
  tab = open_saved(before_parts)
  was = tab.texts(css(".record"))
  list_part(tab, "Hinge", hinge)
  tab.visit("/sheets/1")
  expect tab.texts(css(".record")) == was and tab.texts(css(".stamp")) == ["Accepted"]
  expect tab.count(css(".record table")) == 2 and not tab.has_text(css(".record"), "Length")
  expect rows(tab, ".counts")
    == ["First sample | 5 | 0 | 4 | 1 | 0 | 0", "Second sample | 5 | 0 | 5 | 0 | 0 | 0"]

  tab.click("Reopen to correct")
  expect tab.is_visible("Accept the lot") and tab.count(css(".reading")) == 0
  expect tab.texts(css(".foretold"))
    == ["The verdict will be: No verdict yet. 5 pieces still to examine."]
}

test "the quantities on a sheet that an earlier version saved can be corrected" {
  tab = open_saved(before_parts)
  tab.click("Reopen to correct")
  correct_quantities(tab, 1000, 1000)
  tab.reload()
  expect tab.texts(css(".verdict .reason")) == ["10 pieces still to examine."]
  pass_the_rest(tab)
  issue_record(tab)
  expect rows(tab, ".counts") == ["First sample | 20 | 0 | 19 | 1 | 0 | 0"]
  expect tab.has_text(css(".record"), "10 in cartons of 10")
}

test "a sheet whose cartons an earlier version swapped opens as it was, and keeps those" {
  tab = open_saved(redrawn)
  for (per_carton, why) in [
    (101, "Carton 15, piece 1 has been worked on, but the corrected lot wouldn't have it."),
    (50, "Carton 15, piece 1 has been worked on, but an earlier correction took its carton out"),
  ] {
    correct_quantities(tab, 1000, per_carton)
    expect tab.has_text(css("dialog .refusal"), why)
    tab.click("Cancel")
  }

  tab.click("Correct details")
  tab.type("Delivery note", "DN-7")
  tab.click("Save")
  tab.reload()
  expect cartons(tab) == ["Carton 1", "Carton 3", "Carton 4", "Carton 6"]
  expect tab.is_visible("4 of 10 cartons drawn.") and verdict(tab) == accepted_on_first
  issue_record(tab)
  expect tab.has_text(css(".record"), "DN-7")
  expect rows(tab, ".counts")
    == ["First sample | 20 | 0 | 20 | 0 | 0 | 0", "Set aside | 5 | 0 | 1 | 4 | 0 | 0"]
}

test "a half-filled form opens as it was" {
  tab = open_tab("/")
  tab.store(:tab, "receive", half_filled)
  tab.reload()
  fields = ["Supplier", "Part", "Delivery note", "Pieces in the lot", "Pieces per carton"]
  expect fields.map(field => tab.value(field)) == ["Acme", "Hinge", "DN-7", "4000", "100"]
  expect tab.texts(css(".lots li")) == ["Rejected"]
}
