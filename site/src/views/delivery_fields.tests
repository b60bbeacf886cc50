import test_tabs { BrowserTab, css, open_tab, wait }
import ../helpers { enter_delivery, start_sheet }

with test_tabs

fn double_press(tab: BrowserTab, target: Str, is_touch: Bool) {
  if not is_touch { return tab.double_click(target) }
  for _ in 0..2 {
    tab.finger_down(target, 10.0, 10.0)
    tab.finger_up()
  }
}

test "a double click or tap removes just its own result, wherever that is in either list" {
  set_time_limit(120s)
  (is_correcting, is_touch) = (each(false, true), each(false, true))
  tab = if is_correcting { start_sheet() } else { open_tab("/") }
  if is_correcting { tab.click("Correct details") } else { enter_delivery(tab) }
  var expected = List<Text>()
  for outcome in ["Rejected", "Rejected", "Accepted", "Accepted", "Rejected", "Rejected"] {
    tab.click("Add: {outcome}")
    expected.push(outcome)
  }

  for number in [5, 3, 1, 2] {
    double_press(tab, "Remove result {number}", is_touch)
    _ = expected.remove(number - 1)
    expect tab.texts(css(".lots .badge")) == expected
    wait(1s)
  }

  // The two rejections that are left still count, and two separate clicks remove both.
  if is_correcting {
    expect tab.has_text(css(".effect"), "Tightened inspection, with a first sample of 80.")
  } else {
    expect tab.texts(css(".level, .pull strong")) == ["Tightened inspection", "Pull 80 pieces"]
  }

  for _ in 0..2 { tab.click("Remove result 1") }
  expect tab.count(css(".lots .badge")) == 0
}

test "from the keyboard, each press removes a result, and the focus stays in its place" {
  tab = open_tab("/")
  for outcome in ["Accepted", "Rejected", "Rejected", "Accepted"] { tab.click("Add: {outcome}") }
  tab.press_in("Remove result 2", "enter")
  tab.press("enter")
  expect tab.texts(css(".lots .badge")) == ["Accepted", "Accepted"]
}
