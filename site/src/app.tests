import test_tabs { css, open_tab }
import ./helpers { issue_record, pass_the_rest, start_sheet }

with test_tabs

test "an unknown address keeps the way back" {
  tab = open_tab("/nowhere")
  tab.click("Receive")
  expect tab.texts(css("h1")) == ["Receive a delivery"]
}

test "every screen fits a phone" {
  set_time_limit(120s)
  tab = start_sheet()
  tab.resize(360, 740)
  pass_the_rest(tab)
  expect not tab.overflows_horizontally(css("html"))
  issue_record(tab)
  for address in ["/", "/sheets", "/sheets/1", "/plan"] {
    tab.visit(address)
    expect not tab.overflows_horizontally(css("html"))
  }
}

test "random use doesn't break any screen" {
  set_time_limit(120s)
  tab = start_sheet(size: 200, per_carton: 3)
  for address in ["/sheets/1", "/plan", "/", "/sheets"] {
    tab.visit(address)
    tab.run_random_steps(60)
  }
}
