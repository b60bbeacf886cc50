import test_tabs { css, open_tab }

with test_tabs

test "an unknown address keeps the way back" {
  tab = open_tab("/nowhere")
  tab.click("Receive")
  expect tab.texts(css("h1")) == ["Receive a delivery"]
}
