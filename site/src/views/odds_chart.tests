import test_tabs { css, open_tab }

with test_tabs

// These samples of 2, 5 and 8 allow no major fault, so the chances are 0.7 to those powers.
test "the chart and its figures give each level's chance of accepting" {
  tab = open_tab("/plan")
  tab.type("For a lot of this many pieces", "150")
  tab.type(css("input[type=range]"), "20")
  expect tab.has_text(css("main"), "If 30.0% of them have a major fault")
  expect tab.texts(css(".share")) == ["0%", "15%", "30%", "45%", "60%"]
  expect tab.texts(css(".odds strong"))
    == ["49% of such lots", "17% of such lots", "6% of such lots"]
  points = tab.attribute(css("[data-level=reduced] polyline"), "points") else ""
  expect points.starts_with("0,0.0 ") and points.contains(" 220,91.8 ")
}
