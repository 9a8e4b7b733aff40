import test_tabs { css, open_tab }

with test_tabs

// The example's figures were worked out by hand. For instance, insulation saves 30% of 9,000 therms
// at 5.3 kg each, and the heat pumps find 5,922 therms left, for which they draw 47,376 kWh.
test "the chart has a stair for each measure, and they add up to the headline's cut" {
  tab = open_tab("/")
  expect tab.texts(css(".chart .name")) == [
    "Today",
    "Insulation",
    "Smart controls",
    "LED lighting",
    "Heat pumps",
    "Electric water heater",
    "Electric cars",
    "Solar panels",
    "With this plan",
  ]
  expect tab.texts(css(".chart b")) == [
    "116.26 t", "−14.31 t", "−2.00 t", "−4.62 t", "−14.81 t", "0.00 t", "0.00 t", "−5.88 t",
    "74.64 t",
  ]
  expect tab.texts(css(".headline dd")) == [
    "41.62 t",
    "35.8% of today’s 116.26 t",
    "4.88 t short",
    "The target is a cut of 46.50 t",
    "$32,710",
    "$10,090 less than today",
  ]
  expect tab.has_text(css(".overlap-note"), "they would claim 2.93 t twice.")
}

test "the bars, the overlap and the target line are drawn to scale" {
  tab = open_tab("/")
  expect tab.texts(css(".axis span")) == ["0", "20", "40", "60", "80", "100"]
  expect tab.attribute(css(".axis span:last-child"), "style") == "bottom: 86.01%;"
  expect tab.attribute(css(".drawing"), "style") == "--target: 60%;"
  expect tab.attribute(css(".chart li:nth-child(5)"), "style")
    == "--low: 69.26%; --high: 82%; --peak: 83.78%;"
  expect tab.attribute(css(".chart li:last-child"), "style")
    == "--low: 0%; --high: 64.2%; --peak: 64.2%;"
}
