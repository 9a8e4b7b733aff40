import test_tabs { css, open_tab }

test "each use's energy is shared out once, and solar serves what's left" with test_tabs {
  tab = open_tab("/")
  expect tab.texts(css(".account p span"))
    == ["9,000 therms", "1,200 therms", "1,500 gallons", "48,000 kWh", "92,000 kWh", "174,176 kWh"]
  expect tab.texts(css(".account:first-child li")) == [
    "Insulation 2,700 therms",
    "Smart controls 378 therms",
    "Heat pumps 5,922 therms",
    "Still used 0 therms",
  ]
  expect tab.texts(css(".account:nth-child(4) li"))
    == ["LED lighting 13,200 kWh", "Still used 34,800 kWh"]
  expect tab.texts(css(".account:last-child li"))
    == ["Solar panels 16,800 kWh", "From the grid 157,376 kWh"]
  expect tab.attribute(css(".account .shares .stage-switch_fuel"), "style") == "width: 65.8%;"
}
