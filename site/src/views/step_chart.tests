import test_tabs { css, open_tab }
import ../rules/project { Project }
import ../rules/quote { Effect, Quote, Switch }
import ../rules/samples { add_and_fund }
import ./helpers { enter, headline, store_project }

with test_tabs

// The example's figures were worked out by hand. For instance, insulation saves 30% of 9,000 therms
// at 5.3 kg each, and the heat pumps find 5,922 therms left, for which they draw 47,376 kWh.
test "the chart has a stair for each measure, and they add up to the headline's cut" {
  tab = open_tab("/")
  expect tab.texts(css(".chart .name")) == [
    "Today",
    "Insulation",
    "Smart controls",
    "LED lighting",
    "Heat pumps",
    "Electric water heater",
    "Electric cars",
    "Solar panels",
    "With this plan",
  ]
  expect tab.texts(css(".chart b")) == [
    "116.26 t", "−14.31 t", "−2.00 t", "−4.62 t", "−14.81 t", "0.00 t", "0.00 t", "−5.88 t",
    "74.64 t",
  ]
  expect tab.texts(css(".headline dd")) == [
    "41.62 t",
    "35.8% of today’s 116.26 t",
    "4.88 t short",
    "The target is a cut of 46.50 t",
    "$32,710",
    "$10,090 less than today",
  ]
  expect tab.has_text(css(".overlap-note"), "they would claim 2.93 t twice.")
}

test "the bars, the overlap and the target line are drawn to scale" {
  tab = open_tab("/")
  expect tab.texts(css(".axis span")) == ["0", "20", "40", "60", "80", "100"]
  expect tab.attribute(css(".axis span:last-child"), "style") == "bottom: 86.01%;"
  expect tab.attribute(css(".drawing"), "style") == "--target: 60%;"
  expect tab.is_visible("Target 69.76 t")
  expect tab.attribute(css(".chart li:nth-child(5)"), "style")
    == "--low: 69.26%; --high: 82%; --peak: 83.78%;"
  expect tab.attribute(css(".chart li:last-child"), "style")
    == "--low: 0%; --high: 64.2%; --peak: 64.2%;"
}

// Going all electric saves 62.86 t of fuel, and draws 88,400 kWh. The heat pumps lift the level
// from 207.26 t to 231.56 t, and the water heater takes it to the chart's top, at 233.20 t.
test "a plan that adds carbon and costs more is shown as doing so" {
  tab = open_tab("/")
  tab.click("Energy")
  enter(tab, "Electricity factor", "1")
  enter(tab, "Electricity price", "0.5")
  tab.click("Compare")
  expect tab.texts(css(".payback"))[2] == "Never"
  tab.click("Open All electric")
  expect tab.is_visible("Added each year") and tab.texts(css(".headline dd"))[0] == "25.54 t"
  expect tab.is_visible("$26,100 more than today")
  expect tab.attribute(css(".chart li:nth-child(5)"), "style")
    == "--low: 88.88%; --high: 99.3%; --peak: 99.3%;"
}

// The rules' own tests run as native code, and these sums are far beyond what a JavaScript number
// holds. The switch saves 10,000 kWh and draws a trillion, at 0.09999999 t and $9,999.99999 each.
test "the largest entries are exact in the page too" {
  var vast = Project.blank()
  vast.set_factor(:electricity, 99.99999)
  vast.set_tariff(:electricity, 9999.99999)
  use_id = vast.add_use("Vast", :electricity, 100_000_000)
  effect = Effect.switch_fuel(Switch { use_id, replaces: 1, draws: 100_000_000 })
  add_and_fund(edit vast, Quote { name: "Vast", price: 0.01, max_units: 10_000, effect })

  tab = open_tab("/")
  store_project(tab, vast)
  tab.reload()
  expect tab.texts(css(".chart b"))
    == ["9,999,999.00 t", "+99,999,989,000.00 t", "100,009,988,999.00 t"]
  expect headline(tab)[2] == "$10,000,999,889,999,000"
}
