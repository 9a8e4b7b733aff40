import json
import test_tabs { css, open_tab, role }
import ../rules/example { example_project }
import ../rules/office { Unit }
import ./helpers { enter, headline, open_energy, store_text, units_bought }

with test_tabs

test "each use shows its emissions, by the person's own amounts and factors" {
  tab = open_energy()
  expect tab.texts(css(".emissions")) == ["47.70 t", "6.36 t", "13.20 t", "16.80 t", "32.20 t"]
  enter(tab, "Yearly use for Heating", "10,000")
  enter(tab, "Gasoline factor", "2.512")
  tab.type("Electricity price", "0.2")
  tab.press("tab")
  expect tab.texts(css(".emissions")) == ["53.00 t", "6.36 t", "3.77 t", "16.80 t", "32.20 t"]
  expect tab.texts(css(".total")) == ["Today that’s 112.13 t of CO₂e and $49,900 a year."]
}

test "an entry is kept when the person goes straight to another screen" {
  tab = open_energy()
  tab.type("Electricity factor", "0.9")
  tab.click("Plan")
  expect tab.texts(css(".chart .rises b")) == ["+11.25 t"]
  expect tab.is_visible("Adds carbon on this grid")
}

test "a bad entry is explained, and changes nothing" {
  tab = open_energy()
  enter(tab, "Yearly use for Heating", "-3")
  enter(tab, "Name of Lighting", " ")
  expect tab.texts(css(".field-error"))
    == ["Enter a whole number from 0 to 100,000,000.", "Enter a name."]
  expect tab.is_disabled("Undo")
}

test "a new use needs an amount, is added once, and brings its fuel's rates" {
  tab = open_energy()
  tab.type("Another use", "Generator")
  tab.type("Its fuel", "Diesel")
  tab.click("Add use")
  expect tab.count(css(".emissions")) == 5 and not tab.is_visible("Diesel factor")
  tab.type("Its yearly use", "100")
  tab.double_click("Add use")
  expect tab.texts(css(".emissions"))[5..] == ["1.02 t"] and tab.value("Diesel factor") == "10.2"
}

test "removing a use asks first, and takes its quotes" {
  tab = open_energy()
  tab.click("Remove Heating")
  expect tab.is_visible("That also removes “Insulation”, “Smart controls”, and “Heat pumps”.")
  tab.click("Cancel")
  tab.click("Remove Heating")
  tab.click(role(:button, "Remove"))
  tab.click("Plan")
  expect units_bought(tab) == [3, 0, 0, 30] and headline(tab)[0] == "10.50 t"
}

test "a currency only changes the labels" {
  tab = open_energy()
  tab.type("Currency", "EUR")
  expect tab.is_visible("EUR/therm")
  expect tab.texts(css(".total")) == ["Today that’s 116.26 t of CO₂e and €42,800 a year."]
}

test "a use that's renamed or changed keeps its quotes" {
  tab = open_energy()
  enter(tab, "Name of Lighting", "Lamps")
  enter(tab, "Yearly use for Lamps", "24000")
  tab.click("Plan")
  expect tab.texts(css(".account p b"))[..4] == ["Heating", "Hot water", "Pool cars", "Lamps"]
  expect tab.texts(css(".account:nth-child(4) li"))
    == ["LED lighting 6,600 kWh", "Still used 17,400 kWh"]
}

test "agreeing to remove a use doesn't remove another that now has its id" {
  (first, second) = (open_energy(), open_tab("/"))
  first.click("Remove Heating")
  second.click("Start your own")
  second.type("Another use", "Servers")
  enter(second, "Its yearly use", "1000")
  first.click(role(:button, "Remove"))
  expect second.texts(css(".emissions")) == ["0.30 t"]
}

test "agreeing to remove a use doesn't remove a quote that the question left out" {
  (first, second) = (open_energy(), open_tab("/"))
  first.click("Remove Cooling and computers")
  second.click("Edit Smart controls")
  second.type("Works on", "Cooling and computers")
  second.click("Save quote")
  first.click(role(:button, "Remove"))
  expect units_bought(second) == [4, 5, 3, 3, 0, 0, 30]
  expect first.is_visible("Another tab changed this use or its quotes, so nothing was removed.")
}

test "a use can be removed straight after typing in its row" {
  tab = open_energy()
  tab.type("Yearly use for Heating", "5")
  tab.click("Remove Heating")
  tab.click(role(:button, "Remove"))
  expect tab.count(css(".emissions")) == 4
}

test "gas that's entered in kWh isn't counted at the factor for therms" {
  tab = open_energy()
  tab.type("Natural gas unit", "kWh")
  tab.click("Change unit")
  enter(tab, "Yearly use for Heating", "263764")
  expect tab.texts(css(".emissions"))[0] == "47.70 t"
}

// What 9,000 of one unit, at 3 kg and $1.50 each, come to in another. These were worked out by
// hand.
table same_gas(from: Unit, to: Unit) -> Str? {
  :therm  | :kwh    => "263764 0.10236 0.05118"
  :kwh    | :therm  => "307 87.9213 43.96065"
  :gallon | :liter  => "34069 0.79252 0.39626"
  :liter  | :gallon => "2378 11.35623 5.67812"
  _       | _       => none
}

test "whatever the two units, a person who types nothing gets the same gas or no change" {
  from = each(Unit.all)
  rate = json.fill(`["natural_gas", {"unit": ?, "factor": 3, "tariff": 1.5}]`, from.name)
  start = json.encode(example_project()).replace(`"rates":[`, `"rates":[` + rate + ",")
  shown = ["Natural gas unit", "Yearly use for Heating", "Natural gas factor", "Natural gas price"]
  tab = open_energy()
  for to in Unit.all {
    store_text(tab, start)
    tab.type("Natural gas unit", to.plural)
    if tab.is_visible("Change unit") { tab.click("Change unit") }
    if tab.is_visible("Cancel") { tab.click("Cancel") }
    expect shown.map(field => tab.value(field)).join(" ") == match same_gas(from, to) {
      some(figures) => "{to.name} {figures}"
      none => "{from.name} 9000 3 1.5"
    }
  }
}
