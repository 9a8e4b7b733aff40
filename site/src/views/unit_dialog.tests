import test_tabs { BrowserTab, css, open_tab, role }
import ./helpers {
  change_unit, enter, headline, open_energy, open_with_ground_source, stored_text, totals,
  units_bought,
}

with test_tabs

// The unit, factor and price of gas, and the yearly amounts of its two uses.
fn gas(tab: BrowserTab) -> List<Text> {
  ["unit", "factor", "price"].map(part => tab.value("Natural gas {part}"))
    + ["Heating", "Hot water"].map(use => tab.value("Yearly use for {use}"))
}

// What a unit of each switch replaces, and what it draws.
fn switches(tab: BrowserTab) -> List<Text> {
  tab.click(role(:tab, "Plan"))
  ["Heat pumps", "Electric water heater", "Electric cars"].map(name => {
    tab.click("Edit {name}")
    (replaces, draws) = (tab.value("One unit replaces up to"), tab.value("And for that it draws"))
    tab.click("Cancel")
    "{replaces} for {draws}"
  })
}

fn offered(tab: BrowserTab) -> List<Text> { [tab.value("New factor"), tab.value("New price")] }

test "gas in kWh has the same figures, and one Undo takes it all back" {
  tab = open_energy()
  tab.type("Natural gas unit", "kWh")
  expect offered(tab) == ["0.18084", "0.05118"] and tab.is_checked("Convert the amounts too")
  expect stored_text(tab) is none
  tab.click("Change unit")
  expect gas(tab) == ["kwh", "0.18084", "0.05118", "263764", "35169"]
  expect tab.texts(css(".total b"))[0] == "116.26 t"
  expect switches(tab) == ["65941 for 18000", "35169 for 8000", "500 for 4200"]
  expect headline(tab) == ["41.62 t", "4.88 t short", "$32,710"]
  expect units_bought(tab) == [4, 5, 3, 3, 0, 0, 30]

  tab.click("Undo")
  expect switches(tab) == ["2250 for 18000", "1200 for 8000", "500 for 4200"]
  tab.click("Energy")
  expect gas(tab) == ["therm", "5.3", "1.5", "9000", "1200"] and tab.is_disabled("Undo")
}

test "with the box unticked, the amounts stay" {
  tab = open_energy()
  tab.type("Gasoline unit", "liters")
  expect offered(tab) == ["2.32472", "0.89819"]
  tab.click("Convert the amounts too")
  tab.click("Change unit")
  expect tab.value("Gasoline unit") == "liter" and tab.value("Yearly use for Pool cars") == "1500"
  expect tab.texts(css(".total b")) == ["106.55 t", "$39,047"]
  expect switches(tab)[2] == "500 for 4200"
}

test "units that can't be converted need a factor and a price" {
  tab = open_energy()
  tab.type("Natural gas unit", "m³")
  expect offered(tab) == ["", ""] and not tab.is_visible("Convert the amounts too")
  expect tab.has_text(css("#unit"), "The amounts stay as entered")
  tab.click("Change unit")
  expect tab.texts(css(".field-error")) == ["This is required.", "This is required."]
  if each(true, false) { tab.click("Cancel") } else { tab.press("escape") }
  expect gas(tab) == ["therm", "5.3", "1.5", "9000", "1200"] and tab.is_disabled("Undo")

  tab.type("Natural gas unit", "m³")
  tab.type("New factor", "2")
  enter(tab, "New price", "0.55")
  expect gas(tab) == ["cubic_meter", "2", "0.55", "9000", "1200"]
  expect tab.texts(css(".total b")) == ["82.60 t", "$33,110"] and tab.is_visible("kg/m³")
}

test "a use that would be too large is named, and nothing changes" {
  tab = open_energy()
  enter(tab, "Yearly use for Heating", "4000000")
  tab.type("Natural gas unit", "kWh")
  tab.click("Change unit")
  expect tab.texts(css("#unit .alert"))
    == ["“Heating” would be 117,228,400 kWh, and a use can’t be over 100,000,000."]
  tab.click("Cancel")
  expect gas(tab) == ["therm", "5.3", "1.5", "4000000", "1200"]
}

test "a switch that would replace nothing is named, and the box can then be unticked" {
  tab = open_energy()
  tab.type("Natural gas unit", "kWh")
  tab.click("Change unit")
  tab.click(role(:tab, "Plan"))
  tab.click("Edit Heat pumps")
  enter(tab, "One unit replaces up to", "14")
  tab.click("Energy")
  tab.type("Natural gas unit", "therms")
  tab.click("Change unit")
  expect tab.texts(css("#unit .alert"))
    == ["“Heat pumps” would replace 0 therms, and that has to be from 1 to 100,000,000."]
  tab.click("Convert the amounts too")
  tab.click("Change unit")
  expect gas(tab) == ["therm", "5.2999", "1.49994", "263764", "35169"]
}

test "a converted factor or price that's over its limit has to be changed" {
  tab = open_energy()
  tab.type("Natural gas unit", "kWh")
  tab.type("New factor", "100")
  enter(tab, "New price", "10000")
  tab.type("Natural gas unit", "therms")
  tab.click("Change unit")
  expect offered(tab) == ["2930.71", "293071"]
  expect tab.texts(css(".field-error"))
    == ["Enter a factor from 0 to 100 kg.", "Enter a price from 0 to 10,000."]
  tab.type("New factor", "5")
  enter(tab, "New price", "0")
  expect gas(tab) == ["therm", "5", "0", "9000", "1200"]
}

test "if two tabs change one unit, the amounts are converted once" {
  (first, second) = (open_energy(), open_energy())
  for tab in [first, second] { tab.type("Natural gas unit", "kWh") }
  for tab in [first, second] { tab.click("Change unit") }
  expect second.is_visible("Another tab changed this fuel, so nothing was saved.")
  expect gas(second) == ["kwh", "0.18084", "0.05118", "263764", "35169"]
}

test "a form that's left open doesn't save over another tab's factor" {
  (first, second) = (open_energy(), open_energy())
  first.type("Natural gas unit", "kWh")
  enter(second, "Natural gas factor", "6")
  first.click("Change unit")
  expect gas(first) == ["therm", "6", "1.5", "9000", "1200"]
}

test "an amount that another tab enters meanwhile is converted too" {
  (first, second) = (open_energy(), open_energy())
  first.type("Natural gas unit", "kWh")
  enter(second, "Yearly use for Heating", "1000")
  first.click("Change unit")
  expect gas(second) == ["kwh", "0.18084", "0.05118", "29307", "35169"]
}

test "the page asks before it's left with a factor typed in the form" {
  tab = open_energy()
  tab.type("Natural gas unit", "m³")
  tab.type("New factor", "2")
  tab.reload()
  expect tab.browser_messages() == ["Leave site?"]
}

test "a chosen rival and the quote that it displaced are both converted" {
  tab = open_with_ground_source()
  expect units_bought(tab)[3] == 2 and totals(tab) == "39.88 t, $33,273, $97,450"
  tab.click("Energy")
  change_unit(tab, "Natural gas", "kWh")
  tab.click(role(:tab, "Plan"))
  expect units_bought(tab)[3] == 2 and totals(tab) == "39.88 t, $33,273, $97,450"
  for (name, replaces) in [("Ground source", "131882"), ("Heat pumps", "65941")] {
    tab.click("Edit {name}")
    expect tab.value("One unit replaces up to") == replaces
    tab.click("Cancel")
  }

  tab.click("Choose Heat pumps")
  expect units_bought(tab)[3] == 4 and totals(tab) == "35.74 t, $35,368, $101,450"
}
