// A number is typed in one unit, and its fuel gets another before it's saved.
import json
import test_tabs { BrowserTab, css, open_tab, role }
import ../rules/example { example_project }
import ../rules/office { Rate }
import ./helpers { change_unit, enter, notices, open_energy, store_project, stored_text, totals }

with test_tabs

const open_again = "This fuel’s unit has changed, so nothing was saved. Open the form again."

test "a switch's form is refused once its fuel has another unit, and works when it's reopened" {
  (first, second) = (open_tab("/"), open_energy())
  first.click(each("Add a rival: Heat pumps", "Edit Heat pumps"))
  first.type("Name", "Twin")
  change_unit(second, "Natural gas", "kWh")
  stored = stored_text(second)
  first.click("Save quote")
  expect first.texts(css(".stage-switch_fuel :is(h4, h5)"))
    == ["Heat pumps", "Electric water heater", "Electric cars"]
  expect notices(first) == [open_again] and stored_text(second) == stored

  first.click("Add a rival: Heat pumps")
  expect first.value("One unit replaces up to") == "65941"
  expect first.texts(css(".input:has([name=replaces]) .unit")) == ["kWh/year"]
  enter(first, "Name", "Twin")
  expect first.texts(css(".rival :is(h5, p, dd)"))
    == ["Twin", "3 units at $16,000", "41.62 t", "$32,710", "$110,950"]
  expect totals(first) == "41.62 t, $32,710, $110,950"
}

test "a switch's form keeps the unit that it opened with, and saves if that comes back" {
  (first, second) = (open_tab("/"), open_energy())
  first.click("Edit Heat pumps")
  change_unit(second, "Natural gas", "kWh")
  expect first.texts(css(".input:has([name=replaces]) .unit")) == ["therms/year"]
  first.type("One unit replaces up to", "2000")
  second.click("Undo")
  first.click("Save quote")
  first.click("Edit Heat pumps")
  expect first.value("One unit replaces up to") == "2000" and notices(first).is_empty()
}

// Changes gas to kWh as another tab would, which a frozen tab doesn't hear.
fn convert_elsewhere(tab: BrowserTab, is_heard: Bool) -> Text {
  var theirs = example_project()
  in_kwh = Rate { unit: :kwh, factor: 0.18084, tariff: 0.05118 }
  theirs.change_unit(:natural_gas, theirs.office.rate(:natural_gas), in_kwh, true)
  store_project(tab, theirs, is_heard: is_heard)
  json.encode(theirs)
}

// Each place that takes a number in a fuel's unit: what opens it, what else it needs, and its
// field.
const places: List<(Text, List<(Text, Text)>, Text)> = [
  ("Edit Heat pumps", [], "One unit replaces up to"),
  ("Add a rival: Heat pumps", [("Name", "Twin")], "One unit replaces up to"),
  (
    "Add a quote: Switch fuels",
    [("Name", "Boiler"), ("Price per unit", "900"), ("And for that it draws", "5")],
    "One unit replaces up to",
  ),
  ("Energy", [], "Yearly use for Heating"),
  ("Energy", [], "Natural gas factor"),
  ("Energy", [], "Natural gas price"),
  ("Energy", [("Another use", "Kitchen"), ("Its fuel", "Natural gas")], "Its yearly use"),
]

test "a number that was begun in one unit is never saved in another, and the page says so" {
  set_time_limit(120s)
  tab = open_tab("/")
  (opener, others, field) = each(places)
  tab.click(opener)
  for (label, text) in others { tab.type(label, text) }
  tab.type(field, "1")
  theirs = convert_elsewhere(tab, is_heard: each(false, true))
  tab.press("2")
  tab.press("enter")
  expect stored_text(tab) == theirs
  expect notices(tab).size == 1 and notices(tab)[0].contains("unit has changed")
}

test "other quotes' forms still save after a change of unit" {
  tab = open_tab("/")
  tab.click("Add a rival: {each("Insulation", "Electric cars", "Solar panels")}")
  _ = convert_elsewhere(tab, is_heard: each(false, true))
  enter(tab, "Name", "Twin")
  expect tab.texts(css(".rival h5")) == ["Twin"] and notices(tab).is_empty()
}

test "a field that has dropped an entry shows the converted value, and takes the next one" {
  tab = open_energy()
  tab.type("Yearly use for Heating", "12")
  _ = convert_elsewhere(tab, is_heard: each(false, true))
  tab.press("tab")
  expect tab.value("Yearly use for Heating") == "263764"
    and notices(tab) == [
      "Yearly use for Heating wasn’t changed. Its unit has changed since you began to type. It’s still 263,764 kWh.",
    ]
  enter(tab, "Yearly use for Heating", "100000")
  expect tab.texts(css(".emissions"))[0] == "18.08 t" and notices(tab).is_empty()
}

test "a new use is only stopped once, and only if its amount came before the change of unit" {
  tab = open_energy()
  tab.type("Another use", "Kitchen")
  last = each("unit", "fuel", "amount")
  if last != "amount" { tab.type("Its yearly use", "1000") }
  if last != "fuel" { tab.type("Its fuel", "Natural gas") }
  change_unit(tab, "Natural gas", "kWh")
  if last == "amount" { tab.type("Its yearly use", "1000") }
  if last == "fuel" { tab.type("Its fuel", "Natural gas") }
  if last == "unit" {
    tab.click("Add use")
    expect tab.count(css(".emissions")) == 5 and tab.value("Its yearly use") == "1000"
  }

  tab.click("Add use")
  expect tab.texts(css(".emissions"))[5..] == ["0.18 t"]
}

test "a budget that was begun in another currency is dropped, and the page says so" {
  (first, second) = (open_tab("/"), open_energy())
  first.type("Budget", "15")
  second.type("Currency", "EUR")
  for key in ["0", "enter"] { first.press(key) }
  expect first.value("Budget") == "120000"
  expect notices(first) == [
    "Budget wasn’t changed. Its unit has changed since you began to type. It’s still 120,000 EUR.",
  ]
}

test "a new currency drops only sums and prices, and a fuel's new unit only that fuel's numbers" {
  set_time_limit(120s)
  (screen, field, is_money, is_gas) = each(
    ("Plan", "Target cut", false, false),
    ("Plan", "Budget", true, false),
    ("Plan", "Money for Insulation", true, false),
    ("Energy", "Name of Heating", false, false),
    ("Energy", "Yearly use for Heating", false, true),
    ("Energy", "Yearly use for Lighting", false, false),
    ("Energy", "Natural gas factor", false, true),
    ("Energy", "Gasoline factor", false, false),
    ("Energy", "Natural gas price", true, true),
    ("Energy", "Gasoline price", true, false),
  )
  tab = open_tab("/")
  tab.click(role(:tab, screen))
  tab.type(field, "12")
  is_new_currency = each(false, true)
  if is_new_currency {
    var theirs = example_project()
    theirs.currency = :eur
    store_project(tab, theirs)
  } else {
    _ = convert_elsewhere(tab, is_heard: true)
  }

  tab.press("enter")
  is_dropped = if is_new_currency { is_money } else { is_gas }
  expect tab.is_disabled("Undo") == is_dropped
  expect notices(tab).any(notice => notice.contains("unit has changed")) == is_dropped
}
