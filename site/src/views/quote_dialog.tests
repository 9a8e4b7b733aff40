import test_tabs { BrowserTab, css, open_blank_tab, open_tab, role }
import ../rules/example { example_project }
import ./helpers {
  compared, enter, headline, notices, open_energy, open_with_rivals, save_plan_as, store_project,
  totals, units_bought,
}

with test_tabs

test "a new saving acts before the heat pumps, and takes over some of their cut" {
  tab = open_tab("/")
  tab.click("Add a quote: Use less")
  tab.type("Name", "Glazing")
  tab.type("Price per unit", "1999.50")
  tab.type("Room for", "2")
  tab.type("All the units together save", "20")
  tab.click("Save quote")
  tab.click("One more of Glazing")

  // It saves a tenth of the 5,922 therms that are left.
  expect tab.texts(css(".cut"))[3..5] == ["−3.14 t", "−13.33 t"]
  expect tab.is_visible("$112,949.50 spent")
}

test "a new switch is entered in its fuel's unit" {
  tab = open_tab("/")
  tab.click("Add a quote: Switch fuels")
  tab.type("Name", "Cargo bike")
  tab.type("Price per unit", "4000")
  tab.type("Upkeep per unit", "100")
  tab.type("Works on", "Pool cars")
  expect tab.is_visible("gallons/year")
  tab.type("One unit replaces up to", "100")
  tab.type("And for that it draws", "200")
  tab.click("Save quote")
  tab.click("One more of Cargo bike")
  expect headline(tab) == ["42.43 t", "4.07 t short", "$32,502"]
}

test "a half-filled quote isn't saved, and is kept until it's finished" {
  tab = open_tab("/")
  tab.click("Add a quote: Clean the supply")
  tab.type("Name", "Wind share")
  tab.type("Price per unit", "0")
  tab.click("Save quote")
  expect tab.texts(css(".field-error"))
    == ["Enter a price from 0.01 to 1,000,000,000.", "This is required."]
  tab.type("Price per unit", "1000")
  tab.type("One unit supplies", "314752")
  tab.type("Its power costs", "0.16")
  tab.click("Save quote")
  tab.click("One more of Wind share")

  // The office still needed 157,376 kWh, which is half of what this supplies.
  expect headline(tab) == ["96.70 t", "50.20 t to spare", "$32,710"]
  expect tab.is_visible("50% not needed")
}

test "saving a quote as it was, or canceling an edit, changes nothing" {
  tab = open_tab("/")
  for name in ["LED lighting", "Heat pumps", "Electric cars", "Solar panels"] {
    tab.click("Edit {name}")
    tab.type("Price per unit", "1")
    tab.click("Cancel")
    tab.click("Edit {name}")
    tab.click("Save quote")
  }

  expect tab.is_disabled("Undo")
}

fn set_price(tab: BrowserTab, name: Str, price: Str) {
  tab.click("Edit {name}")
  enter(tab, "Price per unit", price)
}

test "a dearer quote keeps its units with unassigned money, and the page says so" {
  tab = open_tab("/")
  set_price(tab, "Insulation", "7100")
  expect notices(tab) == ["“Insulation” keeps 4 units, which now cost $28,400."]
  if each(false, true) { tab.reload() }
  expect units_bought(tab)[0] == 4 and tab.value("Money for Insulation") == "28400"
  expect totals(tab) == "41.62 t, $32,710, $111,350"
  expect tab.value("Money for Heat pumps") == "53000" and tab.is_visible("$3,650 not yet assigned")
}

test "a cheaper quote buys no more, and gives back the rest of its money" {
  tab = open_tab("/")
  set_price(tab, "Heat pumps", "13000")
  expect units_bought(tab)[3] == 3 and tab.value("Money for Heat pumps") == "39000"
  expect totals(tab) == "41.62 t, $32,710, $101,950" and tab.is_visible("$18,050 not yet assigned")
}

test "a new price takes another measure's leftover, and one Undo takes it all back" {
  tab = open_tab("/")
  set_price(tab, "Solar panels", "1050")
  expect units_bought(tab) == [4, 5, 3, 3, 0, 0, 30]
  expect tab.value("Money for Solar panels") == "31500"
  expect tab.value("Money for Heat pumps") == "51050"
  expect totals(tab) == "41.62 t, $32,710, $116,950" and tab.is_visible("$0 not yet assigned")

  tab.click("Undo")
  expect tab.is_visible("30 of 120 at $850") and tab.value("Money for Solar panels") == "25500"
  expect tab.value("Money for Heat pumps") == "53000" and tab.is_disabled("Undo")
}

test "a new price with less room keeps as many units as fit" {
  tab = open_tab("/")
  tab.click("Edit LED lighting")
  tab.type("Price per unit", "2500")
  enter(tab, "Room for", "2")
  expect units_bought(tab)[2] == 2 and tab.value("Money for LED lighting") == "5000"
  expect totals(tab) == "46.24 t, $30,598, $108,750"
  expect notices(tab) == ["“LED lighting” keeps 2 units, which now cost $5,000."]
}

test "an edit that leaves the price alone keeps the money, and says nothing" {
  tab = open_tab("/")
  tab.click("Edit Heat pumps")
  tab.type("Price per unit", each("16000", "16000.00"))
  enter(tab, "Upkeep per unit", "200")
  expect tab.value("Money for Heat pumps") == "53000" and tab.is_visible("$5,000 unspent")
  expect totals(tab) == "41.62 t, $32,860, $110,950" and notices(tab).is_empty()
}

test "a quote that bought no units has no money after a new price, and the page says nothing" {
  tab = open_tab("/")
  enter(tab, "Money for Electric water heater", "4000")
  expect tab.is_visible("$50 not yet assigned")
  set_price(tab, "Electric water heater", "3900")
  expect units_bought(tab)[4] == 0 and tab.value("Money for Electric water heater") == "0"
  expect totals(tab) == "41.62 t, $32,710, $110,950" and tab.is_visible("$4,050 not yet assigned")
  expect notices(tab).is_empty()
}

test "a rival's new price moves no money until it's chosen, and a saved plan keeps its units" {
  tab = open_tab("/")
  tab.click("Add a rival: Insulation")
  tab.type("Name", "Aerogel")
  tab.type("Price per unit", "9000")
  enter(tab, "All the units together save", "38")
  set_price(tab, "Aerogel", "8500")
  expect tab.value("Money for Insulation") == "28000" and tab.is_visible("$4,050 not yet assigned")
  expect tab.texts(css(".rival :is(p, dd)"))
    == ["4 units at $8,500", "43.51 t", "$31,845", "$116,950"]
  expect notices(tab).is_empty()

  tab.click("Choose Aerogel")
  save_plan_as(tab, "Thick walls")
  set_price(tab, "Aerogel", "8250.50")
  expect notices(tab).has("“Aerogel” keeps 4 units, which now cost $33,002.")
  expect units_bought(tab)[0] == 4 and tab.value("Money for Aerogel") == "33002"
  expect tab.value("Money for Heat pumps") == "51050" and tab.is_visible("$998 not yet assigned")

  rows = compared(tab)
  for (at, name) in [(0, "On the sliders now"), (3, "Thick walls")] {
    expect rows[at].starts_with("{name} | Aerogel ×4, ")
    expect rows[at].ends_with(" | 43.51 t | 2.99 t short | $31,845 | $115,952 | 10.6 years")
  }
}

test "a price that's too high for all of a quote's units keeps as many as the money covers" {
  tab = open_tab("/")
  (price, units, money, notice) = each(
    (
      "10000",
      3,
      "30000",
      "“Insulation” keeps 3 units, which now cost $30,000. Money ran short for 1 more.",
    ),
    (
      "20000",
      1,
      "20000",
      "“Insulation” keeps 1 unit, which now costs $20,000. Money ran short for 3 more.",
    ),
    ("40000", 0, "0", "Money ran short, so “Insulation” no longer buys any units."),
  )
  set_price(tab, "Insulation", price)
  expect units_bought(tab) == [units, 5, 3, 3, 0, 0, 30] and notices(tab) == [notice]
  expect tab.value("Money for Insulation") == money and tab.value("Money for Heat pumps") == "53000"
}

test "a quote that moves with a new price has no money, and the page says nothing" {
  tab = open_with_rivals()
  tab.click("Edit Insulation")
  tab.type("Same job as", "A job of its own")
  enter(tab, "Price per unit", "7100")
  expect tab.value("Money for Insulation") == "0" and notices(tab).is_empty()
}

test "a new price keeps the units that another tab has slid or chosen meanwhile" {
  first = open_with_rivals()
  second = open_tab("/")
  first.click("Edit Aerogel")
  second.click("Choose Aerogel")
  second.click("Less for Aerogel")
  enter(first, "Price per unit", "6000")
  expect notices(first) == ["“Aerogel” keeps 3 units, which now cost $18,000."]
  expect units_bought(second) == [3, 5, 3, 3, 0, 0, 30]
}

test "a removed quote comes back with Undo" {
  tab = open_tab("/")
  tab.click("Edit Heat pumps")
  tab.click("Remove quote")
  expect tab.is_visible("$57,050 not yet assigned")
  tab.click("Undo")
  expect units_bought(tab) == [4, 5, 3, 3, 0, 0, 30]
}

test "a quote that another tab removes during an edit is saved as a new one" {
  (first, second) = (open_tab("/"), open_tab("/"))
  first.click("Edit Insulation")
  second.click("Edit Insulation")
  second.click("Remove quote")
  first.click("Save quote")
  second.reload()
  expect units_bought(second) == [5, 3, 0, 3, 0, 0, 30]
}

test "a quote whose use another tab removes during an edit has to be given another" {
  (first, second) = (open_tab("/"), open_tab("/"))
  first.click("Edit Insulation")
  second.click("Energy")
  second.click("Remove Heating")
  second.click(role(:button, "Remove"))
  first.click("Save quote")
  expect first.texts(css(".field-error")) == ["Choose one of the options."]
  first.type("Works on", "Hot water")
  first.click("Save quote")
  second.reload()
  expect units_bought(second) == [3, 0, 0, 0, 30]
}

test "a form that's left open doesn't save over, or remove, a quote that now has its id" {
  (first, second) = (open_tab("/"), open_tab("/"))
  add_supply(second, "Wind")
  first.click("Edit Wind")
  second.click("Undo")
  add_supply(second, "Hydro")
  (button, supplies) =
    each(("Save quote", "Solar panels, Hydro, Wind"), ("Remove quote", "Solar panels, Hydro"))
  first.click(button)
  expect second.texts(css(".stage-clean_supply h4")).join(", ") == supplies
}

test "if two tabs edit one quote, both versions are kept" {
  (first, second) = (open_tab("/"), open_tab("/"))
  first.click("Edit Insulation")
  second.click("Edit Insulation")
  enter(second, "Price per unit", "6000")
  enter(first, "Name", "Loft")
  expect second.texts(css(".stage-use_less h4"))
    == ["Insulation", "Smart controls", "LED lighting", "Loft"]
  expect second.is_visible("4 of 4 at $6,000") and second.is_visible("0 of 4 at $7,000")
  expect first.is_visible("Another tab changed this quote, so yours was added as a new one.")
}

test "of two tabs' new prices for one quote, the later is a new quote that keeps no units" {
  (first, second) = (open_tab("/"), open_tab("/"))
  for tab in [first, second] { tab.click("Edit Insulation") }
  enter(first, "Price per unit", "7100")
  expect notices(first) == ["“Insulation” keeps 4 units, which now cost $28,400."]
  enter(second, "Price per unit", "7200")
  expect notices(second) == ["Another tab changed this quote, so yours was added as a new one."]
  expect second.texts(css(".stage-use_less :is(h4, .buys)"))[6..]
    == ["Insulation", "0 of 4 at $7,200"]
  expect totals(second) == "41.62 t, $32,710, $111,350"
}

test "an edit keeps the money that another tab has slid meanwhile" {
  (first, second) = (open_tab("/"), open_tab("/"))
  first.click("Edit Insulation")
  second.click("Less for Insulation")
  enter(first, "Name", "Loft")
  expect units_bought(second) == [3, 5, 3, 3, 0, 0, 30] and second.texts(css("h4"))[0] == "Loft"
}

fn add_supply(tab: BrowserTab, name: Str) {
  tab.click("Add a quote: Clean the supply")
  tab.type("Name", name)
  tab.type("Price per unit", "900")
  enter(tab, "One unit supplies", "500")
}

test "a quote whose use goes at the very moment of saving is refused, and stays in its form" {
  tab = open_tab("/")
  tab.click("Edit Insulation")
  tab.type("Name", "Loft")
  var theirs = example_project()
  heating = copy theirs.office.uses[0]
  theirs.remove_use(heating, theirs.quotes_for(heating))
  store_project(tab, theirs, is_heard: false)
  tab.click("Save quote")
  expect tab.is_visible("That use has just been removed. Choose another.")
  expect tab.value("Name") == "Loft"
}

test "uses that share a name are listed with their fuel and amount" {
  tab = open_energy()
  name = each("Heating", "heating")
  enter(tab, "Name of Lighting", name)
  tab.click(role(:tab, "Plan"))
  tab.click("Edit Insulation")
  expect tab.texts(css("[name=use_id] option")) == [
    "Heating (Natural gas, 9,000 therms a year)",
    "Hot water",
    "Pool cars",
    "{name} (Electricity, 48,000 kWh a year)",
    "Cooling and computers",
  ]
}

test "a supply's form says to enter only the output that will be used" {
  tab = open_tab("/")
  tab.click(each("Add a quote: Clean the supply", "Edit Solar panels"))
  expect tab.has_text(css("#quote"), "enter only the output that the office expects to use")
}

test "each number field shows seven digits and its unit, on a phone and on wider screens" {
  set_time_limit(120s)
  tab = open_blank_tab()
  if each(false, true) { tab.add_touch_screen() }
  tab.visit("/")
  forms: List<(Text, List<Text>)> = [
    ("Insulation", ["All the units together save"]),
    ("Heat pumps", ["One unit replaces up to", "And for that it draws"]),
    ("Electric cars", ["One unit replaces up to", "And for that it draws"]),
    ("Solar panels", ["One unit supplies", "Its power costs"]),
  ]
  for (name, fields) in forms {
    tab.click("Edit {name}")
    for field in fields + ["Price per unit", "Room for", "Upkeep per unit"] {
      tab.type(field, "1234567")
    }

    for width in [360, 412, 540, 1200] {
      tab.resize(width, 740)
      expect not tab.overflows_horizontally(css("#quote .input input"))
      expect not tab.overflows_horizontally(css("html, dialog, #quote, #quote :is(.input, .unit)"))
    }

    tab.click("Cancel")
  }
}
