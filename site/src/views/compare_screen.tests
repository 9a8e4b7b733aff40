import test_tabs { BrowserTab, css, open_tab, role }
import ./helpers { enter, headline, units_bought }

with test_tabs

fn names(tab: BrowserTab) -> List<Text> { tab.texts(css(".title b")) }

test "plans are compared by cut, distance and running cost" {
  tab = open_tab("/")
  tab.click("Compare")
  expect names(tab) == ["On the sliders now", "Solar first", "All electric"]
  expect tab.texts(css(".cut b")) == ["41.62 t", "32.76 t", "31.92 t"]
  expect tab.texts(css(".gap")) == ["4.88 t short", "13.74 t short", "14.58 t short"]
  expect tab.texts(css(".cost b")) == ["$32,710", "$28,544", "$38,844"]
  expect tab.texts(css(".spent")) == ["$110,950", "$116,400", "$112,500"]
  expect tab.texts(css(".payback")) == ["11.0 years", "8.2 years", "28.4 years"]
  expect tab.is_visible("LED lighting ×6, Solar panels ×120")

  solar_row = "tr:has([aria-label='Open Solar first'])"
  expect tab.attribute(css("{solar_row} .cut .fill"), "style") == "width: 70.45%;"
  expect tab.attribute(css("{solar_row} .cost .fill"), "style") == "width: 66.69%;"
  expect tab.attribute(css("{solar_row} .cut .mark"), "style") == "left: 100%;"
  expect tab.texts(css(".legend li")) == ["Target cut, 46.50 t", "Today’s running cost, $42,800"]

  tab.click(role(:button, each("Running cost", "Pays back in")))
  expect names(tab) == ["Solar first", "On the sliders now", "All electric"]
}

test "a saved plan stays as it was, outlasts a reload, and can be opened again" {
  tab = open_tab("/")
  tab.click("Save plan")
  tab.click("Save")
  expect tab.is_visible("Enter a name.")
  enter(tab, "Plan name", "Mine")
  tab.click("Compare")
  tab.click("Open All electric")
  expect units_bought(tab) == [0, 0, 0, 4, 1, 2, 0]
  tab.reload()
  tab.click("Compare")
  tab.click("Open Mine")
  expect headline(tab) == ["41.62 t", "4.88 t short", "$32,710"]
}

test "saving warns before it replaces a plan" {
  tab = open_tab("/")
  tab.click("Compare")
  tab.click("Save plan")
  tab.type("Plan name", "solar first")
  tab.click("Replace it")
  expect tab.texts(css(".cut b")) == ["41.62 t", "41.62 t", "31.92 t"]
}

test "saved plans keep to a smaller budget, and recover when it's raised" {
  tab = open_tab("/")
  enter(tab, "Budget", "115000")
  tab.click("Compare")
  expect tab.texts(css(".spent")) == ["$110,950", "$114,700", "$112,500"]
  expect tab.count(css(".title .warning")) == 1
  tab.click(role(:tab, "Plan"))
  enter(tab, "Budget", "120000")
  tab.click("Compare")
  expect tab.texts(css(".spent"))[1] == "$116,400" and tab.count(css(".title .warning")) == 0
}

test "a double click deletes one plan, and Undo brings it back" {
  tab = open_tab("/")
  tab.click("Compare")
  tab.double_click("Delete Solar first")
  expect names(tab) == ["On the sliders now", "All electric"]
  tab.click("Delete All electric")
  expect tab.has_text(css(".empty"), "No plans are saved yet.")
  tab.click("Undo")
  expect names(tab) == ["On the sliders now", "All electric"]
}

// The lamp saves 48 kWh, which is $7.68 and 16.8 kg.
test "a small saving's payback isn't thrown off by rounding" {
  tab = open_tab("/")
  tab.click("Suggest")
  tab.click("Put all the money back")
  tab.click("Add a quote: Use less")
  tab.type("Name", "Lamp")
  tab.type("Price per unit", "96")
  tab.type("Works on", "Lighting")
  enter(tab, "All the units together save", "0.1")
  tab.click("One more of Lamp")
  tab.click("Compare")
  expect tab.texts(css(".payback"))[0] == "12.5 years"
  tab.click(role(:tab, "Plan"))
  expect tab.is_visible("$5,714 per yearly ton")
}
