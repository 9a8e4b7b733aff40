import test_tabs { BrowserTab, css, open_tab, role }
import ./helpers {
  compared, enter, headline, move_to, open_file, open_with_rivals, remove_quote, save_plan_as,
  save_to_file, saving_jobs, suggest, totals, units_bought,
}

with test_tabs

fn names(tab: BrowserTab) -> List<Text> { tab.texts(css(".title b")) }

test "plans are compared by cut, distance and running cost" {
  tab = open_tab("/")
  tab.click("Compare")
  expect names(tab) == ["On the sliders now", "Solar first", "All electric"]
  expect tab.texts(css(".cut b")) == ["41.62 t", "32.76 t", "31.92 t"]
  expect tab.texts(css(".gap")) == ["4.88 t short", "13.74 t short", "14.58 t short"]
  expect tab.texts(css(".cost b")) == ["$32,710", "$28,544", "$38,844"]
  expect tab.texts(css(".spent")) == ["$110,950", "$116,400", "$112,500"]
  expect tab.texts(css(".payback")) == ["11.0 years", "8.2 years", "28.4 years"]
  expect tab.is_visible("LED lighting ×6, Solar panels ×120")

  solar_row = "tr:has([aria-label='Open Solar first'])"
  expect tab.attribute(css("{solar_row} .cut .fill"), "style") == "width: 70.45%;"
  expect tab.attribute(css("{solar_row} .cost .fill"), "style") == "width: 66.69%;"
  expect tab.attribute(css("{solar_row} .cut .mark"), "style") == "left: 100%;"
  expect tab.texts(css(".legend li")) == ["Target cut, 46.50 t", "Today’s running cost, $42,800"]

  tab.click(role(:button, each("Running cost", "Pays back in")))
  expect names(tab) == ["Solar first", "On the sliders now", "All electric"]
}

test "a saved plan stays as it was, outlasts a reload, and can be opened again" {
  tab = open_tab("/")
  tab.click("Save plan")
  tab.click("Save")
  expect tab.is_visible("Enter a name.")
  enter(tab, "Plan name", "Mine")
  tab.click("Compare")
  tab.click("Open All electric")
  expect units_bought(tab) == [0, 0, 0, 4, 1, 2, 0]
  tab.reload()
  tab.click("Compare")
  tab.click("Open Mine")
  expect headline(tab) == ["41.62 t", "4.88 t short", "$32,710"]
}

test "saving warns before it replaces a plan" {
  tab = open_tab("/")
  tab.click("Compare")
  tab.click("Save plan")
  tab.type("Plan name", "solar first")
  tab.click("Replace it")
  expect tab.texts(css(".cut b")) == ["41.62 t", "41.62 t", "31.92 t"]
}

test "saved plans keep to a smaller budget, and recover when it's raised" {
  tab = open_tab("/")
  enter(tab, "Budget", "115000")
  tab.click("Compare")
  expect tab.texts(css(".spent")) == ["$110,950", "$114,700", "$112,500"]
  expect tab.count(css(".title .warning")) == 1
  tab.click(role(:tab, "Plan"))
  enter(tab, "Budget", "120000")
  tab.click("Compare")
  expect tab.texts(css(".spent"))[1] == "$116,400" and tab.count(css(".title .warning")) == 0
}

test "a double click deletes one plan, and Undo brings it back" {
  tab = open_tab("/")
  tab.click("Compare")
  tab.double_click("Delete Solar first")
  expect names(tab) == ["On the sliders now", "All electric"]
  tab.click("Delete All electric")
  expect tab.has_text(css(".empty"), "No plans are saved yet.")
  tab.click("Undo")
  expect names(tab) == ["On the sliders now", "All electric"]
}

// The lamp saves 48 kWh, which is $7.68 and 16.8 kg.
test "a small saving's payback isn't thrown off by rounding" {
  tab = open_tab("/")
  suggest(tab, "Put all the money back")
  tab.click("Add a quote: Use less")
  tab.type("Name", "Lamp")
  tab.type("Price per unit", "96")
  tab.type("Works on", "Lighting")
  enter(tab, "All the units together save", "0.1")
  tab.click("One more of Lamp")
  tab.click("Compare")
  expect tab.texts(css(".payback"))[0] == "12.5 years"
  tab.click(role(:tab, "Plan"))
  expect tab.is_visible("$5,714 per yearly ton")
}

// Saves three heat pumps and a boiler both ways round, and leaves the boiler first.
fn open_with_both_orders() -> BrowserTab {
  tab = open_tab("/")
  suggest(tab, "Put all the money back")
  tab.click("Add a quote: Switch fuels")
  tab.type("Name", "Electric boiler")
  tab.type("Price per unit", "5000")
  tab.type("One unit replaces up to", "9000")
  enter(tab, "And for that it draws", "240000")
  enter(tab, "Money for Heat pumps", "48000")
  tab.click("One more of Electric boiler")
  save_plan_as(tab, "Pumps first")
  tab.focus(css("li:has([data-measure='15']) > button"))
  for key in ["space", "up", "up", "up", "space"] { tab.press(key) }
  save_plan_as(tab, "Boiler first")
  tab
}

const cut_back = "Cut back to fit the current budget and quotes"

test "a saved plan keeps its order after a drag, a reload and a trip through a file" {
  both: List<Text> = [
    "Pumps first | Heat pumps ×3, Electric boiler ×1 | 7.80 t | 38.70 t short | $47,990 | $53,000 | Never",
    "Boiler first | Electric boiler ×1, Heat pumps ×3 | -36.30 t | 82.80 t short | $68,150 | $53,000 | Never",
  ]
  tab = open_with_both_orders()
  expect compared(tab)[3..] == both
  tab.reload()
  expect compared(tab)[3..] == both

  home = open_tab("/", browser: "home")
  open_file(home, save_to_file(tab))
  expect compared(home)[3..] == both
}

test "opening a plan brings back its order with its money, and one Undo takes back both" {
  tab = open_with_both_orders()
  switches = css(".stage-switch_fuel h4")
  tab.click("Less for Heat pumps")
  tab.click("Compare")
  tab.click("Open Pumps first")
  expect tab.texts(switches)
    == ["Heat pumps", "Electric boiler", "Electric water heater", "Electric cars"]
  expect tab.texts(css(".cut"))[3..5] == ["−16.87 t", "+9.07 t"]
  expect headline(tab) == ["7.80 t", "38.70 t short", "$47,990"]
  tab.click("Undo")
  expect tab.texts(switches)
    == ["Electric boiler", "Heat pumps", "Electric water heater", "Electric cars"]
  expect units_bought(tab) == [0, 0, 0, 1, 2, 0, 0, 0]
}

test "a plan that's cut back is paid for in its own order" {
  tab = open_with_both_orders()
  enter(tab, "Budget", "50000")
  expect compared(tab)[3..] == [
    "Pumps first | Heat pumps ×3 | {cut_back} | 16.87 t | 29.63 t short | $41,765 | $48,000 | 46.4 years",
    "Boiler first | Electric boiler ×1, Heat pumps ×2 | {cut_back} | -36.30 t | 82.80 t short | $68,000 | $37,000 | Never",
  ]
  tab.click("Compare")
  expect tab.count(css("tr:has([aria-label='Open Pumps first']) .warning")) == 1
  expect tab.count(css("tr:has([aria-label='Open Boiler first']) .warning")) == 1
}

test "a suggestion keeps the order that's shown" {
  tab = open_with_both_orders()
  suggest(tab, "Cut the most carbon")
  expect tab.texts(css(".stage-switch_fuel h4"))
    == ["Electric boiler", "Heat pumps", "Electric water heater", "Electric cars"]
  expect units_bought(tab) == [4, 10, 6, 0, 2, 1, 0, 40]
}

test "a saved plan keeps the quotes that it bought, whichever are chosen now" {
  tab = open_with_rivals()
  tab.click("Choose Aerogel")
  save_plan_as(tab, "Thick walls")
  tab.click("Choose Insulation")
  tab.click("Choose LED tubes")
  rest = "Smart controls ×5, LED lighting ×3, Heat pumps ×3, Solar panels ×30"
  expect compared(tab)[3]
    == "Thick walls | Aerogel ×4, {rest} | 43.51 t | 2.99 t short | $31,845 | $118,950 | 10.9 years"
  expect compared(tab)[1]
    == "Solar first | LED lighting ×6, Solar panels ×120 | 32.76 t | 13.74 t short | $28,544 | $116,400 | 8.2 years"

  tab.click("Compare")
  tab.click("Open Thick walls")
  expect saving_jobs(tab) == ["Aerogel, Insulation", "Smart controls", "LED lighting, LED tubes"]
  expect totals(tab) == "43.51 t, $31,845, $118,950"

  remove_quote(tab, "Aerogel")
  expect saving_jobs(tab)[0] == "Insulation" and tab.value("Money for Insulation") == "0"
  expect compared(tab)[3]
    == "Thick walls | {rest} | {cut_back} | 30.24 t | 16.26 t short | $36,335 | $82,950 | 12.8 years"
}

test "a plan that bought two quotes is cut back for as long as they share a job" {
  tab = open_tab("/")
  tab.click("Add a quote: Use less")
  tab.type("Name", "Foam")
  tab.type("Price per unit", "6500")
  tab.type("Room for", "4")
  enter(tab, "All the units together save", "28")
  tab.click("One more of Foam")
  save_plan_as(tab, "Both")
  start = "Both | Insulation ×4, Smart controls ×5, LED lighting ×3"
  end = "Heat pumps ×3, Solar panels ×30"
  whole = "{start}, Foam ×1, {end} | 42.78 t | 3.72 t short | $32,180 | $117,450 | 11.1 years"
  expect compared(tab)[3] == whole

  move_to(tab, "Foam", "Insulation")
  expect saving_jobs(tab)[0] == "Insulation, Foam" and units_bought(tab)[0] == 4
  expect compared(tab)[3]
    == "{start}, {end} | {cut_back} | 41.62 t | 4.88 t short | $32,710 | $110,950 | 11.0 years"

  move_to(tab, "Foam", "A job of its own")
  expect saving_jobs(tab).last() == "Foam" and tab.value("Money for Foam") == "0"
  expect compared(tab)[3] == whole
}

test "a plan is saved with the sum that was typed just before" {
  tab = open_tab("/")
  tab.type("Money for Insulation", "7000")
  save_plan_as(tab, "Thin")
  purchases = "Insulation ×1, Smart controls ×5, LED lighting ×3, Heat pumps ×3, Solar panels ×30"
  expect compared(tab)[3]
    == "Thin | {purchases} | 33.60 t | 12.90 t short | $35,384 | $89,950 | 12.1 years"
}
