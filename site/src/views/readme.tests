// Follows the example in README.md, step by step.
import test_tabs { css, open_tab, role }
import ./helpers { compared, enter, save_plan_as, units_bought }

with test_tabs

const readme: [u8] = embed "../../../README.md"

// Returns a figure, once it has found that README.md gives it in bold.
fn given(figure: Str) -> Text {
  expect readme.contains("**{figure}**")
  figure
}

test "the example in README.md gives the figures that it says" {
  tab = open_tab("/")
  tab.click("Start your own")
  tab.type("Another use", "Heating")
  tab.type("Its fuel", "Natural gas")
  enter(tab, "Its yearly use", "10000")
  expect tab.texts(css(".total b")) == [given("53.00 t"), given("$15,000")]

  tab.click(role(:tab, "Plan"))
  expect tab.value("Target cut") == "30" and tab.value("Budget") == "50000"
  tab.click("Add a quote: Use less")
  tab.type("Name", "Insulation")
  tab.type("Price per unit", "5000")
  tab.type("Room for", "4")
  enter(tab, "All the units together save", "20")

  tab.click("Add a quote: Switch fuels")
  tab.type("Name", "Heat pumps")
  tab.type("Price per unit", "12000")
  tab.type("Room for", "3")
  tab.type("One unit replaces up to", "5000")
  enter(tab, "And for that it draws", "40000")

  enter(tab, "Money for Insulation", "20000")
  enter(tab, "Money for Heat pumps", "30000")
  expect units_bought(tab) == [4, 2]
  expect tab.texts(css(".notes .warning")) == [given("$6,000 unspent")]

  // The pumps find 8,000 therms left, at 5.3 kg each, and draw 64,000 kWh for those, at 0.3 kg.
  expect tab.texts(css(".chart b"))[1..3] == ["−{given("10.60 t")}", "−{given("23.20 t")}"]
  expect tab.is_visible(given("5.80 t lost to overlap"))

  save_plan_as(tab, "Both")
  figures = [
    given("33.80 t"), given("17.90 t to spare"), given("$10,240"), "$44,000", given("9.2 years"),
  ]
  expect compared(tab)[1] == "Both | Insulation ×4, Heat pumps ×2 | {figures.join(" | ")}"
}
