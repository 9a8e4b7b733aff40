import test_tabs { open_tab, role }
import ./helpers { enter, headline, notices, open_energy, totals }

with test_tabs

test "a factor that's refused on the way to Plan is explained there" {
  tab = open_energy()
  tab.type("Electricity factor", "0.207074")
  tab.click("Plan")
  expect headline(tab)[1] == "4.88 t short"
  expect notices(tab) == [
    "Electricity factor wasn’t changed. Enter a plain number such as 1.50, with at most 5 decimal places. It’s still 0.35 kg/kWh.",
  ]

  tab.click("Energy")
  tab.type("Electricity factor", "0.20707")
  tab.click("Plan")
  expect headline(tab)[1] == "5.60 t to spare" and totals(tab) == "44.10 t, $32,710, $110,950"
  expect notices(tab).is_empty()
}

test "an entry is explained on the next screen, whether or not Enter has refused it" {
  tab = open_tab("/")
  enter(tab, "Budget", "90k")
  tab.click("Compare")
  expect notices(tab) == [
    "Budget wasn’t changed. Enter a plain number such as 1.50, with at most 2 decimal places. It’s still 120,000 USD.",
  ]

  tab.click("Energy")
  tab.type("Yearly use for Heating", "12000.5")
  tab.click(role(:tab, "Plan"))
  expect notices(tab).last()
    == "Yearly use for Heating wasn’t changed. Enter a whole number. It’s still 9,000 therms."
  expect tab.is_disabled("Undo")
}
