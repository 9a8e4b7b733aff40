// A number is typed in one unit, and its fuel gets another before it's saved.
import test_tabs { BrowserTab, css, open_tab }
import ./helpers { enter, notices, open_energy, totals }

with test_tabs

fn change_unit(tab: BrowserTab, fuel: Str, unit: Str) {
  tab.type("{fuel} unit", unit)
  tab.click("Change unit")
}

const open_again = "This fuel’s unit has changed, so nothing was saved. Open the form again."

test "a switch's form is refused once its fuel has another unit, and works when it's reopened" {
  (first, second) = (open_tab("/"), open_energy())
  first.click(each("Add a rival: Heat pumps", "Edit Heat pumps"))
  first.type("Name", "Twin")
  change_unit(second, "Natural gas", "kWh")
  stored = second.stored(:local, "project")
  first.click("Save quote")
  expect first.texts(css(".stage-switch_fuel :is(h4, h5)"))
    == ["Heat pumps", "Electric water heater", "Electric cars"]
  expect notices(first) == [open_again] and second.stored(:local, "project") == stored

  first.click("Add a rival: Heat pumps")
  expect first.value("One unit replaces up to") == "65941"
  expect first.texts(css(".input:has([name=replaces]) .unit")) == ["kWh/year"]
  enter(first, "Name", "Twin")
  expect first.texts(css(".rival :is(h5, p, dd)"))
    == ["Twin", "3 units at $16,000", "41.62 t", "$32,710", "$110,950"]
  expect totals(first) == "41.62 t, $32,710, $110,950"
}
