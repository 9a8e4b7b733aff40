import test_tabs { css, open_tab }
import ./helpers { enter, headline, units_bought }

with test_tabs

test "the budget is all accounted for, in words and in the bar" {
  tab = open_tab("/")
  expect tab.texts(css(".spending b")) == ["$110,950 spent", "$9,050 unspent"]
  expect tab.texts(css(".spending li"))
    == ["$5,000 assigned, but too small for another unit", "$4,050 not yet assigned"]
  expect tab.attribute(css(".spending .stage-switch_fuel"), "style") == "width: 40%;"
  expect tab.attribute(css(".shares .leftover"), "style") == "width: 4.17%;"
}

test "a smaller budget cuts the plan back and says so, but not while it's half typed" {
  tab = open_tab("/")
  tab.type("Budget", "6")
  expect units_bought(tab) == [4, 5, 3, 3, 0, 0, 30]
  enter(tab, "Budget", "60,000")
  expect units_bought(tab) == [4, 5, 3, 1, 0, 0, 0]
  expect tab.texts(css(".spending b")) == ["$53,450 spent", "$6,550 unspent"]
  expect tab.is_visible("The last measures were cut back to fit the smaller budget.")
}

test "a budget of nothing buys nothing" {
  tab = open_tab("/")
  enter(tab, "Budget", "0")
  expect headline(tab) == ["0.00 t", "46.50 t short", "$42,800"]
}

test "the distance follows the target" {
  tab = open_tab("/")
  enter(tab, "Target cut", "25")
  expect headline(tab)[1] == "12.56 t to spare"
  enter(tab, "Target cut", "35.8")
  expect headline(tab)[1] == "On target"
}

test "an impossible target or budget is turned down" {
  tab = open_tab("/")
  enter(tab, "Target cut", "140")
  enter(tab, "Budget", "-1")
  expect tab.screen().contains("Enter a percentage from 0 to 100.")
  expect headline(tab) == ["41.62 t", "4.88 t short", "$32,710"]
}
