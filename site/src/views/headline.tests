import test_tabs { BrowserTab, css, open_tab, role }
import ./helpers { enter }

with test_tabs

// The tons that are cut or added, and the line below them.
fn cut_lines(tab: BrowserTab) -> List<Text> { tab.texts(css(".headline > :first-child dd")) }

test "the percentage is rounded once, whether carbon is cut or added" {
  tab = open_tab("/")
  for (sum, tons, share) in [
    ("18700", "40.05 t", "34.4%"),
    ("2550", "36.33 t", "31.2%"),
    ("25500", "41.62 t", "35.8%"),
  ] {
    enter(tab, "Money for Solar panels", sum)
    expect cut_lines(tab) == [tons, "{share} of today’s 116.26 t"]
  }

  tab.click("Energy")
  enter(tab, "Electricity factor", "1.29")
  tab.click("Compare")
  tab.click("Open All electric")
  expect tab.is_visible("Added each year")
  expect cut_lines(tab) == ["51.18 t", "20.6% of today’s 247.86 t"]
}

test "an exact half goes up, and a whole percentage has no decimal" {
  tab = open_tab("/")
  tab.click("Start your own")
  tab.type("Another use", "Everything")
  enter(tab, "Its yearly use", "100000")
  enter(tab, "Electricity factor", "1")
  tab.click(role(:tab, "Plan"))
  (supplies, share) = each(("34450", "34.5%"), ("1150", "1.2%"), ("40000", "40%"))
  tab.click("Add a quote: Clean the supply")
  tab.type("Name", "Panels")
  tab.type("Price per unit", "850")
  enter(tab, "One unit supplies", supplies)
  tab.click("One more of Panels")
  expect cut_lines(tab)[1] == "{share} of today’s 100.00 t"
}
