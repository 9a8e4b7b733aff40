import test_tabs { BrowserTab, css, open_tab, role }
import ./views/helpers { enter, open_phone, units_bought }

with test_tabs

test "every screen fits a phone" {
  tab = open_tab("/")
  tab.resize(360, 740)
  expect tab.texts(css(".ticker span")) == ["−41.62 t", "4.88 t short", "$9,050 to spend"]
  for screen in ["Plan", "Compare", "Energy"] {
    tab.click(role(:tab, screen))
    expect not tab.overflows_horizontally(css("html"))
  }

  expect tab.bounding_box("Natural gas price").width > 70.0
}

fn expect_redo_beside_undo(tab: BrowserTab) {
  (undo, redo) = (tab.bounding_box("Undo"), tab.bounding_box("Redo"))
  expect redo.y == undo.y and 0.0 <= redo.x - (undo.x + undo.width) <= 8.0
  expect [undo, redo].all(button => button.width >= 44.0 and button.height >= 44.0)
  expect not tab.overflows_horizontally(css("html"))
}

test "on a phone, Redo is just to the right of Undo on every screen" {
  tab = open_phone()
  tab.resize(each(360, 375, 390, 412), 800)
  for screen in ["Plan", "Compare", "Energy"] {
    tab.tap(role(:tab, screen))
    expect_redo_beside_undo(tab)
  }
}

// Each step is less than a button is wide, so a line's end falls between every two of them.
test "Redo stays beside Undo at every width, with or without the example's note" {
  set_time_limit(120s)
  tab = open_phone()
  if each(false, true) { tab.tap("Start your own") }
  for width in 360..1100 by 20 {
    tab.resize(width, 800)
    expect_redo_beside_undo(tab)
  }
}

test "clicking and typing at random never breaks the page" {
  set_time_limit(120s)
  tab = open_tab("/")
  tab.click(role(:tab, each("Energy", "Plan", "Compare")))
  tab.run_random_steps(80)
}

test "while changes can't be stored, the page says so and asks before it's left" {
  tab = open_tab("/")
  tab.set_storage_full(true)
  tab.click("Less for Insulation")
  tab.click("Dismiss")
  tab.click("Less for LED lighting")
  expect tab.screen().contains("This browser isn’t keeping your changes.")
  tab.reload()
  expect tab.browser_messages() == ["Leave site?"]
}

test "the page asks before it's left with a half-filled form" {
  tab = open_tab("/")
  (opener, field) = each(
    ("Add a quote: Use less", "Name"),
    ("Edit Heat pumps", "Room for"),
    ("Energy", "Another use"),
  )
  tab.click(opener)
  tab.type(field, "7")
  tab.reload()
  expect tab.browser_messages() == ["Leave site?"]
}

test "the page is left without a question once everything is stored or canceled" {
  tab = open_tab("/")
  tab.set_storage_full(true)
  tab.click("Less for Insulation")
  tab.set_storage_full(false)
  tab.click("Edit Heat pumps")
  tab.type("Room for", "7")
  tab.click(each("Cancel", "Save quote"))
  tab.click("Energy")
  tab.type("Another use", "Generator")
  tab.type("Its fuel", "Diesel")
  enter(tab, "Its yearly use", "100")
  expect tab.count(css(".alert")) == 0
  tab.reload()
  expect tab.browser_messages().is_empty() and units_bought(tab)[0] == 3
}

test "a slider that's reached by Tab isn't hidden under the figures that stay in view" {
  tab = open_tab("/")
  tab.resize(1000, 600)
  while not tab.is_focused("Slide money to Electric water heater") { tab.press("tab") }
  expect not tab.bounding_box(css(":focus")).overlaps(tab.bounding_box(css(".ticker")))
}

test "no measure's control is hidden when it gets the focus, going either way" {
  set_time_limit(120s)
  tab = open_tab("/")
  (width, cover) = each((360, ".ticker"), (1000, ".ticker"), (1366, ".top"))
  tab.resize(width, 600)
  tab.focus("Add a quote: Use less")
  for (key, last) in [("tab", "Money for Solar panels"), ("shift+tab", "Add a quote: Use less")] {
    while not tab.is_focused(last) {
      tab.press(key)
      expect not tab.bounding_box(css(":focus")).overlaps(tab.bounding_box(css(cover)))
    }
  }
}

test "typing in the budget, which stays in view, doesn't scroll the measures" {
  tab = open_tab("/")
  tab.resize(1366, 600)
  tab.focus("Money for Solar panels")
  place = tab.bounding_box("Money for Solar panels")
  tab.press_in("Budget", "0")
  expect tab.bounding_box("Money for Solar panels") == place
}
