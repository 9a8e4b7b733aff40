import test_tabs { BrowserTab, css, open_tab }
import ./views/helpers {
  compared, enter, save_plan_as, store_project, stored_project, units_bought,
}

with test_tabs

test "Undo brings back a plan that a smaller budget cut, and Redo cuts it again" {
  tab = open_tab("/")
  expect tab.is_disabled("Undo")
  enter(tab, "Budget", "12000")
  tab.click("Undo")
  expect units_bought(tab) == [4, 5, 3, 3, 0, 0, 30] and tab.value("Budget") == "120000"
  expect tab.is_disabled("Undo")
  tab.press("ctrl+shift+z")
  expect units_bought(tab) == [1, 0, 0, 0, 0, 0, 0]
}

test "each drag is one step to undo, even after one that ended where it began" {
  tab = open_tab("/")
  slider = "Slide money to Insulation"
  end = tab.bounding_box(slider).width - 2.0
  for stops in [[150.0, 60.0, end], [150.0, 60.0, 1.0]] {
    tab.point_at(slider, end, 15.0)
    tab.pointer_down()
    for x in stops { tab.point_at(slider, x, 15.0) }
    tab.pointer_up()
  }

  expect units_bought(tab)[0] == 0
  tab.press("ctrl+z")
  expect units_bought(tab)[0] == 4 and tab.is_enabled("Undo")
}

test "a slide that gets no more money isn't a step" {
  tab = open_tab("/")
  enter(tab, "Money for Insulation", "99999")
  expect tab.value("Money for Insulation") == "28000" and tab.is_disabled("Undo")
}

test "a click on Undo saves a waiting entry, and then takes back just that" {
  tab = open_tab("/")
  tab.click("Less for Insulation")
  tab.type("Budget", "130000")
  tab.click("Undo")
  expect tab.value("Budget") == "120000" and tab.value("Money for Insulation") == "21000"
  tab.click("Redo")
  expect tab.value("Budget") == "130000"
}

test "Undo reaches back 200 steps, and the same budget with a comma isn't one" {
  set_time_limit(120s)
  tab = open_tab("/")
  enter(tab, "Budget", "120,000")
  expect tab.is_disabled("Undo")
  for budget in 120_001..=120_201 { enter(tab, "Budget", "{budget}") }
  for _ in 0..200 {
    expect tab.is_enabled("Undo")
    tab.click("Undo")
  }

  expect tab.is_disabled("Undo") and tab.value("Budget") == "120001"
}

test "Undo can't erase another tab's work" {
  (first, second) = (open_tab("/"), open_tab("/"))
  first.click("Less for Insulation")
  expect first.is_enabled("Undo")
  second.click("Less for Insulation")
  expect first.is_disabled("Undo") and units_bought(first)[0] == 2
}

// Saves a plan as another tab would. A tab that's frozen, or waits behind Back, doesn't hear that.
fn save_elsewhere(tab: BrowserTab, name: Name, is_heard: Bool = false) {
  var theirs = stored_project(tab)
  theirs.save_plan(name)
  store_project(tab, theirs, is_heard: is_heard)
}

test "Undo can't erase work that this tab didn't hear of" {
  tab = open_tab("/")
  tab.click("Less for Insulation")
  save_elsewhere(tab, "Theirs")
  tab.click("Undo")
  expect stored_project(tab).position_of_saved("Theirs") is not none
}

test "a tab that still shows the example asks before it replaces work that it didn't hear of" {
  tab = open_tab("/")
  save_elsewhere(tab, "Theirs")
  tab.click("Start your own")
  expect tab.is_visible("Start with an empty office?")
}

test "a tab shows what it missed as soon as the person comes back to it" {
  tab = open_tab("/")
  tab.click("Compare")
  tab.hide()
  save_elsewhere(tab, "Theirs")
  tab.show()
  expect tab.is_visible("Open Theirs")
}

type Move = change | undo | redo | other_tab_saves(is_heard: Bool)

test "no changes, undos and redos lose what another tab has saved" (moves: [Move; 8]) {
  tab = open_tab("/")
  var plans = example_project().saved_plans.size
  for at, move in moves {
    match move {
      :change => tab.click("Less for Solar panels")
      :undo => if tab.is_enabled("Undo") { tab.click("Undo") }
      :redo => if tab.is_enabled("Redo") { tab.click("Redo") }
      :other_tab_saves(is_heard) => {
        save_elsewhere(tab, "Plan {at}", is_heard: is_heard)
        plans += 1
      }
    }

    expect stored_project(tab).saved_plans.size == plans
  }
}

test "changes that can't be stored still build on each other, and can be undone" {
  tab = open_tab("/")
  tab.click("Less for Insulation")
  tab.set_storage_full(true)
  tab.click("Less for Smart controls")
  tab.hide()
  tab.show()
  tab.click("Less for LED lighting")
  expect units_bought(tab)[..3] == [3, 4, 2]
  tab.click("Undo")
  expect units_bought(tab)[..3] == [3, 4, 3]
}

test "Undo after a failed save doesn't erase a plan that another tab has saved since" {
  (first, second) = (open_tab("/"), open_tab("/"))
  first.set_storage_full(true)
  first.click("Less for Insulation")
  first.set_storage_full(false)
  save_plan_as(second, "Theirs")
  if first.is_enabled("Undo") { first.click("Undo") }
  for tab in [first, second] {
    tab.reload()
    row = compared(tab)[3]
    expect row.starts_with("Theirs | Insulation ×4, ")
    expect row.ends_with(" | 41.62 t | 4.88 t short | $32,710 | $110,950 | 11.0 years")
  }
}

const own_moves = ["Less for Solar panels", "Undo", "Redo"]

test "whichever save has failed, nothing that this tab does next loses another tab's work" {
  tab = open_tab("/")
  for button in ["Less for Insulation", "Less for Insulation", "Undo"] { tab.click(button) }
  tab.set_storage_full(true)
  tab.click(each(own_moves))
  tab.set_storage_full(false)
  save_elsewhere(tab, "Theirs", is_heard: each(false, true))
  for button in [each(own_moves), "Undo", "Undo", "Undo", "Redo", "Less for Solar panels"] {
    if tab.is_enabled(button) { tab.click(button) }
    expect stored_project(tab).position_of_saved("Theirs") is not none

    // What's shown is what's stored, or else the page says that it isn't.
    is_stored = units_bought(tab) == stored_project(tab).plan.measures.map(it => it.units())
    expect is_stored or tab.screen().contains("This browser isn’t keeping your changes.")
  }
}

test "in a lone tab, Undo and Redo work while storage is full, and are stored once it isn't" {
  tab = open_tab("/")
  if each(false, true) { tab.click("Less for LED lighting") }
  tab.set_storage_full(true)
  for (button, units) in [("Less for Insulation", 3), ("Undo", 4), ("Redo", 3), ("Undo", 4)] {
    tab.click(button)
    expect units_bought(tab)[0] == units
  }

  tab.set_storage_full(false)
  tab.click("Redo")
  expect stored_project(tab).plan.measures[0].units() == 3 and tab.count(css(".alert")) == 0
}
