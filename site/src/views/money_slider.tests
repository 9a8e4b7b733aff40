import random
import test_tabs { BrowserTab, css, role }
import ../rules/amounts { Money }
import ../rules/example { example_project }
import ./helpers {
  notices, open_phone, saving_jobs, store_project, stored_project, stored_text, totals,
  units_bought,
}

with test_tabs

const insulation = "Slide money to Insulation"
const solar = "Slide money to Solar panels"

// Puts a finger on a control, at this share of its width, and moves it to each of these offsets
// from there, or to the screen's edge. Returns whether the page scrolled.
fn swipe(tab: BrowserTab, control: Str, share: F64, path: [(F64, F64)]) -> Bool {
  x = tab.bounding_box(control).width * share
  tab.finger_down(control, x, 15.0)
  start = tab.bounding_box(control)
  top = tab.bounding_box(css("h1")).y
  for (right, down) in path {
    now = tab.bounding_box(control)
    tab.finger_move(
      control,
      (start.x + x + right).clamp(1.0, 389.0) - now.x,
      (start.y + 15.0 + down).clamp(1.0, 799.0) - now.y,
    )
  }

  tab.finger_up()
  tab.bounding_box(css("h1")).y != top
}

// What a measure's slider and its box show.
fn money(tab: BrowserTab, name: Str) -> List<Text> {
  [tab.value("Slide money to {name}"), tab.value("Money for {name}")]
}

test "a swipe that scrolls from a slider's track moves no money" {
  tab = open_phone()
  expect swipe(tab, insulation, 0.5, [(0.0, -165.0)])
  expect swipe(tab, solar, 0.95, [(0.0, -165.0)])
  for _ in 0..2 {
    expect money(tab, "Insulation") == ["28000", "28000"]
    expect money(tab, "Heat pumps") == ["53000", "53000"]
    expect money(tab, "Solar panels") == ["25500", "25500"]
    expect totals(tab) == "41.62 t, $32,710, $110,950" and tab.is_disabled("Undo")
    tab.reload()
  }
}

test "a sideways drag is one step to undo, and a scroll leaves it to redo" {
  tab = open_phone()
  expect not swipe(tab, insulation, 0.96, [(-230.0, 0.0)])
  expect money(tab, "Insulation") == ["0", "0"] and totals(tab) == "30.24 t, $36,335, $82,950"
  tab.tap("Undo")
  expect money(tab, "Insulation") == ["28000", "28000"] and tab.is_disabled("Undo")
  expect swipe(tab, insulation, 0.5, [(0.0, -165.0)])
  expect money(tab, "Insulation") == ["28000", "28000"]
  tab.tap("Redo")
  expect money(tab, "Insulation") == ["0", "0"]
}

test "a tap on the track moves money, as one step to undo" {
  tab = open_phone()
  expect not swipe(tab, insulation, 0.5, [])
  expect money(tab, "Insulation") == ["14000", "14000"]
  tab.tap("Undo")
  expect money(tab, "Insulation") == ["28000", "28000"] and tab.is_disabled("Undo")
}

test "the figures follow a drag while the finger is down, even if it then strays downward" {
  tab = open_phone()
  width = tab.bounding_box(insulation).width
  tab.finger_down(insulation, width - 10.0, 15.0)
  tab.finger_move(insulation, width / 2.0, 15.0)
  expect tab.value("Money for Insulation") == "14000"
  tab.finger_move(insulation, 0.0, 300.0)
  if each(false, true) { tab.cancel_touch() } else { tab.finger_up() }
  expect money(tab, "Insulation") == ["0", "0"]
  tab.tap("Undo")
  expect money(tab, "Insulation") == ["28000", "28000"] and tab.is_disabled("Undo")
}

test "a finger that lands on a track while another scrolls moves no money" {
  tab = open_phone()
  tab.finger_down("Less for Heat pumps", 10.0, 10.0)
  tab.finger_move("Less for Heat pumps", 10.0, -60.0)
  tab.finger_down("Slide money to Heat pumps", 60.0, 15.0, finger: 2)
  tab.finger_up(finger: 2)
  tab.finger_up()
  expect money(tab, "Heat pumps") == ["53000", "53000"] and tab.is_disabled("Undo")
}

test "after a scroll or an interrupted touch, the keys still move the slider" {
  tab = open_phone()
  if each(false, true) {
    expect swipe(tab, insulation, 0.5, [(0.0, -100.0)])
  } else {
    tab.finger_down(insulation, 100.0, 15.0)
    tab.cancel_touch()
  }

  expect money(tab, "Insulation") == ["28000", "28000"]
  tab.press_in(insulation, "home")
  expect money(tab, "Insulation") == ["0", "0"]
}

// The stored project, and whether there's a step to undo and one to redo.
fn history(tab: BrowserTab) -> (Text?, Bool, Bool) {
  (stored_text(tab), tab.is_enabled("Undo"), tab.is_enabled("Redo"))
}

// Each swipe's control and place are drawn, and every direction is tried.
test "a finger that scrolls changes nothing, and any other makes one step at most" {
  set_time_limit(240s)
  tab = open_phone()
  for button in ["Less for LED lighting", "Less for Smart controls", "Undo"] { tab.tap(button) }
  names = ["Insulation", "Heat pumps", "Electric water heater", "Solar panels"]
  controls = names.map(name => "Slide money to {name}") + ["Less for Heat pumps"]
  (seed, waver) = each((1, (0.0, 0.0)), (2, (12.0, 0.0)), (3, (0.0, -12.0)))
  var draws = random.new(seed), scrolls = 0, steps = 0
  for right in [-90.0, -80.0, 0.0, 30.0, 90.0] {
    for down in [-90.0, -80.0, 0.0, 30.0, 90.0] {
      before = history(tab)
      control = controls[draws.below(controls.size)]
      if swipe(tab, control, 0.05 + 0.9 * draws.float(), [waver, (right, down)]) {
        scrolls += 1
        expect history(tab) == before
      } else if history(tab).0 != before.0 {
        steps += 1
        tab.press("ctrl+z")
        expect history(tab).0 == before.0
      }

      for name in names { expect money(tab, name)[0] == money(tab, name)[1] }
    }
  }

  expect scrolls >= 5 and steps >= 5
}

test "a finger on a slider comes after the sum that was typed in its box" {
  tab = open_phone()
  (share, right, sum, figures) = each(
    (0.96, -230.0, "0", "30.24 t, $36,335, $82,950"),
    (0.5, 0.0, "14000", "36.96 t, $34,432, $96,950"),
  )
  tab.type("Money for Insulation", "7000")
  expect not swipe(tab, insulation, share, [(right, 0.0)])
  expect money(tab, "Insulation") == [sum, sum]
  for screen in ["Compare", "Plan"] { tab.tap(role(:tab, screen)) }
  expect money(tab, "Insulation") == [sum, sum] and totals(tab) == figures
  tab.tap("Undo")
  expect money(tab, "Insulation") == ["7000", "7000"] and totals(tab) == "33.60 t, $35,384, $89,950"
  tab.tap("Undo")
  expect money(tab, "Insulation") == ["28000", "28000"] and tab.is_disabled("Undo")
}

test "a drag can spend the larger budget that was typed before it" {
  tab = open_phone()
  tab.type("Budget", "200000")
  expect not swipe(tab, solar, 0.27, [(230.0, 0.0)])
  expect money(tab, "Solar panels") == ["102000", "102000"] and units_bought(tab)[6] == 120
  expect tab.is_visible("$12,550 unspent") and totals(tab) == "59.26 t, $25,186, $187,450"
  tab.tap("Undo")
  expect money(tab, "Solar panels") == ["25500", "25500"] and tab.value("Budget") == "200000"
}

test "a smaller budget cuts the plan back before a drag frees any money" {
  tab = open_phone()
  tab.type("Budget", "60000")
  expect not swipe(tab, insulation, 0.96, [(-230.0, 0.0)])
  expect notices(tab) == ["The last measures were cut back to fit the smaller budget."]
  expect units_bought(tab) == [0, 5, 3, 1, 0, 0, 0] and totals(tab) == "13.11 t, $39,533, $25,450"
  expect money(tab, "Insulation") == ["0", "0"] and money(tab, "Solar panels") == ["0", "0"]
}

test "a budget that's refused says why, and the drag after it is the only step to undo" {
  tab = open_phone()
  tab.type("Budget", "90k")
  expect not swipe(tab, insulation, 0.96, [(-230.0, 0.0)])
  expect tab.texts(css(".pot .field-error"))
    == ["Enter a plain number such as 1.50, with at most 2 decimal places."]
  expect stored_text(tab) is not none and stored_project(tab).plan.budget == 120_000
  expect money(tab, "Insulation") == ["0", "0"] and totals(tab) == "30.24 t, $36,335, $82,950"
  tab.tap("Undo")
  expect money(tab, "Insulation") == ["28000", "28000"] and tab.is_disabled("Undo")
}

test "an entry can be finished after a swipe that scrolls" {
  tab = open_phone()
  tab.type("Budget", "15")
  expect swipe(tab, insulation, 0.5, [(0.0, -165.0)]) and tab.is_disabled("Undo")
  for key in ["0", "0", "0", "0", "enter"] { tab.press(key) }
  expect tab.value("Budget") == "150000" and tab.is_visible("$39,050 unspent")
  expect totals(tab) == "41.62 t, $32,710, $110,950"
}

// Taps or clicks a control at this share of its width, or drags from there to the right.
fn press_or_drag(tab: BrowserTab, control: Str, share: F64, right: F64, by_finger: Bool) {
  if by_finger {
    _ = swipe(tab, control, share, [(right, 0.0)])
    return
  }

  x = tab.bounding_box(control).width * share
  tab.point_at(control, x, 15.0)
  tab.pointer_down()
  tab.point_at(control, x + right, 15.0)
  tab.pointer_up()
}

// What the page says, and then the project after a change of screen and after each Undo.
fn aftermath(tab: BrowserTab) -> List<Text> {
  var seen = notices(tab) + tab.texts(css(".field-error"))
  for field in ["Target cut", "Budget", "Money for Insulation", insulation, solar] {
    seen.push(tab.value(field))
  }

  tab.click(role(:tab, "Compare"))
  loop {
    seen.push(stored_text(tab) else "")
    if tab.is_disabled("Undo") { return seen }
    tab.press("ctrl+z")
  }
}

// A new budget can change what a place on a track stands for, and a new sum can move the thumb
// from under the finger. So the places include the thumb's own, and a track that had no length.
test "whatever is waiting, a finger or a mouse does just what Enter and then a mouse would" {
  set_time_limit(240s)
  (budget, field, typed) = each(
    (120_000, "Target cut", "25"),
    (120_000, "Budget", "60000"),
    (120_000, "Budget", "90k"),
    (0, "Budget", "200000"),
    (120_000, "Money for Insulation", "7000"),
    (120_000, "Money for Insulation", "lots"),
    (120_000, "Money for Heat pumps", "0"),
  )
  var start = example_project()
  start.set_budget(Money(budget))
  tab = open_phone()
  store_project(tab, start)
  for (control, share, right) in [
    (insulation, 0.99, 0.0),
    (solar, 0.8, 0.0),
    (solar, 0.27, 100.0),
    ("One more of Smart controls", 0.5, 0.0),
  ] {
    // With no budget, the button can't be pressed until the entry is saved.
    if tab.is_disabled(control) { continue }
    var outcomes = List<List<Text>>()
    for (is_entered, by_finger) in [(true, false), (false, false), (false, true)] {
      tab.type(field, typed)
      if is_entered { tab.press("enter") }
      press_or_drag(tab, control, share, right, by_finger)

      // A refusal's message takes some room, but the page mustn't jump to it.
      expect 0.0 <= tab.bounding_box(control).y + 15.0 < 800.0
      outcomes.push(aftermath(tab))
      tab.reload()
    }

    expect outcomes[1] == outcomes[0] and outcomes[2] == outcomes[0]
  }
}

test "whatever is waiting, a swipe that scrolls leaves it to be finished" {
  set_time_limit(120s)
  tab = open_phone()
  for field in ["Target cut", "Budget", "Money for Insulation", "Money for Heat pumps"] {
    before = history(tab)
    tab.type(field, "1")
    for (control, path) in [
      ("Slide money to Heat pumps", (0.0, -90.0)),
      (insulation, (30.0, 90.0)),
    ] {
      expect swipe(tab, control, 0.5, [path])
      expect history(tab) == before and tab.is_focused(field)
    }

    for key in ["7", "enter"] { tab.press(key) }
    expect tab.value(field) == "17" and history(tab).0 != before.0
    tab.tap("Undo")
  }
}

test "a budget that's refused out of sight doesn't pull the page from under a press" {
  tab = open_phone()
  tab.type("Budget", "90k")
  tab.point_at(solar, 1.0, 15.0)
  place = tab.bounding_box(solar).y
  press_or_drag(tab, solar, 0.01, 0.0, each(false, true))
  expect (tab.bounding_box(solar).y - place).abs() < 1.0 and tab.count(css(".field-error")) == 1
  expect money(tab, "Solar panels") == ["0", "0"]
}

test "a finger that reorders leaves a budget waiting, which then cuts back by the new order" {
  tab = open_phone()
  tab.type("Budget", "30250")
  rise = tab.bounding_box("Move Smart controls").y - tab.bounding_box("Move LED lighting").y
  _ = swipe(tab, "Move LED lighting", 0.5, [(0.0, -20.0), (0.0, rise / 2.0), (0.0, rise - 20.0)])
  expect saving_jobs(tab) == ["Insulation", "LED lighting", "Smart controls"]
  expect tab.is_focused("Budget") and stored_project(tab).plan.budget == 120_000
  tab.press("enter")
  expect units_bought(tab) == [4, 0, 0, 0, 0, 0, 0]
}
