import test_tabs { BrowserTab, css, open_blank_tab }
import ./helpers { totals }

with test_tabs

const insulation = "Slide money to Insulation"
const solar = "Slide money to Solar panels"

fn open_phone() -> BrowserTab {
  tab = open_blank_tab()
  tab.add_touch_screen()
  tab.visit("/")
  tab.resize(390, 800)
  tab
}

// Puts a finger on a slider, at this share of its length, and moves it by each of these offsets
// from there. Returns whether the page scrolled.
fn swipe(tab: BrowserTab, slider: Str, share: F64, path: [(F64, F64)]) -> Bool {
  x = tab.bounding_box(slider).width * share
  tab.finger_down(slider, x, 15.0)
  top = tab.bounding_box(css("h1")).y
  for (right, down) in path { tab.finger_move(slider, x + right, 15.0 + down) }
  tab.finger_up()
  tab.bounding_box(css("h1")).y != top
}

// What a measure's slider and its box show.
fn money(tab: BrowserTab, name: Str) -> List<Text> {
  [tab.value("Slide money to {name}"), tab.value("Money for {name}")]
}

test "a swipe that scrolls from a slider's track moves no money" {
  tab = open_phone()
  expect swipe(tab, insulation, 0.5, [(0.0, -165.0)])
  expect swipe(tab, solar, 0.95, [(0.0, -165.0)])
  for _ in 0..2 {
    expect money(tab, "Insulation") == ["28000", "28000"]
    expect money(tab, "Heat pumps") == ["53000", "53000"]
    expect money(tab, "Solar panels") == ["25500", "25500"]
    expect totals(tab) == "41.62 t, $32,710, $110,950" and tab.is_disabled("Undo")
    tab.reload()
  }
}

test "a sideways drag is one step to undo, and a scroll leaves it to redo" {
  tab = open_phone()
  expect not swipe(tab, insulation, 0.96, [(-230.0, 0.0)])
  expect money(tab, "Insulation") == ["0", "0"] and totals(tab) == "30.24 t, $36,335, $82,950"
  tab.tap("Undo")
  expect money(tab, "Insulation") == ["28000", "28000"] and tab.is_disabled("Undo")
  expect swipe(tab, insulation, 0.5, [(0.0, -165.0)])
  expect money(tab, "Insulation") == ["28000", "28000"]
  tab.tap("Redo")
  expect money(tab, "Insulation") == ["0", "0"]
}
