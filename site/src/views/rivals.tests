import test_tabs { BrowserTab, css, open_tab, role }
import ../rules/samples { rival_project }
import ./helpers {
  add_rival, enter, open_file, open_with_rivals, save_to_file, saving_jobs, store_project, totals,
  units_bought,
}

with test_tabs

fn beside(tab: BrowserTab, name: Str) -> Text {
  tab.texts(css(".rival:has([aria-label='Choose {name}']) :is(p, dd)")).join("; ")
}

test "each rival shows what choosing it would give, after a reload and from a file too" {
  (tab, home) = (open_tab("/"), open_tab("/", browser: "home"))
  add_rival(tab, "Insulation", "Aerogel", "9000", "4", [("All the units together save", "38")])
  add_rival(tab, "LED lighting", "LED tubes", "700", "15", [("All the units together save", "52")])
  add_rival(tab, "Heat pumps", "Ground source", "30000", "2", [
    ("Upkeep per unit", "200"),
    ("One unit replaces up to", "4500"),
    ("And for that it draws", "27000"),
  ])
  open_file(home, save_to_file(tab))
  if each(false, true) { tab.reload() }

  for it in [tab, home] {
    expect it.count(css("[type=range]")) == 7 and it.count(css(".chart .name")) == 7 + 2
    expect totals(it) == "41.62 t, $32,710, $110,950"
    expect beside(it, "Aerogel") == "4 units at $9,000; 43.51 t; $31,845; $118,950"
    expect beside(it, "LED tubes") == "8 units at $700; 41.66 t; $32,692; $109,350"
    expect beside(it, "Ground source")
      == "1 unit at $30,000, money short for 2; 41.21 t; $31,333; $92,950"
  }
}

test "a chosen rival takes its job's place with the figures shown, and one Undo takes it back" {
  tab = open_with_rivals()
  tab.click("Choose Aerogel")
  expect saving_jobs(tab)[0] == "Aerogel, Insulation" and tab.value("Money for Aerogel") == "36000"
  expect tab.texts(css(".chart .name"))[1] == "Aerogel"
    and tab.texts(css(".chart b"))[1] == "−18.13 t"
  expect tab.value("Money for Heat pumps") == "49050" and units_bought(tab)[3] == 3
  expect totals(tab) == "43.51 t, $31,845, $118,950" and not tab.screen().contains("ran short")
  expect tab.is_focused(css("h4", text: "Aerogel"))

  tab.click("Undo")
  expect tab.value("Money for Insulation") == "28000"
    and tab.value("Money for Heat pumps") == "53000"
}

test "the page says when money runs short, and a rival's figures follow the sliders" {
  tab = open_with_rivals()
  tab.click("Choose Ground source")
  expect tab.value("Money for Ground source") == "30000"
  expect tab.is_visible("Money ran short, so “Ground source” has 1 of the 2 units wanted.")
  tab.click("Choose Heat pumps")
  expect tab.value("Money for Heat pumps") == "32000" and totals(tab) == "38.06 t, $32,873, $94,950"

  for _ in 0..2 { tab.click("Undo") }
  tab.type("Slide money to Solar panels", "0")
  expect beside(tab, "Ground source") == "2 units at $30,000; 39.88 t; $33,273; $97,450"
}

test "a rival isn't chosen if another tab has changed its figures unheard" {
  tab = open_with_rivals()
  var theirs = rival_project()
  theirs.slide(12, 0)
  store_project(tab, theirs, is_heard: false)
  tab.click("Choose Ground source")
  expect tab.is_visible("Another tab changed these figures, so nothing was chosen.")
  tab.click("Choose Ground source")
  expect totals(tab) == "39.88 t, $33,273, $97,450"
}

test "a job is dragged with its rivals" {
  tab = open_with_rivals()
  tab.click("Choose Aerogel")
  tab.focus("Move Aerogel")
  for key in ["space", "down", "space"] { tab.press(key) }
  expect saving_jobs(tab) == ["Smart controls", "Aerogel, Insulation", "LED lighting, LED tubes"]
}

test "rivals fit a phone, and the sliders stay put as their figures change" {
  tab = open_with_rivals()
  tab.resize(360, 740)
  add_rival(tab, "Insulation", "Wool".repeat(20), "999999999.99", "10000", [])
  expect not tab.overflows_horizontally(css("html"))
  expect not tab.overflows_horizontally(css("[data-rival='18']"))

  height = tab.bounding_box(css("[data-rival='17']")).height
  enter(tab, "Money for Solar panels", "0")
  expect tab.bounding_box(css("[data-rival='17']")).height == height
}

test "clicking and typing at random among rivals never breaks the page" {
  set_time_limit(120s)
  open_with_rivals().run_random_steps(60)
}
