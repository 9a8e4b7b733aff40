import test_tabs { BrowserTab, css, open_tab, role, wait }
import ../rules/project { Project }
import ./helpers { enter, headline, notices, open_energy, store_project, stored_text, totals }

with test_tabs

test "a factor that's refused on the way to Plan is explained there" {
  tab = open_energy()
  tab.type("Electricity factor", "0.207074")
  tab.click("Plan")
  expect headline(tab)[1] == "4.88 t short"
  expect notices(tab) == [
    "Electricity factor wasn’t changed. Enter a plain number such as 1.50000, with at most 5 decimal places. It’s still 0.35 kg/kWh.",
  ]

  tab.click("Energy")
  tab.type("Electricity factor", "0.20707")
  tab.click("Plan")
  expect headline(tab)[1] == "5.60 t to spare" and totals(tab) == "44.10 t, $32,710, $110,950"
  expect notices(tab).is_empty()
}

test "an entry is explained on the next screen, whether or not Enter has refused it" {
  tab = open_tab("/")
  enter(tab, "Budget", "90k")
  tab.click("Compare")
  expect notices(tab) == [
    "Budget wasn’t changed. Enter a plain number such as 1.50, with at most 2 decimal places. It’s still 120,000 USD.",
  ]

  tab.click("Energy")
  tab.type("Yearly use for Heating", "12000.5")
  tab.click(role(:tab, "Plan"))
  expect notices(tab).first()
    == "Yearly use for Heating wasn’t changed. Enter a whole number. It’s still 9,000 therms."
  expect tab.is_disabled("Undo")
}

test "an entry that's refused twice is explained by the later reason" {
  tab = open_tab("/")
  enter(tab, "Budget", each("90k", "-1"))
  if tab.value("Budget") == "90k" { tab.type("Budget", "-1") }
  tab.press(each("enter", "tab"))
  tab.click("Compare")
  expect notices(tab)
    == ["Budget wasn’t changed. Enter a sum from 0 to 1,000,000,000. It’s still 120,000 USD."]
}

test "the reason outlasts other work on the screen, and the message waits to be read" {
  tab = open_tab("/")
  enter(tab, "Target cut", "140")
  tab.click("Less for Insulation")
  enter(tab, "Money for LED lighting", "-1")
  wait(1m)
  tab.click("Compare")
  wait(5m)
  expect notices(tab).sorted() == [
    "Money for LED lighting wasn’t changed. Enter a sum from 0 to 1,000,000,000. It’s still 7,200 USD.",
    "Target cut wasn’t changed. Enter a percentage from 0 to 100. It’s still 40%.",
  ]
}

test "nothing is said of an entry that has been mended, overtaken or removed with its use" {
  tab = open_tab("/")
  enter(tab, "Budget", "90k")
  enter(tab, "Budget", each("120000", "130000"))
  enter(tab, "Money for Insulation", "lots")
  tab.click("Less for Insulation")
  tab.click("Energy")
  enter(tab, "Yearly use for Heating", "lots")
  tab.click("Remove Heating")
  tab.click(role(:button, "Remove"))
  tab.click("Compare")
  expect notices(tab).is_empty()
}

test "a refused entry outlasts a change to its value, unless it's a measure's sum" {
  (first, second) = (open_tab("/"), open_tab("/"))
  (field, shown, errors) = each(("Budget", "lots", 1), ("Money for Insulation", "14000", 0))
  enter(first, field, "lots")
  enter(second, field, "14000")
  expect first.value(field) == shown and first.count(css(".field-error")) == errors
}

test "the page asks before it's left with an entry that isn't saved, refused or not" {
  tab = open_tab("/")
  tab.type(each("Budget", "Money for Insulation"), "15k")
  if each(false, true) { tab.press("enter") }
  tab.reload()
  expect tab.browser_messages() == ["Leave site?"]
}

test "a press on a slider saves the waiting entry, and then moves the money" {
  tab = open_tab("/")
  tab.type("Money for Insulation", "7000")
  tab.point_at("Slide money to Insulation", 1.0, 15.0)
  tab.pointer_down()
  tab.pointer_up()
  expect tab.value("Money for Insulation") == "0" and tab.is_focused("Slide money to Insulation")
  tab.click("Undo")
  expect tab.value("Money for Insulation") == "7000"
}

test "an entry waits through another tab's changes, even to its own field" {
  (first, second) = (open_tab("/"), open_tab("/"))
  field = each("Budget", "Money for Insulation")
  first.type(field, "2100")
  enter(second, field, "14000")
  first.press("0")
  first.press("enter")
  expect second.value(field) == "21000"
}

test "if another tab takes away a field in the middle of an entry, the page says so" {
  (first, second) = (open_tab("/"), open_tab("/"))
  (field, ending) = each(("Budget", " It’s still 50,000 USD."), ("Money for Insulation", ""))
  first.type(field, "15")
  second.click("Start your own")
  expect notices(first)
    == ["{field} wasn’t changed. It left the screen before your entry was saved.{ending}"]
}

test "the page says so too if it only hears at Enter that the field has gone" {
  tab = open_tab("/")
  tab.type("Money for Insulation", "15")
  store_project(tab, Project.blank(), is_heard: false)
  tab.press("enter")
  expect notices(tab)
    == ["Money for Insulation wasn’t changed. It left the screen before your entry was saved."]
}

test "a sum that a measure can't have in full is never cut down without a word" {
  tab = open_tab("/")
  (name, typed, kept) = each(
    ("Insulation", "28000", "28,000"),
    ("Insulation", "28000.01", "28,000"),
    ("Solar panels", "34550", "34,550"),
    ("Solar panels", "99999", "34,550"),
  )
  enter(tab, "Money for {name}", typed)
  expect tab.value("Money for {name}") == kept.replace(",", "")
  if typed == kept.replace(",", "") {
    expect notices(tab).is_empty()
  } else {
    expect notices(tab)
      == ["“{name}” has ${kept}, which is all that its room and the budget allow."]
  }
}

// The labels of the screen's fields that save without a button. They're read from the page, so a
// field that's added later is tested too.
fn fields_without_button(tab: BrowserTab) -> List<Text> {
  labels = tab.screen().split('<').list()[1..].map(rest => Text(rest.cut(':').0))
  labels.filter(
    label => tab.count(css("input[aria-label='{label}']:not([type=range], form:has(button) *)")) > 0
  )
}

test "every refused entry is named on the next screen, with its reason and the value in use" {
  set_time_limit(120s)
  tab = open_tab("/")
  (screen, count) = each(("Plan", 9), ("Energy", 16))
  tab.click(role(:tab, screen))
  labels = fields_without_button(tab)
  expect labels.size == count
  for label in labels {
    in_use = tab.value(label)
    typed = if in_use.to_float() is none { " " } else { "0.1234567" }
    enter(tab, label, typed)
    [reason] = tab.texts(css(".field-error")) else panic("{label} takes {typed}")
    for way_out in ["click", "tap", "keys"] {
      // The first entry has been refused by Enter, and the others haven't.
      if way_out != "click" { tab.type(label, typed) }
      match way_out {
        "click" => tab.click(role(:tab, "Compare"))
        "tap" => tab.tap(role(:tab, "Compare"))
        else => tab.press_in(role(:tab, screen), "end")
      }

      expect tab.is_visible("Compare plans") and notices(tab).size == 1
      expect notices(tab)[0].starts_with("{label} wasn’t changed. {reason} It’s still ")
      expect notices(tab)[0].replace(",", "").replace("“", "").contains("still {in_use}")
      tab.click("Dismiss")
      tab.click(role(:tab, screen))
    }
  }

  expect stored_text(tab) is none
}

test "a tap on a button counts, though the entry that it ends is refused" {
  tab = open_tab("/")
  tab.resize(390, 800)
  tab.type("Budget", "90k")
  tab.point_at("Less for Insulation", 10.0, 10.0)
  tab.tap("Less for Insulation")
  expect tab.count(css(".field-error")) == 1 and tab.value("Money for Insulation") == "21000"
}
