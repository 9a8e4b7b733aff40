import random
import test_tabs { BrowserTab, css, open_tab, role }
import ../rules/project { Project }
import ../rules/quote { Effect, Quote, Supply, Switch }
import ../rules/samples { add_and_fund }
import ./helpers { enter, store_project }

with test_tabs

// The tons that are cut or added, and the line below them.
fn cut_lines(tab: BrowserTab) -> List<Text> { tab.texts(css(".headline > :first-child dd")) }

test "the percentage is rounded once, whether carbon is cut or added" {
  tab = open_tab("/")
  for (sum, tons, share) in [
    ("18700", "40.05 t", "34.4%"),
    ("2550", "36.33 t", "31.2%"),
    ("25500", "41.62 t", "35.8%"),
  ] {
    enter(tab, "Money for Solar panels", sum)
    expect cut_lines(tab) == [tons, "{share} of today’s 116.26 t"]
  }

  tab.click("Energy")
  enter(tab, "Electricity factor", "1.29")
  tab.click("Compare")
  tab.click("Open All electric")
  expect tab.is_visible("Added each year")
  expect cut_lines(tab) == ["51.18 t", "20.6% of today’s 247.86 t"]
}

test "an exact half goes up, and a whole percentage has no decimal" {
  tab = open_tab("/")
  tab.click("Start your own")
  tab.type("Another use", "Everything")
  enter(tab, "Its yearly use", "100000")
  enter(tab, "Electricity factor", "1")
  tab.click(role(:tab, "Plan"))
  (supplies, share) = each(("34450", "34.5%"), ("1150", "1.2%"), ("40000", "40%"))
  tab.click("Add a quote: Clean the supply")
  tab.type("Name", "Panels")
  tab.type("Price per unit", "850")
  enter(tab, "One unit supplies", supplies)
  tab.click("One more of Panels")
  expect cut_lines(tab)[1] == "{share} of today’s 100.00 t"
}

// An office that emits `today` kilograms, with one measure that changes that by `change`.
fn office_with(today: Int, change: Int) -> Project {
  var made = Project.blank()
  made.set_factor(:electricity, 1)
  use_id = made.add_use("Everything", :electricity, today)
  effect = if change < 0 {
    Effect.clean_supply(Supply { supplies: -change })
  } else {
    Effect.switch_fuel(Switch { use_id, replaces: 1, draws: change + 1 })
  }

  add_and_fund(edit made, Quote { name: "Measure", price: 1, max_units: 1, effect })
  made
}

type Figure = Decimal(2)

// The number that a line begins with, in hundredths.
fn hundredths(line: Str) -> Int {
  (Figure.read(line.cut(' ').0.replace(",", "").replace("%", "")) else panic("{line}")).units
}

// Each change is drawn to fall on one side or the other of a half. Today's kilograms are seldom
// round, so a percentage of the exact amounts would often differ from one of those that are shown.
test "the percentage is the nearest tenth to the two amounts that are shown with it" {
  set_time_limit(120s)
  tab = open_tab("/")
  (sign, most) = each((-1, 3000), (-1, 900_000), (1, 900_000))
  var draws = random.new(most + sign)
  for _ in 0..12 {
    kilograms = 100 + draws.below(most)
    below_half = kilograms * (2 * draws.below(1000) + 1) / 2000
    for change in [below_half + 1, max(below_half - 9, 1)] {
      store_project(tab, office_with(kilograms, sign * change))
      [tons, line] = cut_lines(tab) else panic("the headline has two lines")
      (part, share) = (hundredths(tons), hundredths(line))
      whole = hundredths(line.cut_text("today’s ").1 else panic("{line}"))
      expect whole == (kilograms + 5) / 10 and share % 10 == 0
      expect (share - 5) * whole <= part * 10_000 < (share + 5) * whole
    }
  }
}

test "an office that's shown to emit nothing has 0%, even if its plan adds carbon" {
  tab = open_tab("/")
  (today, change, tons) = each((0, -1, "0.00 t"), (4, 5000, "5.00 t"))
  store_project(tab, office_with(today, change))
  expect cut_lines(tab) == [tons, "0% of today’s 0.00 t"]
}

test "a vast percentage is exact" {
  tab = open_tab("/")
  store_project(tab, office_with(30, 99_999_980))
  expect cut_lines(tab) == ["99,999.98 t", "333,333,266.7% of today’s 0.03 t"]
}
