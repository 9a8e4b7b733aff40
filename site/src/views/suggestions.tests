import test_tabs { BrowserTab, open_tab }
import ./helpers { enter, headline, open_with_rivals, saving_jobs, totals, units_bought }

with test_tabs

fn choose(tab: BrowserTab, item: Str) {
  tab.click("Suggest")
  tab.click(item)
}

// These answers came from trying every plan for the example, in a separate program.
test "each suggestion finds the example's best plan" {
  tab = open_tab("/")
  (item, best) = each(
    ("Cut the most carbon", [4, 10, 6, 2, 1, 0, 40]),
    ("Meet the target for less", [4, 10, 6, 2, 1, 0, 22]),
    ("Lower the running cost", [4, 10, 6, 0, 0, 0, 86]),
    ("Put all the money back", [0, 0, 0, 0, 0, 0, 0]),
  )
  choose(tab, item)
  expect units_bought(tab) == best
  tab.click("Undo")
  expect headline(tab)[0] == "41.62 t"
}

test "it says so when the target is out of reach" {
  tab = open_tab("/")
  notice = "No plan that was tried meets the target. This one comes closest."
  choose(tab, "Meet the target for less")
  expect not tab.is_visible(notice)
  enter(tab, "Target cut", "90")
  choose(tab, "Meet the target for less")
  expect tab.is_visible(notice)
}

test "a suggestion chooses rivals, as one step to undo" {
  tab = open_with_rivals()
  choose(tab, "Cut the most carbon")
  expect totals(tab) == "55.82 t, $26,746, $119,800"
    and units_bought(tab) == [4, 10, 15, 1, 1, 0, 38]
  expect saving_jobs(tab) == ["Aerogel, Insulation", "Smart controls", "LED tubes, LED lighting"]
  tab.click("Undo")
  expect totals(tab) == "41.62 t, $32,710, $110,950"

  tab.click("Redo")
  choose(tab, "Put all the money back")
  expect saving_jobs(tab)[0] == "Aerogel, Insulation" and units_bought(tab)[0] == 0
}
