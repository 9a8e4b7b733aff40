import test_tabs { open_tab }
import ./helpers { enter, headline, open_with_rivals, saving_jobs, suggest, totals, units_bought }

with test_tabs

// These answers came from trying every plan for the example, in a separate program.
test "each suggestion finds the example's best plan" {
  tab = open_tab("/")
  (item, best) = each(
    ("Cut the most carbon", [4, 10, 6, 2, 1, 0, 40]),
    ("Meet the target for less", [4, 10, 6, 2, 1, 0, 22]),
    ("Lower the running cost", [4, 10, 6, 0, 0, 0, 86]),
    ("Put all the money back", [0, 0, 0, 0, 0, 0, 0]),
  )
  suggest(tab, item)
  expect units_bought(tab) == best
  tab.click("Undo")
  expect headline(tab)[0] == "41.62 t"
}

test "it says so when the target is out of reach" {
  tab = open_tab("/")
  notice = "No plan that was tried meets the target. This one comes closest."
  suggest(tab, "Meet the target for less")
  expect not tab.is_visible(notice)
  enter(tab, "Target cut", "90")
  suggest(tab, "Meet the target for less")
  expect tab.is_visible(notice)
}

test "a suggestion chooses rivals, as one step to undo" {
  tab = open_with_rivals()
  suggest(tab, "Cut the most carbon")
  expect totals(tab) == "55.82 t, $26,746, $119,800"
    and units_bought(tab) == [4, 10, 15, 1, 1, 0, 38]
  expect saving_jobs(tab) == ["Aerogel, Insulation", "Smart controls", "LED tubes, LED lighting"]
  tab.click("Undo")
  expect totals(tab) == "41.62 t, $32,710, $110,950"

  tab.click("Redo")
  suggest(tab, "Put all the money back")
  expect saving_jobs(tab)[0] == "Aerogel, Insulation" and units_bought(tab)[0] == 0
}

test "a suggestion keeps to the budget that was typed before it, and each is a step to undo" {
  tab = open_tab("/")
  tab.type("Budget", "60000")
  suggest(tab, "Cut the most carbon")
  expect units_bought(tab) == [4, 10, 6, 0, 1, 0, 7] and totals(tab) == "32.49 t, $32,287, $59,350"
  tab.click("Undo")
  expect units_bought(tab) == [4, 5, 3, 1, 0, 0, 0] and totals(tab) == "26.56 t, $35,726, $53,450"
  expect tab.value("Budget") == "60000"
  tab.click("Undo")
  expect tab.value("Budget") == "120000" and tab.is_disabled("Undo")
}
