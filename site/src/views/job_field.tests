import test_tabs { BrowserTab, css, open_tab, role }
import ../rules/example { example_project }
import ./helpers {
  enter, move_to, open_with_rivals, remove_quote, saving_jobs, store_project, units_bought,
}

with test_tabs

fn options(tab: BrowserTab) -> List<Text> { tab.texts(css("[name=job] option")) }

const refusal = "That job has just been removed. Choose another."

test "a rival's form is filled in from the chosen quote, but for its name" {
  tab = open_tab("/")
  tab.click("Add a rival: Electric cars")
  labels = [
    "Name",
    "Price per unit",
    "Room for",
    "Works on",
    "And for that it draws",
    "Same job as",
  ]
  expect labels.map(label => tab.value(label)) == ["", "21000", "3", "3", "4200", "11"]
  enter(tab, "Name", "Vans")
  expect tab.texts(css("[data-measure='11'] h5")) == ["Vans"] and units_bought(tab).size == 7
}

test "a form offers the stage's jobs that have another quote" {
  tab = open_with_rivals()
  (opener, offered) = each(
    ("Add a quote: Use less", "Insulation, Smart controls, LED lighting, A job of its own"),
    ("Edit Insulation", "Insulation, Smart controls, LED lighting, A job of its own"),
    ("Edit Aerogel", "Insulation, Smart controls, LED lighting, A job of its own"),
    ("Edit Smart controls", "Insulation, LED lighting, A job of its own"),
    ("Edit Solar panels", "A job of its own"),
  )
  tab.click(opener)
  expect options(tab).join(", ") == offered
}

test "an ordinary edit moves nothing" {
  tab = open_with_rivals()
  for name in ["Insulation", "Smart controls", "LED tubes"] {
    tab.click("Edit {name}")
    enter(tab, "Name", "{name} 2")
  }

  expect saving_jobs(tab)
    == ["Insulation 2, Aerogel", "Smart controls 2", "LED lighting, LED tubes 2"]
  expect units_bought(tab) == [4, 5, 3, 3, 0, 0, 30]
}

test "a quote that moves gives back its money, and a job with no quote goes" {
  tab = open_with_rivals()
  move_to(tab, "Smart controls", "LED lighting")
  move_to(tab, "Insulation", "A job of its own")
  expect saving_jobs(tab) == ["Aerogel", "LED lighting, Smart controls, LED tubes", "Insulation"]
  expect units_bought(tab)[..3] == [0, 3, 0] and tab.is_visible("$34,300 not yet assigned")
  tab.click("Undo")
  expect saving_jobs(tab)[0] == "Insulation, Aerogel" and units_bought(tab)[0] == 4
}

test "a rival may work on another use, and takes the job when the chosen quote's use goes" {
  tab = open_with_rivals()
  tab.click("Edit Aerogel")
  tab.type("Works on", "Cooling and computers")
  tab.click("Save quote")
  expect saving_jobs(tab)[0] == "Insulation, Aerogel"
    and tab.value("Money for Insulation") == "28000"

  tab.click("Energy")
  tab.click("Remove Heating")
  expect tab.is_visible(
    "That also removes “Insulation”, “Smart controls”, “Heat pumps”, and “Ground source”."
  )
  tab.click(role(:button, "Remove"))
  tab.click(role(:tab, "Plan"))
  expect saving_jobs(tab) == ["Aerogel", "LED lighting, LED tubes"]
  expect tab.value("Money for Aerogel") == "0" and tab.texts(css("h5")) == ["LED tubes"]
}

test "a quote whose job another tab removes has to be given another" {
  (first, second) = (open_tab("/"), open_tab("/"))
  first.click("Add a rival: Insulation")
  if each(true, false) {
    remove_quote(second, "Insulation")
  } else {
    move_to(second, "Insulation", "LED lighting")
  }

  enter(first, "Name", "Wool")
  expect first.is_visible(refusal) and first.is_visible("Another tab has removed that job.")
  expect not second.is_visible("Wool")

  first.type("Same job as", "Smart controls")
  first.click("Save quote")
  expect saving_jobs(second)[0] == "Smart controls, Wool" and second.is_visible("Wool")
}

test "a quote whose job goes at the very moment of saving is refused, and stays in its form" {
  tab = open_tab("/")
  tab.click("Add a rival: Insulation")
  var theirs = example_project()
  theirs.remove_quote(example_project().plan.measures[0].offer)
  store_project(tab, theirs, is_heard: false)
  enter(tab, "Name", "Wool")
  expect tab.is_visible(refusal) and tab.value("Name") == "Wool"
  tab.type("Same job as", "A job of its own")
  tab.click("Save quote")
  expect saving_jobs(tab) == ["Smart controls", "LED lighting", "Wool"]
}

test "a form doesn't take another job that now has its job's id" {
  (first, second) = (open_tab("/"), open_tab("/"))
  for name in ["Wool", "Cork"] {
    second.click("Add a rival: Insulation")
    second.type("Same job as", "A job of its own")
    enter(second, "Name", name)
    if name == "Wool" {
      first.click("Add a rival: Wool")
      second.click("Undo")
    }
  }

  enter(first, "Name", "Felt")
  expect first.is_visible(refusal) and saving_jobs(second)[3] == "Cork"
}

test "a form keeps its job while another tab renames, moves or removes the chosen quote" {
  (first, second) = (open_with_rivals(), open_tab("/"))
  first.click("Add a rival: Insulation")
  if each(true, false) {
    remove_quote(second, "Insulation")
  } else {
    move_to(second, "Insulation", "A job of its own")
  }

  second.click("Edit Aerogel")
  enter(second, "Name", "Cork")
  enter(first, "Name", "Wool")
  expect saving_jobs(second)[0] == "Cork, Wool"
}

test "an ordinary edit moves nothing, though another tab adds or removes the only rival" {
  (first, second) = (open_tab("/"), open_tab("/"))
  first.click("Edit Insulation")
  second.click("Add a rival: Insulation")
  enter(second, "Name", "Wool")
  enter(first, "Name", "Loft")
  expect saving_jobs(second)[0] == "Loft, Wool"

  first.click("Edit Loft")
  remove_quote(second, "Wool")
  enter(first, "Name", "Roof")
  expect saving_jobs(second)[0] == "Roof" and units_bought(second)[0] == 4
}

test "the page asks before it's left with another job picked" {
  tab = open_tab("/")
  tab.click("Edit Insulation")
  tab.type("Same job as", "LED lighting")
  tab.reload()
  expect tab.browser_messages() == ["Leave site?"]
}

test "a quote that another tab moves during an edit is saved as a new one" {
  (first, second) = (open_with_rivals(), open_tab("/"))
  first.click("Edit Aerogel")
  move_to(second, "Aerogel", "Smart controls")
  enter(first, "Name", "Cork")
  expect saving_jobs(second)[..2] == ["Insulation, Cork", "Smart controls, Aerogel"]
  expect first.is_visible("Another tab changed this quote, so yours was added as a new one.")
}
