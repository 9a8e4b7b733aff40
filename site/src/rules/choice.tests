import ./project { OutOfDate, Project }
import ./samples { jobs, offer_named, rival_project }

fn shown_for(sample: Project, name: Str) -> Prospect {
  prospects(sample.office, sample.plan, offer_named(sample, name).job)[0]
}

fn figures(sample: Project, name: Str) -> Text {
  Prospect { units, share, cut, running_cost, spent, .. } = shown_for(sample, name)
  "{units} of {share}: {cut} t, {running_cost}, {spent}"
}

test "a rival would buy the same share of its job, rounded up, as far as the money goes" {
  sample = rival_project()
  expect figures(sample, "Aerogel") == "4 of 4: 43.51 t, 31845, 118950.00"
  expect figures(sample, "LED tubes") == "8 of 8: 41.66 t, 32692, 109350.00"
  expect figures(sample, "Ground source") == "1 of 2: 41.21 t, 31333, 92950.00"
}

test "choosing takes just the leftovers that its whole units need" {
  var sample = rival_project()
  sample.set_budget(each(118_949.99, 115_950))
  sample.choose(shown_for(sample, "Aerogel"))
  expect jobs(sample)[0] == "Aerogel 27000, Insulation"
  expect jobs(sample)[3] == "Heat pumps 53000, Ground source"

  sample = rival_project()
  sample.set_budget(118_950)
  sample.choose(shown_for(sample, "Aerogel"))
  expect jobs(sample)[0] == "Aerogel 36000, Insulation"
  expect jobs(sample)[3] == "Heat pumps 48000, Ground source"
}

test "a rival is chosen even if the money covers none of it" {
  var sample = rival_project()
  sample.set_budget(60_000)
  shown = shown_for(sample, "Ground source")
  sample.choose(shown)
  expect (shown.units, shown.share) == (0, 1) and jobs(sample)[3] == "Ground source 0, Heat pumps"
}

test "money that bought no unit buys none of the rival either" {
  var sample = rival_project()
  sample.slide(offer_named(sample, "LED lighting").id, 2399)
  sample.choose(shown_for(sample, "LED tubes"))
  expect jobs(sample)[2] == "LED tubes 0, LED lighting"
}

test "a rival isn't chosen if that would no longer give what was shown" {
  var sample = rival_project()
  shown = shown_for(sample, "Aerogel")
  sample.choose(shown_for(sample, each("Aerogel", "LED tubes")))
  expect sample.choose(shown) fails OutOfDate {}
}
