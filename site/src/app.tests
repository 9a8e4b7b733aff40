import test_tabs { css, open_tab, role }

with test_tabs

test "every screen fits a phone" {
  tab = open_tab("/")
  tab.resize(360, 740)
  expect tab.texts(css(".ticker span")) == ["−41.62 t", "4.88 t short", "$9,050 to spend"]
  for screen in ["Plan", "Compare", "Energy"] {
    tab.click(role(:tab, screen))
    expect not tab.overflows_horizontally(css("html"))
  }

  expect tab.bounding_box("Natural gas price").width > 70.0
}

test "clicking and typing at random never breaks the page" {
  set_time_limit(120s)
  tab = open_tab("/")
  tab.click(role(:tab, each("Energy", "Plan", "Compare")))
  tab.run_random_steps(80)
}
