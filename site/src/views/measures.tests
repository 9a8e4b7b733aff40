import test_tabs { css, open_tab }
import ./helpers { enter, headline, units_bought }

with test_tabs

test "each measure says what its money buys and cuts" {
  tab = open_tab("/")
  expect units_bought(tab) == [4, 5, 3, 3, 0, 0, 30]
  expect tab.texts(css(".cut"))
    == ["−14.31 t", "−2.00 t", "−4.62 t", "−14.81 t", "0.00 t", "0.00 t", "−5.88 t"]
  expect tab.texts(css("[data-measure='9'] .buys")) == ["3 of 4 at $16,000"]
  expect tab.texts(css("[data-measure='9'] .notes span"))
    == ["$5,000 unspent", "$3,242 per yearly ton", "2.07 t lost to overlap"]
  expect tab.texts(css("[data-measure='10'] .notes")) == ["Slide to give it some money"]
  expect tab.texts(css("[data-measure='11'] .notes")) == ["A unit costs $11,950 more than is free"]
}

test "sliding money away from insulation leaves more for the later measures to cut" {
  tab = open_tab("/")
  tab.type("Slide money to Insulation", "6900")
  expect tab.texts(css("[data-measure='6'] .notes span")) == ["$6,900 unspent"]
  expect tab.texts(css(".cut"))[..4] == ["0.00 t", "−2.86 t", "−4.62 t", "−16.88 t"]
  expect headline(tab)[0] == "30.24 t"
}

test "a slider stops where the money runs out, however often it's pushed" {
  tab = open_tab("/")
  for _ in 0..2 {
    tab.type("Slide money to Solar panels", "100000")
    expect tab.value("Slide money to Solar panels") == "34550"
  }

  expect units_bought(tab) == [4, 5, 3, 3, 0, 0, 40]
  expect tab.value("Slide money to Heat pumps") == "48000"
  expect tab.is_disabled("One more of Solar panels")
}

test "the buttons and the arrow keys go by whole units" {
  tab = open_tab("/")
  tab.click("Less for Heat pumps")
  expect tab.value("Slide money to Heat pumps") == "48000"
  tab.press_in("Slide money to Heat pumps", "left")
  expect tab.value("Slide money to Heat pumps") == "32000"
  tab.click("One more of LED lighting")
  tab.press_in("Slide money to Electric cars", "right")
  tab.press_in("Slide money to Electric cars", "right")
  expect tab.value("Slide money to Electric cars") == "21000"
  expect units_bought(tab) == [4, 5, 4, 2, 0, 1, 30]
}

test "a sum can be typed, and one that makes no sense changes nothing" {
  tab = open_tab("/")
  enter(tab, "Money for LED lighting", "4799.99")
  expect units_bought(tab)[2] == 1 and tab.is_visible("$2,399.99 unspent")
  enter(tab, "Money for LED lighting", each("-5", "lots", ""))
  expect units_bought(tab)[2] == 1 and tab.is_visible("$2,399.99 unspent")
}

test "the money box shows a plain sum, and refuses one in Budget's words" {
  tab = open_tab("/")
  expect tab.value("Money for Insulation") == "28000"
  (typed, message) = each(
    ("-5", "Enter a sum from 0 to 1,000,000,000."),
    ("1000000001", "Enter a sum from 0 to 1,000,000,000."),
    ("lots", "Enter a plain number such as 1.50, with at most 2 decimal places."),
  )
  enter(tab, "Budget", typed)
  enter(tab, "Money for Insulation", typed)
  expect tab.texts(css(".field-error")) == [message, message]

  tab.click("Less for Insulation")
  expect tab.value("Money for Insulation") == "21000"
  expect tab.count(css(".measure .field-error")) == 0
  enter(tab, "Money for Insulation", "7000.25")
  expect tab.value("Money for Insulation") == "7000.25" and tab.is_focused("Money for Insulation")
}

test "a refused sum moves nothing, so a press elsewhere still lands" {
  tab = open_tab("/")
  tab.resize(each(360, 1366), 800)
  place = tab.bounding_box("Less for Smart controls")
  tab.type("Money for Insulation", "lots")
  tab.click("Less for Smart controls")
  expect tab.is_visible(css(".measure .field-error")) and units_bought(tab)[1] == 4
  expect tab.bounding_box("Less for Smart controls") == place
}

test "the track shows what's spent, left over and in reach" {
  tab = open_tab("/")
  expect tab.attribute("Slide money to Heat pumps", "style")
    == "--unit: 25%; --spent: 75%; --money: 82.81%; --reach: 89.14%;"
}

test "a plan outlasts a reload, and two tabs can't spend the same money" {
  (first, second) = (open_tab("/"), open_tab("/"))
  first.click("One more of Electric water heater")
  second.type("Slide money to Solar panels", "100000")
  first.reload()
  expect units_bought(first) == [4, 5, 3, 3, 1, 0, 33]
    and units_bought(second) == units_bought(first)
}

test "reordering two savings moves the credit between them, and the total stays" {
  tab = open_tab("/")
  tab.focus(css("li:has([data-measure='7']) > button"))
  for key in ["space", "up", "space"] { tab.press(key) }
  expect tab.texts(css(".chart .name"))[1..3] == ["Smart controls", "Insulation"]
  expect tab.texts(css(".cut"))[..2] == ["−2.86 t", "−13.45 t"]
  expect headline(tab)[0] == "41.62 t"
}

// A panel costs $850, and cuts 560 kWh at 0.35 kg each.
test "a panel costs the same per ton, however many are bought" {
  tab = open_tab("/")
  enter(tab, "Money for Solar panels", each("850", "1700", "2550"))
  expect tab.texts(css("[data-measure='12'] .notes span")) == ["$4,337 per yearly ton"]
}
