import test_tabs { css, open_tab, role }
import ./helpers {
  enter, headline, open_file, open_with_ground_source, save_to_file, store_text, totals,
  units_bought,
}

with test_tabs

test "a person can go from an empty office to a plan that meets their target" {
  tab = open_tab("/")
  tab.click("Start your own")
  expect not tab.is_visible("Start your own")
  tab.click(role(:tab, "Plan"))
  tab.click("Enter your energy use")
  tab.type("Another use", "Everything")
  enter(tab, "Its yearly use", "10000")
  enter(tab, "Electricity factor", "0.5")
  tab.click(role(:tab, "Plan"))
  expect headline(tab) == ["0.00 t", "1.50 t short", "$1,600"]

  tab.click("Add a quote: Clean the supply")
  tab.type("Name", "Panels")
  tab.type("Price per unit", "900")
  tab.type("Room for", "20")
  enter(tab, "One unit supplies", "500")
  tab.type("Slide money to Panels", "6000")
  expect headline(tab) == ["1.50 t", "On target", "$1,120"]
  expect tab.texts(css(".spending b")) == ["$5,400 spent", "$44,600 unspent"]
}

test "work isn't replaced without asking" {
  tab = open_tab("/")
  tab.click("Less for Insulation")
  tab.click("Start your own")
  tab.click("Cancel")
  expect units_bought(tab)[0] == 3
  tab.click("More")
  tab.click("Go back to the example")
  tab.click("Replace")
  expect units_bought(tab)[0] == 4
}

test "a saved file opens in another browser" {
  (office, home) = (open_tab("/"), open_tab("/", browser: "home"))
  office.click("Less for Insulation")
  open_file(home, save_to_file(office))
  expect units_bought(home) == [3, 5, 3, 3, 0, 0, 30]
}

test "a file of some other kind is refused" {
  tab = open_tab("/")
  open_file(tab, `{"budget": 5}`.bytes)
  expect tab.is_visible("That file wasn’t saved by this planner, or has been damaged.")
  expect tab.is_disabled("Undo")
}

test "a file whose quote works on a missing use is refused" {
  tab = open_tab("/")
  damaged = json.encode(example_project()).replace(`"use_id":1,`, `"use_id":99,`)
  open_file(tab, damaged.bytes)
  expect tab.is_visible("That file wasn’t saved by this planner, or has been damaged.")
  expect tab.is_disabled("Undo")
}

test "a file or a stored text with a misspelled name is refused" {
  tab = open_tab("/")
  (right, wrong) =
    each((`"rates"`, `"ratse"`), (`"saved_plans"`, `"saved_plan"`), (`"upkeep":150`, `"upkep":150`))
  damaged = json.encode(example_project()).replace(right, wrong)
  open_file(tab, damaged.bytes)
  expect headline(tab) == ["41.62 t", "4.88 t short", "$32,710"] and tab.is_disabled("Undo")
  expect tab.is_visible("That file wasn’t saved by this planner, or has been damaged.")

  store_text(tab, damaged)
  tab.reload()
  expect tab.has_text(css(".alert"), "couldn’t be read")
}

// The page saved this before it kept a plan's order, converted units or refused unknown names.
const first_version: [u8] = embed "golden/first_version.json"

test "what the first version saved still opens, with each plan in the order that was stored" {
  tab = open_tab("/")
  if each(true, false) {
    open_file(tab, first_version)
  } else {
    store_text(tab, first_version.utf8_lossy())
  }

  tab.click("Compare")
  expect tab.texts(css(".cut b")) == ["-36.30 t", "32.76 t", "31.92 t", "7.80 t", "-36.30 t"]
  expect save_to_file(tab) == first_version
}

// Its chosen rival has a `job_id`, and the quote that this displaced has a `job`.
const chosen_rival: [u8] = embed "golden/chosen_rival.json"

test "a project with a chosen rival is saved byte for byte as it always was, and opens the same" {
  saved = save_to_file(open_with_ground_source())
  expect saved.size == 2112 and saved == chosen_rival
  home = open_tab("/", browser: "home")
  open_file(home, saved)
  expect totals(home) == "39.88 t, $33,273, $97,450" and save_to_file(home) == chosen_rival
}

test "the page says so if what the browser kept can't be read" {
  tab = open_tab("/")
  store_text(tab, "damaged")
  tab.reload()
  expect tab.has_text(css(".alert"), "couldn’t be read")
}

test "work that can't be read can be saved to a file, even after new work has replaced it" {
  tab = open_tab("/")
  store_text(tab, "damaged")
  tab.reload()
  tab.click("Less for Insulation")
  tab.click("More")
  tab.click("Save what couldn’t be read")
  expect tab.downloads().map(file => file.text()) == ["damaged"]
}

type Event = damage | change | reload

test "every text that couldn't be read is offered once, whatever has happened since" {
  tab = open_tab("/")
  var damaged = List<Text>(), is_readable = true
  for at in 0..4 {
    match each(Event.damage, Event.change, Event.reload) {
      :damage => if is_readable {
        damaged.push("damaged {at}")
        store_text(tab, "damaged {at}")
        is_readable = false
      }
      :change => {
        tab.click("Less for Solar panels")
        is_readable = true
      }
      :reload => tab.reload()
    }
  }

  tab.click("More")
  expect tab.is_visible("Save what couldn’t be read") == (damaged.size > 0)
  if damaged.size > 0 { tab.click("Save what couldn’t be read") }
  expect tab.downloads().map(file => file.text()).sorted() == damaged
}
