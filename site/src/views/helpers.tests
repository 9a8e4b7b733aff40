import json
import test_tabs { BrowserTab, css, open_blank_tab, open_tab, role }
import ../rules/example { example_project }
import ../rules/project { Project, read_project }
import ../rules/samples { rival_project }

pub fn open_energy() -> BrowserTab {
  tab = open_tab("/")
  tab.click("Energy")
  tab
}

pub fn open_phone() -> BrowserTab {
  tab = open_blank_tab()
  tab.add_touch_screen()
  tab.visit("/")
  tab.resize(390, 800)
  tab
}

pub fn enter(tab: BrowserTab, field: Str, text: Str) {
  tab.type(field, text)
  tab.press("enter")
}

pub fn units_bought(tab: BrowserTab) -> List<Int> {
  tab.texts(css(".buys")).filter_map(text => text.cut(' ').0.to_int())
}

// The cut, the distance from the target and the running cost.
pub fn headline(tab: BrowserTab) -> List<Text> { tab.texts(css(".headline dt + dd")) }

// The cut, the running cost and what's spent.
pub fn totals(tab: BrowserTab) -> Text {
  "{headline(tab)[0]}, {headline(tab)[2]}, {tab.texts(css(".spending b"))[0].cut(' ').0}"
}

// What the toasts say, without the buttons that dismiss them.
pub fn notices(tab: BrowserTab) -> List<Text> {
  tab.texts(css("[data-kind]")).map(text => text.cut_text(" OK ").0.replace(" ×", ""))
}

// Opens the example with three rivals: Aerogel, LED tubes and Ground source.
pub fn open_with_rivals() -> BrowserTab {
  tab = open_tab("/")
  store_project(tab, rival_project())
  tab
}

// Each row under "Use less", as its chosen quote and then its rivals.
pub fn saving_jobs(tab: BrowserTab) -> List<Text> {
  tab.texts(css(".stage-use_less h4")).map(name => {
    tab.texts(css(".measure:has([aria-label='Edit {name}']) :is(h4, h5)")).join(", ")
  })
}

pub fn add_rival(tab: BrowserTab, to: Str, name: Str, price: Str, room: Str, others: [(Str, Str)]) {
  tab.click("Add a rival: {to}")
  tab.type("Name", name)
  tab.type("Price per unit", price)
  tab.type("Room for", room)
  for (field, text) in others { tab.type(field, text) }
  tab.click("Save quote")
}

// The example, with a rival to its heat pumps that's chosen once the solar panels' money is free.
pub fn open_with_ground_source() -> BrowserTab {
  tab = open_tab("/")
  add_rival(tab, "Heat pumps", "Ground source", "30000", "2", [
    ("Upkeep per unit", "200"),
    ("One unit replaces up to", "4500"),
    ("And for that it draws", "27000"),
  ])
  enter(tab, "Money for Solar panels", "0")
  tab.click("Choose Ground source")
  tab
}

pub fn move_to(tab: BrowserTab, name: Str, job: Str) {
  tab.click("Edit {name}")
  tab.type("Same job as", job)
  tab.click("Save quote")
}

pub fn remove_quote(tab: BrowserTab, name: Str) {
  tab.click("Edit {name}")
  tab.click("Remove quote")
}

pub fn change_unit(tab: BrowserTab, fuel: Str, unit: Str) {
  tab.type("{fuel} unit", unit)
  tab.click("Change unit")
}

pub fn suggest(tab: BrowserTab, aim: Str) {
  tab.click("Suggest")
  tab.click(aim)
}

pub fn save_plan_as(tab: BrowserTab, name: Str) {
  tab.click("Save plan")
  enter(tab, "Plan name", name)
}

// Looks at Compare, and goes back to Plan. Each row is a plan's name, its purchases, any mark that
// it's cut back, and its cut, distance from the target, running cost, spending and payback.
pub fn compared(tab: BrowserTab) -> List<Text> {
  tab.click(role(:tab, "Compare"))
  cells = ":is(.title > *, .figure b, .gap, .spent, .payback)"

  // The table counts its rows from 1, and the first has the headings.
  rows = List.filled_by(
    tab.count(css(".title")),
    at => tab.texts(css("[aria-rowindex='{at + 2}'] {cells}")).join(" | "),
  )
  tab.click(role(:tab, "Plan"))
  rows
}

// Stores text as another tab would. A tab that's frozen, or waits behind Back, doesn't hear that.
pub fn store_text(tab: BrowserTab, text: Str, is_heard: Bool = true) {
  tab.store(:local, "project", text, is_heard: is_heard)
}

pub fn store_project(tab: BrowserTab, theirs: Project, is_heard: Bool = true) {
  store_text(tab, json.encode(theirs), is_heard: is_heard)
}

pub fn stored_text(tab: BrowserTab) -> Text? { tab.stored(:local, "project") }

// What a new tab would open, which is the example until something has been stored.
pub fn stored_project(tab: BrowserTab) -> Project {
  text = stored_text(tab) else return example_project()
  read_project(text) else panic("the page stores only projects")
}

// Saves everything to a file, and returns that file's bytes.
pub fn save_to_file(tab: BrowserTab) -> List<u8> {
  tab.click("More")
  tab.click("Save everything to a file")
  (tab.downloads().last() else panic("the page has offered a file")).body
}

pub fn open_file(tab: BrowserTab, bytes: [u8]) {
  tab.add_file("plans.json", "application/json", bytes)
  tab.type(css("input[type=file]"), "plans.json")
}
