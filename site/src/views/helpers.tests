import test_tabs { BrowserTab, css, open_tab }

pub fn open_energy() -> BrowserTab {
  tab = open_tab("/")
  tab.click("Energy")
  tab
}

pub fn enter(tab: BrowserTab, field: Str, text: Str) {
  tab.type(field, text)
  tab.press("enter")
}

pub fn units_bought(tab: BrowserTab) -> List<Int> {
  tab.texts(css(".buys")).filter_map(text => text.cut(' ').0.to_int())
}

// The cut, the distance from the target and the running cost.
pub fn headline(tab: BrowserTab) -> List<Text> { tab.texts(css(".headline dt + dd")) }
