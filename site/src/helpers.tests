// Ways to read the page, which its tests share.
import test_tabs { BrowserTab, css }

pub fn verdict(tab: BrowserTab) -> List<Text> { tab.texts(css(".verdict > *")) }

// Each row of the order list, with bars between its cells.
pub fn order_rows(tab: BrowserTab) -> List<Text> {
  tab.texts(css(".orders td span")).chunks(5).map(cells => cells.join(" | "))
}

pub fn choose(tab: BrowserTab, name: Str) { tab.click(css(`.box[aria-label="` + name + `"]`)) }

pub fn enter(tab: BrowserTab, field: Str, text: Str) {
  tab.type(field, text)
  tab.press_in(field, "enter")
}
