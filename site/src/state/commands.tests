// The keys that work on the page, and on a box that has the focus.
import test_tabs { css, open_tab, role }
import ../helpers { choose, order_rows }

with test_tabs

test "Delete removes the focused box, and the keys undo and redo that" {
  tab = open_tab("/")
  choose(tab, "Motion blur")
  tab.press("delete")
  expect order_rows(tab)[0].starts_with("Rooftop plate | 1001-1070 |")
  tab.press("ctrl+z")
  expect order_rows(tab)[0].starts_with("Rooftop plate | 1000-1071 |")
  tab.press("ctrl+shift+z")
  expect tab.count(css(".box")) == 8
}

test "Delete spares the delivery, and keys in a field are left to the field" {
  tab = open_tab("/")
  choose(tab, "Delivery")
  tab.press("delete")
  expect tab.is_visible("A shot always has one delivery.")
  choose(tab, "Motion blur")
  tab.press_in("Name", "backspace")
  tab.press_in("Name", "p")
  expect tab.count(css(".box")) == 9 and tab.is_visible("Play")
}

test "Space chooses the focused box, Backspace removes it, and P then plays and pauses" {
  tab = open_tab("/")
  tab.press_in(css(`.box[aria-label="Hold the leap"]`), "space")
  expect tab.value("Name") == "Hold the leap" and tab.value("Freeze during") == "1056-1067"
  tab.press("backspace")
  expect tab.count(css(".box")) == 8 and order_rows(tab)[1].starts_with("Alley plate | 2007-2050 |")
  tab.press("p")
  expect tab.is_visible("Pause") and not tab.is_visible("Play")
  tab.press("p")
  expect tab.is_visible("Play") and not tab.is_visible("Pause")
}

test "the help opens and closes" {
  tab = open_tab("/")
  tab.press("?")
  expect tab.has_text(role(:dialog), "Tidy the graph")
  tab.click("Close")
  expect tab.count(role(:dialog)) == 0
}
