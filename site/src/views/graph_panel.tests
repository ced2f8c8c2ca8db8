import test_tabs { css, open_tab }
import ../helpers { choose, enter, order_rows, verdict }

with test_tabs

test "a new box goes after the chosen one, and is chosen in its turn" {
  tab = open_tab("/")
  choose(tab, "Alley plate")
  tab.click("Add Shift")
  expect tab.value("Frames later") == "8"
  expect order_rows(tab)[1].starts_with("Alley plate | 1999-2011, 2023-2042 |")
  tab.click("Undo")
  expect tab.count(css(".box")) == 9 and tab.value("Range to deliver") == "1001-1080"
}

test "a new cut lacks a wire until a source is added to it" {
  tab = open_tab("/")
  tab.click("Add Cut")
  enter(tab, "First frame of B", "1071")
  expect verdict(tab)[1] == "Cut needs input B for 1071-1080, but nothing is wired to it."
  tab.click("Add Source")
  expect order_rows(tab)[2] == "Source | 1071-1080 | None | 1071-1080 | 10"
  expect order_rows(tab)[1].starts_with("Alley plate | 2017-2019, 2031-2050 |")
}

test "the buttons that add boxes stay in one row on a laptop" {
  tab = open_tab("/")
  tab.resize(each(1100, 1260, 1280), 800)
  expect tab.bounding_box("Add Over").y == tab.bounding_box("Add Source").y
}
