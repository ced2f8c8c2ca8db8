import test_tabs { css, open_tab }
import ../helpers { choose, enter, order_rows, verdict }

with test_tabs

test "a shorter delivery asks nothing of a dissolve's second clip" {
  tab = open_tab("/")
  enter(tab, "Range to deliver", "1002-1019")
  expect verdict(tab)
    == ["Every needed frame is on hand", "The delivery's 18 frames can be made now."]
  expect order_rows(tab) == [
    "Rooftop plate | 1001-1029 | 1001-1030, 1034-1064 | None | 0",
    "Alley plate | None | 2009-2060 | None | 0",
  ]
  expect tab.is_disabled("Copy the order")
  choose(tab, "Alley plate")
  expect tab.is_visible("No delivered frame shows this box.")
}

test "an input can be unwired, and is never offered a box that would make a loop" {
  tab = open_tab("/")
  choose(tab, "Speed up")
  tab.type("Input", "Nothing")
  expect verdict(tab)
    == ["A wire is missing", "Speed up needs input A for 1001-1047, but nothing is wired to it."]
  expect tab.count(css("option", text: "Dissolve")) == 0
  expect tab.count(css("option", text: "Line up")) == 1
  tab.type("Input", "Rooftop plate")
  expect order_rows(tab)[0].starts_with("Rooftop plate | 1001-1070 |")
}

test "removing the freeze closes the gap that it left" {
  tab = open_tab("/")
  choose(tab, "Hold the leap")
  tab.click("Remove")
  expect order_rows(tab)[1].starts_with("Alley plate | 2007-2050 |")
}

test "a shot that asks for too much has no order list, and can be mended" {
  tab = open_tab("/")
  enter(tab, "Range to deliver", "1001-999999")
  expect verdict(tab)[1]
    == "Delivery is asked for more than 50,000 frames, so no frames can be listed."
  expect order_rows(tab).is_empty()
  enter(tab, "Range to deliver", "1001-1080")
  expect order_rows(tab).size == 2
}

test "two tabs show each other's changes, and Undo in one can't erase the other's" {
  (one, other) = (open_tab("/"), open_tab("/"))
  enter(one, "Range to deliver", "1001-1010")
  expect other.value("Range to deliver") == "1001-1010" and one.is_enabled("Undo")
  enter(other, "Range to deliver", "1001-1020")
  expect one.value("Range to deliver") == "1001-1020" and one.is_disabled("Undo")
}
