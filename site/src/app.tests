// The page as a whole. Each panel's tests are beside its view.
import test_tabs { css, open_tab }
import ./helpers { order_rows, verdict }

with test_tabs

test "the first visit says what the example shot is short of" {
  tab = open_tab("/")
  expect verdict(tab) == [
    "13 frames to order",
    "That holds up 12 of 80 delivered frames: 1001, 1020-1023, 1043-1047, 1079-1080",
  ]
  expect order_rows(tab) == [
    "Rooftop plate | 1000-1071 | 1001-1030, 1034-1064 | 1000, 1031-1033, 1065-1071 | 11",
    "Alley plate | 2007-2019, 2031-2050 | 2009-2060 | 2007-2008 | 2",
  ]
}

test "the page fits a phone" {
  tab = open_tab("/")
  tab.resize(360, 740)
  expect not tab.overflows_horizontally(css("html"))
}

test "the page survives random use" {
  set_time_limit(120s)
  open_tab("/").run_random_steps(80)
}
