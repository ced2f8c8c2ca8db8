// The page as a whole. Each panel's tests are beside its view.
import test_tabs { css, open_tab }
import ./helpers { click_frame, deliver, enter, open_new, order_rows, to_order, verdict }

with test_tabs

test "the first visit says what the example shot is short of" {
  tab = open_tab("/")
  expect verdict(tab) == [
    "13 frames to order",
    "That holds up 12 of 80 delivered frames: 1001, 1020-1023, 1043-1047, 1079-1080",
  ]
  expect order_rows(tab) == [
    "Rooftop plate | 1000-1071 | 1001-1030, 1034-1064 | 1000, 1031-1033, 1065-1071 | 11",
    "Alley plate | 2007-2019, 2031-2050 | 2009-2060 | 2007-2008 | 2",
  ]
}

test "README.md's example gives the order that it shows" {
  tab = open_new("Blank shot")
  tab.click("Add Retime")
  enter(tab, "Speed", "250%")
  deliver(tab, "1001-1024")
  expect verdict(tab) == ["7 frames to order", "That holds up 5 of 24 delivered frames: 1020-1024"]
  expect to_order(tab) == "1049, 1051, 1053-1054, 1056, 1058-1059"
  tab.click("Copy the order")
  expect tab.copied() == """
    Frames to order for Untitled shot (1001-1024)
    Plate: 1049, 1051, 1053-1054, 1056, 1058-1059 (7 frames)
    """

  click_frame(tab, "Frames of Plate", 1011)
  expect tab.texts(css(".damage-note p")) == ["Plate 1011 would spoil 1 delivered frame: 1005"]
}

test "the page fits a phone" {
  tab = open_tab("/")
  tab.resize(360, 740)
  expect not tab.overflows_horizontally(css("html"))
}

test "the page survives random use" {
  set_time_limit(120s)
  open_tab("/").run_random_steps(80)
}
