import test_tabs { css, open_tab }
import ./helpers { order_rows, verdict }

with test_tabs

test "the first visit says what the example shot is short of" {
  tab = open_tab("/")
  expect verdict(tab) == [
    "13 frames to order",
    "That holds up 12 of 80 delivered frames: 1001, 1020-1023, 1043-1047, 1079-1080",
  ]
  expect order_rows(tab) == [
    "Rooftop plate | 1000-1071 | 1001-1030, 1034-1064 | 1000, 1031-1033, 1065-1071 | 11",
    "Alley plate | 2007-2019, 2031-2050 | 2009-2060 | 2007-2008 | 2",
  ]
}

test "the order can be copied or downloaded" {
  tab = open_tab("/")
  tab.click("Copy the order")
  expect tab.copied() == """
    Frames to order for Rooftop chase (1001-1080)
    Rooftop plate: 1000, 1031-1033, 1065-1071 (11 frames)
    Alley plate: 2007-2008 (2 frames)
    """

  tab.click("Download CSV")
  file = tab.downloads()[0]
  expect file.name == "Rooftop chase order.csv"
  expect file.text().lines()[2]
    == `Alley plate,"frames 2007-2019, 2031-2050",frames 2009-2060,frames 2007-2008,2`
}
