import csv
import test_tabs { css, open_tab, role }
import ./helpers { choose, enter, let_notices_go, open_new, open_touch_tab, order_rows, verdict }

with test_tabs

test "the first visit says what the example shot is short of" {
  tab = open_tab("/")
  expect verdict(tab) == [
    "13 frames to order",
    "That holds up 12 of 80 delivered frames: 1001, 1020-1023, 1043-1047, 1079-1080",
  ]
  expect order_rows(tab) == [
    "Rooftop plate | 1000-1071 | 1001-1030, 1034-1064 | 1000, 1031-1033, 1065-1071 | 11",
    "Alley plate | 2007-2019, 2031-2050 | 2009-2060 | 2007-2008 | 2",
  ]
}

test "the order can be copied or downloaded" {
  tab = open_tab("/")
  tab.click("Copy the order")
  expect tab.copied() == """
    Frames to order for Rooftop chase (1001-1080)
    Rooftop plate: 1000, 1031-1033, 1065-1071 (11 frames)
    Alley plate: 2007-2008 (2 frames)
    """

  tab.click("Download CSV")
  file = tab.downloads()[0]
  expect file.name == "Rooftop chase order.csv"
  expect file.text().lines()[2]
    == `Alley plate,"frames 2007-2019, 2031-2050",frames 2009-2060,frames 2007-2008,2`
}

test "the CSV is marked as UTF-8, so that Excel keeps a name's accents" {
  tab = open_tab("/")
  choose(tab, "Alley plate")
  enter(tab, "Name", "Allée")
  tab.click("Download CSV")
  file = tab.downloads()[0]
  expect file.body.starts_with("\u{feff}Source,") and csv.rows(file.text(), ',')[2][0] == "Allée"
}

test "what's sent out follows the latest edit, and warns of a missing wire" {
  tab = open_tab("/")
  tab.click("Copy the order")
  choose(tab, "Speed up")
  tab.type("Input", "Nothing")
  warning = "Incomplete: Speed up needs input A for 1001-1047, but nothing is wired to it."
  tab.click("Copy the order")
  expect (tab.copied() else "").lines() == [
    "Frames to order for Rooftop chase (1001-1080)",
    "Alley plate: 2007-2008 (2 frames)",
    warning,
  ]

  tab.click("Download CSV")
  expect csv.rows(tab.downloads()[0].text(), ',')[1..] == [
    ["Rooftop plate", "", "frames 1001-1030, 1034-1064", "", "0"],
    ["Alley plate", "frames 2007-2019, 2031-2050", "frames 2009-2060", "frames 2007-2008", "2"],
    [warning, "", "", "", ""],
  ]
}

test "a list that's too long for the table is cut short there, and sent in full" {
  tab = open_new("Harbor timelapse")
  enter(tab, "Range to deliver", "1-400")
  choose(tab, "Dissolve")
  enter(tab, "Dissolve during", "500-510")

  // Delivered frame n takes 4n-3 and 4n-2, and those for the first 24 are on hand.
  all = List.filled_by(376, i => "{97 + 4 * i}-{98 + 4 * i}")
  expect order_rows(tab)[0].ends_with("| {all[..200].join(", ")}, … | 752")
  tab.click("Copy the order")
  expect (tab.copied() else "").lines()[1..] == ["Harbor render: {all.join(", ")} (752 frames)"]
  tab.click("Download CSV")
  expect csv.rows(tab.downloads()[0].text(), ',')[1][3] == "frames {all.join(", ")}"
}

test "a list that's too long for its box is counted there, and copied in full" {
  tab = open_new("Harbor timelapse")
  expect tab.texts(css(`[data-box="1"] .demand`)) == ["70 frames, with gaps"]
  tab.click("Copy the order")
  expect (tab.copied() else "").lines()[1]
    == "Harbor render: 97-98, 101-102, 105-106, 109-110, 113-114, 117-118, 121-122, 125-126, 129-130, 133-134, 137-138 (22 frames)"
}

test "Delete removes the focused box, and the keys undo and redo that" {
  tab = open_tab("/")
  choose(tab, "Motion blur")
  tab.press("delete")
  expect order_rows(tab)[0].starts_with("Rooftop plate | 1001-1070 |")
  tab.press("ctrl+z")
  expect order_rows(tab)[0].starts_with("Rooftop plate | 1000-1071 |")
  tab.press("ctrl+shift+z")
  expect tab.count(css(".box")) == 8
}

test "Delete spares the delivery, and keys in a field are left to the field" {
  tab = open_tab("/")
  choose(tab, "Delivery")
  tab.press("delete")
  expect tab.is_visible("A shot always has one delivery.")
  choose(tab, "Motion blur")
  tab.press_in("Name", "backspace")
  tab.press_in("Name", "p")
  expect tab.count(css(".box")) == 9 and tab.is_visible("Play")
}

test "the help opens and closes" {
  tab = open_tab("/")
  tab.press("?")
  expect tab.has_text(role(:dialog), "Tidy the graph")
  tab.click("Close")
  expect tab.count(role(:dialog)) == 0
}

// The reason appears as the field is left, which is between the press and the release.
test "the reason for a refused frame doesn't move a button from under the pointer" {
  tab = open_tab("/")
  tab.type(each("Delivered frame", "Damaged"), "0.5")
  tab.click("Download CSV")
  expect tab.downloads().size == 1 and tab.count(css("small.danger")) == 1
}

test "a damaged range that's just been typed is marked as missing at the first click" {
  tab = open_tab("/")
  tab.type("Damaged", "2007-2011")
  tab.click("Mark as missing")
  expect order_rows(tab)[1].ends_with("| 2012-2060 | 2007-2011 | 5")
}

// Each entry changes the size of something, and a click that misses fails the test.
test "no entry, accepted or refused, makes the next click miss" {
  set_time_limit(5m)
  tab = open_tab("/")
  tab.resize(each(390, 1280), 800)
  for (field, text, control) in [
    ("Range to deliver", "1001-1030", "Download CSV"),
    ("Range to deliver", "1001-1300", "Copy the order"),
    ("Range to deliver", "?", "Wider frames"),
    ("Damaged", "2007-2011", "Mark as missing"),
    ("Range to deliver", "1002-1019", "Tidy"),
    ("Shot name", "The long take on the roof, just before the leap to the alley", "Save"),
  ] {
    tab.type(field, text)
    tab.click(control)
    tab.press_in(field, "escape")
    let_notices_go()
  }

  choose(tab, "Alley plate")
  tab.type("Name", " ")
  tab.click("List from files")

  expect tab.downloads().size == 2 and tab.is_enabled("Narrower frames")
  expect (tab.copied() else "").starts_with("Frames to order for Rooftop chase (1001-1300)")
  expect order_rows(tab)[1] == "Alley plate | None | 2012-2060 | None | 0"
}

test "a damaged range that's just been typed is marked as missing at the first tap" {
  tab = open_touch_tab(1280, 800)
  tab.type("Damaged", "2007-2011")
  tab.tap("Mark as missing")
  expect order_rows(tab)[1].ends_with("| 2012-2060 | 2007-2011 | 5")
  expect verdict(tab)[0] == "16 frames to order"
}

test "a toast that appears under a finger doesn't take its tap" {
  tab = open_touch_tab(390, 720)
  tab.type("Delivered frame", "0.5")
  tab.tap("Download CSV")
  expect tab.downloads().size == 1 and tab.count(css(".toast")) == 1
}

test "the page fits a phone" {
  tab = open_tab("/")
  tab.resize(360, 740)
  expect not tab.overflows_horizontally(css("html"))
}

test "the page survives random use" {
  set_time_limit(120s)
  open_tab("/").run_random_steps(80)
}
