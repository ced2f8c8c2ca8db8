import csv
import test_tabs { BrowserTab, css, open_tab, wait }
import ../helpers { choose, enter, open_new, open_saved_copy, order_rows, verdict, warnings }
import ../rules/shot { longest_name }

with test_tabs

fn rename(tab: BrowserTab, box: Str, name: Str) {
  choose(tab, box)
  enter(tab, "Name", name)
}

fn add_source(tab: BrowserTab, name: Str) {
  tab.click("Add Source")
  enter(tab, "Name", name)
}

test "a name that sources share gets a warning, which lasts, and isn't sent out" {
  tab = open_tab("/")
  rename(tab, "Alley plate", "Rooftop plate")
  expect warnings(tab) == ["2 sources are named “Rooftop plate”."]
  tab.reload()
  expect warnings(tab) == ["2 sources are named “Rooftop plate”."]
  expect verdict(tab)[0] == "13 frames to order"
  tab.click("Copy the order")
  expect (tab.copied() else "").lines()[1..] == [
    "Rooftop plate: 1000, 1031-1033, 1065-1071 (11 frames)",
    "Rooftop plate: 2007-2008 (2 frames)",
  ]

  tab.click("Download CSV")
  expect tab.downloads()[0].text().lines().size == 3
  expect warnings(open_saved_copy(tab)) == ["2 sources are named “Rooftop plate”."]
}

test "each shared name has one warning, which counts sources that lack nothing" {
  tab = open_tab("/")
  rename(tab, "Alley plate", "Rooftop plate")
  add_source(tab, "Rooftop plate")
  expect warnings(tab) == ["3 sources are named “Rooftop plate”."]
  add_source(tab, "Smoke")
  add_source(tab, "Smoke")
  expect warnings(tab) == ["2 sources are named “Smoke”.", "3 sources are named “Rooftop plate”."]
  tab.click("Remove")
  expect warnings(tab) == ["3 sources are named “Rooftop plate”."]
}

test "only sources with exactly the same name are warned of, until Undo" {
  tab = open_tab("/")
  rename(tab, "Motion blur", "Rooftop plate")
  rename(tab, "Alley plate", "rooftop plate")
  expect warnings(tab) == []
  enter(tab, "Name", "Rooftop plate")
  expect warnings(tab) == ["2 sources are named “Rooftop plate”."]
  tab.click("Undo")
  expect warnings(tab) == []
}

test "a count has its comma, and still sorts as a number" {
  tab = open_tab("/")
  enter(tab, "Range to deliver", "1001-3400")
  expect order_rows(tab)[1].ends_with("| -313-2008 | 2,322")
  enter(tab, "Range to deliver", "1001-2100")
  tab.click("Frames to order")
  expect tab.texts(css(".orders .cell")).chunks(5).map(cells => cells[4]) == ["11", "1,022"]
}

test "the notice that the order is copied is clear of the order's buttons, however far it's scrolled" {
  tab = open_tab("/")
  tab.resize(each(901, 1280), 800)
  tab.click("Copy the order")
  wait(1s)  // The notice slides in.
  notice = tab.bounding_box(css(".toast"))
  expect notice.x >= 0.0 and notice.x + notice.width < tab.bounding_box("Download CSV").x
}

// Whether nothing in the Order list is cut off, or has to be scrolled to.
fn shows_whole(tab: BrowserTab) -> Bool {
  not tab.overflows_horizontally(css("html, .orders, .orders :is(.alert, .sources, td, .cell)"))
}

test "two long names can be read to their ends" {
  tab = open_tab("/")
  rename(tab, "Rooftop plate", "ABC_010_0040_plate_acescg_bg01")
  rename(tab, "Alley plate", "ABC_010_0040_plate_acescg_bg02")
  expect order_rows(tab).map(row => row.cut(' ').0)
    == ["ABC_010_0040_plate_acescg_bg01", "ABC_010_0040_plate_acescg_bg02"]
  for width in [390, 800, 852, 1280, 1920] {
    tab.resize(width, 800)
    expect shows_whole(tab)
  }
}

test "a series of long frame numbers keeps its step" {
  tab = open_new("Blank shot")
  enter(tab, "Range to deliver", "20736001-20736048")
  tab.click("Add Retime")
  expect order_rows(tab) == ["Plate | 20736001-20736095x2 | 1001-1048 | 20736001-20736095x2 | 48"]
  for width in [390, 800, 852, 1280, 1920] {
    tab.resize(width, 800)
    expect shows_whole(tab)
  }
}

// 769 is the narrowest window in which the rows aren't cards.
test "the longest names, pieces and counts show whole at any width" {
  set_time_limit(5m)
  tab = open_new("Blank shot")
  enter(tab, "Range to deliver", "-20736048--20736001")
  tab.click("Add Retime")
  enter(tab, "Pivot frame", "-20736001")
  enter(tab, "Speed", "1000000/1")
  add_source(tab, "W".repeat(longest_name))
  rename(tab, "Plate", "W".repeat(longest_name))
  enter(tab, "Clip range", "-50000000--20000000")
  enter(tab, "Frames on hand", "-99999999--39999999x20000000, 1-2, 99999998-99999999")
  expect order_rows(tab).size == 2 and warnings(tab).size == 2
  for width in [390, 480, 600, 768, 769, 790, 820, 900, 901, 1024, 1440, 2560] {
    tab.resize(width, 800)
    expect shows_whole(tab)
  }
}

test "the order can be copied or downloaded" {
  tab = open_tab("/")
  tab.click("Copy the order")
  expect tab.copied() == """
    Frames to order for Rooftop chase (1001-1080)
    Rooftop plate: 1000, 1031-1033, 1065-1071 (11 frames)
    Alley plate: 2007-2008 (2 frames)
    """

  tab.click("Download CSV")
  file = tab.downloads()[0]
  expect file.name == "Rooftop chase order.csv"
  expect file.text().lines()[2]
    == `Alley plate,"frames 2007-2019, 2031-2050",frames 2009-2060,frames 2007-2008,2`
}

test "the CSV is marked as UTF-8, so that Excel keeps a name's accents" {
  tab = open_tab("/")
  choose(tab, "Alley plate")
  enter(tab, "Name", "Allée")
  tab.click("Download CSV")
  file = tab.downloads()[0]
  expect file.body.starts_with("\u{feff}Source,") and csv.rows(file.text(), ',')[2][0] == "Allée"
}

test "what's sent out follows the latest edit, and warns of a missing wire" {
  tab = open_tab("/")
  tab.click("Copy the order")
  choose(tab, "Speed up")
  tab.type("Input", "Nothing")
  warning = "Incomplete: Speed up needs input A for 1001-1047, but nothing is wired to it."
  tab.click("Copy the order")
  expect (tab.copied() else "").lines() == [
    "Frames to order for Rooftop chase (1001-1080)",
    "Alley plate: 2007-2008 (2 frames)",
    warning,
  ]

  tab.click("Download CSV")
  expect csv.rows(tab.downloads()[0].text(), ',')[1..] == [
    ["Rooftop plate", "", "frames 1001-1030, 1034-1064", "", "0"],
    ["Alley plate", "frames 2007-2019, 2031-2050", "frames 2009-2060", "frames 2007-2008", "2"],
    [warning, "", "", "", ""],
  ]
}

test "with two wires missing, the verdict names the first, and the CSV names both" {
  tab = open_tab("/")
  choose(tab, "Dissolve")
  for input in ["Input A", "Input B"] { tab.type(input, "Nothing") }
  a = "Dissolve needs input A for 1001-1047, but nothing is wired to it."
  b = "Dissolve needs input B for 1037-1080, but nothing is wired to it."
  expect verdict(tab) == ["A wire is missing", a] and tab.is_disabled("Copy the order")
  tab.click("Download CSV")
  expect csv.rows(tab.downloads()[0].text(), ',')[3..].map(row => row[0])
    == ["Incomplete: {a}", "Incomplete: {b}"]
}

test "a list that's too long for the table is cut short there, and sent in full" {
  tab = open_new("Harbor timelapse")
  enter(tab, "Range to deliver", "1-400")
  choose(tab, "Dissolve")
  enter(tab, "Dissolve during", "500-510")

  // Delivered frame n takes 4n-3 and 4n-2, and those for the first 24 are on hand.
  all = List.filled_by(376, i => "{97 + 4 * i}-{98 + 4 * i}")
  expect order_rows(tab)[0].ends_with("| {all[..200].join(", ")}, … | 752")
  tab.click("Copy the order")
  expect (tab.copied() else "").lines()[1..] == ["Harbor render: {all.join(", ")} (752 frames)"]
  tab.click("Download CSV")
  expect csv.rows(tab.downloads()[0].text(), ',')[1][3] == "frames {all.join(", ")}"
}

test "a list that's too long for its box is counted there, and copied in full" {
  tab = open_new("Harbor timelapse")
  expect tab.texts(css(`[data-box="1"] .demand`)) == ["70 frames, with gaps"]
  tab.click("Copy the order")
  expect (tab.copied() else "").lines()[1]
    == "Harbor render: 97-98, 101-102, 105-106, 109-110, 113-114, 117-118, 121-122, 125-126, 129-130, 133-134, 137-138 (22 frames)"
}
