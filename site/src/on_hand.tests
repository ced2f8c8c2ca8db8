// Giving a source its frames on hand: as a list, as pasted names, or as files.
import test_tabs { css, open_tab }
import ./helpers {
  choose, enter, let_notices_go, open_plate, order_rows, paste, reasons, to_order, verdict,
}

with test_tabs

test "frames on hand are tidied as they're entered, and kept after a reload" {
  tab = open_tab("/")
  choose(tab, "Alley plate")
  enter(tab, "Frames on hand", "2031-2050 2008–2019, 2010")
  expect tab.value("Frames on hand") == "2008-2019, 2031-2050\n"
  expect tab.texts(css(".inspector .needed")) == ["33 frames needed: 2007-2019, 2031-2050"]
  tab.reload()
  expect order_rows(tab)[1]
    == "Alley plate | 2007-2019, 2031-2050 | 2008-2019, 2031-2050 | 2007 | 1"
}

test "a list that looks like a slip is refused, with the place and what to do" {
  tab = open_tab("/")
  choose(tab, "Alley plate")
  comma = "Write frame numbers without commas, or put a space after the comma."
  dash = "Close up the range, or put a comma before a negative frame."
  for (list, place, advice) in [
    ("1,001-1,040", "1,001", comma),
    ("2009-2060, 2,070", "2,070", comma),
    ("1001 -1040", "1001 -1040", dash),
    ("2009 –2060", "2009 –2060", dash),
    ("-8 -2", "-8 -2", dash),
  ] {
    enter(tab, "Frames on hand", list)
    expect reasons(tab) == ["“{place}” looks like a slip. {advice}"]
    expect order_rows(tab)[1].ends_with("| 2009-2060 | 2007-2008 | 2") and tab.is_disabled("Undo")
  }
}

test "a bullet is refused, and isn't taken for a minus sign" {
  tab = open_plate()
  for list in [
    " - 1001-1030\n - 1034-1048",
    " – 1001-1030\n – 1034-1048",
    "1001-1030\n - 1034-1048",
  ] {
    paste(tab, "Frames on hand", list)
    expect reasons(tab) == ["“-” isn't a frame, or a range that runs from low to high."]
    expect tab.is_disabled("Undo")
  }
}

test "a dash with no space after it is a minus sign, even if it was meant as a bullet" {
  tab = open_plate()
  paste(tab, "Frames on hand", "-1001-1030")
  expect reasons(tab) == [] and to_order(tab) == "1031-1048"
}

test "a dash with spaces on both sides makes a range, however many there are" {
  tab = open_plate()
  for (list, row) in [
    ("1001  - 1040", "1001-1040 | 1041-1048 | 8"),
    ("-8 - -2, 5", "-8--2, 5 | 1001-1048 | 48"),
    ("1001 -  1040", "1001-1040 | 1041-1048 | 8"),
  ] {
    enter(tab, "Frames on hand", list)
    expect order_rows(tab) == ["Plate | 1001-1048 | {row}"]
  }
}

test "a listing with a heading, a repeated name or an empty file is refused, and its line is quoted" {
  tab = open_plate()
  long = "-rw-r--r-- 1 ann vfx 0 Jan  8 10:02 plate"
  for (lines, quoted) in [
    (".:|plate.1001.exr|proxy||./proxy:|plate.1002.exr", ".:"),
    ("plate.1001.exr|plate.1002.exr|plate.1001.exr", "plate.1001.exr"),
    ("{long}.1001.exr|{long}.1002.exr", "-rw-r--r-- 1 ann vfx 0 Jan 8 10:02 plate.1001.exr"),
    ("0B plate.1001.exr|0B plate.1002.exr", "0B plate.1001.exr"),
  ] {
    paste(tab, "Frames on hand", lines.replace("|", "\n"))
    expect reasons(tab).any(reason => reason.starts_with("“{quoted}” "))
    expect tab.is_disabled("Undo")
  }
}

test "names that can't be trusted are refused, each for its own reason" {
  tab = open_plate()
  for (lines, reason) in [
    (
      "Take 2 wide.1001.exr",
      "“Take 2 wide.1001.exr” isn't one file's name. Give a name on each line, or only numbers.",
    ),
    (
      "Take 0 wide.1001.exr|Take 0 wide.1002.exr",
      "“Take 0 wide.1001.exr” looks like an empty file. Leave those out, or use List from files.",
    ),
    (
      "plate.1001.exr|plate.1001.dpx",
      "Those are two sequences, plate.#.exr and plate.#.dpx. Give just one.",
    ),
  ] {
    paste(tab, "Frames on hand", lines.replace("|", "\n"))
    expect reasons(tab) == [reason] and tab.is_disabled("Undo")
  }
}

test "a long path is quoted whole, and fits its reason and its notice" {
  tab = open_plate()
  path = "{"/ABC_010_0040_plate_acescg_bg01".repeat(4)}.1001.exr"
  paste(tab, "Frames on hand", "{path}\n{path}")
  tab.press("tab")
  expect reasons(tab) == ["“{path}” comes twice. Give just one folder's files."]
  expect tab.has_text(css(".toast"), path)
  expect not tab.overflows_horizontally(css(".inspector .fields, .toast"))
}

test "a listing of one folder is accepted, whatever its files are called" {
  tab = open_plate()
  for lines in [
    "plate.1001.exr|plate.1002.exr|Thumbs.db",
    "Take 2 wide.1001.exr|Take 2 wide.1002.exr",
    `C:\show\plate_1001.exr|C:\show\plate_1002.exr`,
  ] {
    paste(tab, "Frames on hand", lines.replace("|", "\n"))
    expect order_rows(tab) == ["Plate | 1001-1048 | 1001-1002 | 1003-1048 | 46"]
    tab.click("Undo")
  }
}

test "the frames on hand can be listed from files, leaving out an empty one" {
  tab = open_tab("/")
  choose(tab, "Alley plate")
  for name in ["alley.2007.exr", "alley.2009.exr", "roof.1001.exr"] {
    tab.add_file(name, "image/x-exr", "x".bytes)
  }

  tab.add_file("alley.2008.exr", "image/x-exr", [])
  tab.drop_files(css(".files"), ["alley.2007.exr", "alley.2008.exr", "alley.2009.exr"])
  expect tab.value("Frames on hand") == "2007, 2009"
  expect tab.is_visible("Alley plate has 2 frames on hand. 1 empty file was left out.")
  expect order_rows(tab)[1].ends_with("| 2007, 2009 | 2008, 2010-2019, 2031-2050 | 31")
  tab.add_file("notes.txt", "text/plain", [])
  tab.drop_files(css(".files"), ["notes.txt"])
  expect tab.is_visible("Found no frames. Their files need names such as plate.1001.exr.")
  tab.drop_files(css(".files"), ["alley.2007.exr", "roof.1001.exr"])
  expect tab.is_visible("Those are two sequences, alley.#.exr and roof.#.exr. Give just one.")
  expect tab.value("Frames on hand") == "2007, 2009"
}

test "a folder of empty files leaves no frames on hand, until one Undo" {
  tab = open_tab("/")
  choose(tab, "Alley plate")
  tab.add_file("alley.2007.exr", "image/x-exr", [])
  tab.add_file("alley.2008.exr", "image/x-exr", [])
  tab.add_file("Thumbs.db", "application/octet-stream", "x".bytes)
  tab.drop_files(css(".files"), ["alley.2007.exr", "alley.2008.exr", "Thumbs.db"])
  expect order_rows(tab)[1]
    == "Alley plate | 2007-2019, 2031-2050 | None | 2007-2019, 2031-2050 | 33"
  expect verdict(tab)[0] == "44 frames to order"
  expect tab.is_visible("Alley plate has no frames on hand. 2 empty files were left out.")
  tab.click("Undo")
  expect tab.value("Frames on hand") == "2009-2060" and verdict(tab)[0] == "13 frames to order"
}

type Render = absent | empty | whole

test "whichever files are empty, the others' frames are on hand, and the notice counts both" {
  set_time_limit(5m)
  tab = open_tab("/")
  choose(tab, "Alley plate")
  tab.add_file("notes.txt", "text/plain", each("", "x").bytes)
  for row, first in Render.all {
    for column, second in Render.all {
      var names: List<Text> = ["notes.txt"], frames = List<Text>()
      for (frame, render) in [("1", first), ("3", second)] {
        if render is :absent { continue }
        name = "take{row}{column}.{frame}.exr"
        tab.add_file(name, "image/x-exr", if render is :whole { "x" } else { "" })
        names.push(name)
        if render is :whole { frames.push(frame) }
      }

      tab.drop_files(css(".files"), names.map(name => name[..]))
      if names.size == 1 {
        expect tab.value("Frames on hand") == "2009-2060" and tab.is_disabled("Undo")
        expect tab.has_text(css(".toast"), "Their files need names")
      } else {
        counted = ["no frames", "1 frame", "2 frames"][frames.size]
        endings = ["", " 1 empty file was left out.", " 2 empty files were left out."]
        ending = endings[[first, second].count(render => render is :empty)]
        expect tab.value("Frames on hand") == frames.join(", ")
        expect tab.is_visible("Alley plate has {counted} on hand.{ending}")
        tab.click("Undo")
        expect tab.value("Frames on hand") == "2009-2060"
      }

      let_notices_go()
    }
  }
}
