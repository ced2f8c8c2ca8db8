import test_tabs { BrowserTab, css, open_tab, role }
import ../helpers {
  choose, enter, leave_field, let_notices_go, open_plate, order_rows, paste, reasons, verdict,
}

with test_tabs

test "a shorter delivery asks nothing of a dissolve's second clip" {
  tab = open_tab("/")
  enter(tab, "Range to deliver", "1002-1019")
  expect verdict(tab)
    == ["Every needed frame is on hand", "The delivery's 18 frames can be made now."]
  expect order_rows(tab) == [
    "Rooftop plate | 1001-1029 | 1001-1030, 1034-1064 | None | 0",
    "Alley plate | None | 2009-2060 | None | 0",
  ]
  expect tab.is_disabled("Copy the order")
  choose(tab, "Alley plate")
  expect tab.is_visible("No delivered frame shows this box.")
}

test "frames on hand are tidied as they're entered, and kept after a reload" {
  tab = open_tab("/")
  choose(tab, "Alley plate")
  enter(tab, "Frames on hand", "2031-2050 2008–2019, 2010")
  expect tab.value("Frames on hand") == "2008-2019, 2031-2050\n"
  expect tab.texts(css(".inspector .needed")) == ["33 frames needed: 2007-2019, 2031-2050"]
  tab.reload()
  expect order_rows(tab)[1]
    == "Alley plate | 2007-2019, 2031-2050 | 2008-2019, 2031-2050 | 2007 | 1"
}

test "an entry that's refused changes nothing, and stays until Escape" {
  tab = open_tab("/")
  choose(tab, "Speed up")
  enter(tab, "Speed", "2")
  expect tab.has_text(role(:alert), "such as 150%") and tab.value("Speed") == "2"
  expect verdict(tab)[0] == "13 frames to order" and tab.is_disabled("Undo")
  tab.press_in("Speed", "escape")
  expect tab.count(role(:alert)) == 0 and tab.value("Speed") == "150%"
}

test "a list that looks like a slip is refused, with the place and what to do" {
  tab = open_tab("/")
  choose(tab, "Alley plate")
  comma = "Write frame numbers without commas, or put a space after the comma."
  dash = "Close up the range, or put a comma before a negative frame."
  for (list, place, advice) in [
    ("1,001-1,040", "1,001", comma),
    ("2009-2060, 2,070", "2,070", comma),
    ("1001 -1040", "1001 -1040", dash),
    ("2009 –2060", "2009 –2060", dash),
    ("-8 -2", "-8 -2", dash),
  ] {
    enter(tab, "Frames on hand", list)
    expect reasons(tab) == ["“{place}” looks like a slip. {advice}"]
    expect order_rows(tab)[1].ends_with("| 2009-2060 | 2007-2008 | 2") and tab.is_disabled("Undo")
  }
}

test "a bullet is refused, and isn't taken for a minus sign" {
  tab = open_plate()
  for list in [
    " - 1001-1030\n - 1034-1048",
    " – 1001-1030\n – 1034-1048",
    "1001-1030\n - 1034-1048",
  ] {
    paste(tab, "Frames on hand", list)
    expect reasons(tab) == ["“-” isn't a frame, or a range that runs from low to high."]
    expect tab.is_disabled("Undo")
  }
}

test "a dash with spaces on both sides makes a range, however many there are" {
  tab = open_plate()
  for (list, row) in [
    ("1001  - 1040", "1001-1040 | 1041-1048 | 8"),
    ("-8 - -2, 5", "-8--2, 5 | 1001-1048 | 48"),
    ("1001 -  1040", "1001-1040 | 1041-1048 | 8"),
  ] {
    enter(tab, "Frames on hand", list)
    expect order_rows(tab) == ["Plate | 1001-1048 | {row}"]
  }
}

test "a listing with a heading, a repeated name or an empty file is refused, and its line is quoted" {
  tab = open_plate()
  long = "-rw-r--r-- 1 ann vfx 0 Jan  8 10:02 plate"
  for (lines, quoted) in [
    (".:|plate.1001.exr|proxy||./proxy:|plate.1002.exr", ".:"),
    ("plate.1001.exr|plate.1002.exr|plate.1001.exr", "plate.1001.exr"),
    ("{long}.1001.exr|{long}.1002.exr", "-rw-r--r-- 1 ann vfx 0 Jan 8 10:02 plate.1001.exr"),
    ("0B plate.1001.exr|0B plate.1002.exr", "0B plate.1001.exr"),
  ] {
    paste(tab, "Frames on hand", lines.replace("|", "\n"))
    expect reasons(tab).any(reason => reason.starts_with("“{quoted}” "))
    expect tab.is_disabled("Undo")
  }
}

test "a long path is quoted whole, and fits its reason and its notice" {
  tab = open_plate()
  path = "{"/ABC_010_0040_plate_acescg_bg01".repeat(4)}.1001.exr"
  paste(tab, "Frames on hand", "{path}\n{path}")
  tab.press("tab")
  expect reasons(tab) == ["“{path}” comes twice. Give just one folder's files."]
  expect tab.has_text(css(".toast"), path)
  expect not tab.overflows_horizontally(css(".inspector .fields, .toast"))
}

test "a listing of one folder is accepted, whatever its files are called" {
  tab = open_plate()
  for lines in [
    "plate.1001.exr|plate.1002.exr|Thumbs.db",
    "Take 2 wide.1001.exr|Take 2 wide.1002.exr",
    `C:\show\plate_1001.exr|C:\show\plate_1002.exr`,
  ] {
    paste(tab, "Frames on hand", lines.replace("|", "\n"))
    expect order_rows(tab) == ["Plate | 1001-1048 | 1001-1002 | 1003-1048 | 46"]
    tab.click("Undo")
  }
}

test "an entry that's left without Enter goes to its own box, and not to the next one chosen" {
  tab = open_tab("/")
  choose(tab, "Rooftop plate")
  tab.type("Frames on hand", "1000-1071")
  choose(tab, "Alley plate")
  expect tab.value("Frames on hand") == "2009-2060"
  expect verdict(tab)[0] == "2 frames to order"
}

test "a refused entry is still reported when its field goes with the next box chosen" {
  tab = open_tab("/")
  choose(tab, "Speed up")
  tab.type("Speed", "200")
  choose(tab, "Alley plate")
  expect tab.texts(css(".toast")).any(text => text.starts_with("“Speed” wasn't changed. Type a"))
}

// By then the field may have gone, or be scrolled out of sight.
test "however a field is left, an entry that's refused is announced" {
  set_time_limit(5m)
  tab = open_tab("/")
  way_out = each(css(`[data-box="5"]`), css(".lane-name:last-child"), css(".orders h2"))
  for (box, field) in [
    ("Delivery", "Range to deliver"),
    ("Rooftop plate", "Frames on hand"),
    ("Motion blur", "Name"),
    ("Delivery", "Damaged"),
    ("Delivery", "Delivered frame"),
  ] {
    choose(tab, box)
    tab.type(field, "?".repeat(61))
    tab.click(way_out)
    expect tab.texts(css(".toast")).count(text => text.starts_with("“{field}” wasn't changed."))
      == 1
    let_notices_go()
  }

  expect tab.is_disabled("Undo")
}

fn retype_last(tab: BrowserTab, field: Str, char: Str) {
  tab.press_in(field, "end")
  if tab.value(field).ends_with("\n") { tab.press("backspace") }  // Enter has started a line.
  tab.press("backspace")
  tab.press(char)
}

test "a list that's entered, and then typed back as it was, goes back" {
  tab = open_tab("/")
  choose(tab, "Alley plate")
  retype_last(tab, "Frames on hand", "1")
  tab.press("enter")
  retype_last(tab, "Frames on hand", "0")
  tab.press("tab")
  expect order_rows(tab)[1] == "Alley plate | 2007-2019, 2031-2050 | 2009-2060 | 2007-2008 | 2"
}

test "a field that's left shows what the shot has, or else a reason, whatever was typed before" {
  set_time_limit(5m)
  (box, field, stem) = each(
    ("Alley plate", "Frames on hand", "2009-206"),
    ("Delivery", "Range to deliver", "1001-108"),
  )
  tab = open_tab("/")
  choose(tab, box)
  for first in ["1", "?"] {
    for key in ["enter", "escape"] {
      for second in ["0", "1", "?"] {
        retype_last(tab, field, first)
        tab.press(key)
        retype_last(tab, field, second)
        tab.press("tab")

        entered = if first == "1" and key == "enter" { "1" } else { "0" }
        kept = if second == "?" { entered } else { second }
        expect tab.texts(css(".orders .cell, .box .summary")).has("{stem}{kept}")
        expect tab.value(field) == "{stem}{second}"
        expect tab.is_visible(css(".inspector .danger")) == (second == "?")

        retype_last(tab, field, "0")
        tab.press("tab")
      }
    }
  }
}

test "Undo and Redo take each change in one step, and the fields follow" {
  tab = open_tab("/")
  choose(tab, "Rooftop plate")
  enter(tab, "Frames on hand", "1000-1071")
  enter(tab, "Name", "Roof")
  tab.click("Undo")
  tab.click("Undo")
  expect tab.value("Frames on hand") == "1001-1030, 1034-1064" and tab.is_disabled("Undo")
  tab.click("Redo")
  expect tab.value("Frames on hand") == "1000-1071" and tab.value("Name") == "Rooftop plate"
}

test "an input can be unwired, and is never offered a box that would make a loop" {
  tab = open_tab("/")
  choose(tab, "Speed up")
  tab.type("Input", "Nothing")
  expect verdict(tab)
    == ["A wire is missing", "Speed up needs input A for 1001-1047, but nothing is wired to it."]
  expect tab.count(css("option", text: "Dissolve")) == 0
  expect tab.count(css("option", text: "Line up")) == 1
  tab.type("Input", "Rooftop plate")
  expect order_rows(tab)[0].starts_with("Rooftop plate | 1001-1070 |")
}

test "removing the freeze closes the gap that it left" {
  tab = open_tab("/")
  choose(tab, "Hold the leap")
  tab.click("Remove")
  expect order_rows(tab)[1].starts_with("Alley plate | 2007-2050 |")
}

test "a shot that asks for too much has no order list, and can be mended" {
  tab = open_tab("/")
  enter(tab, "Range to deliver", "1001-999999")
  expect verdict(tab)[1]
    == "Delivery is asked for more than 50,000 frames, so no frames can be listed."
  expect order_rows(tab).is_empty()
  enter(tab, "Range to deliver", "1001-1080")
  expect order_rows(tab).size == 2
}

test "two tabs show each other's changes, and Undo in one can't erase the other's" {
  (one, other) = (open_tab("/"), open_tab("/"))
  enter(one, "Range to deliver", "1001-1010")
  expect other.value("Range to deliver") == "1001-1010" and one.is_enabled("Undo")
  enter(other, "Range to deliver", "1001-1020")
  expect one.value("Range to deliver") == "1001-1020" and one.is_disabled("Undo")
}

test "the frames on hand can be listed from files, leaving out an empty one" {
  tab = open_tab("/")
  choose(tab, "Alley plate")
  for name in ["alley.2007.exr", "alley.2009.exr", "roof.1001.exr"] {
    tab.add_file(name, "image/x-exr", "x".bytes)
  }

  tab.add_file("alley.2008.exr", "image/x-exr", [])
  tab.drop_files(css(".files"), ["alley.2007.exr", "alley.2008.exr", "alley.2009.exr"])
  expect tab.value("Frames on hand") == "2007, 2009"
  expect tab.is_visible("Alley plate has 2 frames on hand. 1 empty file was left out.")
  expect order_rows(tab)[1].ends_with("| 2007, 2009 | 2008, 2010-2019, 2031-2050 | 31")
  tab.add_file("notes.txt", "text/plain", [])
  tab.drop_files(css(".files"), ["notes.txt"])
  expect tab.is_visible("Found no frames. Their files need names such as plate.1001.exr.")
  tab.drop_files(css(".files"), ["alley.2007.exr", "roof.1001.exr"])
  expect tab.is_visible("Those are two sequences, alley.#.exr and roof.#.exr. Give just one.")
  expect tab.value("Frames on hand") == "2007, 2009"
}

test "a folder of empty files leaves no frames on hand, until one Undo" {
  tab = open_tab("/")
  choose(tab, "Alley plate")
  tab.add_file("alley.2007.exr", "image/x-exr", [])
  tab.add_file("alley.2008.exr", "image/x-exr", [])
  tab.add_file("Thumbs.db", "application/octet-stream", "x".bytes)
  tab.drop_files(css(".files"), ["alley.2007.exr", "alley.2008.exr", "Thumbs.db"])
  expect order_rows(tab)[1]
    == "Alley plate | 2007-2019, 2031-2050 | None | 2007-2019, 2031-2050 | 33"
  expect verdict(tab)[0] == "44 frames to order"
  expect tab.is_visible("Alley plate has no frames on hand. 2 empty files were left out.")
  tab.click("Undo")
  expect tab.value("Frames on hand") == "2009-2060" and verdict(tab)[0] == "13 frames to order"
}

type Render = absent | empty | whole

test "whichever files are empty, the others' frames are on hand, and the notice counts both" {
  set_time_limit(5m)
  tab = open_tab("/")
  choose(tab, "Alley plate")
  tab.add_file("notes.txt", "text/plain", each("", "x").bytes)
  for row, first in Render.all {
    for column, second in Render.all {
      var names: List<Text> = ["notes.txt"], frames = List<Text>()
      for (frame, render) in [("1", first), ("3", second)] {
        if render is :absent { continue }
        name = "take{row}{column}.{frame}.exr"
        tab.add_file(name, "image/x-exr", if render is :whole { "x" } else { "" })
        names.push(name)
        if render is :whole { frames.push(frame) }
      }

      tab.drop_files(css(".files"), names.map(name => name[..]))
      if names.size == 1 {
        expect tab.value("Frames on hand") == "2009-2060" and tab.is_disabled("Undo")
        expect tab.has_text(css(".toast"), "Their files need names")
      } else {
        counted = ["no frames", "1 frame", "2 frames"][frames.size]
        endings = ["", " 1 empty file was left out.", " 2 empty files were left out."]
        ending = endings[[first, second].count(render => render is :empty)]
        expect tab.value("Frames on hand") == frames.join(", ")
        expect tab.is_visible("Alley plate has {counted} on hand.{ending}")
        tab.click("Undo")
        expect tab.value("Frames on hand") == "2009-2060"
      }

      let_notices_go()
    }
  }
}

test "a list that was typed for a new source doesn't outlast its empty files" {
  tab = open_tab("/")
  tab.click("Add Source")
  tab.type("Frames on hand", "1-5")
  tab.add_file("smoke.1.exr", "image/x-exr", [])
  tab.drop_files(css(".files"), ["smoke.1.exr"])
  leave_field(tab)
  expect order_rows(tab)[2] == "Source | None | None | None | 0"
}

test "files that are accepted replace whatever was typed, whether or not the list changes" {
  set_time_limit(5m)
  tab = open_tab("/")
  choose(tab, "Alley plate")
  for frame in ["7", "9"] {
    tab.add_file("alley.{frame}.exr", "image/x-exr", "x".bytes)
    for typed in ["1-5", "?"] {
      for key in ["end", "enter"] {
        enter(tab, "Frames on hand", "7")
        tab.type("Frames on hand", typed)
        tab.press(key)
        tab.drop_files(css(".files"), ["alley.{frame}.exr"])
        leave_field(tab)
        expect tab.value("Frames on hand") == frame and tab.texts(css(".orders .cell"))[7] == frame
        expect tab.count(css(".inspector .danger")) == 0
      }
    }
  }
}
