import test_tabs { BrowserTab, css, open_tab, role }
import ../helpers {
  choose, click_frame, enter, leave_field, let_notices_go, look_away, needed, open_plate, open_ramp,
  order_rows, reasons, to_order, type_on, verdict,
}

with test_tabs

test "an entry that's refused changes nothing, and stays until Escape" {
  tab = open_tab("/")
  choose(tab, "Speed up")
  enter(tab, "Speed", "2")
  expect tab.has_text(role(:alert), "such as 150%") and tab.value("Speed") == "2"
  expect verdict(tab)[0] == "13 frames to order" and tab.is_disabled("Undo")
  tab.press_in("Speed", "escape")
  expect tab.count(role(:alert)) == 0 and tab.value("Speed") == "150%"
}

test "an entry that's left without Enter goes to its own box, and not to the next one chosen" {
  tab = open_tab("/")
  choose(tab, "Rooftop plate")
  tab.type("Frames on hand", "1000-1071")
  choose(tab, "Alley plate")
  expect tab.value("Frames on hand") == "2009-2060"
  expect verdict(tab)[0] == "2 frames to order"
}

test "a refused entry is still reported when its field goes with the next box chosen" {
  tab = open_tab("/")
  choose(tab, "Speed up")
  tab.type("Speed", "200")
  choose(tab, "Alley plate")
  expect tab.texts(css(".toast")).any(text => text.starts_with("“Speed” wasn't changed. Type a"))
}

// By then the field may have gone, or be scrolled out of sight.
test "however a field is left, an entry that's refused is announced" {
  set_time_limit(5m)
  tab = open_tab("/")
  way_out = each(css(`[data-box="5"]`), css(".lane-name:last-child"), css(".orders h2"))
  for (box, field) in [
    ("Delivery", "Range to deliver"),
    ("Rooftop plate", "Frames on hand"),
    ("Motion blur", "Name"),
    ("Delivery", "Damaged"),
    ("Delivery", "Delivered frame"),
  ] {
    choose(tab, box)
    tab.type(field, "?".repeat(61))
    tab.click(way_out)
    expect tab.texts(css(".toast")).count(text => text.starts_with("“{field}” wasn't changed."))
      == 1
    let_notices_go()
  }

  expect tab.is_disabled("Undo")
}

fn retype_last(tab: BrowserTab, field: Str, char: Str) {
  tab.press_in(field, "end")
  if tab.value(field).ends_with("\n") { tab.press("backspace") }  // Enter has started a line.
  tab.press("backspace")
  tab.press(char)
}

test "a list that's entered, and then typed back as it was, goes back" {
  tab = open_tab("/")
  choose(tab, "Alley plate")
  retype_last(tab, "Frames on hand", "1")
  tab.press("enter")
  retype_last(tab, "Frames on hand", "0")
  tab.press("tab")
  expect order_rows(tab)[1] == "Alley plate | 2007-2019, 2031-2050 | 2009-2060 | 2007-2008 | 2"
}

test "a field that's left shows what the shot has, or else a reason, whatever was typed before" {
  set_time_limit(5m)
  (box, field, stem) = each(
    ("Alley plate", "Frames on hand", "2009-206"),
    ("Delivery", "Range to deliver", "1001-108"),
  )
  tab = open_tab("/")
  choose(tab, box)
  for first in ["1", "?"] {
    for key in ["enter", "escape"] {
      for second in ["0", "1", "?"] {
        retype_last(tab, field, first)
        tab.press(key)
        retype_last(tab, field, second)
        tab.press("tab")

        entered = if first == "1" and key == "enter" { "1" } else { "0" }
        kept = if second == "?" { entered } else { second }
        expect tab.texts(css(".orders .cell, .box .summary")).has("{stem}{kept}")
        expect tab.value(field) == "{stem}{second}"
        expect tab.is_visible(css(".inspector .danger")) == (second == "?")

        retype_last(tab, field, "0")
        tab.press("tab")
      }
    }
  }
}

test "Undo and Redo take each change in one step, and the fields follow" {
  tab = open_tab("/")
  choose(tab, "Rooftop plate")
  enter(tab, "Frames on hand", "1000-1071")
  enter(tab, "Name", "Roof")
  tab.click("Undo")
  tab.click("Undo")
  expect tab.value("Frames on hand") == "1001-1030, 1034-1064" and tab.is_disabled("Undo")
  tab.click("Redo")
  expect tab.value("Frames on hand") == "1000-1071" and tab.value("Name") == "Rooftop plate"
}

test "a list that was typed for a new source doesn't outlast its empty files" {
  tab = open_tab("/")
  tab.click("Add Source")
  tab.type("Frames on hand", "1-5")
  tab.add_file("smoke.1.exr", "image/x-exr", [])
  tab.drop_files(css(".files"), ["smoke.1.exr"])
  leave_field(tab)
  expect order_rows(tab)[2] == "Source | None | None | None | 0"
}

test "files that are accepted replace whatever was typed, whether or not the list changes" {
  set_time_limit(5m)
  tab = open_tab("/")
  choose(tab, "Alley plate")
  for frame in ["7", "9"] {
    tab.add_file("alley.{frame}.exr", "image/x-exr", "x".bytes)
    for typed in ["1-5", "?"] {
      for key in ["end", "enter"] {
        enter(tab, "Frames on hand", "7")
        tab.type("Frames on hand", typed)
        tab.press(key)
        tab.drop_files(css(".files"), ["alley.{frame}.exr"])
        leave_field(tab)
        expect tab.value("Frames on hand") == frame and tab.texts(css(".orders .cell"))[7] == frame
        expect tab.count(css(".inspector .danger")) == 0
      }
    }
  }
}

fn column(first: Int, last: Int) -> Text {
  List.filled_by(last - first + 1, at => "{first + at}\n").join("")
}

test "two columns stay apart when the second is copied from another tab" {
  tab = open_plate()
  tab.type("Frames on hand", "")
  tab.paste("Frames on hand", column(1001, 1030))
  look_away(tab, "Frames on hand")
  tab.paste("Frames on hand", column(1034, 1048))
  tab.press("enter")
  expect verdict(tab)[0] == "3 frames to order"
  expect order_rows(tab) == ["Plate | 1001-1048 | 1001-1030, 1034-1048 | 1031-1033 | 3"]
}

test "a key keeps its point while another tab is looked at" {
  tab = open_ramp("1001-1048", "1001: 100%")
  tab.type("Keys", "1001: 1001, 1024: 1040.")
  look_away(tab, "Keys")
  type_on(tab, "5")
  tab.press("enter")
  tab.press("tab")
  expect tab.value("Keys") == "1001: 1001, 1024: 1040.5"
}

test "frames that are typed after Enter start a new line, and take their own Undo" {
  tab = open_plate()
  enter(tab, "Frames on hand", "1001-1030")
  expect verdict(tab)[0] == "18 frames to order"
  type_on(tab, "1034")
  tab.press("enter")
  expect verdict(tab)[0] == "17 frames to order"
  expect order_rows(tab)[0].ends_with("| 1031-1033, 1035-1048 | 17")
  tab.click("Undo")
  expect verdict(tab)[0] == "18 frames to order"
}

test "after a refused Enter, typing carries on at the cursor" {
  tab = open_plate()
  enter(tab, "Frames on hand", "1001-")
  expect reasons(tab).size == 1
  type_on(tab, "1030")
  expect reasons(tab).size == 1 and tab.value("Frames on hand") == "1001-1030"
  tab.press("enter")
  expect reasons(tab) == [] and verdict(tab)[0] == "18 frames to order"
}

test "Shift with Enter enters one value, but only starts a new line in a list" {
  tab = open_plate()
  tab.type("Clip range", "01001-1010")
  tab.press("shift+enter")
  expect tab.value("Clip range") == "1001-1010" and needed(tab) == "1001-1010"
  tab.type("Frames on hand", "07")
  tab.press("shift+enter")
  expect tab.value("Frames on hand") == "07\n" and to_order(tab) == "None"
}

test "a key that's typed after Enter starts a new line" {
  tab = open_ramp("1001-1048", "1001: 1001, 1024: 1040")
  type_on(tab, "1048: 1048")
  tab.press("enter")
  tab.press("tab")
  expect tab.value("Keys") == "1001: 1001, 1024: 1040, 1048: 1048"
}

// The page would write each of these texts in another way, and refuses most of them part way.
test "any field keeps its text and its cursor, whenever another tab is looked at" {
  set_time_limit(5m)
  tab = open_ramp("1001-1048", "1001: 100%")
  click_frame(tab, "Frames of Plate", 1010)
  for (box, field, text) in [
    ("Plate", "Frames on hand", "3, 1 - 2\n"),
    ("Plate", "Clip range", "1 - 2 "),
    ("Plate", "Name", "A b "),
    ("Ramp", "Keys", "1 1,2 3.0"),
    ("Delivery", "Shot name", " A "),
    ("Delivery", "Range to deliver", "01 - 9"),
    ("Delivery", "Delivered frame", "012"),
    ("Delivery", "Damaged", "07 -8"),
  ] {
    choose(tab, box)
    tab.type(field, "")
    for end in 1..=text.size {
      type_on(tab, text[end - 1..end])
      look_away(tab, field)
      expect tab.value(field) == text[..end]
    }

    tab.press("left")
    look_away(tab, field)
    type_on(tab, "0")
    expect tab.value(field) == "{text[..text.size - 1]}0{text[text.size - 1..]}"
  }
}

test "a field keeps what was typed, even if the other tab changes the same setting" {
  (one, other) = (open_plate(), open_tab("/"))
  (typed, after_enter) = each(("1001-1030, ", "1001-1030"), ("1001-", "7"))
  one.type("Frames on hand", typed)
  look_away(one, "Frames on hand")
  choose(other, "Plate")
  enter(other, "Frames on hand", "7")
  expect one.value("Frames on hand") == typed and order_rows(one)[0].contains("| 7 |")
  one.press("enter")
  expect order_rows(one)[0].contains("| {after_enter} |")
}

// The ways to end one number of a list, before the next is typed.
type Parting = comma | new_line | enter | enter_further_back | enter_twice | enter_then_escape

fn part(tab: BrowserTab, parting: Parting) {
  match parting {
    :comma => type_on(tab, ",")
    :new_line => type_on(tab, "\n")
    :enter => tab.press("enter")
    :enter_further_back => for key in ["enter", "left", "left", "enter"] { tab.press(key) }
    :enter_twice => for key in ["enter", "enter"] { tab.press(key) }
    :enter_then_escape => for key in ["enter", "9", "escape"] { tab.press(key) }
  }
}

test "however a list's numbers are parted, it has just those that were typed" {
  set_time_limit(5m)
  (box, field, ending) = each(("Plate", "Frames on hand", ""), ("Ramp", "Keys", ": 5%"))
  tab = open_ramp("1001-1048", "1001: 100%")
  choose(tab, box)
  for parting in Parting.all {
    tab.type(field, "11{ending}")
    part(tab, parting)
    type_on(tab, "13{ending}")
    part(tab, parting)
    look_away(tab, field)
    type_on(tab, "17{ending}")
    tab.press("tab")
    expect tab.value(field) == "11{ending}, 13{ending}, 17{ending}"
  }
}

test "what's typed is kept, even if the person never comes back from another tab" {
  tab = open_plate()
  tab.type("Frames on hand", "1001-1030, ")
  look_away(tab, "Frames on hand")
  tab.close()
  expect verdict(open_tab("/"))[0] == "18 frames to order"
}
