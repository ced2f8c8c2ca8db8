import test_tabs { BrowserTab, css, open_tab }
import ../helpers {
  choose, click_frame, enter, let_notices_go, look_away, open_plate, open_ramp, open_touch_tab,
  order_rows, type_on, verdict,
}

with test_tabs

// The patient tab leaves the field first, so nothing moves during its tap.
test "a tap that ends an entry does just what it would do after the entry" {
  set_time_limit(5m)
  width = each(390, 1280)
  (hasty, patient) = (open_touch_tab(width, 800), open_touch_tab(width, 800, browser: "other"))
  heading = css("th:first-child button")
  for (field, text, control) in [
    ("Range to deliver", "1001-1030", "Download CSV"),
    ("Range to deliver", "1001-1300", "Copy the order"),
    ("Range to deliver", "?", "Wider frames"),
    ("Range to deliver", "1002-1019", "Zoom out"),
    ("Range to deliver", "1001-1080", heading),
    ("Damaged", "2007-2011", "Mark as missing"),
    ("Damaged", "2010-2014", "Mark as on hand"),
    ("Damaged", "2001-2050", "Clear the damage"),
    ("Shot name", "The long take on the roof, just before the leap to the alley", "Save"),
    ("Shot name", "Roof", "Undo"),
    ("Range to deliver", "1002-1019", "Add Shift"),
    ("Frames later", "500", "Remove"),
    ("Range to deliver", "1001-1300", css(`[data-box="2"]`)),
    ("Name", " ", "List from files"),
    ("Name", "Alley", css(".lane-name:first-child")),
    ("Range to deliver", "1002-1019", "Tidy"),
    ("Shot name", "Leap", "Help"),
    ("Shot name", "Roof", "New"),
  ] {
    if control == heading and width == 390 { continue }  // A phone shows no headings.
    patient.type(field, text)
    patient.tap(css("h1"))
    patient.tap(control)
    copied = patient.copied()
    hasty.type(field, text)
    hasty.tap(control)
    expect hasty.screen() == patient.screen()
    expect hasty.downloads() == patient.downloads() and hasty.copied() == copied
    for tab in [hasty, patient] { tab.press("escape") }
    let_notices_go()
  }

  expect hasty.downloads().size == 2 and hasty.copied() is not none
}

fn column(first: Int, last: Int) -> Text {
  List.filled_by(last - first + 1, at => "{first + at}\n").join("")
}

test "two columns stay apart when the second is copied from another tab" {
  tab = open_plate()
  tab.type("Frames on hand", "")
  tab.paste("Frames on hand", column(1001, 1030))
  look_away(tab, "Frames on hand")
  tab.paste("Frames on hand", column(1034, 1048))
  tab.press("enter")
  expect verdict(tab)[0] == "3 frames to order"
  expect order_rows(tab) == ["Plate | 1001-1048 | 1001-1030, 1034-1048 | 1031-1033 | 3"]
}

test "a key keeps its point while another tab is looked at" {
  tab = open_ramp("1001-1048", "1001: 100%")
  tab.type("Keys", "1001: 1001, 1024: 1040.")
  look_away(tab, "Keys")
  type_on(tab, "5")
  tab.press("enter")
  tab.press("tab")
  expect tab.value("Keys") == "1001: 1001, 1024: 1040.5"
}

test "frames that are typed after Enter start a new line, and take their own Undo" {
  tab = open_plate()
  enter(tab, "Frames on hand", "1001-1030")
  expect verdict(tab)[0] == "18 frames to order"
  type_on(tab, "1034")
  tab.press("enter")
  expect verdict(tab)[0] == "17 frames to order"
  expect order_rows(tab)[0].ends_with("| 1031-1033, 1035-1048 | 17")
  tab.click("Undo")
  expect verdict(tab)[0] == "18 frames to order"
}

test "a key that's typed after Enter starts a new line" {
  tab = open_ramp("1001-1048", "1001: 1001, 1024: 1040")
  type_on(tab, "1048: 1048")
  tab.press("enter")
  tab.press("tab")
  expect tab.value("Keys") == "1001: 1001, 1024: 1040, 1048: 1048"
}

// The page would write each of these texts in another way, and refuses most of them part way.
test "any field keeps its text and its cursor, whenever another tab is looked at" {
  set_time_limit(5m)
  tab = open_ramp("1001-1048", "1001: 100%")
  click_frame(tab, "Frames of Plate", 1010)
  for (box, field, text) in [
    ("Plate", "Frames on hand", "3, 1 - 2\n"),
    ("Plate", "Clip range", "1 - 2 "),
    ("Plate", "Name", "A b "),
    ("Ramp", "Keys", "1 1,2 3.0"),
    ("Delivery", "Shot name", " A "),
    ("Delivery", "Range to deliver", "01 - 9"),
    ("Delivery", "Delivered frame", "012"),
    ("Delivery", "Damaged", "07 -8"),
  ] {
    choose(tab, box)
    tab.type(field, "")
    for end in 1..=text.size {
      type_on(tab, text[end - 1..end])
      look_away(tab, field)
      expect tab.value(field) == text[..end]
    }

    tab.press("left")
    look_away(tab, field)
    type_on(tab, "0")
    expect tab.value(field) == "{text[..text.size - 1]}0{text[text.size - 1..]}"
  }
}

test "a field keeps what was typed, even if the other tab changes the same setting" {
  (one, other) = (open_plate(), open_tab("/"))
  (typed, after_enter) = each(("1001-1030, ", "1001-1030"), ("1001-", "7"))
  one.type("Frames on hand", typed)
  look_away(one, "Frames on hand")
  choose(other, "Plate")
  enter(other, "Frames on hand", "7")
  expect one.value("Frames on hand") == typed and order_rows(one)[0].contains("| 7 |")
  one.press("enter")
  expect order_rows(one)[0].contains("| {after_enter} |")
}

// The ways to end one number of a list, before the next is typed.
type Parting = comma | new_line | enter | enter_further_back | enter_twice | enter_then_escape

fn part(tab: BrowserTab, parting: Parting) {
  match parting {
    :comma => type_on(tab, ",")
    :new_line => type_on(tab, "\n")
    :enter => tab.press("enter")
    :enter_further_back => for key in ["enter", "left", "left", "enter"] { tab.press(key) }
    :enter_twice => for key in ["enter", "enter"] { tab.press(key) }
    :enter_then_escape => for key in ["enter", "9", "escape"] { tab.press(key) }
  }
}

test "however a list's numbers are parted, it has just those that were typed" {
  set_time_limit(5m)
  (box, field, ending) = each(("Plate", "Frames on hand", ""), ("Ramp", "Keys", ": 5%"))
  tab = open_ramp("1001-1048", "1001: 100%")
  choose(tab, box)
  for parting in Parting.all {
    tab.type(field, "11{ending}")
    part(tab, parting)
    type_on(tab, "13{ending}")
    part(tab, parting)
    look_away(tab, field)
    type_on(tab, "17{ending}")
    tab.press("tab")
    expect tab.value(field) == "11{ending}, 13{ending}, 17{ending}"
  }
}

test "what's typed is kept, even if the person never comes back from another tab" {
  tab = open_plate()
  tab.type("Frames on hand", "1001-1030, ")
  look_away(tab, "Frames on hand")
  tab.close()
  expect verdict(open_tab("/"))[0] == "18 frames to order"
}
