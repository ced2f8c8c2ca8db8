import test_tabs { BrowserTab, css, wait }
import ../helpers {
  choose, enter, look_away, open_new, open_ramp, open_touch_tab, order_rows, type_on, verdict,
}

with test_tabs

// The patient tab leaves the field first, so nothing moves during its tap.
test "a tap that ends an entry does just what it would do after the entry" {
  set_time_limit(5m)
  width = each(390, 1280)
  (hasty, patient) = (open_touch_tab(width, 800), open_touch_tab(width, 800, browser: "other"))
  heading = css("th:first-child button")
  for (field, text, control) in [
    ("Range to deliver", "1001-1030", "Download CSV"),
    ("Range to deliver", "1001-1300", "Copy the order"),
    ("Range to deliver", "?", "Wider frames"),
    ("Range to deliver", "1002-1019", "Zoom out"),
    ("Range to deliver", "1001-1080", heading),
    ("Damaged", "2007-2011", "Mark as missing"),
    ("Damaged", "2010-2014", "Mark as on hand"),
    ("Damaged", "2001-2050", "Clear the damage"),
    ("Shot name", "The long take on the roof, just before the leap to the alley", "Save"),
    ("Shot name", "Roof", "Undo"),
    ("Range to deliver", "1002-1019", "Add Shift"),
    ("Frames later", "500", "Remove"),
    ("Range to deliver", "1001-1300", css(`[data-box="2"]`)),
    ("Name", " ", "List from files"),
    ("Name", "Alley", css(".lane-name:first-child")),
    ("Range to deliver", "1002-1019", "Tidy"),
    ("Shot name", "Leap", "Help"),
    ("Shot name", "Roof", "New"),
  ] {
    if control == heading and width == 390 { continue }  // A phone shows no headings.
    patient.type(field, text)
    patient.tap(css("h1"))
    patient.tap(control)
    copied = patient.copied()
    hasty.type(field, text)
    hasty.tap(control)
    expect hasty.screen() == patient.screen()
    expect hasty.downloads() == patient.downloads() and hasty.copied() == copied
    for tab in [hasty, patient] { tab.press("escape") }
    wait(1m)
  }

  expect hasty.downloads().size == 2 and hasty.copied() is not none
}

fn open_plate() -> BrowserTab {
  tab = open_new("Blank shot")
  choose(tab, "Plate")
  tab
}

fn column(first: Int, last: Int) -> Text {
  List.filled_by(last - first + 1, at => "{first + at}\n").join("")
}

test "two columns stay apart when the second is copied from another tab" {
  tab = open_plate()
  tab.type("Frames on hand", "")
  tab.paste("Frames on hand", column(1001, 1030))
  look_away(tab, "Frames on hand")
  tab.paste("Frames on hand", column(1034, 1048))
  tab.press("enter")
  expect verdict(tab)[0] == "3 frames to order"
  expect order_rows(tab) == ["Plate | 1001-1048 | 1001-1030, 1034-1048 | 1031-1033 | 3"]
}

test "a key keeps its point while another tab is looked at" {
  tab = open_ramp("1001-1048", "1001: 100%")
  tab.type("Keys", "1001: 1001, 1024: 1040.")
  look_away(tab, "Keys")
  type_on(tab, "5")
  tab.press("enter")
  tab.press("tab")
  expect tab.value("Keys") == "1001: 1001, 1024: 1040.5"
}

test "frames that are typed after Enter start a new line, and take their own Undo" {
  tab = open_plate()
  enter(tab, "Frames on hand", "1001-1030")
  expect verdict(tab)[0] == "18 frames to order"
  type_on(tab, "1034")
  tab.press("enter")
  expect verdict(tab)[0] == "17 frames to order"
  expect order_rows(tab)[0].ends_with("| 1031-1033, 1035-1048 | 17")
  tab.click("Undo")
  expect verdict(tab)[0] == "18 frames to order"
}

test "a key that's typed after Enter starts a new line" {
  tab = open_ramp("1001-1048", "1001: 1001, 1024: 1040")
  type_on(tab, "1048: 1048")
  tab.press("enter")
  tab.press("tab")
  expect tab.value("Keys") == "1001: 1001, 1024: 1040, 1048: 1048"
}
