import test_tabs { css, open_tab }
import ../helpers { choose, let_notices_go, open_touch_tab, order_rows, verdict }

with test_tabs

// The reason appears as the field is left, which is between the press and the release.
test "the reason for a refused frame doesn't move a button from under the pointer" {
  tab = open_tab("/")
  tab.type(each("Delivered frame", "Damaged"), "0.5")
  tab.click("Download CSV")
  expect tab.downloads().size == 1 and tab.count(css("small.danger")) == 1
}

test "a damaged range that's just been typed is marked as missing at the first click" {
  tab = open_tab("/")
  tab.type("Damaged", "2007-2011")
  tab.click("Mark as missing")
  expect order_rows(tab)[1].ends_with("| 2012-2060 | 2007-2011 | 5")
}

// Each entry changes the size of something, and a click that misses fails the test.
test "no entry, accepted or refused, makes the next click miss" {
  set_time_limit(5m)
  tab = open_tab("/")
  tab.resize(each(390, 1280), 800)
  for (field, text, control) in [
    ("Range to deliver", "1001-1030", "Download CSV"),
    ("Range to deliver", "1001-1300", "Copy the order"),
    ("Range to deliver", "?", "Wider frames"),
    ("Damaged", "2007-2011", "Mark as missing"),
    ("Range to deliver", "1002-1019", "Tidy"),
    ("Shot name", "The long take on the roof, just before the leap to the alley", "Save"),
  ] {
    tab.type(field, text)
    tab.click(control)
    tab.press_in(field, "escape")
    let_notices_go()
  }

  choose(tab, "Alley plate")
  tab.type("Name", " ")
  tab.click("List from files")

  expect tab.downloads().size == 2 and tab.is_enabled("Narrower frames")
  expect (tab.copied() else "").starts_with("Frames to order for Rooftop chase (1001-1300)")
  expect order_rows(tab)[1] == "Alley plate | None | 2012-2060 | None | 0"
}

test "a damaged range that's just been typed is marked as missing at the first tap" {
  tab = open_touch_tab(1280, 800)
  tab.type("Damaged", "2007-2011")
  tab.tap("Mark as missing")
  expect order_rows(tab)[1].ends_with("| 2012-2060 | 2007-2011 | 5")
  expect verdict(tab)[0] == "16 frames to order"
}

test "a toast that appears under a finger doesn't take its tap" {
  tab = open_touch_tab(390, 720)
  tab.type("Delivered frame", "0.5")
  tab.tap("Download CSV")
  expect tab.downloads().size == 1 and tab.count(css(".toast")) == 1
}

// The patient tab leaves the field first, so nothing moves during its tap.
test "a tap that ends an entry does just what it would do after the entry" {
  set_time_limit(5m)
  width = each(390, 1280)
  (hasty, patient) = (open_touch_tab(width, 800), open_touch_tab(width, 800, browser: "other"))
  heading = css("th:first-child button")
  for (field, text, control) in [
    ("Range to deliver", "1001-1030", "Download CSV"),
    ("Range to deliver", "1001-1300", "Copy the order"),
    ("Range to deliver", "?", "Wider frames"),
    ("Range to deliver", "1002-1019", "Zoom out"),
    ("Range to deliver", "1001-1080", heading),
    ("Damaged", "2007-2011", "Mark as missing"),
    ("Damaged", "2010-2014", "Mark as on hand"),
    ("Damaged", "2001-2050", "Clear the damage"),
    ("Shot name", "The long take on the roof, just before the leap to the alley", "Save"),
    ("Shot name", "Roof", "Undo"),
    ("Range to deliver", "1002-1019", "Add Shift"),
    ("Frames later", "500", "Remove"),
    ("Range to deliver", "1001-1300", css(`[data-box="2"]`)),
    ("Name", " ", "List from files"),
    ("Name", "Alley", css(".lane-name:first-child")),
    ("Range to deliver", "1002-1019", "Tidy"),
    ("Shot name", "Leap", "Help"),
    ("Shot name", "Roof", "New"),
  ] {
    if control == heading and width == 390 { continue }  // A phone shows no headings.
    patient.type(field, text)
    patient.tap(css("h1"))
    patient.tap(control)
    copied = patient.copied()
    hasty.type(field, text)
    hasty.tap(control)
    expect hasty.screen() == patient.screen()
    expect hasty.downloads() == patient.downloads() and hasty.copied() == copied
    for tab in [hasty, patient] { tab.press("escape") }
    let_notices_go()
  }

  expect hasty.downloads().size == 2 and hasty.copied() is not none
}
