import test_tabs { css, wait }
import ../helpers { open_touch_tab }

with test_tabs

// The patient tab leaves the field first, so nothing moves during its tap.
test "a tap that ends an entry does just what it would do after the entry" {
  set_time_limit(5m)
  width = each(390, 1280)
  (hasty, patient) = (open_touch_tab(width, 800), open_touch_tab(width, 800, browser: "other"))
  heading = css("th:first-child button")
  for (field, text, control) in [
    ("Range to deliver", "1001-1030", "Download CSV"),
    ("Range to deliver", "1001-1300", "Copy the order"),
    ("Range to deliver", "?", "Wider frames"),
    ("Range to deliver", "1002-1019", "Zoom out"),
    ("Range to deliver", "1001-1080", heading),
    ("Damaged", "2007-2011", "Mark as missing"),
    ("Damaged", "2010-2014", "Mark as on hand"),
    ("Damaged", "2001-2050", "Clear the damage"),
    ("Shot name", "The long take on the roof, just before the leap to the alley", "Save"),
    ("Shot name", "Roof", "Undo"),
    ("Range to deliver", "1002-1019", "Add Shift"),
    ("Frames later", "500", "Remove"),
    ("Range to deliver", "1001-1300", css(`[data-box="2"]`)),
    ("Name", " ", "List from files"),
    ("Name", "Alley", css(".lane-name:first-child")),
    ("Range to deliver", "1002-1019", "Tidy"),
    ("Shot name", "Leap", "Help"),
    ("Shot name", "Roof", "New"),
  ] {
    if control == heading and width == 390 { continue }  // A phone shows no headings.
    patient.type(field, text)
    patient.tap(css("h1"))
    patient.tap(control)
    copied = patient.copied()
    hasty.type(field, text)
    hasty.tap(control)
    expect hasty.screen() == patient.screen()
    expect hasty.downloads() == patient.downloads() and hasty.copied() == copied
    for tab in [hasty, patient] { tab.press("escape") }
    wait(1m)
  }

  expect hasty.downloads().size == 2 and hasty.copied() is not none
}
