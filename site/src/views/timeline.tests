import json
import test_tabs { BrowserTab, css, open_tab, wait }
import ../helpers {
  choose, click_frame, enter, is_within, offset_of, open_stored, order_rows, painted, verdict,
}
import ../rules/examples { Example }
import ../rules/notation
import ../rules/shot { Box, Shot }
import ../rules/wiring

with test_tabs

const rooftop = "Frames of Rooftop plate"
const alley = "Frames of Alley plate"

fn note(tab: BrowserTab) -> Text { tab.texts(css(".damage-note p")).join("") }

test "each strip paints the frames that the order list names" {
  tab = open_tab("/")
  expect painted(tab, "Delivered frames", "missing") == "1001, 1020-1023, 1043-1047, 1079-1080"
  expect painted(tab, rooftop, "missing") == "1000, 1031-1033, 1065-1071"
  expect painted(tab, alley, "ready") == "2007-2019, 2031-2050"
  expect painted(tab, alley, "spare") == "2009-2060"
  expect tab.texts(css(".lane-name small")) == ["12 held up", "11 to order", "2 to order"]
}

test "a damaged frame that's frozen spoils the whole freeze" {
  tab = open_tab("/")
  expect note(tab) == "Alley plate 2031 would spoil 12 delivered frames: 1056-1067"
  expect painted(tab, "Delivered frames", "spoiled") == "1056-1067"

  // The ribbon starts 55 of 80 frames along the delivery, and ends 25 of 56 along the source.
  expect tab.attribute(css(".spoils"), "d")
    == "M68.750 50C68.750 112 44.643 112 44.643 174H46.429C46.429 112 83.750 112 83.750 50z"
}

test "a click picks a frame, whose damage spreads through the blur and the retime" {
  tab = open_tab("/")
  click_frame(tab, rooftop, 1010)
  expect note(tab) == "Rooftop plate 1010 would spoil 3 delivered frames: 1006-1008"
  expect painted(tab, "Delivered frames", "spoiled") == "1006-1008"
  expect painted(tab, rooftop, "spoiled") == "1010" and painted(tab, alley, "spoiled") == ""
  expect tab.attribute(css(`[data-box="3"] .spoiled`), "d") == "M8 0h3v1h-3z"
}

test "a frame that the freeze skips spoils nothing" {
  tab = open_tab("/")
  click_frame(tab, alley, 2025)
  expect note(tab) == "Alley plate 2025 would spoil no delivered frames."
}

test "the arrows move the pick, and Shift stretches it from where it began" {
  tab = open_tab("/")
  tab.press_in(alley, "right")
  expect note(tab) == "Alley plate 2032 would spoil 1 delivered frame: 1055"
  tab.press_in(alley, "shift+right")
  expect tab.value("Damaged") == "2032-2033"
  for _ in 0..3 { tab.press_in(alley, "shift+left") }
  expect note(tab) == "Alley plate 2030-2032 would spoil 13 delivered frames: 1055-1067"
}

test "a typed range can spoil frames with a gap between them" {
  tab = open_tab("/")
  choose(tab, "Hold the leap")
  enter(tab, "Frame to hold", "1040")
  enter(tab, "Damaged", "2046-2047")
  expect note(tab) == "Alley plate 2046-2047 would spoil 14 delivered frames: 1040-1041, 1056-1067"
}

test "a damaged frame can be struck off, so that it's ordered again" {
  tab = open_tab("/")
  tab.click("Mark as missing")
  expect order_rows(tab)[1].ends_with("| 2009-2030, 2032-2060 | 2007-2008, 2031 | 3")
  tab.click("Mark as on hand")
  expect order_rows(tab)[1].ends_with("| 2009-2060 | 2007-2008 | 2")
}

test "the damage goes when it's cleared, or its source is removed" {
  tab = open_tab("/")
  tab.click("Clear the damage")
  expect note(tab).starts_with("Is a frame damaged?") and tab.count(css(".spoils")) == 0
  click_frame(tab, rooftop, 1010)
  choose(tab, "Rooftop plate")
  tab.click("Remove")
  expect note(tab).starts_with("Is a frame damaged?")
  tab.click("Add Source")
  expect note(tab).starts_with("Is a frame damaged?")
}

// The strips are scrolled back to the middle only once they've been drawn wider.
fn widen(tab: BrowserTab) {
  tab.click("Wider frames")
  wait(1s)
}

test "wider frames are still picked where they're drawn" {
  tab = open_tab("/")
  width = tab.bounding_box(rooftop).width
  widen(tab)
  expect (tab.bounding_box(rooftop).width - 2.0 * width).abs() < 1.0
  click_frame(tab, rooftop, 1037)
  expect tab.value("Damaged") == "1037"
}

test "widening the frames keeps the middle ones in the middle" {
  tab = open_tab("/")
  before = tab.bounding_box(rooftop)
  widen(tab)
  expect (tab.bounding_box(rooftop).x + before.width / 2.0 - before.x).abs() < 2.0
}

test "a drag along a strip moves the pick, which stays once the button is up" {
  tab = open_tab("/")
  tab.point_at(alley, offset_of(tab, alley, 2040), 10.0)
  tab.pointer_down()
  tab.point_at(alley, offset_of(tab, alley, 2045), 10.0)
  tab.pointer_up()
  tab.point_at(alley, offset_of(tab, alley, 2050), 10.0)
  expect tab.value("Damaged") == "2045" and tab.texts(css(".ticks .hovered")) == ["2050"]
}

test "a finger picks a frame by tapping, and not by starting to scroll" {
  tab = open_tab("/")
  tab.finger_down(alley, offset_of(tab, alley, 2040), 10.0)
  tab.cancel_touch()
  expect tab.value("Damaged") == "2031"
  tab.finger_down(alley, offset_of(tab, alley, 2040), 10.0)
  tab.finger_up()
  expect tab.value("Damaged") == "2040"
}

test "a ruler's number is above the middle of its frame" {
  tab = open_tab("/")
  label = tab.bounding_box(css(".ticks span", text: "2050"))
  middle = tab.bounding_box(alley).x + offset_of(tab, alley, 2050)
  expect (label.x + label.width / 2.0 - middle).abs() < 1.0
}

test "every spoiled frame is listed, however scattered they are" {
  tab = open_stored(json.encode(stutter()))
  tab.press_in("Frames of Plate", "right")
  expect note(tab)
    == "Plate 1 would spoil 17 delivered frames: 1, 4-5, 8-9, 12-13, 16-17, 20-21, 24-25, 28-29, 32-33"

  // The verdict has less room, and shows that it leaves some out.
  tab.click("Mark as missing")
  expect verdict(tab)[1]
    == "That holds up 17 of 40 delivered frames: 1, 4-5, 8-9, 12-13, 16-17, 20-21, …"
}

// Eight freezes each go back to frame 1 for two frames.
fn stutter() -> Shot {
  var boxes: List<Box> = [Box { id: 1, name: "Plate", effect: :source(notation.read("1-40")) }]
  for n in 1..=8 {
    during = Run { first: 4 * n, last: 4 * n + 1 }
    boxes.push(Box { id: n + 1, name: "Freeze {n}", effect: :freeze(during, 1), a: n })
  }

  boxes.push(Box { id: 0, name: "Delivery", effect: :delivery(Run { first: 1, last: 40 }), a: 9 })
  Shot { name: "Stutter", boxes }
}

test "the whole of a damaged range is struck off, or put on hand" {
  tab = open_tab("/")
  enter(tab, "Damaged", "2007-2011")
  tab.click("Mark as missing")
  expect order_rows(tab)[1].ends_with("| 2012-2060 | 2007-2011 | 5")
  tab.click("Mark as on hand")
  expect order_rows(tab)[1].ends_with("| 2007-2060 | None | 0")
}

// Removing the source would drop the pick, so another tab swaps it for an Over in one step.
test "a box that takes over a damaged source's id isn't taken to be damaged" {
  (tab, other) = (open_tab("/"), open_tab("/"))
  shot = Example.chase.shot()
  alley_plate = shot.find(2) else panic("the example has its alley")
  other.store(:local, "shot", json.encode(wiring.update(shot, Box {
    ..alley_plate,
    effect: :over,
  })))

  wait(1s)  // The first tab hears of it.
  expect note(tab).starts_with("Is a frame damaged?")
  expect painted(tab, "Delivered frames", "spoiled") == ""
}

test "End brings the last of some widened frames into view" {
  tab = open_tab("/")
  tab.click("Wider frames")
  tab.press_in(alley, "end")
  expect is_within(tab, css(".source .marked"), css("#strips"))
}

test "whichever key moves along a widened strip, its frame stays in view" {
  set_time_limit(120s)
  tab = open_tab("/")
  for _ in 0..4 { tab.click("Wider frames") }
  for (strip, lane) in [("Delivered frames", ".delivered"), (rooftop, ".source")] {
    for key in ["home", "pageup", "right", "right", "right", "end", "pagedown", "left"] {
      tab.press_in(strip, key)
      expect is_within(tab, css("{lane} .marked"), css("#strips"))
    }
  }
}
