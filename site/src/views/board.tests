import json
import test_tabs { BrowserTab, css, open_tab }
import ../helpers { enter, is_within, open_stored, open_touch_tab, order_rows, verdict }
import ../rules/examples
import ../rules/shot { Box, Shot }

with test_tabs

test "each box says how it's set, and which frames are needed from it" {
  tab = open_tab("/")
  expect tab.texts(css(".box text")).chunks(3).map(lines => lines.join(" | ")) == [
    "Rooftop plate | 61 on hand | 1000-1071",
    "Motion blur | 1 before, 1 after | 1001-1070",
    "Speed up | 150% from 1001 | 1001-1047",
    "Alley plate | 52 on hand | 2007-2019, 2031-2050",
    "Line up | 970 frames earlier | 1037-1049, 1061-1080",
    "Run backward | 1080 down to 1037 | 1037-1056, 1068-1080",
    "Hold the leap | 1056 for 1056-1067 | 1037-1080",
    "Dissolve | A at 1036, B at 1048 | 1001-1080",
    "Delivery | 1001-1080 | 1001-1080",
  ]
}

test "a box's strip shows its gaps, and the frames that can't be made yet" {
  tab = open_tab("/")
  expect tab.attribute(css(`[data-box="5"] .needed`), "d") == "M0 0h13v1h-13zM24 0h20v1h-20z"
  expect tab.attribute(css(`[data-box="5"] .missing`), "d") == "M0 0h2v1h-2z"
}

test "a wire runs from a box's right edge to the input that it feeds" {
  tab = open_tab("/")
  expect tab.count(css(".wire")) == 8
  expect tab.attribute(css(`[data-wire="7-8b"]`), "d") == "M748 160C772 160 760 124 784 124"
}

fn box(id: Int) -> Text { css(`[data-box="` + "{id}" + `"]`) }

fn socket(name: Str) -> Text { css(`[data-socket="` + name + `"]`) }

fn outlet(id: Int) -> Text { css(`[data-outlet="` + "{id}" + `"]`) }

fn has_wire(tab: BrowserTab, name: Str) -> Bool {
  tab.count(css(`[data-wire="` + name + `"]`)) == 1
}

// Presses on a piece, and moves to the board's empty top left corner without letting go.
fn pull_away(tab: BrowserTab, piece: Str) {
  tab.hover(piece)
  tab.pointer_down()
  tab.point_at(css(".board > svg"), 60.0, 12.0)
}

test "a dragged box stays under the pointer, and one Undo puts it back" {
  tab = open_tab("/")
  before = tab.bounding_box(box(4))
  tab.point_at(box(4), 30.0, 30.0)
  tab.pointer_down()
  tab.point_at(box(4), 70.0, 30.0)
  tab.point_at(box(4), 70.0, 10.0)
  tab.pointer_up()
  after = tab.bounding_box(box(4))
  expect (after.x - before.x - 80.0).abs() < 2.0 and (after.y - before.y + 20.0).abs() < 2.0
  tab.click("Undo")
  expect tab.attribute(box(4), "transform") == "translate(392 0)" and tab.is_disabled("Undo")
}

test "a wire that's dragged from an outlet replaces the one in its socket" {
  tab = open_tab("/")
  tab.drag(outlet(6), socket("8b"))
  expect has_wire(tab, "6-8b") and not has_wire(tab, "7-8b") and has_wire(tab, "4-8a")
  expect order_rows(tab)[1].starts_with("Alley plate | 2007-2050 |")
}

test "a wire can be pulled out, and the empty socket dragged to a box" {
  tab = open_tab("/")
  pull_away(tab, socket("8a"))
  tab.pointer_up()
  expect verdict(tab)[1] == "Dissolve needs input A for 1001-1047, but nothing is wired to it."
  tab.drag(socket("8a"), box(1))
  expect has_wire(tab, "1-8a")
}

test "a wire that's let go over the settings isn't plugged into the box behind them" {
  tab = open_tab("/")
  tab.resize(1280, 800)
  for _ in 0..2 { tab.click("Zoom in") }
  tab.drag(outlet(4), css(".inspector"))
  expect verdict(tab)[0] == "13 frames to order" and tab.is_disabled("Undo")
  tab.click("Show all")
  tab.drag(outlet(4), box(0))
  expect verdict(tab)[0] == "61 frames to order"
}

// Box 2 is an Over with only input A wired. Boxes 3 to 6 are on its four sides, far enough away to
// go out of view, and could each feed it or be fed by it.
fn surrounded_shot() -> Shot {
  blank = examples.blank()
  var boxes: List<Box> = [
    Box { ..blank.boxes[0], x: -200, y: -200 },
    Box { id: 2, name: "Over", effect: :over, a: 1 },
  ]
  for at, (x, y) in [(-800, 0), (800, 0), (0, -250), (0, 250)] {
    boxes.push(Box { id: 3 + at, name: "Shift", effect: :shift(0), x, y })
  }

  boxes.push(Box { ..blank.delivery(), a: 2, x: 200, y: 200 })
  Shot { ..blank, boxes }
}

// The shot that's left when a wire is dragged to a point of the window. The drag is then undone.
fn after_drop(tab: BrowserTab, plug: Str, x: F64, y: F64) -> Text? {
  pull_away(tab, plug)
  board = tab.bounding_box(css(".board"))
  tab.point_at(css(".board > svg"), x - board.x, y - board.y)
  tab.pointer_up()
  shot = tab.stored(:local, "shot")
  if tab.is_enabled("Undo") { tab.press("ctrl+z") }
  shot
}

test "any wire that's let go on a box that's out of view does what it would over nothing" {
  set_time_limit(5m)
  tab = open_stored(json.encode(surrounded_shot()))
  tab.resize(2560, 800)  // That leaves room on the left of the graph.
  for is_hidden in [false, true] {
    for plug in [outlet(2), socket("2a"), socket("2b")] {
      board = tab.bounding_box(css(".board"))
      over_nothing = after_drop(tab, plug, board.x + 5.0, board.y + 5.0)
      for id in 3..=6 {
        expect is_within(tab, box(id), css(".board")) != is_hidden
        at = tab.bounding_box(box(id))
        over_box = after_drop(tab, plug, at.x + at.width / 2.0, at.y + at.height / 2.0)
        expect (over_box == over_nothing) == is_hidden
      }
    }

    for _ in 0..2 { tab.click("Zoom in") }
  }
}

test "a box isn't in view where the zoom buttons cover it" {
  tab = open_tab("/")
  tab.drag(box(0), "Zoom out")
  tab.drag(outlet(4), "Zoom out")
  expect is_within(tab, "Zoom out", box(0)) and has_wire(tab, "8-0a")
}

test "a wire that would make a loop is refused, and goes back to its socket" {
  tab = open_tab("/")
  tab.drag(socket("0a"), socket("3a"))
  expect tab.is_visible("That wire would make a loop, so a frame would need itself.")
  expect has_wire(tab, "8-0a") and has_wire(tab, "1-3a") and tab.is_disabled("Undo")
}

test "Escape abandons a drag, and a click on a socket leaves its wire in" {
  tab = open_tab("/")
  pull_away(tab, socket("8a"))
  expect not has_wire(tab, "4-8a")
  tab.press("escape")
  tab.pointer_up()
  tab.click(socket("8a"))
  expect has_wire(tab, "4-8a") and tab.is_disabled("Undo")
}

test "a touch that the browser cancels moves nothing" {
  tab = open_tab("/")
  tab.finger_down(box(4), 30.0, 30.0)
  tab.finger_move(box(4), 90.0, 60.0)
  expect tab.attribute(box(4), "transform") != "translate(392 0)"
  tab.cancel_touch()
  expect tab.attribute(box(4), "transform") == "translate(392 0)" and tab.is_disabled("Undo")
}

test "dragging the background pans, and Tidy brings everything back" {
  tab = open_tab("/")
  before = tab.bounding_box(box(1))
  tab.point_at(css(".board > svg"), 10.0, 10.0)
  tab.pointer_down()
  tab.point_at(css(".board > svg"), 110.0, 10.0)
  tab.pointer_up()
  expect (tab.bounding_box(box(1)).x - before.x - 100.0).abs() < 1.0 and tab.is_disabled("Undo")
  tab.click("Tidy")
  expect tab.bounding_box(box(1)) == before
}

test "a wire that's moved to another socket leaves its first, in one step" {
  tab = open_tab("/")
  tab.drag(socket("8a"), socket("8b"))
  expect has_wire(tab, "4-8b") and not has_wire(tab, "4-8a") and not has_wire(tab, "7-8b")
  tab.click("Undo")
  expect has_wire(tab, "4-8a") and has_wire(tab, "7-8b")
}

test "Zoom in makes the boxes larger, and Show all fits them again" {
  tab = open_tab("/")
  before = tab.bounding_box(box(4))
  tab.click("Zoom in")
  expect tab.bounding_box(box(4)).width > 1.3 * before.width
  tab.click("Show all")
  expect tab.bounding_box(box(4)) == before
}

test "each box that Tab comes to is in view, however far the board is zoomed in" {
  set_time_limit(120s)
  tab = open_tab("/")
  for _ in 0..3 { tab.click("Zoom in") }
  tab.focus("Tidy")
  for _ in 0..tab.count(css(".box")) {
    tab.press("tab")
    expect is_within(tab, css(".box:focus"), css(".board"))
  }
}

test "a long count of frames stays inside its box" {
  tab = open_tab("/")
  (range, count) = each(("1001-3400", "2,353"), ("1001-41000", "39,953"))
  enter(tab, "Range to deliver", range)
  caption = css(`[data-box="5"] .demand`)
  expect tab.texts(caption) == ["{count} frames, with gaps"]
  (words, body) = (tab.bounding_box(caption), tab.bounding_box(css(`[data-box="5"] .body`)))
  expect words.x + words.width < body.x + body.width - 4.0
}

// A box is 160 wide at its full size, when its smallest words are 11 pixels high.
fn is_readable(tab: BrowserTab, id: Int) -> Bool {
  tab.bounding_box(box(id)).width >= 140.0 and is_within(tab, box(id), css(".board"))
}

test "on a phone the graph starts large enough to read, and Show all still shows all of it" {
  set_time_limit(120s)
  (width, height) = each((360, 740), (667, 375))
  tab = open_touch_tab(width, height)
  expect [1, 2, 3, 5].all(id => is_readable(tab, id))
  tab.tap("Show all")
  for id in 0..=8 { expect is_within(tab, box(id), css(".board")) }

  tab.tap("Add Ramp")
  expect is_readable(tab, 9)
  tab.tap("Tidy")
  for id in 0..=9 { expect is_within(tab, box(id), css(".board")) }

  tab.tap("New")
  tab.tap("Vase rewind")
  tab.tap("Replace")
  expect is_readable(tab, 1)
}
