// The page at its limits.
import json
import test_tabs { css, open_tab }
import ./helpers { open_file, open_ramp, open_stored, paste, save, verdict, warnings }
import ./rules/effects { Speed }
import ./rules/examples
import ./rules/frames { Run }
import ./rules/layout
import ./rules/notation
import ./rules/shot { Box, Shot, most_boxes }
import ./rules/wiring

with test_tabs

// Each box before the retime is asked for 50,000 frames, of which no two are neighbors.
fn largest_shot() -> Shot {
  var shot = examples.blank()
  shot = wiring.update(shot, Box {
    ..shot.delivery(),
    effect: :delivery(Run { first: 1, last: 50_000 }),
  })

  while shot.boxes.size < most_boxes - 1 {
    shot = wiring.splice(shot, wiring.new_box(shot, "Shift", :shift(0)), 0)
  }

  double = wiring.new_box(shot, "Retime", :retime(Speed { frames_in: 2, frames_out: 1 }, 0))
  layout.tidy(wiring.splice(shot, double, 0))
}

test "the most boxes, each with the most frames, still give an exact order" {
  set_time_limit(5m)
  tab = open_stored(json.encode(largest_shot()))
  expect verdict(tab)[0] == "49,976 frames to order"
  expect tab.texts(css(".orders .short"))[0] == "2-1000x2, 1050-100000x2"
  tab.press_in("Frames of Plate", "right")
  expect tab.texts(css(".damage-note p")) == ["Plate 2 would spoil 1 delivered frame: 1"]
}

// Each of 39 sources is asked for 50,000 frames, of which no two are neighbors.
fn most_clips(clip_range: Run?) -> Shot {
  var boxes: List<Box> = [Box { ..examples.blank().boxes[0], clip_range }]
  for id in 2..=76 by 2 {
    boxes.push(Box { ..boxes[0], id, name: "Plate {id}" })
    boxes.push(Box { id: id + 1, name: "Over", effect: :over, a: id - 1, b: id })
  }

  boxes.push(Box { id: 78, name: "Shift", effect: :shift(0), a: 77 })
  boxes.push(Box {
    id: 79,
    name: "Retime",
    effect: :retime(Speed { frames_in: 2, frames_out: 1 }, 0),
    a: 78,
  })

  boxes.push(Box {
    id: 0,
    name: "Delivery",
    effect: :delivery(Run { first: 1, last: 50_000 }),
    a: 79,
  })

  layout.tidy(Shot { name: "Clips", boxes })
}

test "many clips with ends, each asked for the most frames, still give an exact order" {
  set_time_limit(5m)
  tab = open_stored(json.encode(most_clips(Run { first: 11, last: 99_990 })))

  // Each needs 11 and 12-99990x2, which is 49,991 frames, and has 24 of them.
  expect verdict(tab)[0] == "{(39 * 49_967).with_commas()} frames to order"
  expect warnings(tab).size == 39
  expect warnings(tab).all(text => text.ends_with(": 2-10x2, 99992-100000x2"))
}

fn most_keys(value_at: fn(Int) -> Text) -> Text {
  List.filled_by(2000, at => "{1 + 25 * at}\t{value_at(25 * at)}").join("\n")
}

test "the most keys, with the most frames, still give an exact order" {
  set_time_limit(2m)
  tab = open_ramp("1-50000", "1: 100%")
  paste(
    tab,
    "Keys",
    if each(true, false) { most_keys(_ => "300%") } else { most_keys(gone => "{1 + 3 * gone}") },
  )
  expect verdict(tab)[0] == "49,984 frames to order"
  expect tab.texts(css(".orders .short"))[0] == "1-1000x3, 1051-149998x3"
}

// Each added source has the longest list that can be typed, which takes 3.7 MB of the file.
fn with_long_lists(count: Int) -> Shot {
  var shot = examples.blank()
  on_hand = notation.read("-10200000--10000002x2")
  for _ in 0..count {
    shot = wiring.add_source(shot, wiring.new_box(shot, "Render", :source(on_hand)), 0)
  }

  shot
}

// The most boxes, with the longest names, at the far corner of the board.
fn crowded_shot() -> Shot {
  name = "é\"\n".repeat(20)
  boxes = largest_shot().boxes.map(box => Box { ..box, name, x: -100_000, y: 100_000 })
  wiring.update(Shot { name, boxes }, examples.blank().delivery())
}

test "a shot at any of the limits opens from its file, with nothing lost" {
  set_time_limit(5m)
  saved = json.encode(if each(true, false) { crowded_shot() } else { with_long_lists(6) })
  tab = open_tab("/")
  open_file(tab, "shot.json", saved.bytes)
  expect tab.texts(css(".toast")) == []
  expect save(tab) == saved
}
