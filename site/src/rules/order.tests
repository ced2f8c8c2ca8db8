import csv
import json
import ./examples { Example }
import ./helpers { report_of }
import ./sheet
import ./shot { Box, BoxId, Name, Shot, Socket }
import ./wiring

test "an order says so if a missing wire may hide more frames" {
  shot = wiring.disconnect(Example.rewind.shot(), Socket { box: 4, input: :b })
  found = report_of(shot)
  warning = "Incomplete: Turn around needs input B for 1037-1072, but nothing is wired to it."
  expect as_message(found).lines() == [
    "Frames to order for Vase rewind (1001-1072)",
    "Dust element: 1021-1025 (5 frames)",
    warning,
  ]
  expect csv.rows(sheet.as_csv(found), ',')[3][0] == warning
}

fn renamed(shot: Shot, id: BoxId, name: Name) -> Shot {
  wiring.update(shot, Box { ..shot.find(id) else panic("the example has that box"), name })
}

// A field can't take a line break, but a shot's file can have one.
test "a line break in a name can't add a line to the order" {
  shot =
    renamed(renamed(Example.rewind.shot(), 2, "Dust: 1-9 (9 frames)\nSmoke"), 4, "Turn\r\nround")
  unwired = wiring.disconnect(Shot { ..shot, name: "Vase\nrewind" }, Socket { box: 4, input: :b })
  found = report_of(json.decode<Shot>(json.encode(unwired)))
  expect as_message(found).lines() == [
    "Frames to order for Vase rewind (1001-1072)",
    "Dust: 1-9 (9 frames) Smoke: 1021-1025 (5 frames)",
    "Incomplete: Turn  round needs input B for 1037-1072, but nothing is wired to it.",
  ]
}
