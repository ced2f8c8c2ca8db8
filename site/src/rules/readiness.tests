// The answers here were worked out by hand.
import ./effects { Effect, Fade }
import ./frames { Run }
import ./helpers { report_of }
import ./notation
import ./shot { Box, BoxId, Shot }

// A plate dissolves over 3-6 into whatever is wired to B. Box 2 is a source with nothing on hand.
fn said_of(on_hand: Str, last: Int, b: BoxId?) -> Text {
  boxes: List<Box> = [
    Box { id: 1, name: "Plate", effect: Effect.source(notation.read(on_hand)) },
    Box { id: 2, name: "Unrendered", effect: :source(FrameSet.empty()) },
    Box { id: 3, name: "Dissolve", effect: :dissolve(Fade { start: 3, end: 6 }), a: 1, b },
    Box { id: 0, name: "Delivery", effect: :delivery(Run { first: 1, last }), a: 3 },
  ]
  match readiness_of(report_of(Shot { name: "Test", boxes })) {
    :ready => "ready"
    :short(to_order, held_up) => "{to_order} to order, for {notation.write(held_up)}"
    :unwired(end) => "unwired for {notation.write(end.frames)}"
  }
}

test "an input that isn't seen yet holds nothing up, whether it's unwired or unrendered" {
  expect said_of("1-3", 3, none) == "ready" and said_of("1-3", 3, 2) == "ready"
}

test "a missing wire is reported even when there's nothing to order" {
  expect said_of("1-9", 4, none) == "unwired for 4"
}

test "a missing wire is reported ahead of the frames to order" {
  expect said_of("", 7, none) == "unwired for 4-7"
}

test "a delivered frame that lacks two source frames is held up once" {
  expect said_of("2-3, 5", 4, 2) == "3 to order, for 1, 4"
}

test "a source frame that comes by two wires is ordered once" {
  expect said_of("1-3", 4, 1) == "1 to order, for 4"
}
