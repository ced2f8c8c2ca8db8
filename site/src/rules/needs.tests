import ./effects { Fade, Speed, Term }
import ./frames { frame_limit }
import ./graph { Node }
import ./notation

const plate = Node { effect: :source(FrameSet.empty()) }

fn asked_of_each(nodes: List<Node>, wanted: Str) -> List<Text> {
  Needs.of(Graph { nodes }, notation.read(wanted)).asked.map(set => notation.write(set))
}

fn retime(frames_in: Term, frames_out: Term, of: Size) -> Node {
  Node { effect: :retime(Speed { frames_in, frames_out }, 0), a: of }
}

test "a fast retime leaves gaps, and a blend before it can close them" {
  expect asked_of_each([plate, retime(3, 1, 0)], "0-4")[0] == "0-12x3"
  blend = Node { effect: :blend(1, 0), a: 0 }
  expect asked_of_each([plate, blend, retime(3, 1, 1)], "1-3")[0] == "2-3, 5-6, 8-9"
}

test "each box makes whole frames, so retimes that cancel out still cost frames" {
  expect asked_of_each([plate, retime(2, 1, 0), retime(1, 2, 1)], "1") == ["0, 2", "0-1", "1"]
}

test "a source that's wired twice is asked for the frames of both wires" {
  nodes: List<Node> = [
    plate,
    Node { effect: :shift(-100), a: 0 },
    Node { effect: :dissolve(Fade { start: 3, end: 6 }), a: 0, b: 1 },
  ]
  expect asked_of_each(nodes, "1-9") == ["1-5, 104-109", "4-9", "1-9"]
}

test "nothing is asked of a node that doesn't lead to the delivery" {
  expect asked_of_each([plate, plate, Node { effect: :shift(0), a: 1 }], "1-2")
    == ["", "1-2", "1-2"]
}

test "a shot is refused only past the limits, and names the node that was asked" {
  expect asked_of_each([plate], "1-50000") == ["1-50000"]
  blend = Node { effect: :blend(1, 0), a: 0 }
  expect asked_of_each([plate, blend], "1-50000") fails Overreach.too_many(0)

  shift = Node { effect: :shift(1 - frame_limit), a: 0 }
  expect asked_of_each([plate, shift], "1")[0] == "{frame_limit}"
  expect asked_of_each([plate, shift], "2") fails Overreach.off_the_timeline(0)
}
