// The document that people edit: named boxes, and the wires between them.
import json { Json }
import ./effects { Effect, Input }
import ./frames { FrameSet, Run }
import ./graph { Graph, Node }

pub const most_boxes = 80
pub const longest_name = 60
pub const board_limit = 100_000

pub type BoxId = Int where 0 <= it <= most_boxes
pub type Name = Text where not it.is_blank() and it.char_count() <= longest_name
pub type Coordinate = Int where -board_limit <= it <= board_limit

// `a` and `b` are the boxes that are wired to its inputs.
//
// The page gives only a source a Clip range, but a file that was edited by hand may have one on any
// box. Such a file still opens, and is saved as it came, so this type doesn't rule that out.
pub data Box {
  key id: BoxId,
  name: Name,
  effect: Effect,
  a: BoxId? = none,
  b: BoxId? = none,
  x: Coordinate = 0,
  y: Coordinate = 0,
  clip_range: Run? = none,  // The first and last frames that exist.
}

pub fn Box.feeder(self, input: Input) -> BoxId? {
  if input is :a { @a } else { @b }
}

pub fn Box.with_feeder(take self, input: Input, feeder: BoxId?) -> Box {
  if input is :a { Box { ..self, a: feeder } } else { Box { ..self, b: feeder } }
}

pub fn Box.is_fed_by(self, id: BoxId) -> Bool { @a == id or @b == id }

// One input of one box.
pub data Socket { box: BoxId, input: Input }

pub data Shot { name: Name, boxes: List<Box> }
  where is_sound(boxes), "must end at one delivery, and have no loops or stray wires"

pub Shot is Json

// Each box comes after those that feed it, so there are no loops, and the delivery comes last.
pub fn is_sound(boxes: [Box]) -> Bool {
  1 <= boxes.size <= most_boxes and every at, box in boxes {
    (box.effect is :delivery(_)) == (at == boxes.size - 1)
      and position_in(boxes, box.id) == at
      and is_wired_back(boxes, at, :a)
      and is_wired_back(boxes, at, :b)
  }
}

fn is_wired_back(boxes: [Box], at: Size, input: Input) -> Bool {
  require at < boxes.size

  feeder = boxes[at].feeder(input) else return true
  boxes[at].effect.takes(input) and position_in(boxes, feeder) is some(earlier) and earlier < at
}

fn position_in(boxes: [Box], id: BoxId) -> Size? { boxes.find_where(box => box.id == id) }

pub fn Shot.position_of(self, id: BoxId) -> Size? { position_in(@boxes, id) }

pub fn Shot.find(self, id: BoxId) -> read Box? { @boxes[try @position_of(id)] }

// Takes a set for each box, in the boxes' order.
pub fn Shot.by_id(self, sets: [FrameSet]) -> Map<BoxId, FrameSet> {
  require sets.size == @boxes.size
  claim every at, box in @boxes { result.get(box.id) == sets[at] }

  var by_id = Map<BoxId, FrameSet>()
  for at, box in @boxes { by_id[box.id] = sets[at] }

  by_id
}

pub fn Shot.delivery(self) -> read Box { @boxes[@boxes.size - 1] }

pub fn Shot.range(self) -> Run {
  claim every box in @boxes {
    if box.effect is :delivery(range) { result == range }
  }

  :delivery(range) = @delivery().effect else panic("the last box is the delivery")
  range
}

pub fn Shot.delivered(self) -> FrameSet {
  claim every frame: Int {
    result.holds(frame) == (@range().first <= frame <= @range().last)
  }

  FrameSet.of([@range()])
}

// The graph has a node for each box, in the same order and with the same wires. Only a clip has
// ends, so a Clip range on any other box is left out, where it can't change an answer.
pub fn Shot.graph(self) -> Graph {
  claim result.nodes.size == @boxes.size
  claim every at, box in @boxes {
    result.nodes[at].effect == box.effect
      and (box.effect is not :source(_) or result.nodes[at].clip_range == box.clip_range)
      and every input: Input {
        result.nodes[at].feeder(input).map(from => @boxes[from].id) == box.feeder(input)
      }
  }

  Graph {
    nodes: @boxes.map(box => Node {
      effect: box.effect,
      a: @locate(box.a),
      b: @locate(box.b),
      clip_range: if box.effect is :source(_) { box.clip_range } else { none },
    }),
  }
}

fn Shot.locate(self, feeder: BoxId?) -> Size? { @position_of(try feeder) }

// The box itself, and every box that it feeds by any chain of wires.
pub fn Shot.downstream_of(self, id: BoxId) -> List<BoxId> {
  var found: List<BoxId> = [id]
  for box in @boxes {
    if found.any(earlier => box.is_fed_by(earlier)) { found.push(box.id) }
  }

  found
}
