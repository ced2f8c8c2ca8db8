// A graph of effects, and what it means for one frame to be in the picture of another.
import ./clip { clip_frame }
import ./effects { Effect, Input }
import ./frames { Run }

// `a` and `b` are the positions of the nodes that are wired to its inputs.
pub data Node { effect: Effect, a: Size? = none, b: Size? = none, clip_range: Run? = none }
  where clip_range is none or effect is :source(_)

pub fn Node.feeder(self, input: Input) -> Size? {
  if input is :a { @a } else { @b }
}

// Each node comes after those that feed it, so there are no loops. The last one is delivered.
pub data Graph { nodes: List<Node> } where not nodes.is_empty() and flows_forward(nodes)

pub fn flows_forward(nodes: [Node]) -> Bool {
  every at, node in nodes {
    (node.a is not some(a) or a < at) and (node.b is not some(b) or b < at)
  }
}

pub fn Graph.output(self) -> Size { @nodes.size - 1 }

// Whether node `from` is wired to node `to`, which gives its frame `taken` some weight in `frame`.
pub spec fn Graph.feeds(self, from: Int, taken: Int, to: Int, frame: Int) -> Bool {
  0 <= to < @nodes.size and any input: Input {
    @nodes[to].feeder(input) is some(feeder)
      and feeder == from
      and @nodes[to].effect.weight(input, frame, taken) > 0
  }
}

// Whether node `from` is asked for frame `taken`, by any chain of wires, when node `to` makes
// `frame`.
pub spec fn Graph.reaches(self, from: Int, taken: Int, to: Int, frame: Int) -> Bool {
  decreases max(to - from, 0)

  if from >= to { return from == to and taken == frame }
  any next in from + 1..to + 1 {
    any made: Int {
      @feeds(from, taken, next, made) and @reaches(next, made, to, frame)
    }
  }
}

// Whether a frame of node `from` is needed for that picture. A clip's end frame is needed wherever
// a frame past that end is asked for.
pub spec fn Graph.shows(self, from: Int, needed: Int, to: Int, frame: Int) -> Bool {
  0 <= from < @nodes.size and any taken: Int {
    clip_frame(@nodes[from].clip_range, taken) == needed and @reaches(from, taken, to, frame)
  }
}

// Whether a node could render `frame` today. A source has to have the needed frame on hand,
// and any other node has to be wired to a node that can render each frame with some weight in it.
pub spec fn Graph.can_make(self, node: Int, frame: Int) -> Bool {
  require 0 <= node < @nodes.size
  decreases node

  if @nodes[node].effect is :source(on_hand) {
    return on_hand.holds(clip_frame(@nodes[node].clip_range, frame))
  }

  every input: Input {
    every taken: Int {
      if @nodes[node].effect.weight(input, frame, taken) > 0 {
        @nodes[node].feeder(input) is some(from) and @can_make(from, taken)
      }
    }
  }
}
