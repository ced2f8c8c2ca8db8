// Works forward from bad frames, to the frames that they would spoil.
import ./clip { clip_frame }
import ./effects { Input }
import ./frames { Frame, FrameSet, Run }
import ./graph { Graph, Node }
import ./needs { Needs, is_needed, needed_frames_are_exact }

part damage_lemmas

// Whether any bad frame is in the picture that a node makes for `frame`.
pub spec fn is_tainted(graph: Graph, bad: [FrameSet], node: Int, frame: Int) -> Bool {
  any from in 0..bad.size {
    any taken: Int {
      bad[from].holds(taken) and graph.reaches(from, taken, node, frame)
    }
  }
}

pub spec fn is_fed_by_tainted(graph: Graph, bad: [FrameSet], node: Int, frame: Int) -> Bool {
  any previous in 0..node {
    any made: Int {
      is_tainted(graph, bad, previous, made) and graph.feeds(previous, made, node, frame)
    }
  }
}

pub proof fn taint_is_own_or_fed(graph: Graph, bad: [FrameSet], node: Size, frame: Int) {
  require node < bad.size
  claim is_tainted(graph, bad, node, frame)
    == (bad[node].holds(frame) or is_fed_by_tainted(graph, bad, node, frame))

  if not bad[node].holds(frame) { taint_comes_by_a_wire(graph, bad, node, frame) }
  prove every last in 0..node {
    every made: Int {
      if graph.feeds(last, made, node, frame) and is_tainted(graph, bad, last, made) {
        is_tainted(graph, bad, node, frame)
      }
    }
  } by {
    taint_follows_a_wire(graph, bad, last, made, node, frame)
  }
}

// `bad` has each node's own bad frames, among those that it's asked for. The result has the frames
// that each node is asked for which show one.
pub fn spoiled_among_asked(needs: Needs, bad: [FrameSet]) -> List<FrameSet> {
  require bad.size == needs.asked.size
  claim result.size == bad.size and are_spoiled_among_asked(needs, bad, result)

  var spoiled = List<FrameSet>()
  for node in 0..bad.size {
    invariant spoiled.size == node and are_spoiled_among_asked(needs, bad, spoiled)

    spoiled.push(spoiled_at(needs, bad, spoiled))
  }

  spoiled
}

// Whether any of the `damaged` frames of node `from` is in the picture for a node's frame.
pub spec fn shows_any(graph: Graph, from: Int, damaged: Run, node: Int, frame: Int) -> Bool {
  any needed: Int {
    damaged.first <= needed <= damaged.last and graph.shows(from, needed, node, frame)
  }
}

// The needed frames of each node that show a damaged one. Damage travels by the frames that are
// asked for, so it's turned into those at the start, and back into needed frames at the end.
pub fn spoiled_among_needed(needs: Needs, from: Size, damaged: Run) -> List<FrameSet> {
  require from < needs.asked.size
  claim result.size == needs.asked.size and every node, spoiled in result {
    every frame: Int {
      spoiled.holds(frame)
        == (is_needed(needs.graph, needs.wanted, node, frame)
          and shows_any(needs.graph, from, damaged, node, frame))
    }
  }

  nodes = needs.graph.nodes
  var bad = List.filled(nodes.size, FrameSet.empty())
  bad[from] =
    clip.needed_to_asked(nodes[from].clip_range, needs.asked[from], FrameSet.of([damaged]))
  among_asked = spoiled_among_asked(needs, bad)
  prove every node in 0..nodes.size {
    every frame: Int {
      (any one: Int {
        among_asked[node].holds(one) and clip_frame(nodes[node].clip_range, one) == frame
      })
        == (is_needed(needs.graph, needs.wanted, node, frame)
          and shows_any(needs.graph, from, damaged, node, frame))
    }
  } by {
    spoils_the_needed_frames(needs, from, damaged, bad, among_asked, node, frame)
  }

  List.filled_by(
    nodes.size,
    node => clip.asked_to_needed(nodes[node].clip_range, among_asked[node]),
  )
}

pub spec fn are_spoiled_among_asked(needs: Needs, bad: [FrameSet], spoiled: [FrameSet]) -> Bool {
  require spoiled.size <= needs.asked.size

  every node in 0..spoiled.size {
    every frame: Int {
      spoiled[node].holds(frame) == is_spoiled_among_asked(needs, bad, node, frame)
    }
  }
}

pub spec fn is_spoiled_among_asked(needs: Needs, bad: [FrameSet], node: Int, frame: Int) -> Bool {
  require 0 <= node < needs.asked.size

  needs.asked[node].holds(frame) and is_tainted(needs.graph, bad, node, frame)
}

// The spoiled frames of the node that comes after those in `earlier`.
fn spoiled_at(needs: Needs, bad: [FrameSet], earlier: [FrameSet]) -> FrameSet {
  require earlier.size < bad.size == needs.asked.size
  proved require are_spoiled_among_asked(needs, bad, earlier)
  claim every frame: Int {
    result.holds(frame) == is_spoiled_among_asked(needs, bad, earlier.size, frame)
  }

  node = earlier.size
  asked = needs.asked[node]
  inherited = asked.frames().filter(frame => inherits(needs.graph, earlier, frame))
  prove every frame: Int {
    if asked.holds(frame) {
      is_tainted(needs.graph, bad, node, frame)
        == (bad[node].holds(frame) or is_fed(needs.graph, earlier, frame))
    }
  } by {
    spoils_through_asked_frames(needs, bad, earlier, frame)
  }

  asked.shared_with(bad[node]).plus(FrameSet.of_frames(inherited))
}

// Whether the node after those in `earlier` takes one of their frames to make `frame`.
spec fn is_fed(graph: Graph, earlier: [FrameSet], frame: Int) -> Bool {
  any from in 0..earlier.size {
    any taken: Int {
      earlier[from].holds(taken) and graph.feeds(from, taken, earlier.size, frame)
    }
  }
}

fn inherits(graph: Graph, earlier: [FrameSet], frame: Frame) -> Bool {
  require earlier.size < graph.nodes.size
  claim result == is_fed(graph, earlier, frame)

  node = graph.nodes[earlier.size]
  takes_any(node, :a, earlier, frame) or takes_any(node, :b, earlier, frame)
}

fn takes_any(node: Node, input: Input, earlier: [FrameSet], frame: Frame) -> Bool {
  require node.feeder(input) is not some(feeder) or feeder < earlier.size
  claim result
    == (node.feeder(input) is some(from) and any taken: Int {
      earlier[from].holds(taken) and node.effect.weight(input, frame, taken) > 0
    })

  from = node.feeder(input) else return false
  span = node.effect.asks(input, frame) else return false
  earlier[from].touches(span.first, span.last)
}
