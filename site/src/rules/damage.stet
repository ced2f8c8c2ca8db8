// Works forward from bad frames, to the needed frames that they would spoil.
import ./effects { Input }
import ./frames { Frame, FrameSet }
import ./graph { Graph, Node }
import ./needs { Needs }

part damage_lemmas

// Whether any bad frame is in the picture that a node makes for `frame`.
pub spec fn is_tainted(graph: Graph, bad: [FrameSet], node: Int, frame: Int) -> Bool {
  any from in 0..bad.size {
    any taken: Int {
      bad[from].holds(taken) and graph.reaches(from, taken, node, frame)
    }
  }
}

pub spec fn is_fed_by_tainted(graph: Graph, bad: [FrameSet], node: Int, frame: Int) -> Bool {
  any previous in 0..node {
    any made: Int {
      is_tainted(graph, bad, previous, made) and graph.feeds(previous, made, node, frame)
    }
  }
}

pub proof fn taint_is_own_or_fed(graph: Graph, bad: [FrameSet], node: Size, frame: Int) {
  require node < bad.size
  claim is_tainted(graph, bad, node, frame)
    == (bad[node].holds(frame) or is_fed_by_tainted(graph, bad, node, frame))

  if not bad[node].holds(frame) { taint_comes_by_a_wire(graph, bad, node, frame) }
  prove every last in 0..node {
    every made: Int {
      if graph.feeds(last, made, node, frame) and is_tainted(graph, bad, last, made) {
        is_tainted(graph, bad, node, frame)
      }
    }
  } by {
    taint_follows_a_wire(graph, bad, last, made, node, frame)
  }
}

// `bad` has each node's own bad frames. The result has each node's needed frames that show one.
pub fn spoiled_by(needs: Needs, bad: [FrameSet]) -> List<FrameSet> {
  require bad.size == needs.by_node.size
  claim result.size == bad.size and are_exact(needs, bad, result)

  var spoiled = List<FrameSet>()
  for node in 0..bad.size {
    invariant spoiled.size == node and are_exact(needs, bad, spoiled)

    spoiled.push(spoiled_at(needs, bad, spoiled))
  }

  spoiled
}

pub spec fn are_exact(needs: Needs, bad: [FrameSet], spoiled: [FrameSet]) -> Bool {
  require spoiled.size <= needs.by_node.size

  every node in 0..spoiled.size {
    every frame: Int {
      spoiled[node].holds(frame) == is_spoiled(needs, bad, node, frame)
    }
  }
}

pub spec fn is_spoiled(needs: Needs, bad: [FrameSet], node: Int, frame: Int) -> Bool {
  require 0 <= node < needs.by_node.size

  needs.by_node[node].holds(frame) and is_tainted(needs.graph, bad, node, frame)
}

// The spoiled frames of the node that comes after those in `earlier`.
fn spoiled_at(needs: Needs, bad: [FrameSet], earlier: [FrameSet]) -> FrameSet {
  require earlier.size < bad.size == needs.by_node.size
  proved require are_exact(needs, bad, earlier)
  claim every frame: Int {
    result.holds(frame) == is_spoiled(needs, bad, earlier.size, frame)
  }

  node = earlier.size
  needed = needs.by_node[node]
  inherited = needed.frames().filter(frame => inherits(needs.graph, earlier, frame))
  prove every frame: Int {
    if needed.holds(frame) {
      is_tainted(needs.graph, bad, node, frame)
        == (bad[node].holds(frame) or is_fed(needs.graph, earlier, frame))
    }
  } by {
    spoils_through_needs(needs, bad, earlier, frame)
  }

  needed.shared_with(bad[node]).plus(FrameSet.of_frames(inherited))
}

// Whether the node after those in `earlier` takes one of their frames to make `frame`.
spec fn is_fed(graph: Graph, earlier: [FrameSet], frame: Int) -> Bool {
  any from in 0..earlier.size {
    any taken: Int {
      earlier[from].holds(taken) and graph.feeds(from, taken, earlier.size, frame)
    }
  }
}

fn inherits(graph: Graph, earlier: [FrameSet], frame: Frame) -> Bool {
  require earlier.size < graph.nodes.size
  claim result == is_fed(graph, earlier, frame)

  node = graph.nodes[earlier.size]
  takes_any(node, :a, earlier, frame) or takes_any(node, :b, earlier, frame)
}

fn takes_any(node: Node, input: Input, earlier: [FrameSet], frame: Frame) -> Bool {
  require node.feeder(input) is not some(feeder) or feeder < earlier.size
  claim result
    == (node.feeder(input) is some(from) and any taken: Int {
      earlier[from].holds(taken) and node.effect.weight(input, frame, taken) > 0
    })

  from = node.feeder(input) else return false
  span = node.effect.asks(input, frame) else return false
  earlier[from].touches(span.first, span.last)
}
