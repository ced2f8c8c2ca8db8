// Works forward from bad frames, to the needed frames that they would spoil.
import ./clip { clip_frame }
import ./effects { Input }
import ./frames { Frame, FrameSet, Run }
import ./graph { Graph, Node }
import ./needs { Needs, is_used, used_frames_are_exact }

part damage_lemmas

// Whether any bad frame is in the picture that a node makes for `frame`.
pub spec fn is_tainted(graph: Graph, bad: [FrameSet], node: Int, frame: Int) -> Bool {
  any from in 0..bad.size {
    any taken: Int {
      bad[from].holds(taken) and graph.reaches(from, taken, node, frame)
    }
  }
}

pub spec fn is_fed_by_tainted(graph: Graph, bad: [FrameSet], node: Int, frame: Int) -> Bool {
  any previous in 0..node {
    any made: Int {
      is_tainted(graph, bad, previous, made) and graph.feeds(previous, made, node, frame)
    }
  }
}

pub proof fn taint_is_own_or_fed(graph: Graph, bad: [FrameSet], node: Size, frame: Int) {
  require node < bad.size
  claim is_tainted(graph, bad, node, frame)
    == (bad[node].holds(frame) or is_fed_by_tainted(graph, bad, node, frame))

  if not bad[node].holds(frame) { taint_comes_by_a_wire(graph, bad, node, frame) }
  prove every last in 0..node {
    every made: Int {
      if graph.feeds(last, made, node, frame) and is_tainted(graph, bad, last, made) {
        is_tainted(graph, bad, node, frame)
      }
    }
  } by {
    taint_follows_a_wire(graph, bad, last, made, node, frame)
  }
}

// `bad` has each node's own bad frames. The result has each node's needed frames that show one.
pub fn spoiled_by(needs: Needs, bad: [FrameSet]) -> List<FrameSet> {
  require bad.size == needs.by_node.size
  claim result.size == bad.size and are_exact(needs, bad, result)

  var spoiled = List<FrameSet>()
  for node in 0..bad.size {
    invariant spoiled.size == node and are_exact(needs, bad, spoiled)

    spoiled.push(spoiled_at(needs, bad, spoiled))
  }

  spoiled
}

// Whether any of the `damaged` frames of node `from` is in the picture for a node's frame.
pub spec fn shows_any(graph: Graph, from: Int, damaged: Run, node: Int, frame: Int) -> Bool {
  any used: Int {
    damaged.first <= used <= damaged.last and graph.shows(from, used, node, frame)
  }
}

// As `spoiled_by`, but for frames that a clip has, and not those that it's asked for.
pub fn spoiled_by_clip(needs: Needs, from: Size, damaged: Run) -> List<FrameSet> {
  require from < needs.by_node.size
  claim result.size == needs.by_node.size and every node, spoiled in result {
    every frame: Int {
      spoiled.holds(frame)
        == (is_used(needs.graph, needs.wanted, node, frame)
          and shows_any(needs.graph, from, damaged, node, frame))
    }
  }

  nodes = needs.graph.nodes
  var bad = List.filled(nodes.size, FrameSet.empty())
  bad[from] = clip.frames_using(nodes[from].clip_range, needs.by_node[from], FrameSet.of([damaged]))
  asked = spoiled_by(needs, bad)
  prove every node in 0..nodes.size {
    every frame: Int {
      (any one: Int {
        asked[node].holds(one) and clip_frame(nodes[node].clip_range, one) == frame
      })
        == (is_used(needs.graph, needs.wanted, node, frame)
          and shows_any(needs.graph, from, damaged, node, frame))
    }
  } by {
    spoils_the_frames_used(needs, from, damaged, bad, asked, node, frame)
  }

  List.filled_by(nodes.size, node => clip.frames_used(nodes[node].clip_range, asked[node]))
}

pub spec fn are_exact(needs: Needs, bad: [FrameSet], spoiled: [FrameSet]) -> Bool {
  require spoiled.size <= needs.by_node.size

  every node in 0..spoiled.size {
    every frame: Int {
      spoiled[node].holds(frame) == is_spoiled(needs, bad, node, frame)
    }
  }
}

pub spec fn is_spoiled(needs: Needs, bad: [FrameSet], node: Int, frame: Int) -> Bool {
  require 0 <= node < needs.by_node.size

  needs.by_node[node].holds(frame) and is_tainted(needs.graph, bad, node, frame)
}

// The spoiled frames of the node that comes after those in `earlier`.
fn spoiled_at(needs: Needs, bad: [FrameSet], earlier: [FrameSet]) -> FrameSet {
  require earlier.size < bad.size == needs.by_node.size
  proved require are_exact(needs, bad, earlier)
  claim every frame: Int {
    result.holds(frame) == is_spoiled(needs, bad, earlier.size, frame)
  }

  node = earlier.size
  needed = needs.by_node[node]
  inherited = needed.frames().filter(frame => inherits(needs.graph, earlier, frame))
  prove every frame: Int {
    if needed.holds(frame) {
      is_tainted(needs.graph, bad, node, frame)
        == (bad[node].holds(frame) or is_fed(needs.graph, earlier, frame))
    }
  } by {
    spoils_through_needs(needs, bad, earlier, frame)
  }

  needed.shared_with(bad[node]).plus(FrameSet.of_frames(inherited))
}

// Whether the node after those in `earlier` takes one of their frames to make `frame`.
spec fn is_fed(graph: Graph, earlier: [FrameSet], frame: Int) -> Bool {
  any from in 0..earlier.size {
    any taken: Int {
      earlier[from].holds(taken) and graph.feeds(from, taken, earlier.size, frame)
    }
  }
}

fn inherits(graph: Graph, earlier: [FrameSet], frame: Frame) -> Bool {
  require earlier.size < graph.nodes.size
  claim result == is_fed(graph, earlier, frame)

  node = graph.nodes[earlier.size]
  takes_any(node, :a, earlier, frame) or takes_any(node, :b, earlier, frame)
}

fn takes_any(node: Node, input: Input, earlier: [FrameSet], frame: Frame) -> Bool {
  require node.feeder(input) is not some(feeder) or feeder < earlier.size
  claim result
    == (node.feeder(input) is some(from) and any taken: Int {
      earlier[from].holds(taken) and node.effect.weight(input, frame, taken) > 0
    })

  from = node.feeder(input) else return false
  span = node.effect.asks(input, frame) else return false
  earlier[from].touches(span.first, span.last)
}
