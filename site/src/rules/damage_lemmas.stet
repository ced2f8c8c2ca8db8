// `Graph.reaches` follows a chain of wires from its start, and damage is worked out at its end.
// These lemmas show that the two agree.
part of damage

spec fn reaches_by_last_wire(graph: Graph, from: Int, taken: Int, to: Int, frame: Int) -> Bool {
  any previous in from..to {
    any made: Int {
      graph.reaches(from, taken, previous, made) and graph.feeds(previous, made, to, frame)
    }
  }
}

proof fn a_chain_has_a_last_wire(graph: Graph, from: Int, taken: Int, to: Int, frame: Int) {
  require 0 <= from < to
  decreases to - from
  claim if graph.reaches(from, taken, to, frame) {
    reaches_by_last_wire(graph, from, taken, to, frame)
  }

  // A chain of one wire is that wire after an empty chain, and a longer one goes by induction.
  prove graph.reaches(from, taken, from, taken)
  prove every next in from + 1..to {
    every made: Int {
      if graph.feeds(from, taken, next, made) and graph.reaches(next, made, to, frame) {
        reaches_by_last_wire(graph, from, taken, to, frame)
      }
    }
  } by {
    a_chain_has_a_last_wire(graph, next, made, to, frame)
  }
}

proof fn a_wire_extends_a_chain(
  graph: Graph,
  from: Int,
  taken: Int,
  last: Int,
  made: Int,
  to: Int,
  frame: Int,
) {
  require 0 <= from <= last < to and graph.feeds(last, made, to, frame)
  decreases last - from
  claim if graph.reaches(from, taken, last, made) { graph.reaches(from, taken, to, frame) }

  prove every next in from + 1..last + 1 {
    every passed: Int {
      if graph.reaches(next, passed, last, made) { graph.reaches(next, passed, to, frame) }
    }
  } by {
    a_wire_extends_a_chain(graph, next, passed, last, made, to, frame)
  }
}

proof fn taint_comes_by_a_wire(graph: Graph, bad: [FrameSet], node: Size, frame: Int) {
  require node < bad.size and not bad[node].holds(frame)
  claim if is_tainted(graph, bad, node, frame) { is_fed_by_tainted(graph, bad, node, frame) }

  prove every from in 0..node {
    every taken: Int {
      if bad[from].holds(taken) and graph.reaches(from, taken, node, frame) {
        is_fed_by_tainted(graph, bad, node, frame)
      }
    }
  } by {
    a_chain_has_a_last_wire(graph, from, taken, node, frame)
  }
}

proof fn taint_follows_a_wire(
  graph: Graph,
  bad: [FrameSet],
  last: Size,
  made: Int,
  node: Size,
  frame: Int,
) {
  require last < node < bad.size and graph.feeds(last, made, node, frame)
  claim if is_tainted(graph, bad, last, made) { is_tainted(graph, bad, node, frame) }

  prove every from in 0..last + 1 {
    every taken: Int {
      if graph.reaches(from, taken, last, made) { graph.reaches(from, taken, node, frame) }
    }
  } by {
    a_wire_extends_a_chain(graph, from, taken, last, made, node, frame)
  }
}

// Whatever feeds a needed frame is needed too, so it's enough to follow the needed frames.
proof fn spoils_through_needs(needs: Needs, bad: [FrameSet], earlier: [FrameSet], frame: Int) {
  require earlier.size < bad.size == needs.by_node.size
  require are_exact(needs, bad, earlier) and needs.by_node[earlier.size].holds(frame)
  claim is_tainted(needs.graph, bad, earlier.size, frame)
    == (bad[earlier.size].holds(frame) or is_fed(needs.graph, earlier, frame))

  taint_is_own_or_fed(needs.graph, bad, earlier.size, frame)
}
