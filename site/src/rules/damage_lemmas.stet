// `Graph.reaches` follows a chain of wires from its start, and damage is worked out at its end.
// These lemmas show that the two agree.
part of damage

spec fn reaches_by_last_wire(graph: Graph, from: Int, taken: Int, to: Int, frame: Int) -> Bool {
  any previous in from..to {
    any made: Int {
      graph.reaches(from, taken, previous, made) and graph.feeds(previous, made, to, frame)
    }
  }
}

proof fn a_chain_has_a_last_wire(graph: Graph, from: Int, taken: Int, to: Int, frame: Int) {
  require 0 <= from < to
  decreases to - from
  claim if graph.reaches(from, taken, to, frame) {
    reaches_by_last_wire(graph, from, taken, to, frame)
  }

  // A chain of one wire is that wire after an empty chain, and a longer one goes by induction.
  prove graph.reaches(from, taken, from, taken)
  prove every next in from + 1..to {
    every made: Int {
      if graph.feeds(from, taken, next, made) and graph.reaches(next, made, to, frame) {
        reaches_by_last_wire(graph, from, taken, to, frame)
      }
    }
  } by {
    a_chain_has_a_last_wire(graph, next, made, to, frame)
  }
}

proof fn a_wire_extends_a_chain(
  graph: Graph,
  from: Int,
  taken: Int,
  last: Int,
  made: Int,
  to: Int,
  frame: Int,
) {
  require 0 <= from <= last < to and graph.feeds(last, made, to, frame)
  decreases last - from
  claim if graph.reaches(from, taken, last, made) { graph.reaches(from, taken, to, frame) }

  prove every next in from + 1..last + 1 {
    every passed: Int {
      if graph.reaches(next, passed, last, made) { graph.reaches(next, passed, to, frame) }
    }
  } by {
    a_wire_extends_a_chain(graph, next, passed, last, made, to, frame)
  }
}

proof fn taint_comes_by_a_wire(graph: Graph, bad: [FrameSet], node: Size, frame: Int) {
  require node < bad.size and not bad[node].holds(frame)
  claim if is_tainted(graph, bad, node, frame) { is_fed_by_tainted(graph, bad, node, frame) }

  prove every from in 0..node {
    every taken: Int {
      if bad[from].holds(taken) and graph.reaches(from, taken, node, frame) {
        is_fed_by_tainted(graph, bad, node, frame)
      }
    }
  } by {
    a_chain_has_a_last_wire(graph, from, taken, node, frame)
  }
}

proof fn taint_follows_a_wire(
  graph: Graph,
  bad: [FrameSet],
  last: Size,
  made: Int,
  node: Size,
  frame: Int,
) {
  require last < node < bad.size and graph.feeds(last, made, node, frame)
  claim if is_tainted(graph, bad, last, made) { is_tainted(graph, bad, node, frame) }

  prove every from in 0..last + 1 {
    every taken: Int {
      if graph.reaches(from, taken, last, made) { graph.reaches(from, taken, node, frame) }
    }
  } by {
    a_wire_extends_a_chain(graph, from, taken, last, made, node, frame)
  }
}

// Whatever feeds a frame that's asked for is asked for too, so it's enough to follow those.
proof fn spoils_through_asked_frames(
  needs: Needs,
  bad: [FrameSet],
  earlier: [FrameSet],
  frame: Int,
) {
  require earlier.size < bad.size == needs.asked.size
  require are_spoiled_among_asked(needs, bad, earlier) and needs.asked[earlier.size].holds(frame)
  claim is_tainted(needs.graph, bad, earlier.size, frame)
    == (bad[earlier.size].holds(frame) or is_fed(needs.graph, earlier, frame))

  taint_is_own_or_fed(needs.graph, bad, earlier.size, frame)
}

proof fn what_reaches_an_asked_frame_is_asked(
  needs: Needs,
  from: Size,
  taken: Int,
  to: Size,
  frame: Int,
) {
  require to < needs.asked.size and needs.asked[to].holds(frame)
  decreases max(to - from, 0)
  claim if needs.graph.reaches(from, taken, to, frame) {
    from <= to and needs.asked[from].holds(taken)
  }

  prove every next in from + 1..to + 1 {
    every made: Int {
      if needs.graph.reaches(next, made, to, frame) { needs.asked[next].holds(made) }
    }
  } by {
    what_reaches_an_asked_frame_is_asked(needs, next, made, to, frame)
  }
}

// Only a source has a Clip range, and nothing is wired into one.
proof fn an_end_frame_shows_what_those_past_it_do(
  graph: Graph,
  from: Size,
  damaged: Run,
  node: Size,
  frame: Int,
) {
  require node < graph.nodes.size
  claim shows_any(graph, from, damaged, node, frame)
    == shows_any(graph, from, damaged, node, clip_frame(graph.nodes[node].clip_range, frame))

  if from < node and graph.nodes[node].clip_range is not none {
    prove every taken: Int {
      every made: Int { not graph.reaches(from, taken, node, made) }
    } by {
      a_chain_has_a_last_wire(graph, from, taken, node, made)
    }
  }
}

proof fn spoils_the_needed_frames(
  needs: Needs,
  from: Size,
  damaged: Run,
  bad: [FrameSet],
  among_asked: [FrameSet],
  node: Size,
  frame: Int,
) {
  spec graph = needs.graph

  require from < bad.size and node < bad.size and bad.size == among_asked.size == needs.asked.size
  require are_spoiled_among_asked(needs, bad, among_asked)
  require every at in 0..bad.size {
    every taken: Int {
      bad[at].holds(taken)
        == (at == from
          and needs.asked[from].holds(taken)
          and damaged.first <= clip_frame(graph.nodes[from].clip_range, taken) <= damaged.last)
    }
  }

  claim (any one: Int {
    among_asked[node].holds(one) and clip_frame(graph.nodes[node].clip_range, one) == frame
  })
    == (is_needed(graph, needs.wanted, node, frame)
      and shows_any(graph, from, damaged, node, frame))

  prove every one: Int {
    every taken: Int {
      if needs.asked[node].holds(one) and graph.reaches(from, taken, node, one) {
        needs.asked[from].holds(taken)
      }
    }
  } by {
    what_reaches_an_asked_frame_is_asked(needs, from, taken, node, one)
  }

  prove every one: Int {
    every taken: Int {
      if bad[from].holds(taken) and graph.reaches(from, taken, node, one) {
        graph.shows(from, clip_frame(graph.nodes[from].clip_range, taken), node, one)
          and shows_any(graph, from, damaged, node, one)
      }
    }
  }

  prove every one: Int {
    among_asked[node].holds(one)
      == (needs.asked[node].holds(one) and shows_any(graph, from, damaged, node, one))
  }

  prove every one: Int {
    shows_any(graph, from, damaged, node, one)
      == shows_any(graph, from, damaged, node, clip_frame(graph.nodes[node].clip_range, one))
  } by {
    an_end_frame_shows_what_those_past_it_do(graph, from, damaged, node, one)
  }

  needed_frames_are_exact(needs, node)
}
