// The frames that are asked for are settled one node at a time, from the last. These lemmas show
// that those which are settled so far are just the ones that `is_asked` names.
part of needs

spec fn are_settled_from(graph: Graph, wanted: FrameSet, asked: [FrameSet], first: Int) -> Bool {
  0 <= first
    and asked.size == graph.nodes.size
    and every node in first..asked.size { is_settled(graph, wanted, asked, node) }
}

proof fn settled_frames_are_exact(
  graph: Graph,
  wanted: FrameSet,
  asked: [FrameSet],
  node: Size,
  taken: Int,
) {
  require node < asked.size and are_settled_from(graph, wanted, asked, node)
  decreases asked.size - node
  claim asked[node].holds(taken) == is_asked(graph, wanted, node, taken)

  prove every next in node + 1..asked.size {
    every made: Int {
      asked[next].holds(made) == is_asked(graph, wanted, next, made)
    }
  } by {
    settled_frames_are_exact(graph, wanted, asked, next, made)
  }

  prove every next in node + 1..asked.size {
    every made: Int {
      if graph.feeds(node, taken, next, made) and is_asked(graph, wanted, next, made) {
        is_asked(graph, wanted, node, taken)
      }
    }
  }
}

proof fn what_later_nodes_ask_is_asked(
  graph: Graph,
  wanted: FrameSet,
  asked: [FrameSet],
  node: Size,
  taken: Int,
) {
  require node < asked.size and are_settled_from(graph, wanted, asked, node + 1)
  claim if is_asked_by_later(graph, asked, node, taken) { is_asked(graph, wanted, node, taken) }

  prove every next in node + 1..asked.size {
    every made: Int {
      if graph.feeds(node, taken, next, made) and asked[next].holds(made) {
        is_asked(graph, wanted, node, taken)
      }
    }
  } by {
    settled_frames_are_exact(graph, wanted, asked, next, made)
  }
}

proof fn settled_frames_show_the_limits(
  graph: Graph,
  wanted: FrameSet,
  asked: [FrameSet],
  node: Size,
) {
  require node < asked.size and are_settled_from(graph, wanted, asked, node)
  claim is_asked_too_many(graph, wanted, node) == (asked[node].tally() > most_frames)
  claim not is_asked_nine_digits(graph, wanted, node)

  prove every taken: Int {
    asked[node].holds(taken) == is_asked(graph, wanted, node, taken)
  } by {
    settled_frames_are_exact(graph, wanted, asked, node, taken)
  }
}
