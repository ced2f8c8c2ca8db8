// Needs are settled one node at a time, from the last. These lemmas show that those which are
// settled so far are just the frames that are seen.
part of needs

spec fn are_settled_from(graph: Graph, wanted: FrameSet, by_node: [FrameSet], first: Int) -> Bool {
  0 <= first
    and by_node.size == graph.nodes.size
    and every node in first..by_node.size { is_settled(graph, wanted, by_node, node) }
}

proof fn settled_needs_are_exact(
  graph: Graph,
  wanted: FrameSet,
  by_node: [FrameSet],
  node: Size,
  taken: Int,
) {
  require node < by_node.size and are_settled_from(graph, wanted, by_node, node)
  decreases by_node.size - node
  claim by_node[node].holds(taken) == is_seen(graph, wanted, node, taken)

  prove every next in node + 1..by_node.size {
    every made: Int {
      by_node[next].holds(made) == is_seen(graph, wanted, next, made)
    }
  } by {
    settled_needs_are_exact(graph, wanted, by_node, next, made)
  }

  prove every next in node + 1..by_node.size {
    every made: Int {
      if graph.feeds(node, taken, next, made) and is_seen(graph, wanted, next, made) {
        is_seen(graph, wanted, node, taken)
      }
    }
  }
}

proof fn what_is_asked_is_seen(
  graph: Graph,
  wanted: FrameSet,
  by_node: [FrameSet],
  node: Size,
  taken: Int,
) {
  require node < by_node.size and are_settled_from(graph, wanted, by_node, node + 1)
  claim if is_asked(graph, by_node, node, taken) { is_seen(graph, wanted, node, taken) }

  prove every next in node + 1..by_node.size {
    every made: Int {
      if graph.feeds(node, taken, next, made) and by_node[next].holds(made) {
        is_seen(graph, wanted, node, taken)
      }
    }
  } by {
    settled_needs_are_exact(graph, wanted, by_node, next, made)
  }
}

proof fn settled_needs_show_the_limits(
  graph: Graph,
  wanted: FrameSet,
  by_node: [FrameSet],
  node: Size,
) {
  require node < by_node.size and are_settled_from(graph, wanted, by_node, node)
  claim sees_too_many(graph, wanted, node) == (by_node[node].tally() > most_frames)
  claim not sees_nine_digits(graph, wanted, node)

  prove every taken: Int {
    by_node[node].holds(taken) == is_seen(graph, wanted, node, taken)
  } by {
    settled_needs_are_exact(graph, wanted, by_node, node, taken)
  }
}
