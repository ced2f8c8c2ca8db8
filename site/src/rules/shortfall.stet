// Compares the frames that are needed with those on hand.
import ./effects { Input }
import ./frames { FrameSet }
import ./graph { Graph }
import ./needs { Needs, is_seen, needs_are_exact }

// Whether this is a source's frame, and one that isn't on hand.
pub spec fn is_absent(graph: Graph, node: Int, frame: Int) -> Bool {
  0 <= node < graph.nodes.size
    and graph.nodes[node].effect is :source(on_hand)
    and not on_hand.holds(frame)
}

// The frames to order from a node, which are none unless it's a source.
pub fn to_order(needs: Needs, node: Size) -> FrameSet {
  require node < needs.by_node.size
  claim every frame: Int {
    result.holds(frame)
      == (is_absent(needs.graph, node, frame) and is_seen(needs.graph, needs.wanted, node, frame))
  }

  prove every frame: Int {
    needs.by_node[node].holds(frame) == is_seen(needs.graph, needs.wanted, node, frame)
  } by {
    needs_are_exact(needs, node, frame)
  }

  :source(on_hand) = needs.graph.nodes[node].effect else return FrameSet.empty()
  needs.by_node[node].minus(on_hand)
}

// Once the order has come, no delivered frame turns out to need one that nobody rendered.
pub proof fn the_order_is_enough(needs: Needs, node: Size, taken: Int, delivered: Int) {
  require node < needs.by_node.size and needs.wanted.holds(delivered)
  require needs.graph.reaches(node, taken, needs.graph.output(), delivered)
  claim if needs.graph.nodes[node].effect is :source(on_hand)
      and to_order(needs, node) returns order {
    on_hand.holds(taken) or order.holds(taken)
  }
}

// The needed frames that a node can't make, because they'd come through an input that has no wire.
pub fn stranded(needs: Needs, node: Size, input: Input) -> FrameSet {
  box = needs.graph.nodes[node]
  if not box.effect.takes(input) or box.feeder(input) is not none { return FrameSet.empty() }
  needed = needs.by_node[node].frames()
  FrameSet.of_frames(needed.filter(frame => box.effect.asks(input, frame) is not none))
}

// The needed frames that a node can't make through a lack of its own, and not an earlier node's.
pub fn lacking(needs: Needs, node: Size) -> FrameSet {
  to_order(needs, node).plus(stranded(needs, node, :a)).plus(stranded(needs, node, :b))
}
