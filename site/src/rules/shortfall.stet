// Compares the frames that are needed with those on hand.
import ./clip { clip_frame }
import ./damage { is_tainted }
import ./effects { Input }
import ./frames { FrameSet }
import ./graph { Graph }
import ./needs { Needs, is_used, needs_are_exact, used_frames_are_exact }

part shortfall_lemmas

// Whether this is a source's frame, and one that isn't on hand.
pub spec fn is_absent(graph: Graph, node: Int, frame: Int) -> Bool {
  0 <= node < graph.nodes.size
    and graph.nodes[node].effect is :source(on_hand)
    and not on_hand.holds(frame)
}

// The frames to order from a node, which are none unless it's a source.
pub fn to_order(needs: Needs, node: Size) -> FrameSet {
  require node < needs.by_node.size
  claim every frame: Int {
    result.holds(frame)
      == (is_absent(needs.graph, node, frame) and is_used(needs.graph, needs.wanted, node, frame))
  }

  :source(on_hand) = needs.graph.nodes[node].effect else return FrameSet.empty()
  needs.used_from(node).minus(on_hand)
}

// Once the order has come, no delivered frame turns out to need one that nobody rendered.
pub proof fn the_order_is_enough(needs: Needs, node: Size, taken: Int, delivered: Int) {
  require node < needs.by_node.size and needs.wanted.holds(delivered)
  require needs.graph.shows(node, taken, needs.graph.output(), delivered)
  claim if needs.graph.nodes[node].effect is :source(on_hand)
      and to_order(needs, node) returns order {
    on_hand.holds(taken) or order.holds(taken)
  }
}

// Whether a frame is needed, and gives some weight to an input that has no wire.
pub spec fn is_stranded(needs: Needs, node: Int, input: Input, frame: Int) -> Bool {
  0 <= node < needs.by_node.size
    and needs.by_node[node].holds(frame)
    and needs.graph.nodes[node].feeder(input) is none
    and any taken: Int {
      needs.graph.nodes[node].effect.weight(input, frame, taken) > 0
    }
}

// The needed frames that a node can't make, because they'd come through an input that has no wire.
pub fn stranded(needs: Needs, node: Size, input: Input) -> FrameSet {
  require node < needs.by_node.size
  claim every frame: Int {
    result.holds(frame) == is_stranded(needs, node, input, frame)
  }

  box = needs.graph.nodes[node]
  if not box.effect.takes(input) or box.feeder(input) is not none { return FrameSet.empty() }
  needed = needs.by_node[node].frames()
  FrameSet.of_frames(needed.filter(frame => box.effect.uses(input, frame)))
}

// For each node, the needed frames that can't be made yet.
pub fn held_up(needs: Needs) -> List<FrameSet> {
  claim are_held_up(result, needs)

  lacks = List.filled_by(needs.by_node.size, node => lacking(needs, node))
  prove every node in 0..lacks.size {
    every frame: Int {
      if needs.by_node[node].holds(frame) {
        is_tainted(needs.graph, lacks, node, frame) == not needs.graph.can_make(node, frame)
      }
    }
  } by {
    a_lack_holds_up_what_shows_it(needs, lacks, node, frame)
  }

  damage.spoiled_by(needs, lacks)
}

// A clip's end frame is held up in place of those past it.
pub fn held_up_of_own(needs: Needs, sets: [FrameSet], node: Size) -> FrameSet {
  require node < sets.size
  proved require are_held_up(sets, needs)
  claim every frame: Int {
    result.holds(frame)
      == (is_used(needs.graph, needs.wanted, node, frame) and not needs.graph.can_make(node, frame))
  }

  proof used_frames_are_exact(needs, node)
  clip.frames_used(needs.graph.nodes[node].clip_range, sets[node])
}

pub spec fn are_held_up(sets: [FrameSet], needs: Needs) -> Bool {
  sets.size == needs.by_node.size and every node in 0..sets.size {
    every frame: Int {
      sets[node].holds(frame)
        == (needs.by_node[node].holds(frame) and not needs.graph.can_make(node, frame))
    }
  }
}

pub spec fn is_lacking(needs: Needs, node: Int, frame: Int) -> Bool {
  require 0 <= node < needs.by_node.size

  needs.by_node[node].holds(frame)
    and (is_absent(needs.graph, node, clip_frame(needs.graph.nodes[node].clip_range, frame))
      or is_stranded(needs, node, :a, frame)
      or is_stranded(needs, node, :b, frame))
}

// The needed frames that a node can't make through a lack of its own, and not an earlier node's.
fn lacking(needs: Needs, node: Size) -> FrameSet {
  require node < needs.by_node.size
  claim every frame: Int { result.holds(frame) == is_lacking(needs, node, frame) }

  range = needs.graph.nodes[node].clip_range
  absent = clip.frames_using(range, needs.by_node[node], to_order(needs, node))
  absent.plus(stranded(needs, node, :a)).plus(stranded(needs, node, :b))
}

pub spec fn lacks_nothing(needs: Needs) -> Bool {
  every node in 0..needs.by_node.size {
    every frame: Int { not is_lacking(needs, node, frame) }
  }
}

pub proof fn all_can_be_made_unless_one_is_lacking(needs: Needs) {
  claim lacks_nothing(needs) == every frame: Int {
    if needs.wanted.holds(frame) { needs.graph.can_make(needs.graph.output(), frame) }
  }

  (graph, output) = (needs.graph, needs.graph.output())
  if lacks_nothing(needs) {
    prove every frame: Int {
      if needs.wanted.holds(frame) { graph.can_make(output, frame) }
    } by {
      with_no_lack_a_needed_frame_can_be_made(needs, output, frame)
    }
  } else {
    prove every node in 0..needs.by_node.size {
      every taken: Int {
        if is_lacking(needs, node, taken) {
          any frame: Int {
            needs.wanted.holds(frame) and not graph.can_make(output, frame)
          }
        }
      }
    } by {
      an_unmade_frame_blocks_a_wanted_one(needs, node, taken)
    }
  }
}
