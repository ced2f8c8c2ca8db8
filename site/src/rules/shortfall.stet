// Compares the frames that are needed with those on hand.
import ./clip { clip_frame }
import ./damage { is_tainted }
import ./effects { Input }
import ./frames { FrameSet }
import ./graph { Graph }
import ./needs { Needs, is_needed, asked_frames_are_exact, needed_frames_are_exact }

part shortfall_lemmas

// Whether this is a source's frame, and one that isn't on hand.
pub spec fn is_absent(graph: Graph, node: Int, frame: Int) -> Bool {
  0 <= node < graph.nodes.size
    and graph.nodes[node].effect is :source(on_hand)
    and not on_hand.holds(frame)
}

// The frames to order from a node, which are none unless it's a source.
pub fn to_order(needs: Needs, node: Size) -> FrameSet {
  require node < needs.asked.size
  claim every frame: Int {
    result.holds(frame)
      == (is_absent(needs.graph, node, frame) and is_needed(needs.graph, needs.wanted, node, frame))
  }

  :source(on_hand) = needs.graph.nodes[node].effect else return FrameSet.empty()
  needs.needed_from(node).minus(on_hand)
}

// Once the order has come, no delivered frame turns out to need one that nobody rendered.
pub proof fn the_order_is_enough(needs: Needs, node: Size, needed: Int, delivered: Int) {
  require node < needs.asked.size and needs.wanted.holds(delivered)
  require needs.graph.shows(node, needed, needs.graph.output(), delivered)
  claim if needs.graph.nodes[node].effect is :source(on_hand)
      and to_order(needs, node) returns order {
    on_hand.holds(needed) or order.holds(needed)
  }
}

// Whether a frame is asked for, and gives some weight to an input that has no wire.
pub spec fn is_stranded(needs: Needs, node: Int, input: Input, frame: Int) -> Bool {
  0 <= node < needs.asked.size
    and needs.asked[node].holds(frame)
    and needs.graph.nodes[node].feeder(input) is none
    and any taken: Int {
      needs.graph.nodes[node].effect.weight(input, frame, taken) > 0
    }
}

// The frames that a node is asked for and can't make, since they'd come by an input with no wire.
pub fn stranded(needs: Needs, node: Size, input: Input) -> FrameSet {
  require node < needs.asked.size
  claim every frame: Int {
    result.holds(frame) == is_stranded(needs, node, input, frame)
  }

  box = needs.graph.nodes[node]
  if not box.effect.takes(input) or box.feeder(input) is not none { return FrameSet.empty() }
  asked = needs.asked[node].frames()
  FrameSet.of_frames(asked.filter(frame => box.effect.asks_any(input, frame)))
}

// Whether each node's set has just the frames that are needed from it, and can't be made yet.
pub spec fn are_held_up(sets: [FrameSet], needs: Needs) -> Bool {
  sets.size == needs.asked.size and every node, set in sets { is_held_up_at(set, needs, node) }
}

spec fn is_held_up_at(set: FrameSet, needs: Needs, node: Int) -> Bool {
  every frame: Int {
    set.holds(frame)
      == (is_needed(needs.graph, needs.wanted, node, frame)
        and not needs.graph.can_make(node, frame))
  }
}

// A lack travels by the frames that are asked for, which are then turned into needed ones. That's
// done in place, since the sets can be large, and most nodes have no Clip range.
pub fn held_up_among_needed(needs: Needs) -> List<FrameSet> {
  claim are_held_up(result, needs)

  var sets = held_up_among_asked(needs)
  spec among_asked = sets
  for at, node in needs.graph.nodes {
    invariant sets.size == among_asked.size
      and every later in at..sets.size { sets[later] == among_asked[later] }
    invariant every done in 0..at { is_held_up_at(sets[done], needs, done) }

    proof needed_frames_are_exact(needs, at)
    if node.clip_range is not none { sets[at] = clip.asked_to_needed(node.clip_range, sets[at]) }
  }

  sets
}

// For each node, the frames that it's asked for and can't make yet.
fn held_up_among_asked(needs: Needs) -> List<FrameSet> {
  claim result.size == needs.asked.size and every node in 0..result.size {
    every frame: Int {
      result[node].holds(frame)
        == (needs.asked[node].holds(frame) and not needs.graph.can_make(node, frame))
    }
  }

  lacks = List.filled_by(needs.asked.size, node => lacking(needs, node))
  prove every node in 0..lacks.size {
    every frame: Int {
      if needs.asked[node].holds(frame) {
        is_tainted(needs.graph, lacks, node, frame) == not needs.graph.can_make(node, frame)
      }
    }
  } by {
    a_lack_holds_up_what_shows_it(needs, lacks, node, frame)
  }

  damage.spoiled_among_asked(needs, lacks)
}

pub spec fn is_lacking(needs: Needs, node: Int, frame: Int) -> Bool {
  require 0 <= node < needs.asked.size

  needs.asked[node].holds(frame)
    and (is_absent(needs.graph, node, clip_frame(needs.graph.nodes[node].clip_range, frame))
      or is_stranded(needs, node, :a, frame)
      or is_stranded(needs, node, :b, frame))
}

// The frames that a node is asked for and can't make through its own lack, and not an earlier
// one's.
fn lacking(needs: Needs, node: Size) -> FrameSet {
  require node < needs.asked.size
  claim every frame: Int { result.holds(frame) == is_lacking(needs, node, frame) }

  range = needs.graph.nodes[node].clip_range
  absent = clip.needed_to_asked(range, needs.asked[node], to_order(needs, node))
  absent.plus(stranded(needs, node, :a)).plus(stranded(needs, node, :b))
}

pub spec fn lacks_nothing(needs: Needs) -> Bool {
  every node in 0..needs.asked.size {
    every frame: Int { not is_lacking(needs, node, frame) }
  }
}

pub proof fn all_can_be_made_unless_one_is_lacking(needs: Needs) {
  claim lacks_nothing(needs) == every frame: Int {
    if needs.wanted.holds(frame) { needs.graph.can_make(needs.graph.output(), frame) }
  }

  (graph, output) = (needs.graph, needs.graph.output())
  if lacks_nothing(needs) {
    prove every frame: Int {
      if needs.wanted.holds(frame) { graph.can_make(output, frame) }
    } by {
      with_no_lack_an_asked_frame_can_be_made(needs, output, frame)
    }
  } else {
    prove every node in 0..needs.asked.size {
      every taken: Int {
        if is_lacking(needs, node, taken) {
          any frame: Int {
            needs.wanted.holds(frame) and not graph.can_make(output, frame)
          }
        }
      }
    } by {
      an_unmade_frame_holds_up_a_wanted_one(needs, node, taken)
    }
  }
}
