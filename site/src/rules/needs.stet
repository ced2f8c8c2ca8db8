// Works backward from the frames to deliver, to those that each node is asked for, and those that
// are needed from it. clip.stet says how the two differ.
import ./clip
import ./effects { Effect, Input }
import ./frames { Frame, FrameSet, Run, covers }
import ./graph { Graph }

part needs_lemmas

// The most frames that one node may be asked for, which is over half an hour of film. Past some
// such limit, a few retimes and blends in a row would hang the page.
pub const most_frames = 50_000

// A node is asked for frames that the page can't list, so there's no answer at all.
pub type Overreach = too_many(node: Size) | off_the_timeline(node: Size)

pub type Needs {
  pub readonly graph: Graph,
  pub readonly wanted: FrameSet,       // The frames to deliver.
  pub readonly asked: List<FrameSet>,  // What each node is asked for.
}
  claim @asked.size == @graph.nodes.size
  claim every node in 0..@asked.size { is_settled(@graph, @wanted, @asked, node) }

// The last node is asked for just the wanted frames, and any other for what later nodes ask of it.
pub spec fn is_settled(graph: Graph, wanted: FrameSet, asked: [FrameSet], node: Int) -> Bool {
  require 0 <= node < asked.size

  every taken: Int {
    asked[node].holds(taken)
      == if node == graph.output() {
        wanted.holds(taken)
      } else {
        is_asked_by_later(graph, asked, node, taken)
      }
  }
}

// Whether any later node takes this frame for one that it's asked for.
spec fn is_asked_by_later(graph: Graph, asked: [FrameSet], node: Int, taken: Int) -> Bool {
  require 0 <= node

  any next in node + 1..asked.size {
    any made: Int {
      asked[next].holds(made) and graph.feeds(node, taken, next, made)
    }
  }
}

pub fn Needs.of(take graph: Graph, take wanted: FrameSet) -> Needs fails Overreach {
  claim never panics
  claim terminates
  claim succeeds == is_within_limits(graph, wanted)
  claim if succeeds { result.graph == graph and result.wanted == wanted }
  claim if fails overreach { is_true_of(overreach, graph, wanted) }

  var asked = List.filled(graph.nodes.size, FrameSet.empty())
  for node in reverse 0..graph.nodes.size {
    // Only later nodes ask a node for frames, and they're all settled by now.
    invariant every done in node..asked.size { is_settled(graph, wanted, asked, done) }

    asked[node] = if node == graph.output() {
      copy wanted
    } else {
      asked_by_later(graph, wanted, asked, node)
    }

    proof settled_frames_show_the_limits(graph, wanted, asked, node)
    if asked[node].count() > most_frames { fail Overreach.too_many(node) }
  }

  Needs { graph, wanted, asked }
}

// Whether any wanted frame asks a node for this one, by any chain of wires.
pub spec fn is_asked(graph: Graph, wanted: FrameSet, node: Int, taken: Int) -> Bool {
  any frame: Int {
    wanted.holds(frame) and graph.reaches(node, taken, graph.output(), frame)
  }
}

// The limits are spelled out here as README.md gives them, so that the code's can't drift.
pub spec fn is_asked_too_many(graph: Graph, wanted: FrameSet, node: Int) -> Bool {
  range_list(-99_999_999, 100_000_000).count(taken => is_asked(graph, wanted, node, taken)) > 50_000
}

pub spec fn is_asked_nine_digits(graph: Graph, wanted: FrameSet, node: Int) -> Bool {
  any taken: Int {
    is_asked(graph, wanted, node, taken) and has_nine_digits(taken)
  }
}

pub spec fn has_nine_digits(frame: Int) -> Bool { not -99_999_999 <= frame <= 99_999_999 }

pub spec fn node_is_within_limits(graph: Graph, wanted: FrameSet, node: Int) -> Bool {
  not is_asked_too_many(graph, wanted, node) and not is_asked_nine_digits(graph, wanted, node)
}

pub spec fn is_within_limits(graph: Graph, wanted: FrameSet) -> Bool {
  every node in 0..graph.nodes.size { node_is_within_limits(graph, wanted, node) }
}

pub spec fn is_true_of(overreach: Overreach, graph: Graph, wanted: FrameSet) -> Bool {
  match overreach {
    :too_many(node) => node < graph.nodes.size and is_asked_too_many(graph, wanted, node)
    :off_the_timeline(node) => node < graph.nodes.size and is_asked_nine_digits(graph, wanted, node)
  }
}

pub proof fn asked_frames_are_exact(needs: Needs) {
  claim every node, asked in needs.asked {
    every frame: Int {
      asked.holds(frame) == is_asked(needs.graph, needs.wanted, node, frame)
    }
  } by {
    settled_frames_are_exact(needs.graph, needs.wanted, needs.asked, node, frame)
  }
}

// Whether a node's frame shows in any wanted frame.
pub spec fn is_needed(graph: Graph, wanted: FrameSet, node: Int, needed: Int) -> Bool {
  any frame: Int {
    wanted.holds(frame) and graph.shows(node, needed, graph.output(), frame)
  }
}

pub proof fn needed_frames_are_exact(needs: Needs, node: Size) {
  require node < needs.asked.size
  claim every needed: Int {
    is_needed(needs.graph, needs.wanted, node, needed) == any asked: Int {
      needs.asked[node].holds(asked)
        and clip.clip_frame(needs.graph.nodes[node].clip_range, asked) == needed
    }
  }

  asked_frames_are_exact(needs)
}

pub fn Needs.needed_from(self, node: Size) -> FrameSet {
  require node < @asked.size
  claim every frame: Int {
    result.holds(frame) == is_needed(@graph, @wanted, node, frame)
  }

  proof needed_frames_are_exact(self, node)
  clip.asked_to_needed(@graph.nodes[node].clip_range, @asked[node])
}

fn asked_by_later(graph: Graph, wanted: FrameSet, asked: [FrameSet], node: Size) -> FrameSet
    fails Overreach {
  require node < asked.size and asked.size == graph.nodes.size
  proved require every next in node + 1..asked.size { is_settled(graph, wanted, asked, next) }
  claim if succeeds {
    every taken: Int {
      result.holds(taken) == is_asked_by_later(graph, asked, node, taken)
    }
  }

  claim if fails overreach { is_true_of(overreach, graph, wanted) }

  prove every taken: Int {
    if is_asked_by_later(graph, asked, node, taken) { is_asked(graph, wanted, node, taken) }
  } by {
    what_later_nodes_ask_is_asked(graph, wanted, asked, node, taken)
  }

  var found = FrameSet.empty()
  for next in node + 1..graph.nodes.size {
    found = found.plus(asked_by_node(graph, node, next, asked[next]))
  }

  found
}

// A node may be wired to both inputs of another.
fn asked_by_node(graph: Graph, from: Size, to: Size, made: FrameSet) -> FrameSet fails Overreach {
  require to < graph.nodes.size
  claim if succeeds {
    every taken: Int {
      result.holds(taken)
        == any frame: Int { made.holds(frame) and graph.feeds(from, taken, to, frame) }
    }
  }

  claim if fails overreach {
    overreach == :off_the_timeline(from) and any taken: Int {
      has_nine_digits(taken)
        and any frame: Int { made.holds(frame) and graph.feeds(from, taken, to, frame) }
    }
  }

  node = graph.nodes[to]
  by_a = if node.a == from { asked_of_input(node.effect, :a, made) } else { FrameSet.empty() }
  by_b = if node.b == from { asked_of_input(node.effect, :b, made) } else { FrameSet.empty() }
  (some(a), some(b)) = (by_a, by_b) else fail Overreach.off_the_timeline(from)
  a.plus(b)
}

// The frames that an effect asks of one input to make all of `made`. It's none if any of them is
// beyond the ends of the timeline.
pub fn asked_of_input(effect: Effect, input: Input, made: FrameSet) -> FrameSet? {
  claim if result is some(asked) {
    every taken: Int {
      asked.holds(taken)
        == any frame: Int { made.holds(frame) and effect.weight(input, frame, taken) > 0 }
    }
  }

  claim if result is none {
    any taken: Int {
      has_nine_digits(taken)
        and any frame: Int { made.holds(frame) and effect.weight(input, frame, taken) > 0 }
    }
  }

  frames = made.frames()
  var runs = List<Run>()
  for at, frame in frames {
    invariant every taken: Int {
      covers(runs, taken) == any done in frames[..at] { effect.weight(input, done, taken) > 0 }
    }

    span = effect.asks(input, frame) else continue
    prove effect.weight(input, frame, span.first) > 0 and effect.weight(input, frame, span.last) > 0
    runs.push(Run { first: try Frame.of(span.first), last: try Frame.of(span.last) })
  }

  FrameSet.of(runs)
}
