// Works backward from the frames to deliver, to those that are needed from each node.
import ./clip
import ./effects { Effect, Input }
import ./frames { Frame, FrameSet, Run, covers }
import ./graph { Graph }

part needs_lemmas

// The most frames that one node may be asked for, which is over half an hour of film. Past some
// such limit, a few retimes and blends in a row would hang the page.
pub const most_frames = 50_000

// A node is asked for frames that the page can't list, so there's no answer at all.
pub type Overreach = too_many(node: Size) | off_the_timeline(node: Size)

pub type Needs {
  pub readonly graph: Graph,
  pub readonly wanted: FrameSet,
  pub readonly by_node: List<FrameSet>,  // What each is asked for, even past the ends of a clip.
}
  claim @by_node.size == @graph.nodes.size
  claim every node in 0..@by_node.size { is_settled(@graph, @wanted, @by_node, node) }

// A node's needs are just the frames that are wanted from it, or that feed a later node's needs.
pub spec fn is_settled(graph: Graph, wanted: FrameSet, by_node: [FrameSet], node: Int) -> Bool {
  require 0 <= node < by_node.size

  every taken: Int {
    by_node[node].holds(taken)
      == if node == graph.output() {
        wanted.holds(taken)
      } else {
        is_asked(graph, by_node, node, taken)
      }
  }
}

// Whether any later node takes this frame for one that it needs to make.
spec fn is_asked(graph: Graph, by_node: [FrameSet], node: Int, taken: Int) -> Bool {
  require 0 <= node

  any next in node + 1..by_node.size {
    any made: Int {
      by_node[next].holds(made) and graph.feeds(node, taken, next, made)
    }
  }
}

pub fn Needs.of(take graph: Graph, take wanted: FrameSet) -> Needs fails Overreach {
  claim never panics
  claim terminates
  claim succeeds == is_within_limits(graph, wanted)
  claim if succeeds { result.graph == graph and result.wanted == wanted }
  claim if fails overreach { is_true_of(overreach, graph, wanted) }

  var by_node = List.filled(graph.nodes.size, FrameSet.empty())
  for node in reverse 0..graph.nodes.size {
    // Only later nodes ask a node for frames, and they're all settled by now.
    invariant every done in node..by_node.size { is_settled(graph, wanted, by_node, done) }

    by_node[node] = if node == graph.output() {
      copy wanted
    } else {
      requests_to(graph, wanted, by_node, node)
    }

    proof settled_needs_show_the_limits(graph, wanted, by_node, node)
    if by_node[node].count() > most_frames { fail Overreach.too_many(node) }
  }

  Needs { graph, wanted, by_node }
}

// Whether a node's frame is in the picture of any wanted frame.
pub spec fn is_seen(graph: Graph, wanted: FrameSet, node: Int, taken: Int) -> Bool {
  any frame: Int {
    wanted.holds(frame) and graph.reaches(node, taken, graph.output(), frame)
  }
}

// The limits are spelled out here as README.md gives them, so that the code's can't drift.
pub spec fn sees_too_many(graph: Graph, wanted: FrameSet, node: Int) -> Bool {
  range_list(-99_999_999, 100_000_000).count(taken => is_seen(graph, wanted, node, taken)) > 50_000
}

pub spec fn sees_nine_digits(graph: Graph, wanted: FrameSet, node: Int) -> Bool {
  any taken: Int {
    is_seen(graph, wanted, node, taken) and has_nine_digits(taken)
  }
}

pub spec fn has_nine_digits(frame: Int) -> Bool { not -99_999_999 <= frame <= 99_999_999 }

pub spec fn node_is_within_limits(graph: Graph, wanted: FrameSet, node: Int) -> Bool {
  not sees_too_many(graph, wanted, node) and not sees_nine_digits(graph, wanted, node)
}

pub spec fn is_within_limits(graph: Graph, wanted: FrameSet) -> Bool {
  every node in 0..graph.nodes.size { node_is_within_limits(graph, wanted, node) }
}

pub spec fn is_true_of(overreach: Overreach, graph: Graph, wanted: FrameSet) -> Bool {
  match overreach {
    :too_many(node) => node < graph.nodes.size and sees_too_many(graph, wanted, node)
    :off_the_timeline(node) => node < graph.nodes.size and sees_nine_digits(graph, wanted, node)
  }
}

// Every frame that would be seen is needed, and no other is.
pub proof fn needs_are_exact(needs: Needs) {
  claim every node, needed in needs.by_node {
    every frame: Int {
      needed.holds(frame) == is_seen(needs.graph, needs.wanted, node, frame)
    }
  } by {
    settled_needs_are_exact(needs.graph, needs.wanted, needs.by_node, node, frame)
  }
}

// Whether a frame of a node's own shows in any wanted frame.
pub spec fn is_used(graph: Graph, wanted: FrameSet, node: Int, used: Int) -> Bool {
  any frame: Int {
    wanted.holds(frame) and graph.shows(node, used, graph.output(), frame)
  }
}

pub proof fn used_frames_are_exact(needs: Needs, node: Size) {
  require node < needs.by_node.size
  claim every used: Int {
    is_used(needs.graph, needs.wanted, node, used) == any asked: Int {
      needs.by_node[node].holds(asked)
        and clip.clip_frame(needs.graph.nodes[node].clip_range, asked) == used
    }
  }

  needs_are_exact(needs)
}

// These are the frames that the node is asked for, unless some are past the ends of its clip.
pub fn Needs.used_from(self, node: Size) -> FrameSet {
  require node < @by_node.size
  claim every frame: Int { result.holds(frame) == is_used(@graph, @wanted, node, frame) }

  proof used_frames_are_exact(self, node)
  clip.frames_used(@graph.nodes[node].clip_range, @by_node[node])
}

fn requests_to(graph: Graph, wanted: FrameSet, by_node: [FrameSet], node: Size) -> FrameSet
    fails Overreach {
  require node < by_node.size and by_node.size == graph.nodes.size
  proved require every next in node + 1..by_node.size { is_settled(graph, wanted, by_node, next) }
  claim if succeeds {
    every taken: Int { result.holds(taken) == is_asked(graph, by_node, node, taken) }
  }

  claim if fails overreach { is_true_of(overreach, graph, wanted) }

  prove every taken: Int {
    if is_asked(graph, by_node, node, taken) { is_seen(graph, wanted, node, taken) }
  } by {
    what_is_asked_is_seen(graph, wanted, by_node, node, taken)
  }

  var requests = FrameSet.empty()
  for next in node + 1..graph.nodes.size {
    requests = requests.plus(requests_between(graph, node, next, by_node[next]))
  }

  requests
}

// A node may be wired to both inputs of another.
fn requests_between(graph: Graph, from: Size, to: Size, made: FrameSet) -> FrameSet
    fails Overreach {
  require to < graph.nodes.size
  claim if succeeds {
    every taken: Int {
      result.holds(taken)
        == any frame: Int { made.holds(frame) and graph.feeds(from, taken, to, frame) }
    }
  }

  claim if fails overreach {
    overreach == :off_the_timeline(from) and any taken: Int {
      has_nine_digits(taken)
        and any frame: Int { made.holds(frame) and graph.feeds(from, taken, to, frame) }
    }
  }

  node = graph.nodes[to]
  by_a = if node.a == from { asked_of(node.effect, :a, made) } else { FrameSet.empty() }
  by_b = if node.b == from { asked_of(node.effect, :b, made) } else { FrameSet.empty() }
  (some(a), some(b)) = (by_a, by_b) else fail Overreach.off_the_timeline(from)
  a.plus(b)
}

// The frames that an effect asks of one input to make all of `made`. It's none if any of them is
// beyond the ends of the timeline.
pub fn asked_of(effect: Effect, input: Input, made: FrameSet) -> FrameSet? {
  claim if result is some(asked) {
    every taken: Int {
      asked.holds(taken)
        == any frame: Int { made.holds(frame) and effect.weight(input, frame, taken) > 0 }
    }
  }

  claim if result is none {
    any taken: Int {
      has_nine_digits(taken)
        and any frame: Int { made.holds(frame) and effect.weight(input, frame, taken) > 0 }
    }
  }

  frames = made.frames()
  var runs = List<Run>()
  for at, frame in frames {
    invariant every taken: Int {
      covers(runs, taken) == any done in frames[..at] { effect.weight(input, done, taken) > 0 }
    }

    span = effect.asks(input, frame) else continue
    prove effect.weight(input, frame, span.first) > 0 and effect.weight(input, frame, span.last) > 0
    runs.push(Run { first: try Frame.of(span.first), last: try Frame.of(span.last) })
  }

  FrameSet.of(runs)
}
