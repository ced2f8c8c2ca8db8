// What must never come of giving a source a Clip range.
part of report

pub proof fn a_frame_that_was_never_shot_is_never_ordered(report: Report, node: Size, frame: Int) {
  require node < report.shot.boxes.size

  spec box = report.shot.boxes[node]

  require box.effect is :source(_) and box.clip_range is some(range) and not range.has(frame)

  claim not report.is_needed(node, frame)
  claim every source in report.sources {
    if source.id == box.id {
      not source.needed.holds(frame) and not source.missing.holds(frame)
    }
  }
}

// `after` is `before` with a Clip range on one source, which takes in all that it was asked for.
spec fn adds_a_wide_range(before: Report, after: Report, at: Int, range: Run) -> Bool {
  boxes = before.shot.boxes
  0 <= at < boxes.size
    and boxes[at].clip_range is none
    and after.shot.boxes.size == boxes.size
    and (every node, box in boxes {
      after.shot.boxes[node] == if node == at { Box { ..box, clip_range: range } } else { box }
    })
    and every frame: Int {
      if before.is_needed(at, frame) { range.has(frame) }
    }
}

pub proof fn a_wide_clip_range_changes_no_answer(
  before: Report,
  after: Report,
  at: Size,
  range: Run,
) {
  require adds_a_wide_range(before, after, at, range)

  spec (one, other) = (before.needs.graph, after.needs.graph)

  // The same frames are needed from each box, and so the same ones are ordered.
  claim every node in 0..one.nodes.size {
    every frame: Int {
      after.is_needed(node, frame) == before.is_needed(node, frame)
    }
  }

  // The same delivered frames are held up.
  claim every frame: Int {
    after.is_held_up_at_delivery(frame) == before.is_held_up_at_delivery(frame)
  }

  // Each delivered frame is made from the same frames, and so is spoiled by the same ones.
  claim every node in 0..one.nodes.size {
    every needed: Int {
      every frame: Int {
        if before.shot.range().has(frame) {
          other.shows(node, needed, other.output(), frame)
            == one.shows(node, needed, one.output(), frame)
        }
      }
    }
  }

  only_a_wide_range_differs(before, after, at, range)
  prove every node in 0..one.nodes.size {
    every taken: Int {
      every frame: Int {
        other.reaches(node, taken, other.output(), frame)
          == one.reaches(node, taken, one.output(), frame)
      }
    }
  } by {
    ranges_change_no_chain(one, other, node, taken, one.output(), frame)
  }

  asked_frames_are_exact(before.needs)
  prove every frame: Int {
    if before.shot.range().has(frame) {
      other.can_make(other.output(), frame) == one.can_make(one.output(), frame)
    }
  } by {
    wide_ranges_hold_nothing_up(before.needs, other, one.output(), frame)
  }
}

spec fn are_wired_alike(one: Graph, other: Graph) -> Bool {
  one.nodes.size == other.nodes.size and every at, node in one.nodes {
    other.nodes[at].effect == node.effect
      and other.nodes[at].a == node.a
      and other.nodes[at].b == node.b
  }
}

spec fn needs_the_same_frames(needs: Needs, other: Graph) -> Bool {
  are_wired_alike(needs.graph, other) and every at, node in needs.graph.nodes {
    every asked: Int {
      if needs.asked[at].holds(asked) {
        clip.clip_frame(other.nodes[at].clip_range, asked)
          == clip.clip_frame(node.clip_range, asked)
      }
    }
  }
}

proof fn only_a_wide_range_differs(before: Report, after: Report, at: Size, range: Run) {
  require adds_a_wide_range(before, after, at, range)
  claim needs_the_same_frames(before.needs, after.needs.graph)
  claim after.shot.range() == before.shot.range()

  needs.needed_frames_are_exact(before.needs, at)
}

proof fn ranges_change_no_chain(
  one: Graph,
  other: Graph,
  from: Int,
  taken: Int,
  to: Int,
  frame: Int,
) {
  require are_wired_alike(one, other)
  decreases max(to - from, 0)
  claim other.reaches(from, taken, to, frame) == one.reaches(from, taken, to, frame)

  prove every next in from + 1..to + 1 {
    every made: Int {
      other.reaches(next, made, to, frame) == one.reaches(next, made, to, frame)
    }
  } by {
    ranges_change_no_chain(one, other, next, made, to, frame)
  }
}

proof fn wide_ranges_hold_nothing_up(needs: Needs, other: Graph, node: Size, frame: Int) {
  require needs_the_same_frames(needs, other)
    and node < needs.asked.size
    and needs.asked[node].holds(frame)
  decreases node
  claim other.can_make(node, frame) == needs.graph.can_make(node, frame)

  prove every from in 0..node {
    every taken: Int {
      if needs.graph.feeds(from, taken, node, frame) {
        other.can_make(from, taken) == needs.graph.can_make(from, taken)
      }
    }
  } by {
    wide_ranges_hold_nothing_up(needs, other, from, taken)
  }
}
