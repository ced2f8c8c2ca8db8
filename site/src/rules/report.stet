// All that the page says about a shot, under the names of its boxes.
import ./clip
import ./damage
import ./frames { FrameSet, Run }
import ./graph { Graph }
import ./loose_ends { LooseEnd, are_all_reported, loose_ends_in }
import ./needs {
  Needs, Overreach, is_asked, is_needed, is_within_limits, most_frames, asked_frames_are_exact,
  node_is_within_limits,
}
import ./shortfall
import ./shot { Box, BoxId, Shot }

part report_lemmas

pub data Source {
  key id: BoxId,
  name: Text,
  needed: FrameSet,
  on_hand: FrameSet,
  missing: FrameSet,
  past_ends: FrameSet,  // The frames outside its Clip range that it's asked for.
}

// Only this file can make a Report, so whichever one the page shows is true of its shot.
pub type Report {
  pub readonly shot: Shot,
  pub readonly needs: Needs,
  pub readonly sources: List<Source>,
  pub readonly loose_ends: List<LooseEnd>,
  pub readonly held_up: List<FrameSet>,  // Each box's needed frames that can't be made yet.
}
  // It's about this shot's graph, and about the whole of its delivered range.
  claim @needs.graph == @shot.graph()
  claim every frame: Int { @needs.wanted.holds(frame) == @shot.range().has(frame) }
  claim are_all_listed(@sources, @shot, @needs) and @sources.size <= @shot.boxes.size
  claim every later in 0..@sources.size {
    every earlier in 0..later { @sources[earlier].id < @sources[later].id }
  }
  claim are_all_reported(@loose_ends, @shot, @needs)
  claim shortfall.are_held_up(@held_up, @needs)

// A shot that asks for too much has no report, since a part of an order would pass for all of it.
pub type Outcome = listed(Report) | unlisted(reason: Text)

pub fn assess(shot: Shot) -> Outcome {
  claim never panics
  claim terminates

  // Every shot within the limits gets a list. For any other, the reason names a box that's past
  // them.
  claim (result is :listed(_)) == is_within_limits(shot.graph(), shot.delivered())
  claim if result is :unlisted(reason) {
    any node, box in shot.boxes {
      reason.starts_with("{box.name} is asked for ")
        and not node_is_within_limits(shot.graph(), shot.delivered(), node)
    }
  }

  claim if result is :listed(report) { report.shot == shot }

  needs = Needs.of(shot.graph(), shot.delivered()) catch overreach {
    return unlisted(shot, overreach)
  }

  :listed(Report {
    shot,
    sources: sources_in(shot, needs),
    loose_ends: loose_ends_in(shot, needs),
    held_up: shortfall.held_up_among_needed(needs),
    needs,
  })
}

// Every source has a line, and every line is a true one about a source.
pub spec fn are_all_listed(sources: [Source], shot: Shot, needs: Needs) -> Bool {
  (every node, box in shot.boxes {
    if box.effect is :source(_) {
      any source in sources { is_line_for(source, box, needs, node) }
    }
  })
    and every source in sources {
      any node, box in shot.boxes { is_line_for(source, box, needs, node) }
    }
}

spec fn is_line_for(source: Source, box: Box, needs: Needs, node: Int) -> Bool {
  source.id == box.id
    and source.name == box.name
    and box.effect == :source(source.on_hand)
    and every frame: Int {
      source.needed.holds(frame) == is_needed(needs.graph, needs.wanted, node, frame)
        and source.missing.holds(frame)
          == (source.needed.holds(frame) and not source.on_hand.holds(frame))
        and source.past_ends.holds(frame)
          == (is_asked(needs.graph, needs.wanted, node, frame)
            and box.clip_range is some(ends)
            and not ends.has(frame))
    }
}

fn sources_in(shot: Shot, needs: Needs) -> List<Source> {
  proved require needs.graph.nodes.size == shot.boxes.size
  proved require every node, box in shot.boxes { needs.graph.nodes[node].effect == box.effect }
  claim are_all_listed(result, shot, needs) and result.size <= shot.boxes.size
  claim every later in 0..result.size {
    every earlier in 0..later { result[earlier].id < result[later].id }
  }

  var sources = List<Source>()
  for node, box in shot.boxes {
    invariant every done in 0..node {
      if shot.boxes[done].effect is :source(_) {
        any source in sources { is_line_for(source, shot.boxes[done], needs, done) }
      }
    }

    invariant every source in sources {
      any done in 0..node { is_line_for(source, shot.boxes[done], needs, done) }
    }

    invariant sources.size <= node and sources.all_distinct(source => source.id)

    sources.push(line_for(box, needs, node) else continue)
  }

  // Rewiring can change the order of the boxes, but shouldn't change that of the sources.
  sources.sorted_by(source => source.id)
}

fn line_for(box: Box, needs: Needs, node: Size) -> Source? {
  proved require node < needs.graph.nodes.size and needs.graph.nodes[node].effect == box.effect
  claim (result is none) == (box.effect is not :source(_))
  claim if result is some(source) { is_line_for(source, box, needs, node) }

  proof asked_frames_are_exact(needs)
  :source(on_hand) = box.effect else return none
  Source {
    id: box.id,
    name: box.name,
    needed: needs.needed_from(node),
    on_hand,
    missing: shortfall.to_order(needs, node),
    past_ends: clip.frames_past_ends(box.clip_range, needs.asked[node]),
  }
}

fn unlisted(shot: Shot, overreach: Overreach) -> Outcome {
  (node, problem) = match overreach {
    :too_many(node) => (node, "more than {most_frames.with_commas()} frames")
    :off_the_timeline(node) => (node, "a frame number of more than eight digits")
  }

  :unlisted("{shot.boxes[node].name} is asked for {problem}, so no frames can be listed.")
}

// Whether a box's frame shows in any delivered frame.
pub spec fn Report.is_needed(self, node: Int, frame: Int) -> Bool {
  is_needed(@needs.graph, @needs.wanted, node, frame)
}

pub fn Report.missing_count(self) -> Int {
  claim result == @sources.sum(source => source.missing.tally())
  claim result >= 0 and (result == 0) == every source in @sources { source.missing.is_empty() }

  @sources.sum(source => source.missing.count())
}

pub fn Report.needed_from(self, id: BoxId) -> FrameSet {
  claim every node, box in @shot.boxes {
    if box.id == id {
      every frame: Int { result.holds(frame) == @is_needed(node, frame) }
    }
  }

  @needs.needed_from(@shot.position_of(id) else return FrameSet.empty())
}

// Unlike its needed frames, these may be past the ends of a source's clip.
pub fn Report.asked_of(self, id: BoxId) -> FrameSet {
  claim every node, box in @shot.boxes {
    if box.id == id {
      every frame: Int {
        result.holds(frame) == is_asked(@needs.graph, @needs.wanted, node, frame)
      }
    }
  }

  proof asked_frames_are_exact(@needs)
  @needs.asked[@shot.position_of(id) else return FrameSet.empty()]
}

pub fn Report.held_up_at(self, id: BoxId) -> FrameSet {
  claim every node, box in @shot.boxes {
    if box.id == id {
      every frame: Int {
        result.holds(frame) == (@is_needed(node, frame) and not @needs.graph.can_make(node, frame))
      }
    }
  }

  @held_up[@shot.position_of(id) else return FrameSet.empty()]
}

// The delivered frames that can't be made yet.
pub fn Report.held_up_at_delivery(self) -> FrameSet {
  claim every frame: Int { result.holds(frame) == @is_held_up_at_delivery(frame) }

  @held_up_at(@shot.delivery().id)
}

pub spec fn Report.is_held_up_at_delivery(self, frame: Int) -> Bool {
  @shot.range().has(frame) and not @needs.graph.can_make(@needs.graph.output(), frame)
}

// Some frames of one source, which are supposed to be damaged.
pub data Damage { source: BoxId, frames: Run }

// Whether a damaged frame is in the picture that a box makes for `frame`.
pub spec fn Report.shows(self, harm: Damage, node: Int, frame: Int) -> Bool {
  any from, box in @shot.boxes {
    box.id == harm.source and any needed: Int {
      harm.frames.first <= needed <= harm.frames.last
        and @needs.graph.shows(from, needed, node, frame)
    }
  }
}

// For each box, the needed frames that the damage would spoil.
pub fn Report.spoiled_by(self, harm: Damage) -> Map<BoxId, FrameSet> {
  claim never panics
  claim every node, box in @shot.boxes {
    result.get(box.id) is some(spoiled) and every frame: Int {
      spoiled.holds(frame) == (@is_needed(node, frame) and @shows(harm, node, frame))
    }
  }

  // The delivery's are every delivered frame that shows the damage, and no other.
  claim result.get(@shot.delivery().id) is some(spoiled) and every frame: Int {
    spoiled.holds(frame) == (@shot.range().has(frame) and @shows(harm, @shot.boxes.size - 1, frame))
  }

  from = @shot.position_of(harm.source)
    else return @shot.by_id(List.filled(@shot.boxes.size, FrameSet.empty()))
  @shot.by_id(damage.spoiled_among_needed(@needs, from, harm.frames))
}
