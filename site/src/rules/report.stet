// All that the page says about a shot, under the names of its boxes.
import ./damage
import ./effects { Input }
import ./frames { FrameSet, Run }
import ./needs { Needs, Overreach, most_frames }
import ./shortfall
import ./shot { BoxId, Shot, Socket }

pub data Source {
  key id: BoxId,
  name: Text,
  needed: FrameSet,
  on_hand: FrameSet,
  missing: FrameSet,
}

// An input that has no wire, though the box needs it to make `frames`.
pub data LooseEnd { key socket: Socket, name: Text, frames: FrameSet }

pub data Report {
  shot: Shot,
  needs: Needs,
  sources: List<Source>,
  loose_ends: List<LooseEnd>,
  held_up: List<FrameSet>,  // For each box, the needed frames that can't be made yet.
}

// A shot that asks for too much has no report, since a part of an order would pass for all of it.
pub type Outcome = listed(Report) | unlisted(box: BoxId, reason: Text)

pub fn assess(shot: Shot) -> Outcome {
  needs = Needs.of(shot.graph(), FrameSet.of([shot.range()])) catch overreach {
    return unlisted(shot, overreach)
  }

  var sources = List<Source>(), loose_ends = List<LooseEnd>(), lacking = List<FrameSet>()
  for node, box in shot.boxes {
    var absent = shortfall.to_order(needs, node)
    if box.effect is :source(on_hand) {
      sources.push(Source {
        id: box.id,
        name: box.name,
        needed: needs.by_node[node],
        on_hand,
        missing: absent,
      })
    }

    for input in box.effect.inputs() {
      frames = shortfall.stranded(needs, node, input)
      if frames.is_empty() { continue }
      loose_ends.push(LooseEnd { socket: Socket { box: box.id, input }, name: box.name, frames })
      absent = absent.plus(frames)
    }

    lacking.push(absent)
  }

  // Rewiring can change the order of the boxes, but shouldn't change that of the sources.
  sources.sort_by(source => source.id)
  :listed(Report { shot, needs, sources, loose_ends, held_up: damage.spoiled_by(needs, lacking) })
}

fn unlisted(shot: Shot, overreach: Overreach) -> Outcome {
  (node, problem) = match overreach {
    :too_many(node) => (node, "more than {most_frames.with_commas()} frames")
    :off_the_timeline(node) => (node, "a frame number of more than eight digits")
  }

  box = shot.boxes[node]
  :unlisted(box.id, "{box.name} is asked for {problem}, so no frames can be listed.")
}

pub fn Report.missing_count(self) -> Int { @sources.sum(source => source.missing.count()) }

pub fn Report.needed_from(self, id: BoxId) -> FrameSet {
  @needs.by_node[@shot.position_of(id) else return FrameSet.empty()]
}

pub fn Report.held_up_at(self, id: BoxId) -> FrameSet {
  @held_up[@shot.position_of(id) else return FrameSet.empty()]
}

// The delivered frames that can't be made yet.
pub fn Report.blocked(self) -> FrameSet { @held_up_at(@shot.delivery().id) }

// Some frames of one source, which are supposed to be damaged.
pub data Damage { source: BoxId, frames: Run }

// For each box, the needed frames that the damage would spoil.
pub fn Report.spoiled_by(self, harm: Damage) -> Map<BoxId, FrameSet> {
  bad = @shot.boxes.map(box => if box.id == harm.source {
    FrameSet.of([harm.frames])
  } else {
    FrameSet.empty()
  })

  var by_box = Map<BoxId, FrameSet>()
  for node, spoiled in damage.spoiled_by(@needs, bad) { by_box[@shot.boxes[node].id] = spoiled }
  by_box
}
