// The source frames that are picked as damaged, and what they would spoil.
import ../rules/examples { Example }
import ../rules/frames { Frame, FrameSet, Run }
import ../rules/report { Damage, Report, Source }
import ../rules/shot { Box, BoxId }
import ./editing
import ./session

var picked: Damage? = Example.all.first_where(example => example.shot() == session.shot)?.damage()

// The end of the pick that moves when it's extended.
pub var cursor: Frame = @picked?.frames.first else 0

// A pick counts only while its source is in the shot.
pub live damaged_source: Source? =
  session.report?.sources.first_where(source => source.id == @picked?.source)

pub live damage: Damage? = if @damaged_source is none { none } else { @picked }

live spoiled = spoiled_in(session.report, @damage)

// Otherwise a new source that's given the same id would inherit the pick.
task forget_stray_pick {
  run while @picked is some(harm) and session.shot.find(harm.source) is none
  @picked = none
}

fn spoiled_in(report: Report?, damage: Damage?) -> Map<BoxId, FrameSet> {
  (some(listed), some(harm)) = (report, damage) else return Map()
  listed.spoiled_by(harm)
}

pub fn spoiled_at(id: BoxId) -> FrameSet { @spoiled.get(id) else FrameSet.empty() }

pub fn damaged_in(source: BoxId) -> Run? {
  harm = try @damage
  if harm.source == source { harm.frames } else { none }
}

pub fn pick(source: BoxId, frame: Frame, extends: Bool) {
  var anchor = frame
  if extends and damaged_in(source) is some(run) {
    anchor = if @cursor == run.first { run.last } else { run.first }
  }

  (@picked, @cursor) = (Damage { source, frames: Run.between(anchor, frame) }, frame)
}

pub fn set_damage(damage: Damage?) { (@picked, @cursor) = (damage, damage?.frames.last else 0) }

// Adds the picked frames to those on hand, or strikes them off.
pub fn mark_picked(is_on_hand: Bool) {
  (some(source), some(harm)) = (@damaged_source, @damage) else return
  box = session.shot.find(source.id) else return
  frames = FrameSet.of([harm.frames])
  on_hand = if is_on_hand { source.on_hand.plus(frames) } else { source.on_hand.minus(frames) }
  editing.update(Box { ..box, effect: :source(on_hand) })
}
