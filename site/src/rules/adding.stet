// How a new box starts out, and where on the board it goes.
import ./effects { Effect, Fade, Speed }
import ./frames { Frame, FrameSet, Run }
import ./kinds { Kind }
import ./layout { column_pitch, moved_to, overlap, row_pitch, tidy }
import ./ramp { Key, Keys, Ramp, longest_ramp }
import ./shot { Box, BoxId, Shot }
import ./wiring { Refusal }

// Adds a box after `near`, and returns its id. `range` has the frames that will be asked of it.
pub fn add(shot: Shot, kind: Kind, near: BoxId, range: Run) -> (Shot, BoxId) {
  neighbor = shot.find(near) else fail Refusal.no_such_box
  box = wiring.new_box(shot, kind.label, first_effect(kind, range) else fail Refusal.one_delivery)
  added = if kind is :source {
    wiring.add_source(shot, placed(shot, box, neighbor.x - column_pitch, neighbor.y), near)
  } else {
    x = if near == shot.delivery().id { neighbor.x } else { neighbor.x + column_pitch }
    opened = with_free_column(shot, x)
    wiring.splice(opened, placed(opened, box, x, neighbor.y), near)
  }

  (kept_tidy(shot, added), box.id)
}

// A board that was tidy stays so, and one that was arranged by hand is left alone.
pub fn kept_tidy(before: Shot, take after: Shot) -> Shot {
  if tidy(before) == before { tidy(after) } else { after }
}

// The settings fall inside the range, so that the new box has a visible effect.
fn first_effect(kind: Kind, range: Run) -> Effect? {
  middle = Frame((Int(range.first) + range.last).floor_div(2))
  match kind {
    :source => :source(FrameSet.empty())
    :shift => :shift(8)
    :reverse => :reverse(range)
    :retime => :retime(Speed { frames_in: 2, frames_out: 1 }, range.first)
    :ramp => :ramp(Ramp.of(up_to_double_speed(range)))
    :freeze => :freeze(Run { first: middle, last: min(middle + 11, range.last) }, middle)
    :blend => :blend(1, 1)
    :dissolve => :dissolve(Fade {
      start: Frame.of(middle - 6) else middle,
      end: Frame.of(middle + 6) else middle,
    })
    :cut => :cut(middle)
    :over => :over
    :delivery => none
  }
}

fn up_to_double_speed(range: Run) -> Keys {
  start = Key { frame: range.first, value: 10_000 }
  end = Key { frame: min(range.last, range.first + longest_ramp), value: 20_000 }
  Keys { measure: :speed, list: if start.frame < end.frame { [start, end] } else { [end] } }
}

fn with_free_column(shot: Shot, x: Int) -> Shot {
  boxes = shot.boxes.map(box => {
    if box.x > x - column_pitch / 2 { moved_to(box, box.x + column_pitch, box.y) } else { box }
  })

  Shot { name: shot.name, boxes }
}

// Goes down from (x, y) to the first place that's free. A box can be in the way of two at most.
fn placed(shot: Shot, box: Box, x: Int, y: Int) -> Box {
  for row in 0..=2 * shot.boxes.size {
    candidate = moved_to(box, x, y + row * row_pitch)
    if not shot.boxes.any(other => overlap(candidate, other)) { return candidate }
  }

  moved_to(box, x, y)
}
