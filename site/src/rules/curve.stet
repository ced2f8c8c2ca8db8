// A ramp's curve of input time against frame.
import ./frames { Frame, FrameSet, Run }
import ./layout { Point }
import ./ramp { Keys, Ramp }

// The keyed part of the curve is drawn in this many slices at most, however long it is.
const most_slices = 600

// `lowest` and `highest` are the input frames at the ends of the time axis. A point is in percent,
// from the top left.
pub data Curve { frames: Run, lowest: Int, highest: Int, line: List<Point>, keys: List<Point> }

pub fn curve_of(ramp: Ramp, needed: FrameSet) -> Curve {
  claim every key in ramp.keys.list { result.frames.has(key.frame) }
  claim every frame: Int {
    if needed.holds(frame) { result.frames.has(frame) }
  }

  frames = frames_shown(ramp.keys, needed)

  // Outside the keys the curve is straight, so its ends say all about those parts.
  ends: List<Frame> = [frames.first, frames.last]
  keyed = FrameSet.of([ramp.keys.extent()]).frames()
  times = (ends + keyed).map(frame => ramp.time_at(frame))
  lowest = times.map(time => Int(time.whole)).min() else panic("the ends have times")
  highest = times.map(time => time.ceiling()).max() else panic("the ends have times")

  axes = Curve { frames, lowest, highest, line: [], keys: [] }
  at_keys = ramp.keys.list.map(key => key.frame)
  drawn = FrameSet.of_frames(ends + at_keys + peaks_among(ramp, keyed)).frames()
  Curve { ..axes, line: axes.points(ramp, drawn), keys: axes.points(ramp, at_keys) }
}

fn frames_shown(keys: Keys, needed: FrameSet) -> Run {
  keyed = keys.extent()
  ends = needed.extent() else return keyed
  Run { first: min(keyed.first, ends.first), last: max(keyed.last, ends.last) }
}

// The earliest and latest time of each slice. Evenly spaced frames could miss a swing between them.
fn peaks_among(ramp: Ramp, frames: [Frame]) -> List<Frame> {
  var peaks = List<Frame>()
  for slice in frames.chunks(frames.size.ceil_div(most_slices)) {
    for sign in [1.0, -1.0] {
      peaks.push(
        slice.max_by(frame => sign * ramp.time_at(frame).past(0)) else panic("no slice is empty")
      )
    }
  }

  peaks
}

fn Curve.points(self, ramp: Ramp, frames: [Frame]) -> List<Point> {
  frames.map(frame => Point {
    x: percent_of(F64(frame - @frames.first), @frames.last - @frames.first),
    y: 100.0 - percent_of(ramp.time_at(frame).past(@lowest), @highest - @lowest),
  })
}

// On an axis whose ends are the same, everything is in the middle.
fn percent_of(part: F64, whole: Int) -> F64 {
  if whole == 0 { 50.0 } else { 100.0 * part / F64(whole) }
}
