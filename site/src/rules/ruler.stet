// Which frames a strip shows, and where on it each one is.
import ./frames { Frame, Run, frame_limit }
import ./report { Source }

const least_surroundings = 24
const least_width = 24

// Every needed frame is shown, and so are those on hand nearby. A long clip isn't shown whole,
// since that would shrink the part that matters to nothing.
pub fn window_for(source: Source) -> Run? {
  known = try source.needed.plus(source.on_hand).extent()
  needed = source.needed.extent() else return padded(known)
  nearby = widened(needed, max(needed.count() / 2, least_surroundings))
  padded(Run { first: max(known.first, nearby.first), last: min(known.last, nearby.last) })
}

// A still would otherwise be drawn as wide as a whole clip.
fn padded(run: Run) -> Run { widened(run, max(1, (least_width - run.count()) / 2)) }

fn widened(run: Run, by: Int) -> Run {
  Run { first: max(run.first - by, -frame_limit), last: min(run.last + by, frame_limit) }
}

pub fn nearest(window: Run, frame: Int) -> Frame { frame.clamp(window.first, window.last) }

// The frame that's some fraction of the way along the strip.
pub fn frame_at(window: Run, fraction: F64) -> Frame {
  window.first + (fraction * F64(window.count())).floor().to_int_clamped(0, window.count() - 1)
}

// How far along the strip a run's left and right edges are, in percent.
pub fn edges(window: Run, run: Run) -> (F64, F64) {
  count = F64(window.count())
  (F64(run.first - window.first) * 100.0 / count, F64(run.last - window.first + 1) * 100.0 / count)
}

// Round frame numbers to label, of which there are `most` or fewer.
pub fn ticks(window: Run, most: Int) -> List<Frame> {
  require most > 0

  step = round_step(window.count().ceil_div(most))
  var frames = List<Frame>()
  for frame in Int(window.first).ceil_div(step) * step..=window.last by step { frames.push(frame) }
  frames
}

fn round_step(least: Int) -> Int {
  var power = 1
  loop {
    if [power, 2 * power, 5 * power].first_where(step => step >= least) is some(step) {
      return step
    }

    power *= 10
  }
}
