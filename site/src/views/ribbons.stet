// Ribbons from source frames up to the delivered frames that show them.
import ../rules/frames { FrameSet, Run }
import ../rules/report { Report }
import ../rules/ruler
import ../state/picks
import ../state/playhead

// These are in pixels, and match timeline.css.
const lane_height = 76
const strip_top = 22
const strip_height = 28

// More than this would be a blur. The strips still show every frame.
const most_ribbons = 200

pub view Ribbons(report: Report) {
  range = report.shot.range()

  <svg
    viewBox="0 0 100 {(report.sources.size + 1) * lane_height}"
    preserveAspectRatio="none"
    aria-hidden="true"
  >
    for at, source in report.sources {
      window = ruler.window_for(source) else continue
      if playhead.recipe?.needed_from(source.id) is some(needed) and not needed.is_empty() {
        <path
          class="traces"
          d={ribbons(FrameSet.of_frames([playhead.frame]), range, needed, window, at + 1)}
        />
      }
      if picks.damaged_in(source.id) is some(damaged) {
        spoiled = picks.spoiled_at(report.shot.delivery().id)
        <path class="spoils" d={ribbons(spoiled, range, FrameSet.of([damaged]), window, at + 1)}/>
      }
    }
  </svg>
}

// Joins each run of `delivered` to each run of `needed`, whose strip is in the given lane.
fn ribbons(delivered: FrameSet, range: Run, needed: FrameSet, window: Run, lane: Int) -> Text {
  shown = needed.shared_with(FrameSet.of([window]))
  var path = ""
  if delivered.runs.size * shown.runs.size > most_ribbons { return path }
  for upper in delivered.runs {
    for lower in shown.runs {
      path.add(ribbon(ruler.edges(range, upper), ruler.edges(window, lower), lane))
    }
  }

  path
}

fn ribbon(upper: (F64, F64), lower: (F64, F64), lane: Int) -> Text {
  (top, bottom) = (strip_top + strip_height, lane * lane_height + strip_top)
  bend = (top + bottom) / 2
  (a, b, c, d) =
    (upper.0.to_fixed(3), lower.0.to_fixed(3), lower.1.to_fixed(3), upper.1.to_fixed(3))
  "M{a} {top}C{a} {bend} {b} {bend} {b} {bottom}H{c}C{c} {bend} {d} {bend} {d} {top}z"
}
