// Small drawings that several panels share.
import icons { Icon }
import ../rules/frames { FrameSet, Run }
import ../rules/kinds { Kind }

pub view KindIcon(kind: Kind, ...svg) {
  name = match kind {
    :source => icons.film
    :shift => icons.move_horizontal
    :reverse => icons.rewind
    :retime => icons.gauge
    :ramp => icons.spline
    :freeze => icons.snowflake
    :blend => icons.waves
    :dissolve => icons.blend
    :cut => icons.scissors
    :over => icons.layers
    :delivery => icons.package_check
  }
  <Icon name={name} .../>
}

// Takes a written list of frames. A browser would break its lines at the dashes, and "109-" would
// then be easy to misread.
pub view FrameList(text: Str, ...span) {
  <span class="frames" ...>
    for at, piece in text.words().list() key at {
      if at > 0 { " " }
      <span class="piece">{piece}</span>
    }
  </span>
}

// An SVG path with a bar for each run, in a drawing that's one unit high and has one unit across
// for each frame of `shown`. A gap of less than one of its `steps` couldn't be seen, so it's
// bridged to keep the path short.
pub fn bars(set: FrameSet, shown: Run, steps: Int) -> Text {
  var joined = List<(Int, Int)>()
  for run in set.runs {
    (left, right) =
      (max(run.first, shown.first) - shown.first, min(run.last, shown.last) - shown.first + 1)
    if left >= right { continue }
    if joined.last() is some((_, end)) and (left - end) * steps < shown.count() {
      joined[joined.size - 1].1 = right
    } else {
      joined.push((left, right))
    }
  }

  joined.map(((left, right)) => "M{left} 0h{right - left}v1h{left - right}z").join("")
}

test "a gap is bridged only if it's less than a step" {
  set = FrameSet.of_frames([0, 11, 13, 16, 99])
  expect bars(set, Run { first: 10, last: 19 }, 10) == "M1 0h1v1h-1zM3 0h1v1h-1zM6 0h1v1h-1z"
  expect bars(set, Run { first: 10, last: 19 }, 5) == "M1 0h3v1h-3zM6 0h1v1h-1z"
}
