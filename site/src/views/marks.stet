// Small drawings that several panels share.
import icons { Icon }
import ../rules/frames { FrameSet, Run }
import ../rules/kinds { Kind }

pub view KindIcon(kind: Kind, ...svg) {
  name = match kind {
    :source => icons.film
    :shift => icons.move_horizontal
    :reverse => icons.rewind
    :retime => icons.gauge
    :freeze => icons.snowflake
    :blend => icons.waves
    :dissolve => icons.blend
    :cut => icons.scissors
    :over => icons.layers
    :delivery => icons.package_check
  }
  <Icon name={name} .../>
}

// Takes a written list of frames. A browser would break its lines at the dashes, and "109-" would
// then be easy to misread.
pub view FrameList(text: Str, ...span) {
  <span class="frames" ...>
    for at, piece in text.words().list() key at {
      if at > 0 { " " }
      <span class="piece">{piece}</span>
    }
  </span>
}

// An SVG path with a bar for each run, in a drawing that's one unit high and has one unit across
// for each frame of `shown`.
pub fn bars(set: FrameSet, shown: Run) -> Text {
  var path = ""
  for run in set.runs {
    (first, last) = (max(run.first, shown.first), min(run.last, shown.last))
    if first <= last {
      path.add("M{first - shown.first} 0h{last - first + 1}v1h{first - last - 1}z")
    }
  }

  path
}
