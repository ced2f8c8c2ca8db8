// One box on the board, with the frames that are needed from it.
import ../rules/frames { FrameSet }
import ../rules/kinds { kind_of, summary }
import ../rules/layout { box_height, box_width }
import ../rules/notation
import ../rules/shot { Box }
import ../state/camera
import ../state/editing
import ../state/picks
import ../state/session
import ./marks { KindIcon, bars }

const margin = 11
const strip_steps = 600
const caption_room = 20  // In characters.

pub view BoxCard(box: Box, ...g) {
  live needed = session.report?.needed_from(box.id)
  live is_idle = @needed is some(set) and set.is_empty()

  fn press_key(event: KeyEvent) {
    match event.key {
      "Enter" | " " => editing.choose(box.id)
      "Delete" | "Backspace" => editing.remove(box.id)
      else => return
    }

    event.prevent_default()
  }

  <g
    class="box"
    role="button"
    tabindex="0"
    aria-label={box.name}
    aria-pressed={editing.chosen.id == box.id}
    on.click={editing.choose(box.id)}
    on.keydown={press_key(event)}
    on.keyup={if event.key == "Tab" { camera.bring_into_view(box) }}
    class.idle={@is_idle}
    data-box={box.id}
    transform="translate({box.x} {box.y})"
    ...
  >
    <title>{box.name}</title>
    <rect class="body" width={box_width} height={box_height} rx="9"/>
    <KindIcon kind={kind_of(box.effect)} class="kind" x={margin} y="10" width="15" height="15"/>
    <text class="name" x="32" y="22">{shortened(box.name, 16)}</text>
    <text class="summary" x={margin} y="41">{shortened(summary(box.effect), 22)}</text>
    if @needed is some(set) { <Demand box={box} needed={set}/> }
  </g>
}

view Demand(box: Box, needed: FrameSet) {
  if needed.extent() is some(extent) {
    <svg
      x={margin}
      y="51"
      width={box_width - 2 * margin}
      height="9"
      viewBox="0 0 {extent.count()} 1"
      preserveAspectRatio="none"
    >
      <rect class="track" width={extent.count()} height="1"/>
      <path class="needed" d={bars(needed, extent, strip_steps)}/>
      <path
        class="missing"
        d={bars(session.report?.held_up_at(box.id) else FrameSet.empty(), extent, strip_steps)}
      />
      <path class="spoiled" d={bars(picks.spoiled_at(box.id), extent, strip_steps)}/>
    </svg>
    words = caption(needed)
    <text
      class="demand"
      x={margin}
      y="77"
      textLength={if words.size > caption_room { box_width - 2 * margin } else { none }}
      lengthAdjust="spacingAndGlyphs"
    >
      {words}
    </text>
  } else {
    <text class="demand" x={margin} y="77">"Not needed"</text>
  }
}

// The frames themselves if they fit, and otherwise how many there are.
fn caption(needed: FrameSet) -> Text {
  listed = notation.write_briefly(needed, 4)
  if listed.size <= caption_room and not listed.ends_with("…") { return listed }
  "{needed.count().with_commas()} frames, with gaps"
}

// Text in an SVG isn't clipped to its box.
fn shortened(text: Str, most_chars: Int) -> Text {
  if text.char_count() <= most_chars { return text }
  var start = ""
  for char in text.chars {
    if start.char_count() == most_chars - 1 { break }
    start.push_char(char)
  }

  "{start}…"
}
