// A row of frames under a ruler, from which a pointer or the arrow keys pick one.
import page
import ../rules/frames { Frame, FrameSet, Run }
import ../rules/notation
import ../rules/ruler
import ./marks { bars }

const ticks_in_view = 10
const steps_in_view = 4000

// With more frames than this in view, lines between them would hide them.
const most_divided_frames = 200

// A layer of color, which covers those before it.
pub data Layer { key state: Literal, frames: FrameSet }

pub data Pick { frame: Frame, extends: Bool }

// The keys move from `cursor`, and `marked` is outlined.
pub view Strip(
  label: Str,
  window: Run,
  zoom: Int,
  layers: List<Layer>,
  marked: Run?,
  cursor: Frame,
  on.pick: Pick,
  ...div,
) {
  var is_pressed = false
  var hovered: Frame? = none

  fn pick_under(event: PointerEvent) {
    on.pick(Pick { frame: ruler.frame_at(window, event.x / event.width), extends: event.shift })
  }

  // A finger picks as it's lifted, since it may have come down to scroll.
  fn press(event: PointerEvent) {
    @is_pressed = event.button == 0 and not event.touch
    if @is_pressed { pick_under(event) }
  }

  fn move(event: PointerEvent) {
    @hovered = ruler.frame_at(window, event.x / event.width)
    if @is_pressed { pick_under(event) }
  }

  fn lift(event: PointerEvent) {
    @is_pressed = false
    if event.touch { pick_under(event) }
  }

  fn press_key(event: KeyEvent) {
    if event.alt or event.ctrl or event.meta { return }
    frame = stepped(window, cursor, event.key) else return
    event.prevent_default()
    on.pick(Pick { frame, extends: event.shift })
    scroll_to(window, frame)
  }

  <div class="lane" ...>
    <div class="ticks" aria-hidden="true">
      for frame in ruler.ticks(window, ticks_in_view * zoom) {
        if is_crowded(window, zoom, frame, marked) { continue }
        <Tag window={window} run={Run.single(frame)}/>
      }
      if @hovered is some(frame) {
        <Tag window={window} run={Run.single(frame)} class="hovered"/>
      }
      if marked is some(run) { <Tag window={window} run={run} class="marked"/> }
    </div>
    <div
      class="strip"
      role="slider"
      tabindex="0"
      aria-label={label}
      aria-valuemin={window.first}
      aria-valuemax={window.last}
      aria-valuenow={cursor}
      on.pointerdown={press(event)}
      on.pointermove={move(event)}
      on.pointerup={lift(event)}
      on.pointercancel={@is_pressed = false}
      on.pointerleave={@hovered = none}
      on.keydown={press_key(event)}
    >
      <svg viewBox="0 0 {window.count()} 1" preserveAspectRatio="none">
        for layer in layers {
          <path class={layer.state} d={bars(layer.frames, window, steps_in_view * zoom)}/>
        }
        if window.count() <= most_divided_frames * zoom {
          <path class="dividers" d={dividers(window)}/>
        }
        if marked is some(run) {
          <path class="outline" d={bars(FrameSet.of([run]), window, 1)}/>
        }
      </svg>
    </div>
  </div>
}

view Tag(window: Run, run: Run, ...span) {
  (left, right) = ruler.edges(window, run)
  if right <= 0.0 or left >= 100.0 { return }
  <span style.left="{(max(left, 0.0) + min(right, 100.0)) / 2.0}%" ...>
    {notation.write_run(run)}
  </span>
}

// Whether a tick's label would be partly covered by that of the marked frames.
fn is_crowded(window: Run, zoom: Int, tick: Frame, marked: Run?) -> Bool {
  run = marked else return false
  distance = (Int(run.first) + run.last - 2 * tick).abs() / 2
  distance * 2 * ticks_in_view * zoom < window.count()
}

// The arrows pick and don't scroll, so the timeline follows a pick that leaves its view.
fn scroll_to(window: Run, frame: Frame) {
  (some(shown), some(lanes)) = (page.rect("#strips"), page.rect(".lanes")) else return
  (left, right) = ruler.edges(window, Run.single(frame))
  along = lanes.width * (left + right) / 200.0
  if 0.0 < lanes.x + along - shown.x < shown.width { return }
  Window.scroll("strips", (along - shown.width / 2.0).to_int_clamped(0, 1 << 24), 0)
}

fn stepped(window: Run, from: Frame, key: Str) -> Frame? {
  frame: Int = match key {
    "ArrowLeft" => from - 1
    "ArrowRight" => from + 1
    "PageDown" => from - 10
    "PageUp" => from + 10
    "Home" => window.first
    "End" => window.last
    else => return none
  }

  ruler.nearest(window, frame)
}

fn dividers(window: Run) -> Text {
  var path = ""
  for at in 1..window.count() { path.add("M{at} 0v1") }
  path
}
