// The chosen ramp's curve, over the frames that are needed from it.
import ../rules/curve { curve_of }
import ../rules/frames { FrameSet, Run }
import ../rules/layout { Point }
import ../rules/ramp { Ramp }
import ../rules/shot { Box }
import ../state/session
import ./marks { bars }

const steps_in_view = 2000

pub view CurvePanel(box: Box, ramp: Ramp) {
  live needed = session.report?.needed_from(box.id) else FrameSet.empty()
  live drawn = curve_of(ramp, @needed)

  <section class="panel curve" aria-label="Curve">
    <header>
      <h2>"Curve"</h2>
      <p class="muted">
        "Input time against frame. The dots are keys, and needed frames are shaded."
      </p>
    </header>
    <div class="chart">
      <div class="times">
        <span class="frames">{@drawn.highest}</span>
        <small class="muted">"Input time"</small>
        <span class="frames">{@drawn.lowest}</span>
      </div>
      <div class="plot">
        <Shading needed={@needed} frames={@drawn.frames}/>
        <svg
          viewBox="0 0 100 100"
          preserveAspectRatio="none"
          role="img"
          aria-label="The curve of {box.name}"
        >
          <path class="line" d="M{@drawn.line.map(point => written(point)).join("L")}"/>
          <path class="keys" d={@drawn.keys.map(point => "M{written(point)}h0").join("")}/>
        </svg>
      </div>
      <div class="across">
        <span class="frames">{@drawn.frames.first}</span>
        <small class="muted">"Frame"</small>
        <span class="frames">{@drawn.frames.last}</span>
      </div>
    </div>
  </section>
}

// The axis runs from the middle of the first frame's bar to the middle of the last one's.
view Shading(needed: FrameSet, frames: Run) {
  <svg
    viewBox={if frames.count() == 1 { "0 0 1 1" } else { "0.5 0 {frames.count() - 1} 1" }}
    preserveAspectRatio="none"
    aria-hidden="true"
  >
    <path class="shaded" d={bars(needed, frames, steps_in_view)}/>
  </svg>
}

fn written(point: Point) -> Text { "{point.x.to_fixed(2)} {point.y.to_fixed(2)}" }
