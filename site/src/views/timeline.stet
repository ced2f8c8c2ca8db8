// A strip of frames for the delivery and for each source, with ribbons between those that are tied.
import icons { Icon }
import page
import ../rules/frames { FrameSet, Run }
import ../rules/report { Report, Source }
import ../rules/ruler
import ../state/editing
import ../state/picks
import ../state/playhead
import ./damage_note { DamageNote }
import ./ribbons { Ribbons }
import ./strip { Layer, Strip }

const most_zoom = 64

pub view Timeline(report: Report) {
  var zoom = 1

  // The frames in the middle of the view stay there.
  action zoom_to(chosen: Int) {
    queue if running

    (some(frame), some(lanes)) = (page.rect("#strips"), page.rect(".lanes")) else return
    middle = (frame.x + frame.width / 2.0 - lanes.x) * F64(chosen) / F64(@zoom)
    width_in_view = lanes.width / F64(@zoom)
    @zoom = chosen
    await next_draw()
    Window.scroll("strips", (middle - width_in_view / 2.0).to_int_clamped(0, 1 << 24), 0)
  }

  <section class="panel timeline" aria-label="Frames">
    <header>
      <h2>"Frames"</h2>
      <ul class="legend">
        <li class="ready">"Needed, on hand"</li>
        <li class="missing">"Missing or held up"</li>
        <li class="spare">"On hand, not needed"</li>
        <li class="spoiled">"Damaged or spoiled"</li>
      </ul>
      <button
        class="small ghost icon end"
        aria-label="Narrower frames"
        data-tip="Narrower frames"
        disabled={@zoom == 1}
        on.click={zoom_to(@zoom / 2)}
      >
        <Icon name={icons.zoom_out}/>
      </button>
      <button
        class="small ghost icon"
        aria-label="Wider frames"
        data-tip="Wider frames"
        disabled={@zoom == most_zoom}
        on.click={zoom_to(@zoom * 2)}
      >
        <Icon name={icons.zoom_in}/>
      </button>
    </header>
    <div class="tracks">
      <div>
        <LaneName
          name="Delivery"
          short={report.held_up_at_delivery().count()}
          lack="held up"
          on.click={editing.choose(report.shot.delivery().id)}
        />
        for source in report.sources {
          <LaneName
            name={source.name}
            short={source.missing.count()}
            lack="to order"
            on.click={editing.choose(source.id)}
          />
        }
      </div>
      <div id="strips">
        <div class="lanes" style.width="{@zoom * 100}%">
          <Ribbons report={report}/>
          <DeliveryStrip report={report} zoom={@zoom}/>
          for source in report.sources { <SourceStrip source={source} zoom={@zoom}/> }
        </div>
      </div>
    </div>
    <DamageNote/>
  </section>
}

view LaneName(name: Str, short: Int, lack: Str, ...button) {
  <button class="plain lane-name" ...>
    <strong>{name}</strong>
    <small class.short={short > 0}>
      if short > 0 { "{short.with_commas()} {lack}" } else { "Nothing {lack}" }
    </small>
  </button>
}

view DeliveryStrip(report: Report, zoom: Int) {
  range = report.shot.range()

  <Strip
    class="delivered"
    label="Delivered frames"
    window={range}
    zoom={zoom}
    layers={[
      Layer { state: "ready", frames: FrameSet.of([range]) },
      Layer { state: "missing", frames: report.held_up_at_delivery() },
      Layer { state: "spoiled", frames: picks.spoiled_at(report.shot.delivery().id) },
    ]}
    marked={Run.single(playhead.frame)}
    cursor={playhead.frame}
    on.pick={playhead.go_to(value.frame)}
  />
}

view SourceStrip(source: Source, zoom: Int) {
  if ruler.window_for(source) is some(window) {
    damaged = picks.damaged_in(source.id)
    <Strip
      class="source"
      data-source={source.id}
      label="Frames of {source.name}"
      window={window}
      zoom={zoom}
      layers={[
        Layer { state: "spare", frames: source.on_hand },
        Layer { state: "ready", frames: source.needed },
        Layer { state: "missing", frames: source.missing },
        Layer {
          state: "spoiled",
          frames: if damaged is some(run) { FrameSet.of([run]) } else { FrameSet.empty() },
        },
        Layer {
          state: "traced",
          frames: playhead.recipe?.needed_from(source.id) else FrameSet.empty(),
        },
      ]}
      marked={damaged}
      cursor={if damaged is none { window.first } else { picks.cursor }}
      on.pick={picks.pick(source.id, value.frame, value.extends)}
    />
  } else {
    <p class="no-frames">"None of its frames is needed or on hand."</p>
  }
}
