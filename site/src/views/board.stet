// The shot's boxes and wires, to drag, pan and zoom.
import extra/gestures
import extra/zoomable/buttons
import ../rules/layout { Point, inlet_of, outlet_of }
import ../rules/shot { Box, Socket }
import ../state/camera
import ../state/dragging { Grip }
import ./box { BoxCard }

pub view Board() {
  task keep_measuring {
    loop {
      await next_draw()
      camera.measure()
      await Window.wait_for(["resize"])
    }
  }

  // A plain wheel is left to scroll the page.
  fn turn_wheel(event: PointerEvent) {
    if not event.ctrl and not event.meta { return }
    event.prevent_default()
    camera.follow(gestures.wheel(event))
  }

  place = camera.placement

  <div class="board">
    <svg
      role="group"
      aria-label="Boxes and wires"
      on.pointerdown={dragging.press(event)}
      on.pointermove={dragging.move(event)}
      on.pointerup={dragging.lift(event)}
      on.pointercancel={dragging.abandon()}
      on.wheel={turn_wheel(event)}
    >
      <g transform="translate({place.x} {place.y}) scale({place.scale})">
        for box in dragging.boxes { <Wires box={box}/> }
        for box in dragging.boxes {
          // A piece holds the pointer from the press, wherever it then goes, only if it has both of
          // these handlers (stet doc PAGES.animation). Its moves bubble up to the svg, which does
          // the dragging, so the second is empty.
          <BoxCard
            box={box}
            on.pointerdown={dragging.take_hold(event, :box(box.id))}
            on.pointermove={}
          />
          <Sockets box={box}/>
        }
        if dragging.held_wire is some((from, to)) { <path class="held" d={curve(from, to)}/> }
      </g>
    </svg>
    <buttons.Buttons
      can_zoom_in={camera.can_zoom_in}
      can_zoom_out={camera.can_zoom_out}
      on.zoom={camera.zoom(value)}
    />
  </div>
}

view Wires(box: Box) {
  for input in box.effect.inputs() {
    feeder = dragging.boxes.first_where(other => other.id == box.feeder(input)) else continue
    <path
      class="wire"
      data-wire="{feeder.id}-{box.id}{input.name}"
      d={curve(outlet_of(feeder), inlet_of(box, input))}
    />
  }
}

view Sockets(box: Box) {
  for input in box.effect.inputs() {
    (socket, at) = (Socket { box: box.id, input }, inlet_of(box, input))
    <Plug
      at={at}
      grip={
        if box.feeder(input) is some(from) { :wire(from, socket) } else { :empty_socket(socket) }
      }
      data-socket="{box.id}{input.name}"
    />
    if box.effect.takes(:b) {
      <text x={at.x - 9.0} y={at.y - 7.0}>{input.label}</text>
    }
  }
  if box.effect is not :delivery(_) {
    <Plug at={outlet_of(box)} grip={:wire(box.id, none)} data-outlet={box.id}/>
  }
}

// The outer circle is unseen, and makes the plug easier to hit. The empty on.pointermove lets the
// plug hold the pointer, as a box's does.
view Plug(at: Point, grip: Grip, ...g) {
  <g
    class="plug"
    class.loose={grip is :empty_socket(_)}
    on.pointerdown={dragging.take_hold(event, grip)}
    on.pointermove={}
    ...
  >
    <circle class="reach" cx={at.x} cy={at.y} r={layout.plug_reach}/>
    <circle class="dot" cx={at.x} cy={at.y} r="5"/>
  </g>
}

fn curve(from: Point, to: Point) -> Text {
  pull = max((to.x - from.x).abs() / 2.0, 24.0)
  "M{from.x} {from.y}C{from.x + pull} {from.y} {to.x - pull} {to.y} {to.x} {to.y}"
}
