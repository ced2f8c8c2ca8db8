// The shot's boxes and wires.
import ../rules/layout { Point, inlet_of, outlet_of }
import ../rules/shot { Box, Shot }
import ../state/session
import ./box { BoxCard }

pub view Board() {
  (corner, far) = layout.bounds(session.shot)

  <div class="board">
    <svg viewBox="{corner.x - 20.0} {corner.y - 20.0} {far.x - corner.x + 40.0} {far.y - corner.y + 40.0}">
      for box in session.shot.boxes { <Wires shot={session.shot} box={box}/> }
      for box in session.shot.boxes { <BoxCard box={box}/> }
    </svg>
  </div>
}

view Wires(shot: Shot, box: Box) {
  for input in box.effect.inputs() {
    feeder = shot.find(box.feeder(input) else continue) else continue
    <path
      class="wire"
      data-wire="{feeder.id}-{box.id}{input.name}"
      d={curve(outlet_of(feeder), inlet_of(box, input))}
    />
  }
}

fn curve(from: Point, to: Point) -> Text {
  pull = max((to.x - from.x).abs() / 2.0, 24.0)
  "M{from.x} {from.y}C{from.x + pull} {from.y} {to.x - pull} {to.y} {to.x} {to.y}"
}
