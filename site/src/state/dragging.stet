// Drags on the board. The shot doesn't change until the drop, so a drag is one step for Undo, and
// one that's interrupted leaves no trace.
import browser
import extra/gestures
import ../rules/layout { Point, inlet_of, outlet_of }
import ../rules/shot { Box, BoxId, Socket }
import ./camera
import ./editing
import ./session

pub type Grip =
  | box(BoxId)
  | wire(from: BoxId, lifted: Socket?)  // A new wire, or one that's pulled out of its socket.
  | empty_socket(Socket)

data Drag { grip: Grip, start: Point, tip: Point }

var pointers = gestures.Pointers.new()
var grip: Grip? = none
var drag: Drag? = none

// The boxes, as they'd be if what's held were let go over nothing.
pub live boxes = session.shot.boxes.map(box => as_drawn(box, @drag))

// The two ends of the wire that's being held.
pub live held_wire: (Point, Point)? = ends_of(@drag)

fn as_drawn(box: Box, drag: Drag?) -> Box {
  held = drag else return box
  match held.grip {
    :box(id) if id == box.id => layout.dragged(box, held.start, held.tip)
    :wire(_, some(socket)) if socket.box == box.id => box.with_feeder(socket.input, none)
    else => box
  }
}

fn ends_of(drag: Drag?) -> (Point, Point)? {
  held = try drag
  match held.grip {
    :box(_) => none
    :wire(from, _) => (outlet_of(try session.shot.find(from)), held.tip)
    :empty_socket(socket) => (held.tip, inlet_of(try session.shot.find(socket.box), socket.input))
  }
}

// A piece of the board calls this when it's pressed, just before the press reaches the board.
pub fn take_hold(event: PointerEvent, piece: Grip) {
  if event.button == 0 { @grip = piece }
}

pub fn press(event: PointerEvent) {
  if event.button > 1 { return }
  @pointers.press(event)

  // A second finger turns any drag into a pinch.
  if @pointers.count() > 1 { (@grip, @drag) = (none, none) }
}

pub fn move(event: PointerEvent) {
  motion = @pointers.move(event) else return
  held = @grip else return camera.follow(motion)
  start = @drag?.start else camera.point_under(motion.x - motion.dx, motion.y - motion.dy)
  @drag = Drag { grip: held, start, tip: camera.point_under(motion.x, motion.y) }
}

pub fn lift(event: PointerEvent) {
  @pointers.lift(event)
  @grip = none
  if @drag.take() is some(held) { let_go(held, aim_of(event)) }
}

pub fn abandon() {
  (@pointers, @grip, @drag) = (gestures.Pointers.new(), none, none)
}

// The point of the board that can be seen under the pointer. The board goes on behind the other
// panels, under its own buttons and past the window's edges, where there's nothing to aim at.
fn aim_of(event: PointerEvent) -> Point? {
  seen = try document.element_from_point(event.client_x, event.client_y)
  if seen.closest(".board > svg") is none { none } else { camera.point_under(event.x, event.y) }
}

fn let_go(held: Drag, aim: Point?) {
  match held.grip {
    :box(id) => {
      camera.hold_still()
      editing.update(layout.dragged(session.shot.find(id) else return, held.start, held.tip))
    }
    :wire(from, lifted) => {
      target = if aim is some(point) { layout.socket_at(session.shot, point) } else { none }
      editing.move_wire(from, lifted, target)
    }
    :empty_socket(socket) => {
      feeder = layout.box_at(session.shot, aim else return) else return
      editing.wire(feeder, socket)
    }
  }
}
