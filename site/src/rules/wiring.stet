// Changes to a shot's boxes and wires. Each builds a new Shot, whose type checks that it's sound.
import ./effects { Effect }
import ./shot { Box, BoxId, Name, Shot, Socket, most_boxes }

pub table Refusal | reason: Str {
  would_loop      | "That wire would make a loop, so a frame would need itself."
  from_delivery   | "The delivery is the end of the shot, so it can't feed another box."
  no_such_box     | "That box is no longer in the shot."
  no_such_input   | "That box has no such input."
  one_delivery    | "A shot always has one delivery."
  full            | "This shot has as many boxes as it can hold."
}

// Returns none if `from` may be wired to the box `to`.
pub fn refusal_to_wire(shot: Shot, from: BoxId, to: BoxId) -> Refusal? {
  if shot.find(from) is none or shot.find(to) is none { return :no_such_box }
  if from == shot.delivery().id { return :from_delivery }
  if shot.downstream_of(to).has(from) { return :would_loop }
  none
}

// Replaces whatever wire the socket had.
pub fn connect(shot: Shot, from: BoxId, socket: Socket) -> Shot {
  if refusal_to_wire(shot, from, socket.box) is some(refusal) { fail refusal }
  var boxes = rewired(shot, socket, from)

  // The sort is stable, so it keeps every other wire running forward.
  later = shot.downstream_of(socket.box)
  boxes.sort_by(box => later.has(box.id) or box.effect is :delivery(_))
  Shot { name: shot.name, boxes }
}

pub fn disconnect(shot: Shot, socket: Socket) -> Shot {
  Shot { name: shot.name, boxes: rewired(shot, socket, none) }
}

fn rewired(shot: Shot, socket: Socket, feeder: BoxId?) -> List<Box> {
  var boxes = copy shot.boxes
  edit box = boxes[shot.position_of(socket.box) else fail Refusal.no_such_box]
  if not box.effect.takes(socket.input) { fail Refusal.no_such_input }
  box = box.with_feeder(socket.input, feeder)
  boxes
}

// What the box fed is then fed by the box's own first input.
pub fn remove(shot: Shot, id: BoxId) -> Shot {
  removed = shot.find(id) else fail Refusal.no_such_box
  if id == shot.delivery().id { fail Refusal.one_delivery }
  kept = shot.boxes.filter(box => box.id != id)
  Shot { name: shot.name, boxes: kept.map(box => redirected(box, id, removed.a else removed.b)) }
}

fn redirected(box: Box, from: BoxId, to: BoxId?) -> Box {
  Box {
    ..box,
    a: if box.a == from { to } else { box.a },
    b: if box.b == from { to } else { box.b },
  }
}

// A box that isn't wired or placed yet, with an id and a name that the shot doesn't use.
pub fn new_box(shot: Shot, kind_name: Str, effect: Effect) -> Box {
  if shot.boxes.size == most_boxes { fail Refusal.full }
  var id: BoxId = 0, name: Name = kind_name, number = 1
  while shot.find(id) is not none { id += 1 }
  while shot.boxes.any(box => box.name == name) {
    number += 1
    name = "{kind_name} {number}"
  }

  Box { id, name, effect }
}

// Splices a new box into the wires that leave `near`, or into the delivery's own wire.
pub fn splice(shot: Shot, box: Box, near: BoxId) -> Shot {
  at = shot.position_of(near) else fail Refusal.no_such_box
  var boxes = shot.boxes
  if near == shot.delivery().id {
    boxes[at].a = box.id
    boxes.insert(at, Box { ..box, a: shot.delivery().a })
  } else {
    boxes = boxes.map(other => redirected(other, near, box.id))
    boxes.insert(at + 1, Box { ..box, a: near })
  }

  Shot { name: shot.name, boxes }
}

// A new source goes to the first free input of `near`, if there is one.
pub fn add_source(shot: Shot, source: Box, near: BoxId) -> Shot {
  added = Shot { name: shot.name, boxes: [source] + shot.boxes }
  target = shot.find(near) else fail Refusal.no_such_box
  input =
    target.effect.inputs().first_where(input => target.feeder(input) is none) else return added
  connect(added, source.id, Socket { box: near, input })
}

// Replaces the box that has the same id.
pub fn update(shot: Shot, box: Box) -> Shot {
  var boxes = shot.boxes
  boxes[shot.position_of(box.id) else fail Refusal.no_such_box] = box
  Shot { name: shot.name, boxes }
}
