import json
import ./effects { Input }
import ./frames { Run }
import ./notation

const plate = Effect.source(notation.read("1-9, 12"))

// The plate has id 1, the shift 2 and the delivery 0.
fn simple_shot() -> Shot {
  boxes: List<Box> = [
    Box { id: 1, name: "Plate", effect: plate },
    Box { id: 2, name: "Shift", effect: :shift(1), a: 1 },
    Box { id: 0, name: "Delivery", effect: :delivery(Run { first: 1, last: 5 }), a: 2 },
  ]
  Shot { name: "Test", boxes }
}

fn wires(shot: Shot) -> List<Text> {
  var found = List<Text>()
  for box in shot.boxes {
    for input in Input.all {
      feeder = shot.find(box.feeder(input) else continue) else panic("a wire is stray")
      found.push("{feeder.name}>{box.name}.{input.name}")
    }
  }

  found.sorted()
}

test "a box is spliced in after the chosen one, or before the delivery" {
  shot = simple_shot()
  box = new_box(shot, "Shift", :shift(2))
  expect wires(splice(shot, box, 1)) == ["Plate>Shift 2.a", "Shift 2>Shift.a", "Shift>Delivery.a"]
  expect wires(splice(shot, box, 0)) == ["Plate>Shift.a", "Shift 2>Delivery.a", "Shift>Shift 2.a"]
}

test "a new source fills a free input, and never replaces a wire" {
  shot = splice(simple_shot(), new_box(simple_shot(), "Over", :over), 0)
  source = new_box(shot, "Smoke", plate)
  expect wires(add_source(shot, source, 3)).has("Smoke>Over.b")
  expect wires(add_source(shot, source, 2)) == wires(shot)
}

test "removing a box joins the wires on each side of it" {
  expect wires(remove(simple_shot(), 2)) == ["Plate>Delivery.a"]
  expect wires(remove(simple_shot(), 1)) == ["Shift>Delivery.a"]
  expect remove(simple_shot(), 0) fails Refusal.one_delivery
}

test "removing a box with two inputs keeps its A, or else its B" {
  over = splice(simple_shot(), new_box(simple_shot(), "Over", :over), 0)
  shot = add_source(over, new_box(over, "Smoke", plate), 3)
  expect wires(remove(shot, 3)) == ["Plate>Shift.a", "Shift>Delivery.a"]
  expect wires(remove(disconnect(shot, Socket { box: 3, input: :a }), 3))
    == ["Plate>Shift.a", "Smoke>Delivery.a"]
}

test "a shot holds 80 boxes, and no more" {
  var shot = simple_shot()
  while shot.boxes.size < 80 { shot = splice(shot, new_box(shot, "Shift", :shift(1)), 0) }
  expect new_box(shot, "Shift", :shift(1)) fails Refusal.full
}

test "a saved shot reads back, but not if it has a loop or a stray wire" {
  text = json.encode(simple_shot())
  expect json.try_decode<Shot>(text) == simple_shot()
  expect json.try_decode<Shot>(text.replace(`"a":1`, `"a":2`)) is none
  expect json.try_decode<Shot>(text.replace(`"a":1`, `"a":7`)) is none
  expect json.try_decode<Shot>(text.replace(`"id":0`, `"id":1`)) is none
}

type Few = Int where 0 <= it <= 5

type Change =
  | add_over(Few)
  | add_plate(Few)
  | wire(Few, Few, Input)
  | unwire(Few, Input)
  | drop(Few)

fn is_upstream(shot: Shot, id: BoxId, of: BoxId?) -> Bool {
  box = shot.find(of else return false) else return false
  box.id == id or is_upstream(shot, id, box.a) or is_upstream(shot, id, box.b)
}

fn checked_wire(shot: Shot, from: BoxId, socket: Socket) -> Shot {
  is_loop = is_upstream(shot, socket.box, from)
  wired = connect(shot, from, socket) catch :would_loop {
    expect is_loop
    return shot
  }

  expect not is_loop and wired.find(socket.box)?.feeder(socket.input) == from
  expect wires(disconnect(wired, socket)) == wires(disconnect(shot, socket))
  wired
}

test "any changes leave a sound shot, and a wire changes only its socket" (changes: List<Change>) {
  var shot = simple_shot()
  for change in changes {
    shot = match change {
      :add_over(near) => splice(shot, new_box(shot, "Over", :over), near)
      :add_plate(near) => add_source(shot, new_box(shot, "Plate", plate), near)
      :wire(from, box, input) => checked_wire(shot, from, Socket { box, input })
      :unwire(box, input) => disconnect(shot, Socket { box, input })
      :drop(id) => remove(shot, id)
    } catch Refusal(_) {
      continue
    }

    expect json.try_decode<Shot>(json.encode(shot)) == shot
  }
}
