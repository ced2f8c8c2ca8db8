// Where boxes, sockets and wires are on the board. Pictures flow from left to right.
import ./effects { Input }
import ./shot { Box, BoxId, Shot, Socket, board_limit }

pub const box_width = 160
pub const box_height = 88
pub const column_pitch = 196
pub const row_pitch = 116
pub const plug_reach = 13.0

pub data Point { x: F64, y: F64 }

pub fn outlet_of(box: Box) -> Point {
  Point { x: F64(box.x + box_width), y: F64(box.y + box_height / 2) }
}

pub fn inlet_of(box: Box, input: Input) -> Point {
  quarters = if not box.effect.takes(:b) { 2 } else if input is :a { 1 } else { 3 }
  Point { x: F64(box.x), y: F64(box.y + box_height * quarters / 4) }
}

pub fn moved_to(box: Box, x: Int, y: Int) -> Box {
  Box { ..box, x: x.clamp(-board_limit, board_limit), y: y.clamp(-board_limit, board_limit) }
}

pub fn dragged(box: Box, from: Point, to: Point) -> Box {
  across = (to.x - from.x).round().to_int_clamped(-board_limit, board_limit)
  down = (to.y - from.y).round().to_int_clamped(-board_limit, board_limit)
  moved_to(box, box.x + across, box.y + down)
}

// The topmost box at a point, counting the plugs on its edges.
pub fn box_at(shot: Shot, point: Point) -> BoxId? {
  found = try shot.boxes.last_where(box => {
    -plug_reach <= point.x - F64(box.x) <= F64(box_width) + plug_reach
      and 0.0 <= point.y - F64(box.y) <= F64(box_height)
  })

  found.id
}

// A wire may be dropped anywhere on a box. With two inputs, the lower half is B.
pub fn socket_at(shot: Shot, point: Point) -> Socket? {
  box = try shot.find(try box_at(shot, point))
  is_low = point.y > F64(box.y + box_height / 2)
  Socket { box: box.id, input: if is_low and box.effect.takes(:b) { :b } else { :a } }
}

// The smallest rectangle round every box, as its top left and bottom right corners.
pub fn bounds(shot: Shot) -> (Point, Point) {
  (xs, ys) = (shot.boxes.map(box => box.x).sorted(), shot.boxes.map(box => box.y).sorted())
  last = shot.boxes.size - 1
  (
    Point { x: F64(xs[0]), y: F64(ys[0]) },
    Point { x: F64(xs[last] + box_width), y: F64(ys[last] + box_height) },
  )
}

// Puts each box one column after its feeders, and gives each branch a row of its own.
pub fn tidy(shot: Shot) -> Shot {
  var rows = Rows {}
  for box in reverse shot.boxes { rows.place(shot, box.id) }

  var columns = Map<BoxId, Int>(), boxes = List<Box>()
  for box in shot.boxes {
    column = feeders(box).map(feeder => columns[feeder] + 1).max() else 0
    columns[box.id] = column
    boxes.push(moved_to(box, column * column_pitch, rows.tops[box.id]))
  }

  Shot { name: shot.name, boxes }
}

fn feeders(box: Box) -> List<BoxId> { Input.all.filter_map(input => box.feeder(input)) }

type Rows { tops: Map<BoxId, Int> = Map(), next_top: Int = 0 }

// A box goes midway between the feeders that no other box has claimed, or else in a new row.
fn Rows.place(edit self, shot: Shot, id: BoxId) {
  if @tops.has(id) { return }
  var claimed = List<Int>()
  for feeder in feeders(shot.find(id) else panic("every wire comes from a box")) {
    if @tops.has(feeder) { continue }
    @place(shot, feeder)
    claimed.push(@tops[feeder])
  }

  if claimed.is_empty() {
    claimed.push(@next_top)
    @next_top += row_pitch
  }

  @tops[id] = claimed.sum() / claimed.size
}

pub fn overlap(one: Box, other: Box) -> Bool {
  (one.x - other.x).abs() < box_width and (one.y - other.y).abs() < box_height
}
