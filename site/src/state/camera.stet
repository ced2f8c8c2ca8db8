// Which part of the board is in view.
import page
import extra/gestures { Motion, Placement }
import ../rules/layout { Point, box_height, box_width }
import ../rules/shot { Box, BoxId, Shot }
import ./session

const margin = 20.0
const largest_fit = 1.15
const smallest_scale = 0.1
const largest_scale = 2.5
const readable_scale = 0.9

// It may be held upright or on its side.
const phone = "(max-width: 600px), (max-height: 500px)"

var frame = Point { x: 1000.0, y: 320.0 }

var is_on_phone = false

// Until someone moves the view, it follows the shot. A phone can't show all of most shots at a size
// that can be read, so there it shows the part round one box, which is the first unless it's named.
type Outlook = readable(near: BoxId?) | whole | moved(Placement)

var outlook = Outlook.readable(none)

pub live placement = match @outlook {
  :moved(place) => place
  :readable(near) if @is_on_phone => close_up(session.shot, @frame, near)
  else => fitted(session.shot, @frame)
}

pub live can_zoom_in = @placement.scale < largest_scale
pub live can_zoom_out = @placement.scale > smallest_scale

fn fitted(shot: Shot, frame: Point) -> Placement {
  (corner, far) = layout.bounds(shot)
  across = (frame.x - 2.0 * margin) / (far.x - corner.x)
  down = (frame.y - 2.0 * margin) / (far.y - corner.y)
  scale = min(across, down).clamp(0.001, largest_fit)
  Placement {
    x: (frame.x - (corner.x + far.x) * scale) / 2.0,
    y: (frame.y - (corner.y + far.y) * scale) / 2.0,
    scale,
  }
}

fn close_up(shot: Shot, frame: Point, near: BoxId?) -> Placement {
  whole = fitted(shot, frame)
  if whole.scale >= readable_scale { return whole }

  box = shot.boxes.first_where(box => box.id == near) else shot.boxes[0]
  (corner, far) = layout.bounds(shot)
  Placement {
    x: offset(frame.x, corner.x, far.x, F64(box.x + box_width / 2)),
    y: offset(frame.y, corner.y, far.y, F64(box.y + box_height / 2)),
    scale: readable_scale,
  }
}

// Along one axis, puts `aim` as near to the middle as it can go without leaving room unused.
fn offset(room: F64, start: F64, end: F64, aim: F64) -> F64 {
  (least, most) = (room - margin - end * readable_scale, margin - start * readable_scale)
  if least > most { return (least + most) / 2.0 }
  (room / 2.0 - aim * readable_scale).clamp(least, most)
}

pub fn measure() {
  @is_on_phone = Window.matches_media(phone)
  rect = page.rect(".board") else return
  @frame = Point { x: rect.width, y: rect.height }
}

pub fn follow(motion: Motion) {
  var moved = copy @placement
  moved.follow(motion, min_scale: min(smallest_scale, moved.scale), max_scale: largest_scale)
  @outlook = :moved(moved)
}

// A factor of 0 shows the whole shot.
pub fn zoom(factor: F64) {
  if factor == 0.0 { return show_all() }
  follow(Motion { x: @frame.x / 2.0, y: @frame.y / 2.0, scale: factor.sqrt() })
}

pub fn show_all() { @outlook = :whole }

pub fn reset(near: BoxId?) { @outlook = :readable(near) }

// Moves a box to the middle, unless all of it is in view.
pub fn bring_into_view(box: Box) {
  place = @placement
  x = place.x + F64(box.x + box_width / 2) * place.scale
  y = place.y + F64(box.y + box_height / 2) * place.scale
  (dx, dy) = (@frame.x / 2.0 - x, @frame.y / 2.0 - y)
  if 2.0 * dx.abs() + F64(box_width) * place.scale > @frame.x
      or 2.0 * dy.abs() + F64(box_height) * place.scale > @frame.y {
    follow(Motion { x: x + dx, y: y + dy, dx, dy })
  }
}

// Stops following the shot, so that a box stays where it's dropped.
pub fn hold_still() { @outlook = :moved(@placement) }

pub fn point_under(x: F64, y: F64) -> Point {
  (across, down) = @placement.point_under(x, y)
  Point { x: across, y: down }
}
