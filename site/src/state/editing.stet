// The box that's chosen, and the changes that people make to boxes and wires.
import widgets/toasts
import ../rules/adding
import ../rules/kinds { Kind }
import ../rules/layout
import ../rules/listing { ListedFile }
import ../rules/settings
import ../rules/shot { Box, BoxId, Socket }
import ../rules/wiring { Refusal }
import ./camera
import ./session

var chosen_id: BoxId? = none

// Files that are accepted drop whatever is still typed in Frames on hand. They may give the list
// that the source already has, so the field watches this count to learn of them.
pub var times_files_accepted = 0

// The delivery stands in for a box that has gone, as after Undo.
pub live chosen: Box = find(@chosen_id) else session.shot.delivery()

fn find(id: BoxId?) -> Box? { session.shot.find(try id) }

pub fn choose(id: BoxId) { @chosen_id = id }

fn explain(refusal: Refusal) { toasts.show(refusal.reason, kind: :warning) }

pub fn update(box: Box) {
  session.change_to(wiring.update(session.shot, box) catch refusal { return explain(refusal) })
}

// Takes a wire out of the socket `lifted`, if any, and puts it in `target`, if any. If the target
// refuses it, it stays where it was.
pub fn move_wire(from: BoxId, lifted: Socket?, target: Socket?) {
  if lifted == target { return }
  var shot = copy session.shot
  {
    if lifted is some(socket) { shot = wiring.disconnect(shot, socket) }
    if target is some(socket) { shot = wiring.connect(shot, from, socket) }
  } catch refusal {
    return explain(refusal)
  }

  session.change_to(shot)
}

// With no feeder, this takes the socket's wire away.
pub fn wire(feeder: BoxId?, socket: Socket) {
  if feeder is some(from) { return move_wire(from, none, socket) }
  unwired = wiring.disconnect(session.shot, socket) catch refusal { return explain(refusal) }
  session.change_to(unwired)
}

// Only the files' names and sizes are read.
pub fn take_stock(id: BoxId, files: [File]) {
  box = find(id) else return
  listed = files.map(file => ListedFile { name: Files.name(file), is_empty: Files.size(file) == 0 })
  stock = settings.read_listing(listed) catch mistake {
    return toasts.show(mistake.message, kind: :error)
  }

  update(Box { ..box, effect: :source(stock.on_hand) })
  @times_files_accepted += 1

  count = stock.on_hand.count()
  frames = if count == 0 { "no frames" } else { count.with_noun("frame", "frames") }
  notice = "{box.name} has {frames} on hand."
  if stock.left_out == 0 { return toasts.show(notice, kind: :success) }

  left_out = stock.left_out.with_noun("empty file was", "empty files were")
  toasts.show("{notice} {left_out} left out.", kind: :warning, duration: 10s)
}

pub fn add(kind: Kind) {
  range = session.report?.asked_of(@chosen.id).extent() else session.shot.range()
  (added, id) = adding.add(session.shot, kind, @chosen.id, range) catch refusal {
    return explain(refusal)
  }

  session.change_to(added)
  choose(id)
  camera.reset(id)
}

pub fn tidy() {
  session.change_to(layout.tidy(session.shot))
  camera.show_all()
}

pub fn remove(id: BoxId) {
  removed = wiring.remove(session.shot, id) catch refusal { return explain(refusal) }
  session.change_to(adding.kept_tidy(session.shot, removed))
  @chosen_id = none
}
