// The box that's chosen, and the changes that people make to boxes and wires.
import widgets/toasts
import ../rules/adding
import ../rules/kinds { Kind }
import ../rules/shot { Box, BoxId, Socket }
import ../rules/wiring { Refusal }
import ./session

var chosen_id: BoxId? = none

// The delivery stands in for a box that has gone, as after Undo.
pub live chosen: Box = find(@chosen_id) else session.shot.delivery()

fn find(id: BoxId?) -> Box? { session.shot.find(try id) }

pub fn choose(id: BoxId) { @chosen_id = id }

fn explain(refusal: Refusal) { toasts.show(refusal.reason, kind: :warning) }

pub fn update(box: Box) {
  session.change_to(wiring.update(session.shot, box) catch refusal { return explain(refusal) })
}

// With no feeder, this takes the socket's wire away.
pub fn wire(feeder: BoxId?, socket: Socket) {
  {
    match feeder {
      some(from) => session.change_to(wiring.connect(session.shot, from, socket))
      none => session.change_to(wiring.disconnect(session.shot, socket))
    }
  } catch refusal {
    explain(refusal)
  }
}

pub fn add(kind: Kind) {
  range = session.report?.needed_from(@chosen.id).extent() else session.shot.range()
  (added, id) = adding.add(session.shot, kind, @chosen.id, range) catch refusal {
    return explain(refusal)
  }

  session.change_to(added)
  choose(id)
}

pub fn remove_chosen() {
  removed = wiring.remove(session.shot, @chosen.id) catch refusal { return explain(refusal) }
  session.change_to(adding.kept_tidy(session.shot, removed))
  @chosen_id = none
}
