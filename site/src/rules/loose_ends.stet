// The inputs that a delivered frame needs, but that have no wire.
import ./effects { Input }
import ./frames { FrameSet }
import ./needs { Needs }
import ./shortfall { is_stranded }
import ./shot { Box, Shot, Socket }

// An input that has no wire, though the box needs it to make `frames`.
pub data LooseEnd { key socket: Socket, name: Text, frames: FrameSet }

// Every input that's needed and has no wire is reported, with just the frames that need it, and no
// other input is.
pub spec fn are_all_reported(ends: [LooseEnd], shot: Shot, needs: Needs) -> Bool {
  (every node, box in shot.boxes { is_reported(ends, box, needs, node) }) and every end in ends {
    any node, box in shot.boxes { is_loose_end_of(end, box, needs, node) }
  }
}

spec fn is_reported(ends: [LooseEnd], box: Box, needs: Needs, node: Int) -> Bool {
  every input: Input {
    every frame: Int {
      if is_stranded(needs, node, input, frame) {
        any end in ends { end.socket == Socket { box: box.id, input } }
      }
    }
  }
}

spec fn is_loose_end_of(end: LooseEnd, box: Box, needs: Needs, node: Int) -> Bool {
  end.socket.box == box.id
    and end.name == box.name
    and not end.frames.is_empty()
    and every frame: Int {
      end.frames.holds(frame) == is_stranded(needs, node, end.socket.input, frame)
    }
}

pub fn loose_ends_in(shot: Shot, needs: Needs) -> List<LooseEnd> {
  proved require needs.graph.nodes.size == shot.boxes.size
  claim are_all_reported(result, shot, needs)

  var ends = List<LooseEnd>()
  for node, box in shot.boxes {
    invariant every done in 0..node { is_reported(ends, shot.boxes[done], needs, done) }

    if loose_end_at(box, needs, node, :a) is some(end) { ends.push(end) }
    if loose_end_at(box, needs, node, :b) is some(end) { ends.push(end) }
  }

  ends
}

fn loose_end_at(box: Box, needs: Needs, node: Size, input: Input) -> LooseEnd? {
  proved require node < needs.asked.size
  claim (result is none) == every frame: Int { not is_stranded(needs, node, input, frame) }
  claim if result is some(end) {
    end.socket.input == input and is_loose_end_of(end, box, needs, node)
  }

  frames = shortfall.stranded(needs, node, input)
  if frames.is_empty() { return none }
  LooseEnd { socket: Socket { box: box.id, input }, name: box.name, frames }
}
