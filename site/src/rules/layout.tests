import ./examples { Example }
import ./frames { FrameSet }
import ./shot { Socket }
import ./wiring { Refusal }

type Few = Int where 0 <= it <= 12
type Change = add_over(Few) | add_source(Few) | wire(Few, Few, Input)

fn changed(shot: Shot, change: Change) -> Shot {
  match change {
    :add_over(near) => wiring.splice(shot, wiring.new_box(shot, "Over", :over), near)
    :add_source(near) => {
      wiring.add_source(shot, wiring.new_box(shot, "Plate", :source(FrameSet.empty())), near)
    }
    :wire(from, box, input) => wiring.connect(shot, from, Socket { box, input })
  }
}

test "tidy boxes never overlap, and every wire runs to the right" (
  example: Example,
  changes: List<Change>,
) {
  var shot = example.shot()
  for change in changes {
    shot = changed(shot, change) catch Refusal(_) { continue }
  }

  boxes = tidy(shot).boxes
  for box in boxes {
    expect boxes.count(other => overlap(box, other)) == 1
    expect boxes.all(other => not other.is_fed_by(box.id) or other.x > box.x + box_width)
  }
}
