import ./examples { Example }

type Few = Int where 0 <= it <= 8

test "a new box never lands on another on a board arranged by hand" (adds: List<(Kind, Few, Run)>) {
  start = Example.chase.shot()
  var shot = wiring.update(start, moved_to(start.delivery(), 1000, 300))
  for (kind, near, range) in adds {
    (added, id) = add(shot, kind, near, range) catch Refusal(_) { continue }
    box = added.find(id) else panic("the box was added")
    expect added.boxes.count(other => overlap(box, other)) == 1
    expect added.delivery().y == 300
    shot = added
  }
}

test "every kind of box can be added at either end of the timeline" (kind: Kind) {
  range = Run.single(each(-99_999_999, 99_999_999))
  if kind is :delivery {
    expect add(examples.blank(), kind, 1, range) fails Refusal.one_delivery
  } else {
    expect add(examples.blank(), kind, 1, range).0.boxes.size == 3
  }
}
