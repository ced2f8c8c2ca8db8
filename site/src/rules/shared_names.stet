// Names that several sources have, whose lines in an order can't be told apart.
import ./shot { Shot }

pub data SharedName { key name: Text, count: Int }

spec fn sources_named(shot: Shot, name: Str) -> Int {
  shot.boxes.count(box => box.effect is :source(_) and box.name == name)
}

pub fn shared_names_in(shot: Shot) -> List<SharedName> {
  claim every shared in result {
    2 <= shared.count and shared.count == sources_named(shot, shared.name)
  }

  claim result.all_distinct(shared => shared.name)

  // No two sources have one name without a warning.
  claim every later, one in shot.boxes {
    every other in shot.boxes[..later] {
      if one.effect is :source(_) and other.effect is :source(_) and one.name == other.name {
        any shared in result { shared.name == one.name }
      }
    }
  }

  var found = List<SharedName>()
  for box in shot.boxes {
    count = shot.boxes.count(other => other.effect is :source(_) and other.name == box.name)
    if count >= 2 and not found.any(shared => shared.name == box.name) {
      found.push(SharedName { name: box.name, count })
    }
  }

  found
}
