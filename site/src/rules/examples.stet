// Shots to start from. Each opens with a frame picked as damaged, to show what that does.
import ./effects { Fade, Speed }
import ./frames { Frame, Run }
import ./key_notation
import ./layout
import ./notation
import ./ramp { Ramp }
import ./report { Damage }
import ./shot { Box, BoxId, Name, Shot }

pub table Example | title: Str         | summary: Str {
  chase           | "Rooftop chase"    | "A fast plate dissolves into a frozen, reversed one"
  timelapse       | "Harbor timelapse" | "A high speed leaves gaps that needn't be rendered"
  rewind          | "Vase rewind"      | "One plate is used twice, under a slowed dust element"
  jump            | "Skate jump"       | "A ramp slows down for the jump, and then races away"
}

pub fn Example.shot(self) -> Shot {
  boxes = match self {
    :chase => chase()
    :timelapse => timelapse()
    :rewind => rewind()
    :jump => jump()
  }

  layout.tidy(Shot { name: @title, boxes })
}

pub fn Example.damage(self) -> Damage {
  match self {
    :chase => Damage { source: 2, frames: Run.single(2031) }
    :timelapse => Damage { source: 1, frames: Run.single(61) }
    :rewind => Damage { source: 1, frames: Run.single(1024) }
    :jump => Damage { source: 1, frames: Run.single(1033) }
  }
}

pub fn blank() -> Shot {
  boxes: List<Box> = [source(1, "Plate", "1001-1048"), delivery(1001, 1048, from: 1)]
  layout.tidy(Shot { name: "Untitled shot", boxes })
}

fn chase() -> List<Box> {
  [
    source(1, "Rooftop plate", "1001-1030, 1034-1064"),
    Box { id: 3, name: "Motion blur", effect: :blend(1, 1), a: 1 },
    Box {
      id: 4,
      name: "Speed up",
      effect: :retime(Speed { frames_in: 3, frames_out: 2 }, 1001),
      a: 3,
    },
    source(2, "Alley plate", "2009-2060"),
    Box { id: 5, name: "Line up", effect: :shift(-970), a: 2 },
    Box { id: 6, name: "Run backward", effect: :reverse(Run { first: 1037, last: 1080 }), a: 5 },
    Box {
      id: 7,
      name: "Hold the leap",
      effect: :freeze(Run { first: 1056, last: 1067 }, 1056),
      a: 6,
    },
    Box { id: 8, name: "Dissolve", effect: :dissolve(Fade { start: 1036, end: 1048 }), a: 4, b: 7 },
    delivery(1001, 1080, from: 8),
  ]
}

fn timelapse() -> List<Box> {
  [
    source(1, "Harbor render", "1-96"),
    Box { id: 3, name: "Smooth flicker", effect: :blend(0, 1), a: 1 },
    Box {
      id: 4,
      name: "Speed up",
      effect: :retime(Speed { frames_in: 4, frames_out: 1 }, 1),
      a: 3,
    },
    source(2, "Title card", "1"),
    Box { id: 5, name: "Hold the card", effect: :freeze(Run { first: 1, last: 44 }, 1), a: 2 },
    Box { id: 6, name: "Dissolve", effect: :dissolve(Fade { start: 28, end: 36 }), a: 4, b: 5 },
    delivery(1, 44, from: 6),
  ]
}

fn rewind() -> List<Box> {
  [
    source(1, "Vase plate", "1001-1040"),
    Box { id: 3, name: "Rewind", effect: :reverse(Run { first: 1001, last: 1072 }), a: 1 },
    Box { id: 4, name: "Turn around", effect: :cut(1037), a: 1, b: 3 },
    source(2, "Dust element", "1001-1020"),
    Box {
      id: 5,
      name: "Slow down",
      effect: :retime(Speed { frames_in: 1, frames_out: 3 }, 1001),
      a: 2,
    },
    Box { id: 6, name: "Add the dust", effect: :over, a: 4, b: 5 },
    delivery(1001, 1072, from: 6),
  ]
}

fn jump() -> List<Box> {
  keys = key_notation.read("1001: 200%, 1011: 200%, 1017: 50%, 1037: 50%, 1044: 400%") catch _ {
    panic("an example's keys are misspelled")
  }

  [
    source(1, "Skate plate", "1001-1096"),
    Box { id: 2, name: "Ramp the jump", effect: :ramp(Ramp.of(keys)), a: 1 },
    delivery(1001, 1056, from: 2),
  ]
}

fn source(id: BoxId, name: Name, on_hand: Str) -> Box {
  frames = notation.read(on_hand) catch _ { panic("an example's frames are misspelled") }
  Box { id, name, effect: :source(frames) }
}

fn delivery(first: Frame, last: Frame, from: BoxId? = none) -> Box {
  Box { id: 0, name: "Delivery", effect: :delivery(Run { first, last }), a: from }
}
