// What a ramp's keys mean. `Ramp.time_at` is proved against `Keys.exact_time`, which in its turn is
// proved to keep the rules as README.md words them.
part of ramp

// A number that's never rounded. Its bottom is above zero.
pub spec data Fraction { top: Int, bottom: Int }

spec fn Fraction.equals(self, other: Fraction) -> Bool {
  @top * other.bottom == other.top * @bottom
}

spec fn Fraction.minus(self, other: Fraction) -> Fraction {
  Fraction { top: @top * other.bottom - other.top * @bottom, bottom: @bottom * other.bottom }
}

// Where the input is at `frame`.
pub spec fn Keys.exact_time(self, frame: Int) -> Fraction {
  claim result.bottom > 0

  passed = @passed_by(frame)
  if @measure is :time {
    at = max(0, min(passed - 1, @list.size - 2))
    return through_times(@list[at], @list[at + 1], frame)
  }

  if passed == 0 { return at_steady_speed(@travel_to(0), @list[0], frame) }
  (start, from) = (@travel_to(passed - 1), @list[passed - 1])
  if passed == @list.size { return at_steady_speed(start, from, frame) }
  between_speeds(start, from, @list[passed], frame)
}

// How many keys are at or before `frame`.
spec fn Keys.passed_by(self, frame: Int) -> Int {
  @list.find_where(key => key.frame > frame) else @list.size
}

// The time at a key of speed, in millionths of a frame.
spec fn Keys.travel_to(self, at: Int) -> Int {
  require 0 <= at < @list.size
  decreases at

  if at == 0 { return 1_000_000 * @list[0].frame }
  (from, to) = (@list[at - 1], @list[at])
  @travel_to(at - 1) + 50 * (from.value + to.value) * (to.frame - from.frame)
}

spec fn through_times(from: Key, to: Key, frame: Int) -> Fraction {
  Fraction {
    top: from.value * (to.frame - frame) + to.value * (frame - from.frame),
    bottom: 1_000_000 * (to.frame - from.frame),
  }
}

spec fn at_steady_speed(start: Int, key: Key, frame: Int) -> Fraction {
  Fraction { top: start + 100 * key.value * (frame - key.frame), bottom: 1_000_000 }
}

spec fn between_speeds(start: Int, from: Key, to: Key, frame: Int) -> Fraction {
  (length, gone) = (to.frame - from.frame, frame - from.frame)
  Fraction {
    top: (start + 100 * from.value * gone) * length + 50 * (to.value - from.value) * gone * gone,
    bottom: 1_000_000 * length,
  }
}

// The first key's frame stays where it is.
pub proof fn speeds_pivot_on_the_first_key(keys: Keys) {
  require keys.measure is :speed

  spec pivot = keys.list[0].frame
  claim keys.exact_time(pivot).equals(Fraction { top: pivot, bottom: 1 })
}

// Outside the keys, the speed is that of the nearest one.
pub proof fn speeds_carry_on(keys: Keys, frame: Int) {
  require keys.measure is :speed

  spec (first, last) = (keys.list[0], keys.list[keys.list.size - 1])
  claim if frame < first.frame {
    keys.moves_by(frame, Fraction { top: first.value, bottom: 10_000 })
  }

  claim if frame >= last.frame {
    keys.moves_by(frame, Fraction { top: last.value, bottom: 10_000 })
  }

  keys_are_in_order(keys)
}

// Between two keys the speed changes in a straight line, and the time moves by the average of the
// speeds at one frame and the next.
pub proof fn time_moves_by_the_average_speed(keys: Keys, at: Size, frame: Int) {
  require keys.measure is :speed and at + 1 < keys.list.size
  require keys.list[at].frame <= frame < keys.list[at + 1].frame

  spec (from, to) = (keys.list[at], keys.list[at + 1])
  claim keys.moves_by(frame, Fraction {
    top: on_a_line(from, to, frame) + on_a_line(from, to, frame + 1),
    bottom: 2 * 10_000 * (to.frame - from.frame),
  })

  keys_are_in_order(keys)
  start = keys.travel_to(at)
  if frame + 1 < to.frame {
    // The next frame is between the same two keys.
    prove keys.exact_time(frame + 1) == between_speeds(start, from, to, frame + 1)
  } else {
    // The next frame is a key, whose time is the same from either side.
    prove keys.passed_by(frame + 1) == at + 2
    prove keys.exact_time(frame + 1).top * 1_000_000
      == keys.travel_to(at + 1) * keys.exact_time(frame + 1).bottom
  }

  a_step_between_speeds(start, from, to, frame, keys.exact_time(frame + 1))
}

// A time runs in a straight line from key to key, and the first and last lines carry on.
pub proof fn times_run_in_straight_lines(keys: Keys, at: Size, frame: Int) {
  require keys.measure is :time and at + 1 < keys.list.size
  require at == 0 or keys.list[at].frame <= frame
  require at + 2 == keys.list.size or frame <= keys.list[at + 1].frame

  spec (from, to) = (keys.list[at], keys.list[at + 1])
  claim keys.exact_time(frame).equals(Fraction {
    top: on_a_line(from, to, frame),
    bottom: 1_000_000 * (to.frame - from.frame),
  })

  keys_are_in_order(keys)
}

// The value on the line through two keys, times the number of frames between them.
spec fn on_a_line(from: Key, to: Key, frame: Int) -> Int {
  from.value * (to.frame - from.frame) + (to.value - from.value) * (frame - from.frame)
}

// Whether the time moves by `step` from `frame` to the next.
spec fn Keys.moves_by(self, frame: Int, step: Fraction) -> Bool {
  @exact_time(frame + 1).minus(@exact_time(frame)).equals(step)
}

proof fn a_step_between_speeds(start: Int, from: Key, to: Key, frame: Int, next: Fraction) {
  require from.frame < to.frame and next.equals(between_speeds(start, from, to, frame + 1))
  claim next.minus(between_speeds(start, from, to, frame)).equals(Fraction {
    top: on_a_line(from, to, frame) + on_a_line(from, to, frame + 1),
    bottom: 2 * 10_000 * (to.frame - from.frame),
  })
}

proof fn keys_are_in_order(keys: Keys) {
  claim every later in 0..keys.list.size {
    every earlier in 0..later { keys.list[earlier].frame < keys.list[later].frame }
  }
}

proof fn speeds_stay_near(keys: Keys, at: Size) {
  require keys.measure is :speed and at < keys.list.size
  decreases at

  spec furthest = 100 * million * (keys.list[at].frame - keys.list[0].frame)
  claim -furthest <= keys.travel_to(at) - keys.travel_to(0) <= furthest
  claim is_near(keys.travel_to(at))

  keys_are_in_order(keys)
  if at > 0 { speeds_stay_near(keys, at - 1) }
}
