// A ramp's keys, and the exact time that they give its input at each frame.
import ./frames { Frame, Run }

pub const most_keys = 2000
pub const longest_ramp = 50_000

// A value is a whole number of its last decimal place, so 150% is 15,000, and 2.5 is 2,500,000.
pub table Measure | places: Int | largest: Int {
  speed           | 2           | 1_000_000
  time            | 6           | 99_999_999_999_999
}

pub type Value = Int where -99_999_999_999_999 <= it <= 99_999_999_999_999
pub data Key { frame: Frame, value: Value }

pub data Keys { measure: Measure, list: List<Key> } where are_sound(measure, list)

fn are_sound(measure: Measure, keys: [Key]) -> Bool {
  (if measure is :time { 2 } else { 1 }) <= keys.size <= most_keys
    and (keys.all(key => -measure.largest <= key.value <= measure.largest))
    and (every at in 1..keys.size { keys[at - 1].frame < keys[at].frame })
    and keys[keys.size - 1].frame - keys[0].frame <= longest_ramp
}

// The frames from the first key to the last.
pub fn Keys.extent(self) -> Run { Run.between(@list[0].frame, @list[@list.size - 1].frame) }

// A number that's never rounded. The bottom is above zero.
pub spec data Fraction { top: Int, bottom: Int }

// Where the input is at `frame`. This says what the keys mean, and `Ramp.time_at` is proved against
// it.
pub spec fn Keys.exact_time(self, frame: Int) -> Fraction {
  claim result.bottom > 0

  last = @list.size - 1
  at = @stretch_of(frame)
  if @measure is :time {
    (from, to) = (@list[at], @list[at + 1])
    return Fraction {
      top: from.value * (to.frame - frame) + to.value * (frame - from.frame),
      bottom: 1_000_000 * (to.frame - from.frame),
    }
  }

  if frame < @list[0].frame or frame >= @list[last].frame {
    nearest = if frame < @list[0].frame { 0 } else { last }
    return Fraction {
      top: @travel_to(nearest) + 2 * @list[nearest].value * (frame - @list[nearest].frame),
      bottom: 20_000,
    }
  }

  (from, to) = (@list[at], @list[at + 1])
  (length, gone) = (to.frame - from.frame, frame - from.frame)
  Fraction {
    top: (@travel_to(at) + 2 * from.value * gone) * length + (to.value - from.value) * gone * gone,
    bottom: 20_000 * length,
  }
}

// The first of the two keys that `frame` is between, or else of the nearest two.
spec fn Keys.stretch_of(self, frame: Int) -> Int {
  next = @list.find_where(key => key.frame > frame) else @list.size
  max(0, min(next - 1, @list.size - 2))
}

// The time at a key of speed, in 20,000ths of a frame.
spec fn Keys.travel_to(self, at: Int) -> Int {
  require 0 <= at < @list.size
  decreases at

  if at == 0 { return 20_000 * @list[0].frame }
  (from, to) = (@list[at - 1], @list[at])
  @travel_to(at - 1) + (from.value + to.value) * (to.frame - from.frame)
}

// Every key's time is a whole number of millionths of a frame.
const million = 1_000_000

// This is how many of those a frame moves, for each hundredth of a percent of its speed.
const per_speed = 100

// The time at each key is kept, so that no frame has to add up the speeds before it.
pub type Ramp { pub readonly keys: Keys, times: List<Int> }

pub fn Ramp.of(take keys: Keys) -> Ramp {
  if keys.measure is :time {
    return Ramp { times: keys.list.map(key => Int(key.value)), keys }
  }

  var times: List<Int> = [keys.list[0].frame * million]
  for at in 1..keys.list.size {
    (from, to) = (keys.list[at - 1], keys.list[at])
    times.push(times[at - 1] + (from.value + to.value) * (to.frame - from.frame) * (per_speed / 2))
  }

  Ramp { keys, times }
}

// A time that's `part / parts` of the way from the frame `whole` to the next.
pub data Time { whole: Int, part: Int, parts: Int } where 0 <= part < parts

// The frame that the time is on, or else the one after it.
pub fn Time.ceiling(self) -> Int {
  if @part == 0 { @whole } else { @whole + 1 }
}

// How far the time is past `frame`. It's rounded, so it's only for drawing.
pub fn Time.past(self, frame: Int) -> F64 { F64(@whole - frame) + F64(@part) / F64(@parts) }

pub fn Ramp.time_at(self, frame: Frame) -> Time {
  keys = @keys.list
  passed = keys.partition_point(key => key.frame <= frame)
  if @keys.measure is :speed and (passed == 0 or passed == keys.size) {
    nearest = max(passed - 1, 0)
    return coasted(@times[nearest], keys[nearest], frame)
  }

  at = (passed - 1).clamp(0, keys.size - 2)
  match @keys.measure {
    :speed => eased(@times[at], keys[at], keys[at + 1], frame)
    :time => on_the_line(keys[at], keys[at + 1], frame)
  }
}

// `start` is the time at the key, whose speed is kept up.
fn coasted(start: Int, key: Key, frame: Frame) -> Time {
  divided(start + key.value * (frame - key.frame) * per_speed, 1)
}

// `start` is the time at `from`. The speed changes evenly, so the time since then has moved at the
// average of its first and latest speeds.
fn eased(start: Int, from: Key, to: Key, frame: Frame) -> Time {
  (length, gone) = (to.frame - from.frame, frame - from.frame)
  both_speeds = 2 * from.value * length + (to.value - from.value) * gone
  divided(i128(start) * length + i128(both_speeds) * gone * (per_speed / 2), length)
}

fn on_the_line(from: Key, to: Key, frame: Frame) -> Time {
  (length, gone) = (to.frame - from.frame, frame - from.frame)
  divided(i128(from.value) * length + i128(to.value - from.value) * gone, length)
}

fn divided(millionths: i128, by: Int) -> Time {
  parts = by * million
  Time { whole: Int(millionths.floor_div(parts)), part: Int(millionths.floor_mod(parts)), parts }
}

// Only the keys are saved.
pub Ramp is StandIn {
  fn stand_in(self) -> Keys { copy @keys }

  fn from_stand_in(take keys: Keys) -> Ramp? { Ramp.of(keys) }
}
