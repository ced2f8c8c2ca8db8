// A ramp's keys, and the exact time that they give its input at each frame.
import ./frames { Frame, Run }

part ramp_meaning

pub const most_keys = 2000
pub const longest_ramp = 50_000

// A value is a whole number of its last decimal place, so 150% is 15,000, and 2.5 is 2,500,000.
pub table Measure | places: Int | largest: Int {
  speed           | 2           | 1_000_000
  time            | 6           | 99_999_999_999_999
}

fn Measure.allows(self, value: Int) -> Bool { -@largest <= value <= @largest }

pub type Value = Int where -99_999_999_999_999 <= it <= 99_999_999_999_999
pub data Key { frame: Frame, value: Value }

pub data Keys { measure: Measure, list: List<Key> } where are_sound(measure, list)

fn are_sound(measure: Measure, keys: [Key]) -> Bool {
  (if measure is :time { 2 } else { 1 }) <= keys.size <= most_keys
    and (keys.all(key => measure.allows(key.value)))
    and (every at in 1..keys.size { keys[at - 1].frame < keys[at].frame })
    and keys[keys.size - 1].frame - keys[0].frame <= longest_ramp
}

// The frames from the first key to the last.
pub fn Keys.extent(self) -> Run { Run.between(@list[0].frame, @list[@list.size - 1].frame) }

// Every key's time is a whole number of millionths of a frame.
const million = 1_000_000

// This is how many of those a frame moves, for each hundredth of a percent of its speed.
const per_speed = 100

// The time at each key is kept, so that no frame has to add up the speeds before it.
pub type Ramp { pub readonly keys: Keys, times: List<Int> }
  claim @times.size == @keys.list.size
  claim if @keys.measure is :speed {
    every at, time in @times { time == @keys.travel_to(at) and is_near(time) }
  }

// Speeds can't take a key's time far past the ends of the timeline.
spec fn is_near(millionths: Int) -> Bool {
  -200_000_000 * million <= millionths <= 200_000_000 * million
}

pub fn Ramp.of(take keys: Keys) -> Ramp {
  claim result.keys == keys

  if keys.measure is :time {
    return Ramp { times: keys.list.map(key => Int(key.value)), keys }
  }

  var times: List<Int> = [keys.list[0].frame * million]
  for at in 1..keys.list.size {
    (from, to) = (keys.list[at - 1], keys.list[at])
    proof speeds_stay_near(keys, at)
    times.push(times[at - 1] + (from.value + to.value) * (to.frame - from.frame) * (per_speed / 2))
  }

  Ramp { keys, times }
}

// The steepest line through two times doesn't get this far.
type Reach = Int where -1_000_000_000_000_000_000 <= it <= 1_000_000_000_000_000_000

// A time that's `part / parts` of the way from the frame `whole` to the next.
pub data Time { whole: Reach, part: Int, parts: Int } where 0 <= part < parts

pub spec fn Time.fraction(self) -> Fraction {
  Fraction { top: @whole * @parts + @part, bottom: @parts }
}

// The frame that the time is on, or else the one after it.
pub fn Time.ceiling(self) -> Int {
  if @part == 0 { @whole } else { @whole + 1 }
}

// How far the time is past `frame`. It's rounded, so it's only for drawing.
pub fn Time.past(self, frame: Int) -> F64 { F64(@whole - frame) + F64(@part) / F64(@parts) }

pub fn Ramp.time_at(self, frame: Frame) -> Time {
  claim never panics
  claim result.fraction() == @keys.exact_time(frame)

  keys = @keys.list
  passed = keys.partition_point(key => key.frame <= frame)
  proof keys_are_in_order(@keys)
  if @keys.measure is :speed and (passed == 0 or passed == keys.size) {
    nearest = max(passed - 1, 0)
    return coasted(@times[nearest], keys[nearest], frame)
  }

  at = (passed - 1).clamp(0, keys.size - 2)
  match @keys.measure {
    :speed => eased(@times[at], keys[at], keys[at + 1], frame)
    :time => on_the_line(keys[at], keys[at + 1], frame)
  }
}

// `start` is the time at the key, whose speed is kept up.
fn coasted(start: Int, key: Key, frame: Frame) -> Time {
  proved require is_near(start) and Measure.speed.allows(key.value)
  claim never panics
  claim result.fraction() == at_steady_speed(start, key, frame)

  divided(start + key.value * (frame - key.frame) * per_speed, 1)
}

// `start` is the time at `from`. The speed changes evenly, so the time since then has moved at the
// average of its first and latest speeds.
fn eased(start: Int, from: Key, to: Key, frame: Frame) -> Time {
  proved require is_near(start)
    and Measure.speed.allows(from.value)
    and Measure.speed.allows(to.value)
  proved require from.frame <= frame < to.frame <= from.frame + longest_ramp
  claim never panics
  claim result.fraction() == between_speeds(start, from, to, frame)

  (length, gone) = (to.frame - from.frame, frame - from.frame)
  both_speeds = 2 * from.value * length + (to.value - from.value) * gone
  prove -(1 << 40) <= both_speeds <= 1 << 40
  divided(i128(start) * length + i128(both_speeds) * gone * (per_speed / 2), length)
}

fn on_the_line(from: Key, to: Key, frame: Frame) -> Time {
  proved require from.frame < to.frame
  claim never panics
  claim result.fraction() == through_times(from, to, frame)

  (length, gone) = (to.frame - from.frame, frame - from.frame)
  divided(i128(from.value) * length + i128(to.value - from.value) * gone, length)
}

fn divided(millionths: i128, by: Int) -> Time {
  proved require 1 <= by <= 200_000_000 and -(1 << 79) <= millionths <= 1 << 79
  claim never panics
  claim result.fraction() == Fraction { top: millionths, bottom: by * million }

  parts = by * million
  Time { whole: Int(millionths.floor_div(parts)), part: Int(millionths.floor_mod(parts)), parts }
}

// Only the keys are saved.
pub Ramp is StandIn {
  fn stand_in(self) -> Keys { copy @keys }

  fn from_stand_in(take keys: Keys) -> Ramp? { Ramp.of(keys) }
}
