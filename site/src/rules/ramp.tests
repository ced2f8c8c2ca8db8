import json { Json }

fn keys_of(measure: Measure, pairs: [(Int, Int)]) -> Keys {
  Keys { measure, list: pairs.map(((frame, value)) => Key { frame, value }) }
}

// The whole frames of a time, and its millionths, which have to be exact.
fn time_of(ramp: Ramp, frame: Frame) -> (Int, Int) {
  time = ramp.time_at(frame)
  if time.part * 1_000_000 % time.parts != 0 { panic("the time has more than six decimals") }
  (time.whole, time.part * 1_000_000 / time.parts)
}

test "from 100% to 500%, each frame moves by the average of two speeds" {
  ramp = Ramp.of(keys_of(:speed, [(1001, 10_000), (1005, 10_000), (1009, 50_000)]))
  expect List.filled_by(6, at => time_of(ramp, 1005 + at))
    == [(1005, 0), (1006, 500_000), (1009, 0), (1012, 500_000), (1017, 0), (1022, 0)]
}

test "nothing drifts along the longest ramp" {
  ramp = Ramp.of(keys_of(:speed, [(1, 0), (50_001, 20_000)]))
  expect time_of(ramp, 49_001) == (48_021, 0) and time_of(ramp, 49_002) == (48_022, 960_020)
}

test "the steepest ramps are exact at the far end of the timeline" {
  (first, last) = (-99_999_999, 99_999_999)
  fastest = Ramp.of(keys_of(:speed, [(first, 1_000_000), (first + 50_000, 1_000_000)]))
  expect time_of(fastest, last) == (19_899_999_801, 0)

  latest = 99_999_999_999_999
  steepest = Ramp.of(keys_of(:time, [(first, latest), (first + 1, -latest)]))
  expect time_of(steepest, last) == (-39_999_999_499_999_601, 999_995)
}

// Every gap divides 60, so the model below can count in sixtieths and never round.
type Gap = Int where 1 <= it <= 6
type Near = Int where -40 <= it <= 40
type Speed = Int where -1_000_000 <= it <= 1_000_000
type Later<T> = List<(Gap, T)>

fn spaced(start: Int, first: Int, later: [(Gap, Int)]) -> List<(Int, Int)> {
  var pairs: List<(Int, Int)> = [(start, first)]
  for (gap, value) in later { pairs.push((pairs[pairs.size - 1].0 + gap, value)) }
  pairs
}

// The value at each frame from the first key to the last, in sixtieths.
fn in_straight_lines(pairs: [(Int, Int)]) -> List<Int> {
  var values: List<Int> = [pairs[0].1 * 60]
  for at in 1..pairs.size {
    gap = pairs[at].0 - pairs[at - 1].0
    for _ in 0..gap {
      values.push(values[values.size - 1] + (pairs[at].1 - pairs[at - 1].1) * 60 / gap)
    }
  }

  values
}

fn is_exactly(time: Time, top: Int, bottom: Int) -> Bool {
  (i128(time.whole) * time.parts + time.part) * bottom == i128(top) * time.parts
}

test "speeds give the times that walking from the first key does" (
  start: Near,
  first: Speed,
  later: Later<Speed>,
) {
  pairs = spaced(start, first, later.map(((gap, speed)) => (gap, Int(speed))))
  (ramp, speeds) = (Ramp.of(keys_of(:speed, pairs)), in_straight_lines(pairs))
  one = 2 * 60 * 10_000
  for step in [1, -1] {
    var time = start * one, gone = 0
    for _ in 0..speeds.size + 5 {
      expect is_exactly(ramp.time_at(start + gone), time, one)
      time += step * [gone, gone + step].sum(at => speeds[at.clamp(0, speeds.size - 1)])
      gone += step
    }
  }
}

test "times run from key to key, and carry on at both ends" (
  start: Near,
  first: Value,
  second: (Gap, Value),
  later: Later<Value>,
) {
  pairs = spaced(start, first, ([second].list() + later).map(((gap, time)) => (gap, Int(time))))
  var times = in_straight_lines(pairs)
  for _ in 0..5 {
    times.insert(0, 2 * times[0] - times[1])
    times.push(2 * times[times.size - 1] - times[times.size - 2])
  }

  ramp = Ramp.of(keys_of(:time, pairs))
  for at, time in times {
    expect is_exactly(ramp.time_at(start - 5 + at), time, 60_000_000)
  }
}

data Filed { ramp: Ramp }
Filed is Json

fn opened(measure: Str, pairs: [(Int, Int)]) -> Ramp? {
  list = pairs.map(((frame, value)) => `{"frame":` + "{frame}," + `"value":` + "{value}}").join(",")
  json.try_decode<Filed>(`{"ramp":{"measure":"` + measure + `","list":[` + list + "]}}")?.ramp
}

test "a file that was written by hand is held to the limits" {
  pairs = [(1, 0), (50_001, 1_000_000)]
  expect opened("speed", pairs) == Ramp.of(keys_of(:speed, pairs))
  expect opened("speed", []) is none and opened("time", [(1, 0)]) is none
  expect opened("speed", [(1, 0), (each(0, 1, 50_002), 0)]) is none
  expect opened("speed", [(1, -1_000_001)]) is none
  expect opened("time", List.filled_by(2001, at => (at, 0))) is none
}
