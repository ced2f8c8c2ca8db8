import ./effects { Effect }
import ./key_notation
import ./needs
import ./notation

fn curve_for(keys: Str, needed: Str) -> Curve {
  curve_of(Ramp.of(key_notation.read(keys)), notation.read(needed))
}

test "the time axis reaches a turn that's between two keys" {
  curve = curve_for("1001: 200%, 1009: -200%", "1001-1012")
  expect (curve.lowest, curve.highest) == (995, 1005)
  expect curve.frames == Run { first: 1001, last: 1012 }
}

test "one frame of a hold is drawn in the middle" {
  expect curve_for("7: 0%", "7").line == [Point { x: 50.0, y: 50.0 }]
}

test "a long ramp is drawn with few points, and loses none of its swings' height" {
  keys = List.filled_by(2000, at => "{24 * at}: {["10000", "-10000"][at % 2]}%").join(",")
  curve = curve_for(keys, "")
  expect (curve.lowest, curve.highest) == (-600, 600) and curve.line.size <= 2000 + 2 * most_slices
  expect curve.line.count(point => point.y == 0.0) > most_slices / 2
  expect curve.line.count(point => point.y == 100.0) > most_slices / 2
}

test "the steepest ramp can be drawn across the whole timeline" {
  curve = curve_for("0: -99999999, 1: 99999999", "-99999999, 99999999")
  expect curve.line.size == 4 and curve.line[3] == Point { x: 100.0, y: 0.0 }
}

type Near = Int where -30 <= it <= 30

test "the time axis ends at the lowest and highest frames that the curve takes" (
  values: (Near, Near, Near),
  needed: (Near, Near),
) {
  unit = each("0%", ".5")
  keys = "-4: {values.0}{unit}, 3: {values.1}{unit}, 9: {values.2}{unit}"
  curve = curve_for(keys, "{needed.0}, {needed.1}")
  expect curve.frames.first == min(-4, min(needed.0, needed.1))
  expect curve.frames.last == max(9, max(needed.0, needed.1))

  effect = Effect.ramp(Ramp.of(key_notation.read(keys)))
  taken = needs.asked_of_input(effect, :a, FrameSet.of([curve.frames]))?.extent()
  expect taken == Run { first: curve.lowest, last: curve.highest }
}
