fn asked(effect: Effect, frame: Frame, input: Input = :a) -> (Int, Int)? {
  span = try effect.asks(input, frame)
  (span.first, span.last)
}

fn retime(frames_in: Term, frames_out: Term) -> Effect {
  :retime(Speed { frames_in, frames_out }, 100)
}

test "a shift to later shows earlier frames" {
  expect asked(:shift(10), 1011) == (1001, 1001)
  expect asked(:shift(-10), 1011) == (1021, 1021)
}

test "a reverse swaps the ends of its range, and goes on backward beyond them" {
  reversed = Effect.reverse(Run { first: 1, last: 10 })
  expect asked(reversed, 1) == (10, 10) and asked(reversed, 10) == (1, 1)
  expect asked(reversed, 12) == (-1, -1)
}

test "a retime takes both frames round a time, on either side of its pivot" {
  expect asked(retime(3, 2), 100) == (100, 100)
  expect asked(retime(3, 2), 101) == (101, 102)
  expect asked(retime(3, 2), 102) == (103, 103)
  expect asked(retime(3, 2), 99) == (98, 99)
}

test "a third of the speed lands on every third frame, but 33.33% just misses it" {
  expect asked(retime(1, 3), 103) == (101, 101)
  expect asked(retime(3333, 10_000), 103) == (100, 101)
}

test "a freeze holds one frame through its range, and leaves the others alone" {
  frozen = Effect.freeze(Run { first: 5, last: 8 }, 2)
  expect asked(frozen, 5) == (2, 2) and asked(frozen, 8) == (2, 2)
  expect asked(frozen, 4) == (4, 4) and asked(frozen, 9) == (9, 9)
}

expect asked(:blend(2, 1), 10) == (8, 11)
expect asked(:blend(2, 1), 10, input: :b) is none

test "a dissolve asks for both clips only strictly between its ends" {
  dissolve = Effect.dissolve(Fade { start: 10, end: 13 })
  frames: List<Frame> = [9, 10, 11, 12, 13, 14]
  expect frames.filter(frame => asked(dissolve, frame) is not none) == [9, 10, 11, 12]
  expect frames.filter(frame => asked(dissolve, frame, input: :b) is not none) == [11, 12, 13, 14]
}

test "a cut changes clips at its frame" {
  expect asked(:cut(5), 4) == (4, 4) and asked(:cut(5), 4, input: :b) is none
  expect asked(:cut(5), 5) is none and asked(:cut(5), 5, input: :b) == (5, 5)
}
