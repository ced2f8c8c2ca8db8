// Frames are drawn from a narrow range, so that runs often touch and overlap.
type Near = Int where -8 <= it <= 8

fn set_of(ends: [(Near, Near)]) -> FrameSet {
  FrameSet.of(ends.map(((one, other)) => Run.between(one, other)))
}

fn is_listed(ends: [(Near, Near)], frame: Int) -> Bool {
  ends.any(((one, other)) => one <= frame <= other or other <= frame <= one)
}

test "runs that touch are joined, and a gap of one frame is kept" {
  set = set_of([(7, 8), (1, 2), (3, 5), (4, 4)])
  expect set.runs == [Run { first: 1, last: 5 }, Run { first: 7, last: 8 }]
  expect set.count() == 7 and set.extent() == Run { first: 1, last: 8 }
}

test "an empty set has no frames and no extent" {
  expect FrameSet.empty().count() == 0 and FrameSet.empty().extent() is none
}

test "a set can reach both ends of the timeline" {
  all = FrameSet.of([Run { first: -frame_limit, last: frame_limit }])
  inner = FrameSet.of([Run { first: 1 - frame_limit, last: frame_limit - 1 }])
  expect all.minus(inner).frames() == [-frame_limit, frame_limit]
}

test "sets agree with plain lists of frames" (a: List<(Near, Near)>, b: List<(Near, Near)>) {
  listed = List.filled_by(19, i => i - 9).filter(frame => is_listed(a, frame))
  expect set_of(a).frames().map(frame => Int(frame)) == listed
  expect set_of(a).count() == listed.size
  for frame in -9..10 {
    (in_a, in_b) = (is_listed(a, frame), is_listed(b, frame))
    expect set_of(a).plus(set_of(b)).has(frame) == (in_a or in_b)
    expect set_of(a).minus(set_of(b)).has(frame) == (in_a and not in_b)
    expect set_of(a).shared_with(set_of(b)).has(frame) == (in_a and in_b)
  }
}
