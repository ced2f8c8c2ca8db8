// Past its ends a clip repeats its end frame. A clip with no range has no ends.
import ./frames { Frame, FrameSet, Run }

// The frame that a clip uses when it's asked for `asked`. This says what a Clip range means, and
// the functions below are proved against it.
pub spec fn clip_frame(range: Run?, asked: Int) -> Int {
  ends = range else return asked
  if asked < ends.first { return ends.first }
  if asked > ends.last { return ends.last }
  asked
}

pub fn frame_used(range: Run?, asked: Frame) -> Frame {
  claim result == clip_frame(range, asked)

  ends = range else return asked
  asked.clamp(ends.first, ends.last)
}

pub fn frames_used(range: Run?, asked: FrameSet) -> FrameSet {
  claim every used: Int {
    result.holds(used) == any frame: Int { asked.holds(frame) and clip_frame(range, frame) == used }
  }

  if range is none { return asked }
  FrameSet.of_frames(asked.frames().map(frame => frame_used(range, frame)))
}

// Those of the frames that are asked for which use one of `used`.
pub fn frames_using(range: Run?, asked: FrameSet, used: FrameSet) -> FrameSet {
  claim every frame: Int {
    result.holds(frame) == (asked.holds(frame) and used.holds(clip_frame(range, frame)))
  }

  if range is none { return asked.shared_with(used) }
  FrameSet.of_frames(asked.frames().filter(frame => used.has(frame_used(range, frame))))
}

// Those of the frames that are asked for which the clip doesn't have.
pub fn frames_past_ends(range: Run?, asked: FrameSet) -> FrameSet {
  claim every frame: Int {
    result.holds(frame) == (asked.holds(frame) and range is some(ends) and not ends.has(frame))
  }

  asked.minus(FrameSet.of([range else return FrameSet.empty()]))
}
