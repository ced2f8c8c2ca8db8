// Past its ends a clip repeats its end frame. A clip with no range has no ends.
//
// So there are two kinds of frame. A node is *asked* for those that later nodes take from it, which
// may be past the ends of its clip. The frames that it really shows for them are *needed*, and only
// these are ordered or damaged. The two are the same unless there's a Clip range, and this file
// turns each kind into the other.
import ./frames { Frame, FrameSet, Run }

// The frame that's needed from a clip when it's asked for `asked`. This says what a Clip range
// means, and the functions below are proved against it.
pub spec fn clip_frame(range: Run?, asked: Int) -> Int {
  ends = range else return asked
  if asked < ends.first { return ends.first }
  if asked > ends.last { return ends.last }
  asked
}

pub fn needed_frame(range: Run?, asked: Frame) -> Frame {
  claim result == clip_frame(range, asked)

  ends = range else return asked
  asked.clamp(ends.first, ends.last)
}

pub fn asked_to_needed(range: Run?, asked: FrameSet) -> FrameSet {
  claim every needed: Int {
    result.holds(needed)
      == any frame: Int { asked.holds(frame) and clip_frame(range, frame) == needed }
  }

  if range is none { return asked }
  FrameSet.of_frames(asked.frames().map(frame => needed_frame(range, frame)))
}

// Those of `asked` that the clip would answer with one of `needed`.
pub fn needed_to_asked(range: Run?, asked: FrameSet, needed: FrameSet) -> FrameSet {
  claim every frame: Int {
    result.holds(frame) == (asked.holds(frame) and needed.holds(clip_frame(range, frame)))
  }

  if range is none { return asked.shared_with(needed) }
  FrameSet.of_frames(asked.frames().filter(frame => needed.has(needed_frame(range, frame))))
}

// Those of the frames that are asked for which the clip doesn't have.
pub fn frames_past_ends(range: Run?, asked: FrameSet) -> FrameSet {
  claim every frame: Int {
    result.holds(frame) == (asked.holds(frame) and range is some(ends) and not ends.has(frame))
  }

  asked.minus(FrameSet.of([range else return FrameSet.empty()]))
}
