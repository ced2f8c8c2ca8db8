// Exact sets of whole frame numbers, with their gaps.
part frames_lemmas

// This leaves room for frames that are numbered by timecode, at any rate.
pub const frame_limit = 99_999_999

pub type Frame = Int where -frame_limit <= it <= frame_limit

// Consecutive frames, including both ends.
pub data Run { first: Frame, last: Frame } where first <= last

pub fn Run.single(frame: Frame) -> Run { Run { first: frame, last: frame } }

pub fn Run.between(one: Frame, other: Frame) -> Run {
  Run { first: min(one, other), last: max(one, other) }
}

pub fn Run.has(self, frame: Int) -> Bool { @first <= frame <= @last }

pub fn Run.count(self) -> Int { @last - @first + 1 }

pub spec fn covers(runs: [Run], frame: Int) -> Bool {
  any run in runs { run.has(frame) }
}

spec fn are_apart(runs: [Run]) -> Bool {
  every later in 0..runs.size {
    every earlier in 0..later { runs[earlier].last + 1 < runs[later].first }
  }
}

// The runs are in order, with a gap between each two, so a set can be written in only one way.
pub type FrameSet { pub readonly runs: List<Run> }
  claim are_apart(@runs)

pub spec fn FrameSet.holds(self, frame: Int) -> Bool { covers(@runs, frame) }

pub fn FrameSet.empty() -> FrameSet {
  claim every frame: Int { not result.holds(frame) }

  FrameSet { runs: [] }
}

// The runs may overlap, and be in any order.
pub fn FrameSet.of(runs: [Run]) -> FrameSet {
  claim every frame: Int { result.holds(frame) == covers(runs, frame) }

  sorted = runs.sorted_by(run => run.first)
  var merged = List<Run>()
  for at, run in sorted {
    // The runs come in order, so a new one can touch only the latest of those that are kept.
    invariant are_apart(merged)
    invariant every kept in merged {
      every i in at..sorted.size { kept.first <= sorted[i].first }
    }

    invariant every frame: Int { covers(merged, frame) == covers(sorted[..at], frame) }

    if merged.last() is some(latest) and run.first <= latest.last + 1 {
      merged[merged.size - 1] = Run { first: latest.first, last: max(latest.last, run.last) }
    } else {
      merged.push(run)
    }
  }

  FrameSet { runs: merged }
}

pub fn FrameSet.of_frames(frames: [Frame]) -> FrameSet {
  claim every frame: Int {
    result.holds(frame) == any listed in frames { listed == frame }
  }

  FrameSet.of(frames.map(frame => Run.single(frame)))
}

pub fn FrameSet.is_empty(self) -> Bool {
  claim result == every frame: Int { not @holds(frame) }

  prove if @runs.size > 0 { @holds(@runs[0].first) }
  @runs.is_empty()
}

// How many of the frames before `end` are in the set, counted one at a time.
pub spec fn FrameSet.tally_before(self, end: Int) -> Int {
  range_list(-frame_limit, end).count(frame => @holds(frame))
}

pub spec fn FrameSet.tally(self) -> Int { @tally_before(frame_limit + 1) }

pub fn FrameSet.count(self) -> Int {
  claim never panics
  claim result == @tally()
  claim 0 <= result <= 2 * frame_limit + 1 and (result == 0) == @is_empty()

  proof runs_add_up(self, @runs.size)
  @runs.sum(run => run.count())
}

// The run from the set's first frame to its last.
pub fn FrameSet.extent(self) -> Run? {
  Run { first: (try @runs.first()).first, last: (try @runs.last()).last }
}

// Whether the set has any frame from `first` to `last`.
pub fn FrameSet.touches(self, first: Int, last: Int) -> Bool {
  require first <= last
  claim result == any frame: Int { first <= frame <= last and @holds(frame) }

  at = @runs.partition_point(run => run.last < first)
  prove if at < @runs.size { @holds(max(first, @runs[at].first)) }
  at < @runs.size and @runs[at].first <= last
}

pub fn FrameSet.has(self, frame: Int) -> Bool {
  claim result == @holds(frame)

  @touches(frame, frame)
}

pub fn FrameSet.frames(self) -> List<Frame> {
  claim every frame in result { @holds(frame) }
  claim every frame: Frame {
    if @holds(frame) { result.has(frame) }
  }

  var frames = List<Frame>()
  for run in @runs {
    for frame in run.first..run.last + 1 { frames.push(frame) }
  }

  frames
}

pub fn FrameSet.plus(take self, other: FrameSet) -> FrameSet {
  claim every frame: Int { result.holds(frame) == (@holds(frame) or other.holds(frame)) }

  if other.is_empty() { return self }
  if @is_empty() { return other }
  FrameSet.of(@runs + other.runs)
}

pub fn FrameSet.minus(self, other: FrameSet) -> FrameSet {
  claim every frame: Int {
    result.holds(frame) == (@holds(frame) and not other.holds(frame))
  }

  @complement().plus(other).complement()
}

pub fn FrameSet.shared_with(self, other: FrameSet) -> FrameSet {
  claim every frame: Int {
    result.holds(frame) == (@holds(frame) and other.holds(frame))
  }

  if other.is_empty() { return other }
  @minus(other.complement())
}

fn FrameSet.complement(self) -> FrameSet {
  claim every frame: Int {
    result.holds(frame) == (-frame_limit <= frame <= frame_limit and not @holds(frame))
  }

  var gaps = List<Run>(), next: Int = -frame_limit
  for at, run in @runs {
    invariant are_apart(gaps) and every gap in gaps { gap.last + 1 < next }
    invariant next == if at == 0 { -frame_limit } else { @runs[at - 1].last + 1 }
    invariant every frame: Int {
      covers(gaps, frame) == (-frame_limit <= frame < next and not @holds(frame))
    }

    if next < run.first { gaps.push(Run { first: next, last: run.first - 1 }) }
    next = run.last + 1
  }

  if next <= frame_limit { gaps.push(Run { first: next, last: frame_limit }) }
  FrameSet { runs: gaps }
}

// A set is saved as its runs, and tidied as it's read, in case a file was written by hand.
pub FrameSet is StandIn {
  fn stand_in(self) -> List<Run> { copy @runs }

  fn from_stand_in(take runs: List<Run>) -> FrameSet? { FrameSet.of(runs) }
}
