// A set is counted a run at a time. These lemmas show that counting its frames gives the same.
part of frames

// The frame after the last of the runs.
spec fn end_of(runs: [Run]) -> Int {
  if runs.last() is some(run) { run.last + 1 } else { -frame_limit }
}

proof fn a_gap_adds_nothing(set: FrameSet, from: Int, end: Int) {
  require -frame_limit <= from <= end and every frame in from..end { not set.holds(frame) }
  decreases end - from
  claim set.tally_before(end) == set.tally_before(from)

  if from < end { a_gap_adds_nothing(set, from, end - 1) }
}

proof fn a_run_adds_its_frames(set: FrameSet, from: Int, end: Int) {
  require -frame_limit <= from <= end and every frame in from..end { set.holds(frame) }
  decreases end - from
  claim set.tally_before(end) == set.tally_before(from) + end - from

  if from < end { a_run_adds_its_frames(set, from, end - 1) }
}

proof fn runs_add_up(set: FrameSet, size: Size) {
  require size <= set.runs.size
  decreases size
  claim set.runs[..size].sum(run => run.count()) == set.tally_before(end_of(set.runs[..size]))

  if size == 0 { return }
  run = set.runs[size - 1]
  runs_add_up(set, size - 1)
  a_gap_adds_nothing(set, end_of(set.runs[..size - 1]), run.first)

  // Only the run's own frames are added, after the gap that leads up to it.
  a_run_adds_its_frames(set, run.first, run.last + 1)
}
