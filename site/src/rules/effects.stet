// What each kind of box does to time, and so which frames it asks of its inputs.
import ./frames { Frame, FrameSet, Run }
import ./ramp { Ramp }

pub const most_neighbors = 50

pub type Neighbors = Int where 0 <= it <= most_neighbors
pub type Term = Int where 1 <= it <= 1_000_000

// A speed is an exact fraction, so that a time is either on a frame or between two.
pub data Speed { frames_in: Term, frames_out: Term }

// At `start` a dissolve still shows only its first clip, and at `end` only its second.
pub data Fade { start: Frame, end: Frame } where start < end

pub type Effect =
  | source(on_hand: FrameSet)
  | shift(delay: Frame)
  | reverse(range: Run)
  | retime(speed: Speed, pivot: Frame)
  | ramp(ramp: Ramp)
  | freeze(range: Run, held: Frame)
  | blend(before: Neighbors, after: Neighbors)
  | dissolve(fade: Fade)
  | cut(at: Frame)
  | over
  | delivery(range: Run)

pub table Input | label: Str {
  a             | "A"
  b             | "B"
}

pub fn Effect.takes(self, input: Input) -> Bool {
  match self {
    :source(_) => false
    :dissolve(_) | :cut(_) | :over => true
    else => input is :a
  }
}

pub fn Effect.inputs(self) -> List<Input> { Input.all.filter(input => @takes(input)) }

// How much of the input's frame `taken` is in the picture that the box makes for `frame`, on a
// scale of the effect's own. This says what each effect means, and `asks` is proved against it.
pub spec fn Effect.weight(self, input: Input, frame: Int, taken: Int) -> Int {
  if not @takes(input) { return 0 }
  match self {
    :source(_) => 0
    :delivery(_) | :over => all_if(taken == frame)
    :shift(delay) => all_if(taken + delay == frame)
    :reverse(range) => all_if(taken - range.first == range.last - frame)
    :freeze(range, held) => all_if(taken == if range.has(frame) { held } else { frame })
    :blend(before, after) => all_if(-before <= taken - frame <= after)
    :cut(at) => all_if(taken == frame and (input is :b) == (frame >= at))

    // A frame's weight falls off to nothing as the time gets a whole frame away from it.
    :retime(speed, pivot) => {
      distance = (taken - pivot) * speed.frames_out - (frame - pivot) * speed.frames_in
      max(0, speed.frames_out - max(distance, -distance))
    }

    :ramp(ramp) => {
      time = ramp.keys.exact_time(frame)
      distance = taken * time.bottom - time.top
      max(0, time.bottom - max(distance, -distance))
    }

    :dissolve(fade) => {
      progress = min(max(frame - fade.start, 0), fade.end - fade.start)
      share = if input is :b { progress } else { fade.end - fade.start - progress }
      if taken == frame { share } else { 0 }
    }
  }
}

spec fn all_if(is_shown: Bool) -> Int {
  if is_shown { 1 } else { 0 }
}

// Consecutive frames which, unlike a Run's, may lie beyond the ends of the timeline.
pub data Span { first: Int, last: Int } where first <= last

fn only(frame: Int) -> Span { Span { first: frame, last: frame } }

// The frames that the box asks of one input to make `frame`, or none if that input isn't in it.
pub fn Effect.asks(self, input: Input, frame: Frame) -> Span? {
  claim never panics
  claim every taken: Int {
    (@weight(input, frame, taken) > 0)
      == (result is some(span) and span.first <= taken <= span.last)
  }

  if not @takes(input) { return none }
  match self {
    :source(_) => none
    :delivery(_) | :over => only(frame)
    :shift(delay) => only(Int(frame) - delay)
    :reverse(range) => only(Int(range.first) + range.last - frame)
    :retime(speed, pivot) => frames_around(speed, pivot, frame)
    :ramp(ramp) => {
      time = ramp.time_at(frame)
      Span { first: time.whole, last: time.ceiling() }
    }
    :freeze(range, held) => only(if range.has(frame) { held } else { frame })
    :blend(before, after) => Span { first: Int(frame) - before, last: Int(frame) + after }
    :dissolve(fade) if input is :a => if frame < fade.end { only(frame) } else { none }
    :dissolve(fade) => if frame > fade.start { only(frame) } else { none }
    :cut(at) if input is :a => if frame < at { only(frame) } else { none }
    :cut(at) => if frame >= at { only(frame) } else { none }
  }
}

// Whether any frame of the input is in the picture for `frame`.
pub fn Effect.asks_any(self, input: Input, frame: Frame) -> Bool {
  claim result == any taken: Int { @weight(input, frame, taken) > 0 }

  span = @asks(input, frame) else return false
  prove @weight(input, frame, span.first) > 0
  true
}

// The frame that a retimed frame lands on, or the two that it falls between.
fn frames_around(speed: Speed, pivot: Frame, frame: Frame) -> Span {
  elapsed = (Int(frame) - pivot) * speed.frames_in
  Span {
    first: pivot + elapsed.floor_div(speed.frames_out),
    last: pivot + elapsed.ceil_div(speed.frames_out),
  }
}

// A time that falls between two frames takes both, and one that lands on a frame takes only it.
pub proof fn a_time_between_frames_takes_both(speed: Speed, pivot: Frame, frame: Frame, n: Frame) {
  spec time = pivot * speed.frames_out + (frame - pivot) * speed.frames_in
  spec asked = Effect.retime(speed, pivot).asks(:a, frame)
  claim if n * speed.frames_out == time { asked == Span { first: n, last: n } }
  claim if n * speed.frames_out < time < (n + 1) * speed.frames_out {
    asked == Span { first: n, last: n + 1 }
  }
}

// A ramp takes just the frames that are less than one frame from its exact time.
pub proof fn a_ramp_takes_the_frames_near_its_time(ramp: Ramp, frame: Frame, taken: Int) {
  spec time = ramp.keys.exact_time(frame)
  claim Effect.ramp(ramp).asks(:a, frame) is some(span)
    and (span.first <= taken <= span.last)
      == ((taken - 1) * time.bottom < time.top < (taken + 1) * time.bottom)
}

// Nobody gets another order by putting a ramp of one speed in place of a retime.
pub proof fn a_steady_ramp_is_a_retime(ramp: Ramp, speed: Speed, frame: Frame) {
  require ramp.keys.measure is :speed and ramp.keys.list.size == 1
  require speed.frames_in == ramp.keys.list[0].value and speed.frames_out == 10_000
  claim Effect.ramp(ramp).asks(:a, frame)
    == Effect.retime(speed, ramp.keys.list[0].frame).asks(:a, frame)
}

// Nobody is sent after the first clip of a dissolve that's over, or the second of one that's to
// come.
pub proof fn an_unseen_clip_is_not_asked_for(fade: Fade, frame: Frame) {
  claim if frame >= fade.end { Effect.dissolve(fade).asks(:a, frame) is none }
  claim if frame <= fade.start { Effect.dissolve(fade).asks(:b, frame) is none }
}

// `weight` and `asks` both rely on `takes`, so a slip there could drop a clip from both alike.
pub proof fn a_mix_asks_for_both_clips(fade: Fade, input: Input, frame: Frame) {
  spec same_frame = Span { first: frame, last: frame }
  claim Effect.over.asks(input, frame) == same_frame
  claim if fade.start < frame < fade.end { Effect.dissolve(fade).asks(input, frame) == same_frame }
}

// No frame is made from nothing, which would leave a hole that no order could show.
pub proof fn every_frame_is_made_from_something(effect: Effect, frame: Frame) {
  require effect is not :source(_)
  claim effect.asks(:a, frame) is not none or effect.asks(:b, frame) is not none
}
