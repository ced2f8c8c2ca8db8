// How each kind of box is named and described.
import ./effects { Effect }
import ./notation { write_run }
import ./ramp { Keys }
import ./speed_notation

pub table Kind | label: Str | purpose: Str {
  source       | "Source"   | "A clip or a render, and its frames on hand."
  shift        | "Shift"    | "Plays its input earlier or later."
  reverse      | "Reverse"  | "Plays its input backward."
  retime       | "Retime"   | "Changes the speed. A time between two frames takes both."
  ramp         | "Ramp"     | "Changes the speed as it goes, by keys of speed or of time."
  freeze       | "Freeze"   | "Holds one frame for a while, and skips the frames that it covers."
  blend        | "Blend"    | "Mixes each frame with its neighbors, as motion blur or a denoiser does."
  dissolve     | "Dissolve" | "Fades from A to B. Each is asked for only while it can be seen."
  cut          | "Cut"      | "Switches from A to B."
  over         | "Over"     | "Lays B over A, so that every frame takes both."
  delivery     | "Delivery" | "The frames that have to be delivered."
}

pub fn kind_of(effect: Effect) -> Kind {
  match effect {
    :source(_) => :source
    :shift(_) => :shift
    :reverse(_) => :reverse
    :retime(_, _) => :retime
    :ramp(_) => :ramp
    :freeze(_, _) => :freeze
    :blend(_, _) => :blend
    :dissolve(_) => :dissolve
    :cut(_) => :cut
    :over => :over
    :delivery(_) => :delivery
  }
}

// A few words on how a box is set.
pub fn summary(effect: Effect) -> Text {
  match effect {
    :source(on_hand) => "{on_hand.count().with_commas()} on hand"
    :shift(delay) if delay < 0 => "{(-delay).with_noun("frame", "frames")} earlier"
    :shift(delay) => "{delay.with_noun("frame", "frames")} later"
    :reverse(range) => "{range.last} down to {range.first}"
    :retime(speed, pivot) => "{speed_notation.write(speed)} from {pivot}"
    :ramp(ramp) => count_keys(ramp.keys)
    :freeze(range, held) => "{held} for {write_run(range)}"
    :blend(before, after) => "{before} before, {after} after"
    :dissolve(fade) => "A at {fade.start}, B at {fade.end}"
    :cut(at) => "to B at {at}"
    :over => "B over A"
    :delivery(range) => write_run(range)
  }
}

fn count_keys(keys: Keys) -> Text {
  if keys.list.size == 1 { return "1 key, a {keys.measure.name}" }
  "{keys.list.size.with_commas()} keys, {keys.measure.name}s"
}
