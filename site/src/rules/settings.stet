// A box's settings, as the text that people read and type. A range is one setting and not two, so
// that moving it never has to pass through a range that ends before it starts.
import unicode
import ./effects { Effect, Fade, Neighbors, Speed, most_neighbors }
import ./frames { Frame, FrameSet, Run }
import ./key_notation { Fault }
import ./listing { ListedFile, ListingError, Sign, Stock }
import ./notation { write_run }
import ./ramp { Ramp, longest_ramp, most_keys }
import ./shot { Box, Name, longest_name }
import ./speed_notation { SpeedError }

// How many bytes a reason quotes. A line of a listing gets more, since its file's name comes last,
// and may be after a long path.
const longest_quote = 40
const longest_quoted_line = 300

pub table Setting | label: Str         | hint: Str {
  clip_range      | "Clip range"       | "Its first and last frames, or blank if it has no ends"
  on_hand         | "Frames on hand"   | "Such as 1-40, 45, 50-60x2, or a file name on each line"
  delay           | "Frames later"     | "A negative number plays it earlier."
  reversed        | "Range to reverse" | "Its first and last frames swap places."
  speed           | "Speed"            | "Such as 150% or 1/3"
  pivot           | "Pivot frame"      | "The one frame that stays where it is."
  keys            | "Keys"             | "Speeds such as 1001: 100%, 1024: 400%, or times such as 1001: 1, 1024: 40.5"
  frozen          | "Freeze during"    | ""
  held            | "Frame to hold"    | ""
  before          | "Frames before"    | ""
  after           | "Frames after"     | ""
  fade            | "Dissolve during"  | "Its first frame is all A, and its last is all B."
  cut             | "First frame of B" | ""
  delivered       | "Range to deliver" | "Such as 1001-1080"
}

pub fn Setting.is_list(self) -> Bool { self is :on_hand | :keys }

pub data Mistake { message: Text }

pub fn settings_of(box: Box) -> List<(Setting, Text)> {
  match box.effect {
    :source(on_hand) => [
      (:clip_range, box.clip_range.map(range => write_run(range)) else ""),
      (:on_hand, notation.write(on_hand)),
    ]
    :shift(delay) => [(:delay, "{delay}")]
    :reverse(range) => [(:reversed, write_run(range))]
    :retime(speed, pivot) => [(:speed, speed_notation.write(speed)), (:pivot, "{pivot}")]
    :ramp(ramp) => [(:keys, key_notation.write(ramp.keys))]
    :freeze(range, held) => [(:frozen, write_run(range)), (:held, "{held}")]
    :blend(before, after) => [(:before, "{before}"), (:after, "{after}")]
    :dissolve(fade) => [(:fade, "{fade.start}-{fade.end}")]
    :cut(at) => [(:cut, "{at}")]
    :over => []
    :delivery(range) => [(:delivered, write_run(range))]
  }
}

// `setting` has to be one of the box's own.
pub fn with_setting(box: Box, setting: Setting, text: Str) -> Box fails Mistake {
  effect: Effect = match box.effect {
    :source(_) if setting is :clip_range => return Box { ..box, clip_range: read_clip_range(text) }
    :source(_) => :source(read_list(text))
    :shift(_) => :shift(read_frame(text))
    :reverse(_) => :reverse(read_range(text))
    :retime(_, pivot) if setting is :speed => :retime(read_speed(text), pivot)
    :retime(speed, _) => :retime(speed, read_frame(text))
    :ramp(_) => :ramp(read_ramp(text))
    :freeze(_, held) if setting is :frozen => :freeze(read_range(text), held)
    :freeze(range, _) => :freeze(range, read_frame(text))
    :blend(_, after) if setting is :before => :blend(read_neighbors(text), after)
    :blend(before, _) => :blend(before, read_neighbors(text))
    :dissolve(_) => :dissolve(read_fade(text))
    :cut(_) => :cut(read_frame(text))
    :over => :over
    :delivery(_) => :delivery(read_range(text))
  }

  Box { ..box, effect }
}

fn refuse(message: Str) -> never fails Mistake { fail Mistake { message } }

fn quoted(text: Str, most_bytes: Size = longest_quote) -> Text {
  "“{text.first_bytes(most_bytes)}”"
}

pub fn read_name(text: Str) -> Name fails Mistake {
  Name.of(unicode.trim(text)) else refuse("Give it a name of 1 to {longest_name} characters.")
}

pub fn read_listing(files: [ListedFile]) -> Stock fails Mistake {
  listing.stock_in(files) catch problem { refuse(reason_for(problem)) }
}

fn reason_for(problem: ListingError) -> Text {
  match problem {
    :no_frames => "Found no frames. Their files need names such as plate.1001.exr."
    :mixed(one, other) => "Those are two sequences, {one} and {other}. Give just one."
    :unclear(line) =>
      "{quoted(line)} isn't one file's name. Give a name on each line, or only numbers."
    :misleading(line, sign) => "{quoted(line, most_bytes: longest_quoted_line)} {meaning_of(sign)}"
  }
}

table meaning_of(sign: Sign) -> Str {
  :heading   => "looks like a folder's heading. Give just one folder's files, without it."
  :repeat    => "comes twice. Give just one folder's files."
  :zero_size => "looks like an empty file. Leave those out, or use List from files."
}

// A folder's listing may be pasted in place of a list of frames.
pub fn read_list(text: Str) -> FrameSet fails Mistake {
  if text.has('.') {
    return listing.frames_in_text(text) catch problem { refuse(reason_for(problem)) }
  }

  notation.read(text) catch problem {
    match problem {
      :unreadable(piece) =>
        refuse("{quoted(piece)} isn't a frame, or a range that runs from low to high.")
      :too_long => refuse("That list has too many separate frames.")
      :slip(:comma(place)) => refuse(
        "{quoted(place)} looks like a slip. Write frame numbers without commas, or put a space after the comma."
      )
      :slip(:dash(place)) => refuse(
        "{quoted(place)} looks like a slip. Close up the range, or put a comma before a negative frame."
      )
    }
  }
}

pub fn read_frame(text: Str) -> Frame fails Mistake {
  notation.read_frame(text) else refuse("Type a whole number, of eight digits at most.")
}

pub fn read_range(text: Str) -> Run fails Mistake {
  notation.read_run(text) else refuse("Type a range from low to high, such as 1001-1040.")
}

fn read_clip_range(text: Str) -> Run? fails Mistake {
  if text.is_blank() { none } else { read_range(text) }
}

fn read_fade(text: Str) -> Fade fails Mistake {
  range = read_range(text)
  if range.count() < 2 {
    refuse("A dissolve has to end after it starts. For none, use a Cut.")
  }

  Fade { start: range.first, end: range.last }
}

fn read_neighbors(text: Str) -> Neighbors fails Mistake {
  Neighbors.of(text.trim().to_int() else -1)
    else refuse("Type a whole number from 0 to {most_neighbors}.")
}

fn read_ramp(text: Str) -> Ramp fails Mistake {
  keys = key_notation.read(text) catch problem {
    :bad_key(typed, fault) =
      problem else refuse("Give it some keys, such as 1001: 100%, 1024: 400%.")
    refuse("{quoted(typed)} {complaint_of(fault)}")
  }

  Ramp.of(keys)
}

fn complaint_of(fault: Fault) -> Text {
  match fault {
    :unreadable => "isn't a key. Give a frame and then a value, such as 1001: 100% or 1001: 1010.5."
    :bad_frame => "doesn't start with a whole frame number, of eight digits at most."
    :past_limits(:speed) => "needs a speed from -10000% to 10000%, with two decimals at most."
    :past_limits(:time) => "needs a time with at most eight digits before the point, and six after."
    :mixed => "mixes speeds with times. Give every value a %, or none."
    :not_later => "isn't later than the key before it."
    :too_far => "is more than {longest_ramp.with_commas()} frames after the first key."
    :too_many => "is past the {most_keys.with_commas()} keys that a Ramp can have."
    :lone_time => "is a lone time. Give a second one, or else a speed such as 100%."
  }
}

fn read_speed(text: Str) -> Speed fails Mistake {
  speed_notation.read(text) catch problem { refuse(advice_on(problem)) }
}

table advice_on(problem: SpeedError) -> Str {
  :unreadable     => "Type a percentage with two decimals at most, such as 150%, or a fraction, such as 1/3."
  :not_above_zero => "A speed has to be above zero. Use a Freeze or a Reverse."
  :too_extreme    => "That speed is too extreme."
}
