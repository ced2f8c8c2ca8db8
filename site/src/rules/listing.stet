// Reads frame numbers from the names of an image sequence's files, such as plate.1001.exr.
import ./frames { Frame, FrameSet }
import ./notation

// What a line may show about a listing: that it has another folder's files, or empty ones.
pub type Sign = heading | repeat | zero_size

pub type ListingError =
  | no_frames
  | mixed(one: Text, other: Text)
  | unclear(line: Text)
  | misleading(line: Text, sign: Sign)

pub data ListedFile { name: Text, is_empty: Bool }

// `left_out` counts the empty files that have a frame's name.
pub data Stock { on_hand: FrameSet, left_out: Int }

// An empty file is left out, since that's what a failed render leaves.
pub fn stock_in(files: [ListedFile]) -> Stock {
  claim if succeeds {
    every frame: Frame {
      result.on_hand.holds(frame)
        == any file in files { not file.is_empty and frame_of(file.name) == frame }
    }
  }

  // The names are blamed only if none is a frame's, and empty files never cause a refusal.
  claim (fails ListingError.no_frames) == every file in files { frame_of(file.name) is none }
  claim succeeds or fails ListingError.no_frames or any one in files {
    any other in files {
      not one.is_empty and not other.is_empty and are_mixed(one.name, other.name)
    }
  }

  named = files.filter(file => frame_of(file.name) is not none)
  kept = named.filter(file => not file.is_empty).map(file => file.name)
  if named.is_empty() { fail ListingError.no_frames }
  on_hand = if kept.is_empty() { FrameSet.empty() } else { frames_in(kept) }
  Stock { on_hand, left_out: named.size - kept.size }
}

fn frame_of(name: Str) -> Frame? { (try split_name(name.trim())).1 }

spec fn are_mixed(one: Str, other: Str) -> Bool {
  split_name(one.trim()) is some((first, _))
    and split_name(other.trim()) is some((second, _))
    and first != second
}

// Other files are passed over. Two sequences are refused, since one's frames would hide the other's
// gaps.
fn frames_in(names: [Text]) -> FrameSet {
  claim if succeeds {
    every frame: Frame {
      result.holds(frame) == any name in names { frame_of(name) == frame }
    }
  }

  claim (fails ListingError.no_frames) == every name in names { frame_of(name) is none }
  claim succeeds or fails ListingError.no_frames or any one in names {
    any other in names { are_mixed(one, other) }
  }

  var sequence: Text? = none, frames = List<Frame>()
  for at, name in names {
    invariant every frame: Frame {
      frames.has(frame) == any done in names[..at] { frame_of(done) == frame }
    }

    invariant frames.is_empty() == every done in names[..at] { frame_of(done) is none }
    invariant sequence is none or any done in names[..at] {
      split_name(done.trim()) is some((seen, _)) and sequence == seen
    }

    (pattern, frame) = split_name(name.trim()) else continue
    if sequence is some(first) and first != pattern { fail ListingError.mixed(first, pattern) }
    sequence = pattern
    frames.push(frame)
  }

  if frames.is_empty() { fail ListingError.no_frames }
  FrameSet.of_frames(frames)
}

// Pasted text has a file's name on each line. A line that mentions any other frames is refused,
// since they'd be passed over, and then ordered again.
pub fn frames_in_text(text: Str) -> FrameSet {
  spec pasted = lines_in(text)
  claim if succeeds {
    (every at in 0..pasted.size { not is_misleading(pasted, at) }) and every frame: Frame {
      result.holds(frame) == any line in pasted { frame_of(line) == frame }
    }
  }

  claim (fails ListingError.misleading(_, _))
    == any at in 0..pasted.size { is_misleading(pasted, at) }
  claim if fails ListingError.misleading(quoted, _) {
    any at, line in pasted { line == quoted and is_misleading(pasted, at) }
  }

  lines = lines_in(text)
  if first_sign(lines) is some((line, sign)) { fail ListingError.misleading(line, sign) }

  // The 2 in "Take 2 wide.1001.exr" is known to be part of the name only once that has come twice.
  named = lines.filter(line => split_name(line) is not none)
  name_words = if named.size >= 2 { words_in(named[0]) } else { [] }
  for line in lines {
    words = words_in(line)
    names_read = if split_name(line) is none { 0 } else { 1 }
    if words.count(word => is_numbered_name(word)) > names_read
        or words.any(word => is_bare_number(word) and not name_words.has(word)) {
      fail ListingError.unclear(line)
    }
  }

  frames_in(lines)
}

fn first_sign(lines: [Text]) -> (Text, Sign)? {
  claim (result is none) == every at in 0..lines.size { not is_misleading(lines, at) }
  claim if result is some((quoted, _)) {
    any at, line in lines { line == quoted and is_misleading(lines, at) }
  }

  var seen = Set<Text>()
  for at, line in lines {
    invariant every name: Text { seen.has(name) == lines[..at].has(name) }

    if line.ends_with(":") { return (line, :heading) }
    if seen.has(line) and frame_of(line) is not none { return (line, :repeat) }
    if words_in(line).any(word => word is "0" | "0B") { return (line, :zero_size) }
    seen.add(line)
  }

  none
}

// Whether a line is a sign that the listing has another folder's files, or empty ones.
spec fn is_misleading(lines: [Text], at: Int) -> Bool {
  lines[at].ends_with(":")
    or (frame_of(lines[at]) is not none and lines[..at].has(lines[at]))
    or any word in words_in(lines[at]) { word == "0" or word == "0B" }
}

fn lines_in(text: Str) -> List<Text> { text.lines().map(line => Text(line.trim())) }

fn words_in(line: Str) -> List<Text> {
  line.replace(",", " ").replace(";", " ").words().list().map(word => Text(word))
}

// Such as 1001, 1050-1060x2 or [1001-1040].
fn is_bare_number(word: Str) -> Bool {
  word.bytes.any(byte => byte.is_digit())
    and not word.bytes.any(byte => byte is 'a'..='w' | 'y' | 'z' | 'A'..='Z')
}

// The name of one frame, or of a whole run, such as plate.[1001-1040].exr or plate.1-99x2#.exr.
fn is_numbered_name(word: Str) -> Bool {
  (_, number, extension) = parts_of(word) else return false
  if extension.has('/') or extension.has('\\') { return false }
  plain = number.replace("[", "").replace("]", "").replace("#", "").replace("@", "")
  (range, step) = plain.cut('x')

  // A size, as in ref_1920x1080.mov, has an x but no range.
  notation.read_run(range) is some(run) and (step is none or run.count() > 1)
}

fn split_name(name: Str) -> (Text, Frame)? {
  (prefix, number, extension) = try parts_of(name)
  ("{prefix}#.{extension}", try Frame.of(try number.to_int()))
}

// What comes before the place for a frame's number, what's in it, and the extension. That place
// follows a dot or an underscore, so that a version, as in plate_v002.mov, isn't taken for a frame.
fn parts_of(name: Str) -> (Str, Str, Str)? {
  (stem, some(extension)) = name.cut_last('.') else return none
  if extension.to_int() is not none { return none }
  start = 1 + try stem.bytes.find_last_where(byte => byte is '.' | '_')
  (stem[..start], stem[start..], extension)
}
