// Reads frame numbers from the names of an image sequence's files, such as plate.1001.exr.
import ./frames { Frame, FrameSet }
import ./notation

// What a line may show about a listing: that it has another folder's files, or empty ones.
pub type Sign = heading | repeat | zero_size

pub type ListingError =
  | no_frames
  | mixed(one: Text, other: Text)
  | unclear(line: Text)
  | misleading(line: Text, sign: Sign)

pub data ListedFile { name: Text, is_empty: Bool }

// `left_out` counts the empty files that have a frame's name.
pub data Stock { on_hand: FrameSet, left_out: Int }

// Other files are passed over, and an empty one is left out, since that's what a failed render
// leaves. Two sequences are refused, since one's frames would hide the other's gaps.
pub fn stock_in(files: [ListedFile]) -> Stock {
  claim if succeeds {
    every frame: Frame {
      result.on_hand.holds(frame) == any file in files { gives_frame(file, frame) }
    }
  }

  // The names are blamed only if none is a frame's, and empty files never cause a refusal.
  claim (fails ListingError.no_frames) == every file in files { frame_name(file.name) is none }
  claim succeeds or fails ListingError.no_frames or any one in files {
    any other in files { are_mixed(one, other) }
  }

  claim never (fails ListingError.misleading(_, _))

  var sequence: Text? = none, frames = List<Frame>(), left_out: Size = 0
  for at, file in files {
    invariant every frame: Frame {
      frames.has(frame) == any done in files[..at] { gives_frame(done, frame) }
    }

    invariant (frames.is_empty() and left_out == 0)
      == every done in files[..at] { frame_name(done.name) is none }
    invariant sequence is none or any done in files[..at] {
      not done.is_empty and frame_name(done.name) is some(name) and sequence == name.sequence
    }

    name = frame_name(file.name) else continue
    if file.is_empty {
      left_out += 1
      continue
    }

    if sequence is some(first) and first != name.sequence {
      fail ListingError.mixed(first, name.sequence)
    }

    sequence = name.sequence
    frames.push(name.frame)
  }

  if frames.is_empty() and left_out == 0 { fail ListingError.no_frames }
  Stock { on_hand: FrameSet.of_frames(frames), left_out }
}

spec fn gives_frame(file: ListedFile, frame: Frame) -> Bool {
  not file.is_empty and frame_name(file.name)?.frame == frame
}

spec fn are_mixed(one: ListedFile, other: ListedFile) -> Bool {
  not one.is_empty
    and not other.is_empty
    and frame_name(one.name) is some(first)
    and frame_name(other.name) is some(second)
    and first.sequence != second.sequence
}

// Pasted text has a file's name on each line. The first misleading line is the one to be refused,
// or else the first unclear one.
pub fn frames_in_text(text: Str) -> FrameSet {
  spec pasted = lines_in(text)
  claim if succeeds {
    (every at in 0..pasted.size { not is_misleading(pasted, at) }) and every frame: Frame {
      result.holds(frame) == any line in pasted { frame_name(line)?.frame == frame }
    }
  }

  claim (fails ListingError.misleading(_, _))
    == any at in 0..pasted.size { is_misleading(pasted, at) }
  claim if fails ListingError.misleading(quoted, _) {
    any at, line in pasted { line == quoted and is_misleading(pasted, at) }
  }

  lines = lines_in(text)
  name_words = words_of_name(lines)
  var earlier = Set<Text>(), first_unclear: Text? = none
  for at, line in lines {
    invariant every name: Text { earlier.has(name) == lines[..at].has(name) }
    invariant every done in 0..at { not is_misleading(lines, done) }

    is_new = earlier.add(line)
    kind = kind_of_line(line, is_new, name_words)
    prove (kind is :misleading(_)) == is_misleading(lines, at)
    match kind {
      :misleading(sign) => fail ListingError.misleading(line, sign)
      :unclear if first_unclear is none => first_unclear = line
      else => {}
    }
  }

  if first_unclear is some(line) { fail ListingError.unclear(line) }
  stock_in(lines.map(name => ListedFile { name, is_empty: false })).on_hand
}

// All that a pasted line may be.
type LineKind =
  | one_file          // It names one frame, or else no frames, and is then passed over.
  | misleading(Sign)  // Frames might pass for being on hand, when they aren't.
  | unclear           // It mentions frames that would be passed over, and then ordered again.

// `is_new` is false if an earlier line is the same.
fn kind_of_line(line: Str, is_new: Bool, name_words: [Text]) -> LineKind {
  words = words_in(line)
  frames_read = if frame_name(line) is none { 0 } else { 1 }

  // Such as "./proxy:", from ls -R.
  if line.ends_with(":") { return :misleading(:heading) }

  // Only another folder can have the same name again.
  if frames_read == 1 and not is_new { return :misleading(:repeat) }

  // Such as "0B plate.1001.exr".
  if words.any(word => word is "0" | "0B") { return :misleading(:zero_size) }

  // Such as "plate.1001.exr plate.1002.exr", or "plate.1001-1040.exr". Most lines are just a name,
  // so the words are counted before they're looked into.
  if words.size > frames_read and words.count(word => is_numbered_name(word)) > frames_read {
    return :unclear
  }

  // Such as "1001-1030, plate.1031.exr".
  if words.any(word => is_bare_number(word) and not name_words.has(word)) { return :unclear }
  :one_file
}

// Whether a line is a sign that the listing has another folder's files, or empty ones.
spec fn is_misleading(lines: [Text], at: Int) -> Bool {
  lines[at].ends_with(":")
    or (frame_name(lines[at]) is not none and lines[..at].has(lines[at]))
    or any word in words_in(lines[at]) { word == "0" or word == "0B" }
}

// The words that are known to be part of the sequence's name. The 2 in "Take 2 wide.1001.exr" could
// be a frame, until a second frame's name comes, which is refused unless it has the same words.
fn words_of_name(lines: [Text]) -> List<Text> {
  first = lines.find_where(line => frame_name(line) is not none) else return []
  has_second = lines[first + 1..].any(line => frame_name(line) is not none)
  if has_second { words_in(lines[first]) } else { [] }
}

fn lines_in(text: Str) -> List<Text> { text.lines().map(line => Text(line.trim())) }

fn words_in(line: Str) -> List<Text> {
  line.replace(",", " ").replace(";", " ").words().list().map(word => Text(word))
}

// Such as 1001, 1050-1060x2 or [1001-1040].
fn is_bare_number(word: Str) -> Bool {
  word.bytes.any(byte => byte.is_digit())
    and not word.bytes.any(byte => byte is 'a'..='w' | 'y' | 'z' | 'A'..='Z')
}

// The name of one frame, or of a whole run, such as plate.[1001-1040].exr or plate.1-99x2#.exr.
fn is_numbered_name(word: Str) -> Bool {
  (_, number, extension) = cut_round_number(word) else return false
  if extension.has('/') or extension.has('\\') { return false }
  plain = number.replace("[", "").replace("]", "").replace("#", "").replace("@", "")
  (range, step) = plain.cut('x')

  // A size, as in ref_1920x1080.mov, has an x but no range.
  notation.read_run(range) is some(run) and (step is none or run.count() > 1)
}

// The name plate.1001.exr is that of frame 1001 in the sequence plate.#.exr.
data FrameName { sequence: Text, frame: Frame }

// It's none unless this is the name of just one frame. White space round the name doesn't count.
fn frame_name(name: Str) -> FrameName? {
  (prefix, number, extension) = try cut_round_number(name.trim())
  FrameName { sequence: "{prefix}#.{extension}", frame: try Frame.of(try number.to_int()) }
}

// What comes before the place for a frame's number, whatever is in it, and the extension. That
// place follows a dot or an underscore, so that a version, as in plate_v002.mov, isn't taken for a
// frame.
fn cut_round_number(name: Str) -> (Str, Str, Str)? {
  (stem, some(extension)) = name.cut_last('.') else return none
  if extension.to_int() is not none { return none }
  start = 1 + try stem.bytes.find_last_where(byte => byte is '.' | '_')
  (stem[..start], stem[start..], extension)
}
