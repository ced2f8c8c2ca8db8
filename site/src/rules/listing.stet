// Reads frame numbers from the names of an image sequence's files, such as plate.1001.exr.
import ./frames { Frame, FrameSet }

pub type ListingError = no_frames | mixed(one: Text, other: Text)

// Other files are passed over. Two sequences are refused, since one's frames would hide the other's
// gaps.
pub fn frames_in(names: [Text]) -> FrameSet {
  var sequence: Text? = none, frames = List<Frame>()
  for name in names {
    (pattern, frame) = split_name(name.trim()) else continue
    if sequence is some(first) and first != pattern { fail ListingError.mixed(first, pattern) }
    sequence = pattern
    frames.push(frame)
  }

  if frames.is_empty() { fail ListingError.no_frames }
  FrameSet.of_frames(frames)
}

// The number has to follow a dot or an underscore, so that a version, as in plate_v002.mov, isn't
// taken for a frame.
fn split_name(name: Str) -> (Text, Frame)? {
  (stem, some(extension)) = name.cut_last('.') else return none
  if extension.to_int() is not none { return none }
  start = 1 + try stem.bytes.find_last_where(byte => byte is '.' | '_')

  // This is several names on one line, of which only the last would be read.
  if stem.contains(".{extension} ") or stem.contains(".{extension}\t") { return none }
  ("{stem[..start]}#.{extension}", try Frame.of(try stem[start..].to_int()))
}

expect frames_in(["a.0998.exr", "a.1000.exr", "Thumbs.db", "a.0999.exr", "a.-001.exr"]).frames()
  == [-1, 998, 999, 1000]

expect frames_in(["sh_010_v2_7.dpx"]).frames() == [7]
expect frames_in(["plate_v002.mov", "1001", ""]) fails ListingError.no_frames
expect frames_in(["a_v1.1.exr", "a_v2.2.exr"]) fails ListingError.mixed("a_v1.#.exr", "a_v2.#.exr")
