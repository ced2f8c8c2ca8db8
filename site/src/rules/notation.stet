// Frame lists as render farms write them, such as "1001-1040, 1043, 1050-1060x2".
import ./frames { Frame, FrameSet, Run }

// A shorter series is easier to read when it's written out.
const shortest_series = 4

// Each frame of a series such as "1-99x2" takes its own run, so a typo could fill the memory.
const most_runs = 100_000

pub type ListError = unreadable(piece: Text) | too_long

pub fn write_run(run: Run) -> Text {
  if run.first == run.last { "{run.first}" } else { "{run.first}-{run.last}" }
}

pub fn write(set: FrameSet) -> Text { pieces(set, set.runs.size).join(", ") }

// For a label with little room.
pub fn write_briefly(set: FrameSet, most_pieces: Size) -> Text {
  all = pieces(set, most_pieces + 1)
  if all.size <= most_pieces { return all.join(", ") }
  "{all[..most_pieces].join(", ")}, …"
}

fn pieces(set: FrameSet, most: Int) -> List<Text> {
  var written = List<Text>(), rest = set.runs[..]
  while not rest.is_empty() and written.size < most {
    size = series_size(rest)
    if size >= shortest_series {
      written.push("{rest[0].first}-{rest[size - 1].first}x{rest[1].first - rest[0].first}")
      rest = rest[size..]
    } else {
      written.push(write_run(rest[0]))
      rest = rest[1..]
    }
  }

  written
}

// How many of the first runs are single frames that are evenly spaced.
fn series_size(runs: [Run]) -> Size {
  for at, run in runs {
    if run.count() > 1 { return at }
    if at >= 2 and run.first - runs[at - 1].first != runs[1].first - runs[0].first { return at }
  }

  runs.size
}

pub fn read(text: Str) -> FrameSet {
  var runs = List<Run>()
  for piece in with_plain_dashes(text).replace(",", " ").words() {
    (run, step) = read_piece(piece) else fail ListError.unreadable(piece)
    if step == 1 {
      runs.push(run)
      continue
    }

    if runs.size + run.count().ceil_div(step) > most_runs { fail ListError.too_long }
    for frame in run.first..=run.last by step { runs.push(Run.single(frame)) }
  }

  FrameSet.of(runs)
}

fn read_piece(piece: Str) -> (Run, Int)? {
  (range, step_text) = piece.cut('x')
  step = try Frame.of(try (step_text else "1").to_int())
  if step < 1 { return none }
  (try read_run(range), Int(step))
}

// Reads "1001-1040" or "1001". Frames may be negative, as in "-8--2".
pub fn read_run(text: Str) -> Run? {
  plain = with_plain_dashes(text.trim())
  if read_frame(plain) is some(frame) { return Run.single(frame) }

  sign_size = if plain.starts_with("-") { 1 } else { 0 }
  dash = sign_size + try plain[sign_size..].find('-')
  (first, last) = (try read_frame(plain[..dash]), try read_frame(plain[dash + 1..]))
  if first > last { return none }
  Run { first, last }
}

pub fn read_frame(text: Str) -> Frame? { Frame.of(try text.trim().to_int()) }

// A range that's pasted from an email often has an en dash, or spaces round its dash.
fn with_plain_dashes(text: Str) -> Text { text.replace("–", "-").replace(" - ", "-") }
