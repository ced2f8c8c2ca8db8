// Frame lists as render farms write them, such as "1001-1040, 1043, 1050-1060x2".
import ./dashes { with_plain_dashes }
import ./frames { Frame, FrameSet, Run, covers }
import ./slips { Slip }
import ./spelling {
  Series, ends_in, has_slip, is_readable, typed_pieces_in, names, pieces_in, series_in, spells,
  unspaced,
}

part notation_lemmas

// A shorter series is easier to read when it's written out.
const shortest_series = 4

// Each frame of a series such as "1-99x2" takes its own run, so a typo could fill the memory.
const most_runs = 100_000

pub type ListError = unreadable(piece: Text) | too_long | slip(Slip)

pub fn write_run(run: Run) -> Text {
  claim ends_in(result) == some((Int(run.first), Int(run.last)))
  claim is_range_text(result)

  proof a_range_reads_back(run.first, run.last)
  if run.first == run.last { "{run.first}" } else { "{run.first}-{run.last}" }
}

pub fn write(set: FrameSet) -> Text {
  claim spells(result, set)
  claim not result.has('\n')

  // The page never takes one of its own lists for a slip.
  claim not has_slip(result)

  joined(pieces(set, set.runs.size))
}

// For a label with little room.
pub fn write_briefly(set: FrameSet, most_pieces: Size) -> Text {
  // A part of a list never passes for all of it.
  claim spells(result, set) or result.ends_with(", …")
  claim not result.has('\n')

  all = pieces(set, most_pieces + 1)
  if all.size <= most_pieces { return joined(all) }
  "{joined(all[..most_pieces])}, …"
}

type Step = Int where it >= 1

// Every `step`th frame of a run.
data Piece { run: Run, step: Step }

spec fn Piece.holds(self, frame: Int) -> Bool {
  @run.has(frame) and (frame - @run.first) % @step == 0
}

fn Piece.text(self) -> Text {
  claim series_in(result) == some(Series { first: @run.first, last: @run.last, step: @step })
  claim is_piece_text(result)

  range = write_run(@run)
  if @step == 1 { range } else { "{range}x{@step}" }
}

fn joined(pieces: [Piece]) -> Text {
  claim every text in pieces_in(result) { series_in(text) is not none }
  claim every frame: Int {
    (any text in pieces_in(result) { names(text, frame) })
      == any piece in pieces { piece.holds(frame) }
  }

  claim not result.has('\n') and not has_slip(result)

  texts = pieces.map(piece => piece.text())
  proof joined_pieces_read_back(texts)
  proof commas_and_spaces_come_in_pairs(texts)
  texts.join(", ")
}

// The set's first pieces, up to `most` of them.
fn pieces(set: FrameSet, most: Int) -> List<Piece> {
  claim if result.size < most or most >= set.runs.size {
    every frame: Int {
      set.holds(frame) == any piece in result { piece.holds(frame) }
    }
  }

  var found = List<Piece>(), done: Size = 0
  while done < set.runs.size and found.size < most {
    invariant found.size <= done <= set.runs.size
    invariant every frame: Int {
      covers(set.runs[..done], frame) == any piece in found { piece.holds(frame) }
    }

    (piece, size) = first_piece(set.runs[done..])
    found.push(piece)
    done += size
  }

  found
}

// The piece that the runs start with, and how many of them it stands for.
fn first_piece(runs: [Run]) -> (Piece, Size) {
  require not runs.is_empty()
  proved require runs.size < 2 or runs[0].last < runs[1].first
  claim 1 <= result.1 <= runs.size
  claim every frame: Int { result.0.holds(frame) == covers(runs[..result.1], frame) }

  size = series_size(runs)
  if size < shortest_series { return (Piece { run: runs[0], step: 1 }, 1) }
  step = runs[1].first - runs[0].first
  proof evenly_spaced_frames_are_a_series(runs[..size], step)
  (Piece { run: Run { first: runs[0].first, last: runs[size - 1].first }, step }, size)
}

// How many of the first runs are single frames that are evenly spaced.
fn series_size(runs: [Run]) -> Size {
  claim result <= runs.size
  claim if result >= 2 {
    are_evenly_spaced(runs[..result], runs[1].first - runs[0].first)
  }

  for at, run in runs {
    if run.count() > 1 { return at }
    if at >= 2 and run.first - runs[at - 1].first != runs[1].first - runs[0].first { return at }
  }

  runs.size
}

spec fn are_evenly_spaced(runs: [Run], step: Int) -> Bool {
  (every run in runs { run.first == run.last })
    and every at in 1..runs.size { runs[at].first == runs[at - 1].first + step }
}

pub spec fn is_range_text(text: [u8]) -> Bool {
  text.size > 0 and every byte in text { byte is '0'..='9' | '-' }
}

spec fn is_piece_text(text: [u8]) -> Bool {
  text.size > 0 and every byte in text { byte is '0'..='9' | '-' | 'x' }
}

pub fn read(text: Str) -> FrameSet {
  spec typed = typed_pieces_in(text)
  claim if succeeds {
    (every piece in typed { is_readable(piece) }) and every frame: Int {
      result.holds(frame) == any piece in typed { names(piece, frame) }
    }
  }

  claim if fails ListError.unreadable(named) {
    any piece in typed { piece == named and not is_readable(piece) }
  }

  claim if fails ListError.too_long {
    any piece in typed { series_in(piece) is some(series) and series.step > 1 }
  }

  claim (fails ListError.slip(_)) == has_slip(text)

  if slips.first_in(text) is some(slip) { fail ListError.slip(slip) }

  spaced = with_plain_dashes(text).replace(",", " ")
  var runs = List<Run>()
  for at, word in spaced.words().list() {
    invariant every frame: Int {
      covers(runs, frame) == any piece in typed[..at] { names(piece, frame) }
    }

    piece = read_piece(word) else fail ListError.unreadable(word)
    if piece.step > 1 and runs.size + piece.run.count().ceil_div(piece.step) > most_runs {
      fail ListError.too_long
    }

    runs.append(piece.runs())
  }

  FrameSet.of(runs)
}

fn Piece.runs(self) -> List<Run> {
  claim every frame: Int { covers(result, frame) == @holds(frame) }

  if @step == 1 { return [@run] }
  runs =
    List.filled_by((@run.last - @run.first) / @step + 1, at => Run.single(@run.first + at * @step))
  proof evenly_spaced_frames_are_a_series(runs, @step)

  runs
}

fn read_piece(text: Str) -> Piece? {
  proved require has_no_space(text)
  claim (result is not none) == is_readable(text)
  claim if result is some(piece) {
    series_in(text)
      == some(Series { first: piece.run.first, last: piece.run.last, step: piece.step })
  }

  (range, step_text) = text.cut('x')
  step = try Frame.of(try (step_text else "1").to_int())
  if step < 1 { return none }
  Piece { run: try read_plain_run(range), step }
}

// Reads "1001-1040" or "1001". Frames may be negative, as in "-8--2".
pub fn read_run(text: Str) -> Run? { read_plain_run(with_plain_dashes(text.trim())) }

fn read_plain_run(text: Str) -> Run? {
  claim if has_no_space(text) {
    (result is not none)
      == (ends_in(text) is some((first, last)) and -99_999_999 <= first <= last <= 99_999_999)
  }

  claim if has_no_space(text) and result is some(run) {
    ends_in(text) == some((Int(run.first), Int(run.last)))
  }

  if read_frame(text) is some(frame) { return Run.single(frame) }

  sign_size = if text.starts_with("-") { 1 } else { 0 }
  dash = sign_size + try text[sign_size..].find('-')
  (first, last) = (try read_frame(text[..dash]), try read_frame(text[dash + 1..]))
  if first > last { return none }
  Run { first, last }
}

spec fn has_no_space(text: [u8]) -> Bool {
  every byte in text { byte is not ' ' | '\t' | '\n' | '\r' | 12 }
}

pub fn read_frame(text: Str) -> Frame? {
  claim if has_no_space(text) {
    (result is not none)
        == (parsed_int(text) is some(number) and -99_999_999 <= number <= 99_999_999)
      and (result is not some(frame) or parsed_int(text) == some(Int(frame)))
  }

  Frame.of(try text.trim().to_int())
}
