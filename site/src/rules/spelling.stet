// What a written list of frames means to whoever receives it. This is for claims alone, and shares
// no code with the reader and the writer in notation.stet.
import ./frames { FrameSet }

// Every `step`th frame from `first`, as far as `last`.
pub spec data Series { first: Int, last: Int, step: Int }

// A piece is "7", "1-40" or "50-60x2". A dash at the start of a number is a minus sign.
pub spec fn series_in(piece: [u8]) -> Series? {
  (range, step_text) = piece.cut('x')
  (first, last) = try ends_in(range)
  step = if step_text is some(text) { try parsed_int(text) } else { 1 }
  if first <= last and step >= 1 { Series { first, last, step } } else { none }
}

pub spec fn ends_in(range: [u8]) -> (Int, Int)? {
  if range.size == 0 { return none }
  (first_text, last_text) = range[1..].cut('-')
  first = try parsed_int(range[..1] + first_text)
  if last_text is some(text) { (first, try parsed_int(text)) } else { (first, first) }
}

pub spec fn names(piece: [u8], frame: Int) -> Bool {
  series_in(piece) is some(series)
    and series.step > 0
    and series.first <= frame <= series.last
    and (frame - series.first) % series.step == 0
}

// The pieces are between commas, each of which may have a space after it.
pub spec fn pieces_in(list: [u8]) -> [[u8]] {
  if list.size == 0 { [] } else { list.parts(',').map(part => unspaced(part)) }
}

pub spec fn unspaced(part: [u8]) -> [u8] {
  if part.size > 0 and part[0] == ' ' { part[1..] } else { part }
}

// Whether every piece makes sense, and together they name each frame of the set, and no other.
pub spec fn spells(list: [u8], set: FrameSet) -> Bool {
  (every piece in pieces_in(list) { series_in(piece) is not none }) and every frame: Int {
    set.holds(frame) == any piece in pieces_in(list) { names(piece, frame) }
  }
}

// People also part their pieces with spaces, and paste en dashes, or ranges with spaces round their
// dashes. Any other dash with a space after it ends its piece, which then makes no sense.
pub spec fn typed_pieces_in(list: [u8]) -> [[u8]] {
  plain = list.replace("–", "-")
  without_padding(plain, plain.size).replace(",", " ").word_list()
}

// The list as far as `end`, without the spaces round the dashes of its ranges.
pub spec fn without_padding(list: [u8], end: Int) -> [u8] {
  range_list(0, end).filter(at => not is_padding(list, at)).map(at => list[at])
}

pub spec fn is_padding(list: [u8], at: Int) -> Bool {
  list[at] == ' ' and any start in 0..=at {
    any end in at + 1..list.size { is_spaced_dash(list, start, end) }
  }
}

// One number ends at `start`, and another begins at `end`. Between them is just a dash, with one or
// more spaces on each side.
pub spec fn is_spaced_dash(list: [u8], start: Int, end: Int) -> Bool {
  is_digit_at(list, start - 1) and is_number_at(list, end) and any dash in start + 1..end - 1 {
    list[dash] == '-' and every at in start..end { at == dash or list[at] == ' ' }
  }
}

spec fn is_number_at(list: [u8], at: Int) -> Bool {
  is_digit_at(list, at) or (at >= 0 and is_digit_at(list, at + 1) and list[at] is '-' | '+')
}

// Whether a piece makes sense, and has no number of more than eight digits.
pub spec fn is_readable(piece: [u8]) -> Bool {
  series_in(piece) is some(series)
    and -99_999_999 <= series.first
    and series.last <= 99_999_999
    and series.step <= 99_999_999
}

spec fn is_digit_at(list: [u8], at: Int) -> Bool { 0 <= at < list.size and list[at] is '0'..='9' }

// A comma with a digit just before it, and then exactly three digits, of which the first is 0.
pub spec fn is_comma_slip(list: [u8], at: Int) -> Bool {
  is_digit_at(list, at - 1)
    and is_digit_at(list, at + 2)
    and is_digit_at(list, at + 3)
    and not is_digit_at(list, at + 4)
    and list[at] == ','
    and list[at + 1] == '0'
}

// A digit, then spaces from `at`, then a dash or an en dash with a digit just after it.
pub spec fn is_dash_slip(list: [u8], at: Int) -> Bool {
  is_digit_at(list, at - 1) and any dash in at + 1..list.size {
    (every space in at..dash { list[space] == ' ' })
      and ((list[dash] == '-' and is_digit_at(list, dash + 1))
        or (list[dash..].starts_with("–") and is_digit_at(list, dash + "–".size)))
  }
}

pub spec fn has_slip(list: [u8]) -> Bool {
  any at in 0..list.size { is_comma_slip(list, at) or is_dash_slip(list, at) }
}

// These were worked out by hand, so that the meaning above isn't taken on trust.
pub proof fn pieces_mean_what_they_should(frame: Int) {
  claim names("7", frame) == (frame == 7)
  claim names("1-40", frame) == (1 <= frame <= 40)
  claim names("-8--2", frame) == (-8 <= frame <= -2)
  claim names("1-9x3", frame) == (frame is 1 | 4 | 7)
  claim series_in("9-5") is none and series_in("1-") is none and series_in("1-9x0") is none
}
