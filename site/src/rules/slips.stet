// Places in a typed list that could be read, but probably not as they were meant.
import ./spelling { has_slip, is_comma_slip, is_dash_slip }

// "1,001" would be frames 1 and 1, and "1001 -1040" would be frames 1001 and -1040.
pub type Slip = comma(place: Text) | dash(place: Text)

const digits = ascii_set("0123456789")
const spaces = ascii_set(" ")

pub fn first_in(list: [u8]) -> Slip? {
  claim (result is not none) == has_slip(list)
  claim if result is some(:comma(_)) {
    any at in 0..list.size { is_comma_slip(list, at) }
  }

  claim if result is some(:dash(_)) {
    any at in 0..list.size { is_dash_slip(list, at) }
  }

  for at in 1..list.size {
    if not list[at - 1].is_digit() { continue }
    if end_of_thousands(list, at) is some(end) { return :comma(place(list, at, end)) }
    if end_of_open_range(list, at) is some(end) { return :dash(place(list, at, end)) }
  }

  none
}

// Such as ",001".
fn end_of_thousands(list: [u8], at: Size) -> Size? {
  require at < list.size

  if not list[at..].starts_with(",0") { return none }
  end = list.skip(at + 1, digits)
  if end == at + 4 { end } else { none }
}

// Such as " -1040".
fn end_of_open_range(list: [u8], at: Size) -> Size? {
  require at < list.size

  if list[at] != ' ' { return none }
  rest = list[list.skip(at, spaces)..]
  number = try (rest.strip_prefix("-") else rest.strip_prefix("–"))
  start = list.size - number.size
  end = list.skip(start, digits)
  if end > start { end } else { none }
}

// From the start of the piece that's just before `at`, as far as `end`.
fn place(list: [u8], at: Size, end: Size) -> Text {
  start = 1 + (list[..at].find_last_where(byte => byte is not '0'..='9' | '-' | 'x') else -1)
  list[start..end].utf8_lossy().words().list().join(" ")
}
