// A range that's pasted from an email often has an en dash, or spaces round its dash.
import ./spelling { is_padding, is_spaced_dash, without_padding }

const spaces = ascii_set(" ")

// Only a dash between two numbers is closed up, so a bullet never becomes a minus sign.
pub fn with_plain_dashes(text: Str) -> Text {
  closed_up(text.replace("–", "-")).utf8() else panic("only spaces were taken out")
}

fn closed_up(list: [u8]) -> List<u8> {
  claim result == without_padding(list, list.size)

  var kept = List<u8>(), padding_end = 0
  for at, byte in list {
    invariant kept == without_padding(list, at)
    invariant every end in at + 1..list.size {
      (any start in 0..at { is_spaced_dash(list, start, end) }) == (end == padding_end)
    }

    invariant padding_end < list.size or padding_end == 0

    if end_of_spaced_dash(list, at) is some(end) { padding_end = end }
    prove is_padding(list, at) == (byte == ' ' and at < padding_end)
    if byte != ' ' or at >= padding_end { kept.push(byte) }
  }

  kept
}

// Such as "  - " in "1001  - 1040".
fn end_of_spaced_dash(list: [u8], start: Size) -> Size? {
  require start < list.size
  claim every end: Int { is_spaced_dash(list, start, end) == (result == end) }

  if start == 0 or not list[start - 1].is_digit() { return none }
  dash = list.skip(start, spaces)
  if dash == start or not list[dash..].starts_with("- ") { return none }
  end = list.skip(dash + 1, spaces)
  digit = if try list.get(end) is '-' | '+' { end + 1 } else { end }
  if (try list.get(digit)).is_digit() { end } else { none }
}
