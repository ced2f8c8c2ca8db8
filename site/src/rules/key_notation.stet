// A ramp's keys as people type or paste them, such as "1001: 100%, 1024: 400%".
import ./decimals
import ./notation
import ./ramp { Key, Keys, Measure, Value, longest_ramp, most_keys }

pub type Fault =
  | unreadable
  | bad_frame
  | past_limits(Measure)
  | mixed
  | not_later
  | too_far
  | too_many
  | lone_time

pub type KeysError = no_keys | bad_key(typed: Text, fault: Fault)

const separators = ascii_set(": \t")

pub fn write(keys: Keys) -> Text {
  keys.list.map(key => "{key.frame}: {write_value(keys.measure, key.value)}").join(", ")
}

fn write_value(measure: Measure, value: Value) -> Text {
  "{decimals.write(value, measure.places)}{if measure is :speed { "%" } else { "" }}"
}

pub fn read(text: Str) -> Keys fails KeysError {
  parted = text.replace("\n", ",").replace("\r", ",")
  pieces = parted.split(',').list().map(piece => piece.trim()).filter(piece => not piece.is_blank())
  first = pieces.first() else fail KeysError.no_keys
  measure = measure_of(first)
  var list = List<Key>()
  for piece in pieces {
    list.push(next_key(measure, list, piece) catch fault { fail KeysError.bad_key(piece, fault) })
  }

  if measure is :time and list.size == 1 { fail KeysError.bad_key(first, :lone_time) }
  Keys { measure, list }
}

fn measure_of(piece: Str) -> Measure {
  if piece.ends_with("%") { :speed } else { :time }
}

fn next_key(measure: Measure, earlier: [Key], piece: Str) -> Key fails Fault {
  key = read_key(piece)
  if measure_of(piece) != measure { fail Fault.mixed }
  if earlier.last() is some(latest) and key.frame <= latest.frame { fail Fault.not_later }
  if earlier.first() is some(first) and key.frame - first.frame > longest_ramp {
    fail Fault.too_far
  }

  if earlier.size == most_keys { fail Fault.too_many }
  key
}

fn read_key(piece: Str) -> Key fails Fault {
  end = piece.bytes.find_in(separators) else fail Fault.unreadable
  frame = notation.read_frame(piece[..end]) else fail Fault.bad_frame
  rest = piece[end..].trim()
  value = rest.strip_prefix(":") else rest
  Key { frame, value: read_value(measure_of(value), (value.strip_suffix("%") else value).trim()) }
}

// Decimal.read would take "1.23E+07", which is how a spreadsheet shows a number that it has
// rounded.
fn read_value(measure: Measure, number: Str) -> Value fails Fault {
  (whole, after) = (number.strip_prefix("-") else number.strip_prefix("+") else number).cut('.')
  fraction = after else ""
  digits = "{whole}{fraction}"
  if digits.is_empty() or not digits.bytes.all(byte => byte.is_digit()) { fail Fault.unreadable }
  if whole.size > 8 or fraction.size > measure.places { fail Fault.past_limits(measure) }

  size = "{whole}{fraction.pad_end(measure.places, fill: '0')}".to_int()
    else panic("it has fourteen digits at most")
  if size > measure.largest { fail Fault.past_limits(measure) }
  if number.starts_with("-") { -size } else { size }
}
