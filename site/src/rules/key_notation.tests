import ./frames { Frame }

fn pairs_in(text: Str) -> List<(Int, Int)> {
  read(text).list.map(key => (Int(key.frame), Int(key.value)))
}

expect pairs_in("1001: 100%, 1024: 400%") == [(1001, 10_000), (1024, 40_000)]
expect pairs_in("-2:-.5, 0 : 1010.000001") == [(-2, -500_000), (0, 1_010_000_001)]
expect pairs_in("1 -10000%, 50001   +10000.00 %") == [(1, -1_000_000), (50_001, 1_000_000)]
expect read("1 0%").measure is :speed and read("1 0, 2 0").measure is :time

test "two columns can be pasted, and blank keys are passed over" {
  between = each("\n", "\r\n", "\r", ",\n", "\n\t\n", " , ,")
  expect write(read("{between}1001\t1010{between}1004\t1020.50{between}"))
    == "1001: 1010, 1004: 1020.5"
}

test "keys are written as they were typed, if that was plain" {
  text = each(
    "-5: -0.05%, 0: 0%, 7: 12.5%, 9: 10000%",
    "99999998: -99999999.999999, 99999999: 0.000001",
    "1: 100, 2: -0.5, 3: 99999999.999999",
  )
  expect write(read(text)) == text
}

expect read(each("", " ", ",\n\t,")) fails KeysError.no_keys

test "the first bad key is the one that's refused" {
  (before, bad, fault) = each(
    ("", "1001: 1001", Fault.lone_time),
    ("1001: 100%,", "1010: 1020", Fault.mixed),
    ("1001: 1001,", "1010: 100%", Fault.mixed),
    ("1010: 100%,", "1001: 200%", Fault.not_later),
    ("1001: 100%,", "1001: 200%", Fault.not_later),
    ("", "1001.5: 100%", Fault.bad_frame),
    ("", "100000000: 100%", Fault.bad_frame),
    ("", "Frame\tSpeed", Fault.bad_frame),
    ("", "1001: 33.333%", Fault.past_limits(:speed)),
    ("", "1001: 100.000%", Fault.past_limits(:speed)),
    ("", "1001: 10000.01%", Fault.past_limits(:speed)),
    ("", "1001: -10000.01%", Fault.past_limits(:speed)),
    ("1001: 1001,", "1002: 1002.0000001", Fault.past_limits(:time)),
    ("1001: 1001,", "1002: -100000000", Fault.past_limits(:time)),
    ("1001: 1001, 1002: 1002,", "5", Fault.unreadable),
    ("1: 0%, 30000: 0%,", "50002: 200%", Fault.too_far),
  )
  after = if fault is :lone_time { "" } else { each("", ", 90000: ?") }
  expect read("{before} {bad}{after}") fails KeysError.bad_key(bad, fault)
}

test "a value that isn't one plain number can't be read" {
  value =
    each("", "%", ".", "-", "--1", "-+1", "1.2.3", "1.-2", "1.23E+07", "1/3", "5%%", "1 2", ": 1")
  expect read("1: 1, 2:{value}") fails KeysError.bad_key(_, :unreadable)
}

test "2,000 keys are read, and one more is refused" {
  keys = List.filled_by(2000, at => "{at}: 100%").join(", ")
  expect read(keys).list.size == 2000
  expect read("{keys}, 2000: 50%") fails KeysError.bad_key("2000: 50%", :too_many)
}

type Gap = Int where 1 <= it <= 500

test "written keys read back the same" (measure: Measure, start: Frame, steps: List<(Gap, Value)>) {
  var list = List<Key>(), frame = min(Int(start), 99_900_000)
  for (gap, value) in steps[..min(steps.size, 100)] {
    list.push(Key { frame, value: value % (measure.largest + 1) })
    frame += gap
  }

  if list.size < 2 { return }
  keys = Keys { measure, list }
  expect read(write(keys)) == keys
}

test "keys with a slip anywhere in them are read or refused" (stray: Char) {
  text = each("1: 1.5, 20\t-3", "-1 .5%\n7: 10000%")
  for at in 0..=text.size {
    for slip in ["{stray}", "9", "-", ".", " ", "%"] {
      keys = read("{text[..at]}{slip}{text[at..]}") catch _ { continue }
      expect read(write(keys)) == keys
    }
  }
}
