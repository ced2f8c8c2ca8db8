type Near = Int where -30 <= it <= 30

expect write(read("1003, 1001 1002,1010–1012, 1014 - 1015")) == "1001-1003, 1010-1012, 1014-1015"
expect read("1-10x3").frames() == [1, 4, 7, 10]
expect read("1-9x3").frames() == [1, 4, 7]
expect read("-3--1, -0").frames() == [-3, -2, -1, 0]
expect read(" ").is_empty()

expect write(read("1 3 5")) == "1, 3, 5"
expect write(read("1 3 5 7 9-10 12")) == "1-7x2, 9-10, 12"
expect write(read("0 3 5 7 9 12")) == "0, 3-9x2, 12"
expect write_briefly(read("1-2 4-5 7-8"), 2) == "1-2, 4-5, …"
expect write_briefly(read("1-2 4-5"), 2) == "1-2, 4-5"

test "a piece that isn't frames is named" {
  piece =
    each("9-5", "1-", "-", "1.5", "ten", "1-9x0", "1-9x", "1-9x-1", "1-2-3", "100000000", "é-1")
  expect read("1, {piece}, 3") fails ListError.unreadable(named) and named == piece
}

expect read("2-200000x2").count() == 100_000
expect read("0-200000x2") fails ListError.too_long
expect read("1-99999999x2") fails ListError.too_long
expect read("1-99999999").count() == 99_999_999

test "a list that's written reads back as the same frames" (frames: List<Near>, far: List<Run>) {
  set = FrameSet.of(frames.map(frame => Run.single(frame)) + far)
  expect read(write(set)) == set
}

test "any text is read or refused" (text: Text) {
  set = read(text) catch _ { return }
  expect read(write(set)) == set
}

test "a comma that may part thousands is refused, and its place is quoted" {
  (list, place) = each(
    ("1,001-1,040", "1,001"),
    ("2009-2060, 2,070", "2,070"),
    ("2,009-2,060", "2,009"),
    ("990-1,040x2", "990-1,040"),
    ("é1,000,000", "1,000"),
  )
  expect read(list) fails ListError.slip(:comma(quoted)) and quoted == place
}

test "a dash that may end a range is refused, and its place is quoted" {
  (list, place) = each(
    ("1001 -1040", "1001 -1040"),
    ("2009 –2060", "2009 –2060"),
    ("-8 -2", "-8 -2"),
    ("1,5\n7{" ".repeat(50)}-9, 12", "7 -9"),
  )
  expect read(list) fails ListError.slip(:dash(quoted)) and quoted == place
}

test "a list that only comes near to a slip is accepted" {
  (list, written) = each(
    ("2009,2010,2012", "2009-2010, 2012"),
    ("101,102,103", "101-103"),
    ("0998,0999", "998-999"),
    ("1, 001", "1"),
    ("1 ,001", "1"),
    ("1,03", "1, 3"),
    ("1,100", "1, 100"),
    ("2009 - 2050", "2009-2050"),
    ("2009 – 2050", "2009-2050"),
    ("-8, -2", "-8, -2"),
    ("-8--2", "-8--2"),
    ("-8 - -2", "-8--2"),
    ("-3\n-2", "-3--2"),
    ("-3 \n -2", "-3--2"),
    ("-3\t-2", "-3--2"),
  )
  expect write(read(list)) == written
}

// No dash here has a digit just after it.
table Token | text: Str {
  number    | "7"
  space     | " "
  dash      | "- "
  en_dash   | "– "
  comma     | ","
  line      | "\n"
  tab       | "\t"
}

test "a dash with a space after it never makes a frame negative" {
  for code in 0..Token.all.size.pow(5) {
    tokens = List.filled_by(5, at => Token.all[code / Token.all.size.pow(at) % Token.all.size])
    text = "{tokens.map(token => token.text).join("")}9"
    if read_run("-9 {text}") is some(run) { expect run.last > 0 }
    set = read(text) catch _ { continue }
    expect set.runs[0].first > 0
  }
}

type Spaces = Int where 1 <= it <= 4

test "spaces on both sides of a range's dash change nothing" (ranges: List<(Run, Spaces, Spaces)>) {
  (dash, parting) = (each("-", "–"), each(", ", "\n", " \n "))
  texts = ranges.map(
    ((run, before, after)) => "{run.first}{" ".repeat(before)}{dash}{" ".repeat(after)}{run.last}"
  )
  expect read(texts.join(parting)) == FrameSet.of(ranges.map(range => range.0))
  for at, text in texts { expect read_run(text) == ranges[at].0 }
}
