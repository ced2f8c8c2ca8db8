const unchanged = Effect.retime(Speed { frames_in: 1, frames_out: 1 }, 7)

fn speed_of(text: Str) -> (Int, Int) {
  :retime(speed, 7) = with_setting(unchanged, :speed, text) else panic("the pivot has moved")
  (speed.frames_in, speed.frames_out)
}

expect speed_of("150%") == (3, 2)
expect speed_of(" 12.5 % ") == (1, 8)
expect speed_of("24 / 25") == (24, 25)

test "a speed that isn't exact and positive is refused" {
  text = each("", "2", "0%", "-50%", "1/0", "-1/-2", "33.333%", "1/1000001", "fast", "1.5/2")
  expect speed_of(text) fails Mistake { .. }
}

expect with_setting(:dissolve(Fade { start: 1, end: 2 }), :fade, "5") fails Mistake { .. }
expect with_setting(:blend(1, 2), :before, "51") fails Mistake { .. }
expect with_setting(:blend(1, 2), :before, "50") == :blend(50, 2)
expect with_setting(:blend(1, 2), :after, "0") == :blend(1, 0)
expect read_name("  ") fails Mistake { .. }

test "typing a setting as it's shown changes nothing that's shown" (effect: Effect) {
  for (setting, text) in settings_of(effect) {
    expect settings_of(with_setting(effect, setting, text)) == settings_of(effect)
  }
}

test "any text is read or refused, and changes only its own setting" (effect: Effect, text: Text) {
  for (setting, _) in settings_of(effect) {
    after = settings_of(with_setting(effect, setting, text) catch _ { continue })
    expect settings_of(effect).all(shown => shown.0 == setting or after.has(shown))
  }
}

test "a listing can be pasted, but a stray dot in a list doesn't pass for one" {
  source = Effect.source(FrameSet.empty())
  expect settings_of(with_setting(source, :on_hand, "a.1.exr\na.2.exr\na.4.exr\n"))[0].1 == "1-2, 4"
  expect with_setting(source, :on_hand, each("1.5", "1.2.3", "a.1.exr a.2.exr")) fails Mistake {
    ..,
  }
}

test "a paste is refused if some of its frames would be passed over" {
  pasted = each(
    "1001-1030, 1034-1064\nplate.1031.exr",
    "1001-1030, plate.1031.exr",
    "plate.1001.exr, plate.1002.exr, plate.1003.exr",
    "plate.1001.exr  plate.1003.exr\nplate.1002.exr",
    "plate.1001-1040.exr\nplate.1042.exr",
    "plate.1001.exr 12 MB\nplate.1002.exr 12.5 MB",
  )
  expect with_setting(:source(FrameSet.empty()), :on_hand, pasted) fails Mistake { .. }
}

type Gap = Int where 0 <= it <= 2
type Length = Int where 1 <= it <= 3

// The ways in which people and their tools write down a run of frames.
type Style = names | quoted_names | names_with_sizes | range | collapsed | bracketed

table Separator | text: Str {
  line          | "\n"
  other_file    | "\nThumbs.db\n"
  space         | " "
  tab           | "\t"
  comma         | ","
  comma_space   | ", "
  semicolon     | "; "
}

fn written_in(style: Style, run: Run) -> List<Text> {
  frames = FrameSet.of([run]).frames()
  match style {
    :names => frames.map(frame => "plate.{frame}.exr")
    :quoted_names => frames.map(frame => "\"plate.{frame}.exr\"")
    :names_with_sizes => frames.map(frame => "plate.{frame}.exr {["12", "12.5"][frame % 2]} MB")
    :range => [write_run(run)]
    :collapsed => ["plate.{write_run(run)}.exr"]
    :bracketed => ["plate.[{write_run(run)}].exr"]
  }
}

test "a paste that's accepted has every frame that it mentions, and no other" (
  parts: List<(Gap, Length, Style, Separator)>,
) {
  var pasted = "", runs = List<Run>(), next = 1001
  for (gap, length, style, separator) in parts[..min(parts.size, 3)] {
    run = Run { first: next + gap, last: next + gap + length - 1 }
    for item in written_in(style, run) { pasted.add("{item}{separator.text}") }
    runs.push(run)
    next = run.last + 1
  }

  accepted = read_list(pasted) catch _ { return }
  expect accepted == FrameSet.of(runs)
}

test "a folder's listing is accepted, whatever else is in the folder" (frames: List<Frame>) {
  prefix = each("plate.", "010-020_bg_v2.", "Take 2, wide_", "/jobs/a_1.old/sh 010/plate.")
  others = ["Thumbs.db", "", "010-020_ref.mov", "notes 2027-01-08.txt", "{prefix}7.exr.tmp"]
  all = frames + [1, 2]
  var names = List<Text>()
  for frame in Set.of(all) { names.push("{prefix}{frame}.exr") }
  expect read_list("{others.join("\n")}\n{names.join("\n")}") == FrameSet.of_frames(all)
}

// Only a frame's name can't come twice, and only a word by itself is a size.
expect read_list("Thumbs.db\n\nv0 10B a_0.0.exr\nv0 10B a_0.1.exr\n\nThumbs.db").frames() == [0, 1]

// Its first line would be refused too, for the number in it.
expect read_list("total 8\n0 a.1.exr") fails Mistake {
  message: "“0 a.1.exr” looks like an empty file. Leave those out, or use List from files.",
}

type Render = absent | empty | whole

// The ways in which people's tools list a folder's files.
type Tool = names | long | short_sizes | sizes_after

fn listed_by(tool: Tool, renders: [Render]) -> Text {
  var listing = ""
  for at, render in renders {
    if render is :absent { continue }
    (name, size) = ("plate.{1001 + at}.exr", if render is :empty { 0 } else { 512 })
    listing.add(match tool {
      // Nothing would show that it's empty.
      :names => if render is :empty { "" } else { "{name}\n" }
      :long => "-rw-r--r-- 1 ann vfx {size} Jan  8 10:02 {name}\n"
      :short_sizes => "  {size}B {name}\r\n"
      :sizes_after => "{name}\t{size}\n"
    })
  }

  listing
}

test "a listing that's accepted has just the folder's own frames that aren't empty" (
  own: List<Render>,
  proxies: List<Render>,
  tool: Tool,
) {
  (first_heading, second_heading) = each((".:\n", "\n./proxy:\n"), ("", "\nproxy: \r\n"), ("", ""))
  pasted = "{first_heading}{listed_by(tool, own)}{second_heading}{listed_by(tool, proxies)}"

  // With no heading, only a name that comes twice shows that there's a second folder.
  is_unmarked = second_heading.is_empty() and proxies.any(render => render is not :absent)
  has_repeat = own.get(0) == :whole and proxies.get(0) == :whole
  if is_unmarked and not has_repeat { return }

  accepted = read_list(pasted) catch _ { return }
  for at in 0..max(own.size, proxies.size) {
    expect accepted.has(1001 + at) == (own.get(at) == :whole)
  }
}

// Only a list of numbers can have a slip.
expect read_list("a1,001b2 -2c.7.exr").frames() == [7]
expect read_range("1001 -1040") == Run { first: 1001, last: 1040 }

expect read_clip_range(each("", " \t")) is none

test "a Clip range that isn't blank is read or refused as a range to deliver is" (text: Text) {
  for typed in [text[..], "1024", " -8 – -2 ", "1001 -1040", "1001-", "1-100000000"] {
    if typed.is_blank() { continue }
    range = read_range(typed) catch mistake {
      expect read_clip_range(typed) fails Mistake { message: mistake.message }
      continue
    }

    expect read_clip_range(typed) == range
  }
}
