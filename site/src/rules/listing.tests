// A paste may be names or numbers, so many of these tests read it as Frames on hand does.
import ./frames { Run }
import ./notation { write_run }
import ./settings { Mistake, read_list }

fn frames_in(names: [Text]) -> FrameSet {
  stock_in(names.map(name => ListedFile { name, is_empty: false })).on_hand
}

expect frames_in(["a.0998.exr", "a.1000.exr", "Thumbs.db", "a.0999.exr", "a.-001.exr"]).frames()
  == [-1, 998, 999, 1000]

expect frames_in(["sh_010_v2_7.dpx"]).frames() == [7]
expect frames_in(["plate_v002.mov", "1001", ""]) fails ListingError.no_frames
expect frames_in(["a_v1.1.exr", "a_v2.2.exr"]) fails ListingError.mixed("a_v1.#.exr", "a_v2.#.exr")
expect frames_in([" a.1.exr", "a.2.exr\t"]).frames() == [1, 2]

expect frames_in_text("a.1.exr\nref_1920x1080.mov").frames() == [1]
expect frames_in_text("a.1.exr\na.3-9x2#.exr") fails ListingError.unclear("a.3-9x2#.exr")

test "the first unclear line is refused, even ahead of a second sequence" {
  expect frames_in_text("a.1.exr\nb.2.exr\n3-4\n5-6") fails ListingError.unclear("3-4")
}

// README.md gives these as a known limit.
test "some names of runs lose frames with no notice" {
  pasted = each("plate.1001..1048.exr", "plate.1001-1010,1020-1040#.exr\nplate.1048.exr")
  expect frames_in_text(pasted).frames() == [1048]
}

test "empty files don't make a second sequence" {
  is_empty = each(true, false)
  stock = stock_in([
    ListedFile { name: "a.1.exr", is_empty },
    ListedFile { name: "b.2.exr", is_empty: true },
  ])
  expect (notation.write(stock.on_hand), stock.left_out)
    == if is_empty { ("", 2) } else { ("1", 1) }
}

test "a paste is refused if some of its frames would be passed over" {
  pasted = each(
    "1001-1030, 1034-1064\nplate.1031.exr",
    "1001-1030, plate.1031.exr",
    "plate.1001.exr, plate.1002.exr, plate.1003.exr",
    "plate.1001.exr  plate.1003.exr\nplate.1002.exr",
    "plate.1001-1040.exr\nplate.1042.exr",
    "plate.1001.exr 12 MB\nplate.1002.exr 12.5 MB",
  )
  expect read_list(pasted) fails Mistake { .. }
}

type Gap = Int where 0 <= it <= 2
type Length = Int where 1 <= it <= 3

// The ways in which people and their tools write down a run of frames.
type Style = names | quoted_names | names_with_sizes | range | collapsed | bracketed

table Separator | text: Str {
  line          | "\n"
  other_file    | "\nThumbs.db\n"
  space         | " "
  tab           | "\t"
  comma         | ","
  comma_space   | ", "
  semicolon     | "; "
}

fn written_in(style: Style, run: Run) -> List<Text> {
  frames = FrameSet.of([run]).frames()
  match style {
    :names => frames.map(frame => "plate.{frame}.exr")
    :quoted_names => frames.map(frame => "\"plate.{frame}.exr\"")
    :names_with_sizes => frames.map(frame => "plate.{frame}.exr {["12", "12.5"][frame % 2]} MB")
    :range => [write_run(run)]
    :collapsed => ["plate.{write_run(run)}.exr"]
    :bracketed => ["plate.[{write_run(run)}].exr"]
  }
}

test "a paste that's accepted has every frame that it mentions, and no other" (
  parts: List<(Gap, Length, Style, Separator)>,
) {
  var pasted = "", runs = List<Run>(), next = 1001
  for (gap, length, style, separator) in parts[..min(parts.size, 3)] {
    run = Run { first: next + gap, last: next + gap + length - 1 }
    for item in written_in(style, run) { pasted.add("{item}{separator.text}") }
    runs.push(run)
    next = run.last + 1
  }

  accepted = read_list(pasted) catch _ { return }
  expect accepted == FrameSet.of(runs)
}

test "a folder's listing is accepted, whatever else is in the folder" (frames: List<Frame>) {
  prefix = each("plate.", "010-020_bg_v2.", "Take 2, wide_", "/jobs/a_1.old/sh 010/plate.")
  others = ["Thumbs.db", "", "010-020_ref.mov", "notes 2027-01-08.txt", "{prefix}7.exr.tmp"]
  all = frames + [1, 2]
  var names = List<Text>()
  for frame in Set.of(all) { names.push("{prefix}{frame}.exr") }
  expect read_list("{others.join("\n")}\n{names.join("\n")}") == FrameSet.of_frames(all)
}

// Only a frame's name can't come twice, and only a word by itself is a size.
expect read_list("Thumbs.db\n\nv0 10B a_0.0.exr\nv0 10B a_0.1.exr\n\nThumbs.db").frames() == [0, 1]

// Its first line would be refused too, for the number in it.
expect read_list("total 8\n0 a.1.exr") fails Mistake {
  message: "“0 a.1.exr” looks like an empty file. Leave those out, or use List from files.",
}

type Render = absent | empty | whole

// The ways in which people's tools list a folder's files.
type Tool = names | long | short_sizes | sizes_after

fn listed_by(tool: Tool, renders: [Render]) -> Text {
  var listing = ""
  for at, render in renders {
    if render is :absent { continue }
    (name, size) = ("plate.{1001 + at}.exr", if render is :empty { 0 } else { 512 })
    listing.add(match tool {
      // Nothing would show that it's empty.
      :names => if render is :empty { "" } else { "{name}\n" }
      :long => "-rw-r--r-- 1 ann vfx {size} Jan  8 10:02 {name}\n"
      :short_sizes => "  {size}B {name}\r\n"
      :sizes_after => "{name}\t{size}\n"
    })
  }

  listing
}

test "a listing that's accepted has just the folder's own frames that aren't empty" (
  own: List<Render>,
  proxies: List<Render>,
  tool: Tool,
) {
  (first_heading, second_heading) = each((".:\n", "\n./proxy:\n"), ("", "\nproxy: \r\n"), ("", ""))
  pasted = "{first_heading}{listed_by(tool, own)}{second_heading}{listed_by(tool, proxies)}"

  // With no heading, only a name that comes twice shows that there's a second folder.
  is_unmarked = second_heading.is_empty() and proxies.any(render => render is not :absent)
  has_repeat = own.get(0) == :whole and proxies.get(0) == :whole
  if is_unmarked and not has_repeat { return }

  accepted = read_list(pasted) catch _ { return }
  for at in 0..max(own.size, proxies.size) {
    expect accepted.has(1001 + at) == (own.get(at) == :whole)
  }
}
