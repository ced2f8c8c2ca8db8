fn box_of(effect: Effect, clip_range: Run? = none) -> Box {
  Box { id: 1, name: "Box", effect, clip_range }
}

fn effect_with(effect: Effect, setting: Setting, text: Str) -> Effect {
  with_setting(box_of(effect), setting, text).effect
}

const unchanged = Effect.retime(Speed { frames_in: 1, frames_out: 1 }, 7)

fn speed_of(text: Str) -> (Int, Int) {
  :retime(speed, 7) = effect_with(unchanged, :speed, text) else panic("the pivot has moved")
  (speed.frames_in, speed.frames_out)
}

expect speed_of("150%") == (3, 2)
expect speed_of(" 12.5 % ") == (1, 8)
expect speed_of("24 / 25") == (24, 25)

test "a speed that isn't exact and positive is refused" {
  text = each("", "2", "0%", "-50%", "1/0", "-1/-2", "33.333%", "1/1000001", "fast", "1.5/2")
  expect speed_of(text) fails Mistake { .. }
}

test "a speed's reason says what's wrong with it" {
  (text, start) =
    each(("2", "Type a percentage"), ("0%", "A speed has"), ("1/1000001", "That speed"))
  expect speed_of(text) fails Mistake { message } and message.starts_with(start)
}

expect read_list("?".repeat(41)) fails Mistake {
  message: "“{"?".repeat(40)}” isn't a frame, or a range that runs from low to high.",
}

expect effect_with(:dissolve(Fade { start: 1, end: 2 }), :fade, "5") fails Mistake { .. }
expect effect_with(:blend(1, 2), :before, "51") fails Mistake { .. }
expect effect_with(:blend(1, 2), :before, "50") == :blend(50, 2)
expect effect_with(:blend(1, 2), :after, "0") == :blend(1, 0)
expect read_name("  ") fails Mistake { .. }

test "typing a setting as it's shown changes nothing that's shown" (effect: Effect, range: Run?) {
  box = box_of(effect, clip_range: range)
  for (setting, text) in settings_of(box) {
    expect settings_of(with_setting(box, setting, text)) == settings_of(box)
  }
}

test "any text is read or refused, and changes only its own setting" (
  effect: Effect,
  range: Run?,
  text: Text,
) {
  box = box_of(effect, clip_range: range)
  for (setting, _) in settings_of(box) {
    after = settings_of(with_setting(box, setting, text) catch _ { continue })
    expect settings_of(box).all(shown => shown.0 == setting or after.has(shown))
  }
}

test "a listing can be pasted, but a stray dot in a list doesn't pass for one" {
  source = Effect.source(FrameSet.empty())
  expect effect_with(source, :on_hand, "a.1.exr\na.2.exr\na.4.exr\n")
    == :source(notation.read("1-2, 4"))
  expect effect_with(source, :on_hand, each("1.5", "1.2.3", "a.1.exr a.2.exr")) fails Mistake { .. }
}

// Only a list of numbers can have a slip.
expect read_list("a1,001b2 -2c.7.exr").frames() == [7]
expect read_range("1001 -1040") == Run { first: 1001, last: 1040 }

expect read_clip_range(each("", " \t")) is none

test "a Clip range that isn't blank is read or refused as a range to deliver is" (text: Text) {
  for typed in [text[..], "1024", " -8 – -2 ", "1001 -1040", "1001-", "1-100000000"] {
    if typed.is_blank() { continue }
    range = read_range(typed) catch mistake {
      expect read_clip_range(typed) fails Mistake { message: mistake.message }
      continue
    }

    expect read_clip_range(typed) == range
  }
}
