import ./frames { FrameSet }
import ./notation

fn window_of(needed: Str, on_hand: Str) -> Text? {
  (wanted, held) = (notation.read(needed), notation.read(on_hand))
  source = Source {
    id: 1,
    name: "Plate",
    needed: wanted,
    on_hand: held,
    missing: wanted.minus(held),
    past_ends: FrameSet.empty(),
  }

  notation.write_run(try window_for(source))
}

expect window_of("10-40", "5-18") == "4-41"
expect window_of("1000-1010", "1-99999") == "975-1035"
expect window_of("", "5-38") == "4-39"
expect window_of("20", "20") == "9-31"
expect window_of("", "") is none

expect ticks(Run { first: 1001, last: 1048 }, 5) == [1010, 1020, 1030, 1040]
expect ticks(Run { first: -7, last: 5 }, 3) == [-5, 0, 5]

test "a press on the middle of a frame picks it, and one past an end picks that end" (
  window: Run,
  frame: Frame,
) {
  inside = nearest(window, frame)
  (left, right) = edges(window, Run.single(inside))
  expect frame_at(window, (left + right) / 200.0) == inside
  expect frame_at(window, -0.5) == window.first and frame_at(window, 1.0) == window.last
  expect ticks(window, 12).size <= 12
}
