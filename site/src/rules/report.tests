// The answers here were worked out by hand.
import ./examples { Example }
import ./helpers { report_of }
import ./notation { write }
import ./shot { Socket }
import ./wiring

fn lines(report: Report) -> List<Text> {
  report.sources.map(source => "{write(source.needed)} lacks {write(source.missing)}")
}

fn spoiled(example: Example) -> Text {
  write(report_of(example.shot()).spoiled_by(example.damage()).get(0) else FrameSet.empty())
}

test "the chase needs handles for its blur, and nothing that its freeze skips" {
  report = report_of(Example.chase.shot())
  expect lines(report)
    == ["1000-1071 lacks 1000, 1031-1033, 1065-1071", "2007-2019, 2031-2050 lacks 2007-2008"]
  expect report.missing_count() == 13
  expect write(report.held_up_at_delivery()) == "1001, 1020-1023, 1043-1047, 1079-1080"
  expect spoiled(:chase) == "1056-1067"
}

test "the timelapse needs two frames of every four" {
  report = report_of(Example.timelapse.shot())
  expect report.sources[0].needed.count() == 70 and report.sources[0].missing.count() == 22
  expect write(report.sources[1].needed) == "1" and report.sources[1].missing.is_empty()
  expect write(report.held_up_at_delivery()) == "25-35"
  expect spoiled(:timelapse) == "16"
}

test "a frame of the rewound vase is seen twice" {
  expect lines(report_of(Example.rewind.shot()))
    == ["1001-1036 lacks ", "1001-1025 lacks 1021-1025"]
  expect spoiled(:rewind) == "1024, 1049"
}

test "the jump needs every frame while it's slow, and half of them once it's fast" {
  report = report_of(Example.jump.shot())
  fast = List.filled_by(14, at => "{1050 + 4 * at}-{1051 + 4 * at}").join(", ")
  expect lines(report) == ["1001-1019x2, 1021-1045, 1047-1048, {fast} lacks 1098-1099, 1102-1103"]
  expect write(report.held_up_at_delivery()) == "1055-1056" and spoiled(:jump) == "1025-1027"
}

test "an input with no wire holds up just the frames that it would be seen in" {
  report = report_of(wiring.disconnect(Example.rewind.shot(), Socket { box: 4, input: :b }))
  expect report.loose_ends.map(end => "{end.name} {write(end.frames)}") == ["Turn around 1037-1072"]
  expect write(report.held_up_at_delivery()) == "1037-1072"
}

test "an input with no wire does no harm if it's never seen" {
  shot = wiring.disconnect(Example.rewind.shot(), Socket { box: 4, input: :b })
  early = Box { ..shot.delivery(), effect: :delivery(Run { first: 1001, last: 1036 }) }
  report = report_of(wiring.update(shot, early))
  expect report.loose_ends.is_empty() and report.held_up_at_delivery().is_empty()
}

test "a shot that asks for too much says which box is asked" {
  shot = Example.chase.shot()
  long = Box { ..shot.delivery(), effect: :delivery(Run { first: -40_000, last: 1000 }) }
  expect assess(wiring.update(shot, long))
    == :unlisted("Motion blur is asked for more than 50,000 frames, so no frames can be listed.")
}

fn with_clip_range(shot: Shot, first: Int, last: Int) -> Shot {
  wiring.update(shot, Box { ..shot.boxes[0], clip_range: Run { first, last } })
}

test "a clip that's asked only for frames past its end needs just its last frame" {
  report = report_of(with_clip_range(examples.blank(), 1, 900))
  expect lines(report) == ["900 lacks 900"] and write(report.held_up_at_delivery()) == "1001-1048"
}

test "a Clip range doesn't bring a shot within the limits" {
  shot = with_clip_range(Example.jump.shot(), 1001, 1096)
  far = Box { ..shot.delivery(), effect: :delivery(Run.single(99_999_999)) }
  expect assess(wiring.update(shot, far)) == :unlisted(
    "Skate plate is asked for a frame number of more than eight digits, so no frames can be listed."
  )
}
