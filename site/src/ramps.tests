// Ramps on the page. The answers here were worked out by hand.
import test_tabs { BrowserTab, css, open_tab }
import ./helpers {
  choose, clear_undo, click_frame, deliver, enter, made_from, needed, open_ramp, open_saved_copy,
  order_rows, painted, paste, reasons, to_order, verdict,
}

with test_tabs

fn spoiled_by(tab: BrowserTab, frame: Int) -> Text {
  click_frame(tab, "Frames of Plate", frame)
  expect tab.value("Damaged") == "{frame}"
  painted(tab, "Delivered frames", "spoiled")
}

fn frame_made_from(tab: BrowserTab, frame: Int) -> List<Text> {
  enter(tab, "Delivered frame", "{frame}")
  made_from(tab)
}

fn summary(tab: BrowserTab) -> List<Text> { tab.texts(css(`.box[aria-label="Ramp"] .summary`)) }

fn expect_the_speed_up(tab: BrowserTab) {
  expect needed(tab) == "1001-1007, 1009, 1012-1013, 1017-1052x5" and to_order(tab) == "1052"
  expect verdict(tab) == ["1 frame to order", "That holds up 1 of 16 delivered frames: 1016"]
  expect spoiled_by(tab, 1009) == "1007" and spoiled_by(tab, 1011) == ""
  choose(tab, "Ramp")
  expect tab.value("Keys") == "1001: 100%, 1005: 100%, 1009: 500%"
  expect summary(tab) == ["3 keys, speeds"]
}

test "a ramp skips the frames that it jumps over, after a reload and from a file too" {
  set_time_limit(2m)
  tab = open_ramp("1001-1016", "1001: 100%, 1005: 100%, 1009: 500%")
  expect_the_speed_up(tab)
  tab.reload()
  expect_the_speed_up(tab)
  expect_the_speed_up(open_saved_copy(tab))
}

test "a frame that's passed twice is ordered once, and its damage shows in both places" {
  tab = open_ramp("1001-1012", "1001: 200%, 1009: -200%")
  expect needed(tab) == "995, 997, 999, 1001-1005" and to_order(tab) == "995, 997, 999"
  expect verdict(tab) == ["3 frames to order", "That holds up 3 of 12 delivered frames: 1010-1012"]
  expect spoiled_by(tab, 1003) == "1002, 1008" and spoiled_by(tab, 1004) == "1003-1004, 1006-1007"
}

test "times can be pasted from a spreadsheet, and give a blend its handles" {
  set_time_limit(2m)
  tab = open_ramp("1001-1010", "1001: 100%")
  expect summary(tab) == ["1 key, a speed"]
  paste(tab, "Keys", "1001\t1010\n1004\t1011\n1008\t1011\n1010\t1020.5\n")
  expect tab.value("Keys") == "1001: 1010, 1004: 1011, 1008: 1011, 1010: 1020.5\n"
  expect summary(tab) == ["4 keys, times"]
  expect needed(tab) == "1010-1011, 1015-1016, 1020-1021"
  expect frame_made_from(tab, 1004) == ["Plate 1011"]
    and frame_made_from(tab, 1009) == ["Plate 1015-1016"]
  expect painted(tab, "Frames of Plate", "traced") == "1015-1016"
  expect spoiled_by(tab, 1011) == "1002-1008"

  tab.click("Add Blend")
  expect needed(tab) == "1009-1011, 1015-1016, 1020-1021, 1025-1026"
  expect spoiled_by(tab, 1011) == "1001-1009"
}

test "nothing drifts" {
  tab = open_ramp("49001", "1: 0%, 50001: 200%")
  expect needed(tab) == "48021"
  deliver(tab, "49002")
  expect needed(tab) == "48022-48023"
  choose(tab, "Ramp")
  enter(tab, "Keys", "90000001: 90000001, 90000002: 90000002.000001")
  deliver(tab, "90000002")
  expect needed(tab) == "90000002-90000003"
}

test "a ramp can stand in for a retime, and asks for nothing once its dissolve is over" {
  tab = open_tab("/")
  before = order_rows(tab)
  choose(tab, "Speed up")
  tab.click("Remove")
  choose(tab, "Motion blur")
  tab.click("Add Ramp")
  expect tab.value("Keys") == "1001: 100%, 1047: 200%"
  for keys in ["1001: 150%", "1001: 1001, 1003: 1004"] {
    enter(tab, "Keys", keys)
    expect order_rows(tab) == before and verdict(tab)[0] == "13 frames to order"
  }

  enter(tab, "Keys", "1001: 100%, 1041: 100%, 1049: 900%")
  expect needed(tab) == "1000-1050, 1052-1054, 1057-1060, 1064-1066"
  expect to_order(tab) == "1000, 1031-1033, 1065-1066" and verdict(tab)[0] == "8 frames to order"
  tab.click("Undo")
  expect tab.value("Keys") == "1001: 1001, 1003: 1004" and order_rows(tab) == before
}

fn steady_keys(count: Int) -> Text { List.filled_by(count, at => "{1001 + at}: 100%").join(", ") }

test "keys that are refused get a reason, and leave nothing to undo" {
  set_time_limit(2m)
  tab = open_ramp("1001-1048", "1001: 50%")
  clear_undo(tab)
  choose(tab, "Ramp")
  speed = "needs a speed from -10000% to 10000%, with two decimals at most."
  for (keys, reason) in [
    ("", "Give it some keys, such as 1001: 100%, 1024: 400%."),
    ("1001: 1001", "“1001: 1001” is a lone time. Give a second one, or else a speed such as 100%."),
    (
      "1001: 100%, 1010: 1020",
      "“1010: 1020” mixes speeds with times. Give every value a %, or none.",
    ),
    ("1010: 100%, 1001: 200%", "“1001: 200%” isn't later than the key before it."),
    ("1001: 100%, 1001: 200%", "“1001: 200%” isn't later than the key before it."),
    (
      "1001.5: 100%",
      "“1001.5: 100%” doesn't start with a whole frame number, of eight digits at most.",
    ),
    ("1001: 33.333%", "“1001: 33.333%” {speed}"),
    ("1001: 10000.01%", "“1001: 10000.01%” {speed}"),
    (
      "1001: 1001, 1002: 1002.0000001",
      "“1002: 1002.0000001” needs a time with at most eight digits before the point, and six after.",
    ),
    (
      "1001: 1001, 1002: 1002,5",
      "“5” isn't a key. Give a frame and then a value, such as 1001: 100% or 1001: 1010.5.",
    ),
    ("1: 0%, 50002: 200%", "“50002: 200%” is more than 50,000 frames after the first key."),
    (steady_keys(2001), "“3001: 100%” is past the 2,000 keys that a Ramp can have."),
  ] {
    paste(tab, "Keys", keys)
    expect reasons(tab) == [reason]
    expect needed(tab) == "1001-1025" and tab.is_disabled("Undo")
  }
}

test "a hold, a ramp that only goes backward, and 2,000 keys are accepted" {
  tab = open_ramp("1001-1048", "1001: 0%")
  expect needed(tab) == "1001"
  enter(tab, "Keys", "1001 -100%")
  expect needed(tab) == "954-1001" and tab.value("Keys") == "1001: -100%\n"
  paste(tab, "Keys", steady_keys(2000))
  expect needed(tab) == "1001-1048" and summary(tab) == ["2,000 keys, speeds"]
}

test "a ramp that runs off the timeline gets a reason, and no list" {
  tab = open_ramp("1001-1002", "1001: 1001, 1002: 99999999")
  expect needed(tab) == "1001, 99999999"
  for range in ["1001-1003", "99999999"] {
    deliver(tab, range)
    expect verdict(tab)[1]
      == "Plate is asked for a frame number of more than eight digits, so no frames can be listed."
    expect order_rows(tab).is_empty()
  }
}
