import test_tabs { BrowserTab, css }
import ../helpers { choose, enter, open_ramp }

with test_tabs

// The top and bottom of the time axis, and then the left and right of the frames.
fn axis_ends(tab: BrowserTab) -> List<Text> { tab.texts(css(".curve .frames")) }

fn drawing(tab: BrowserTab, part: Str) -> Text? { tab.attribute(css(".curve .{part}"), "d") }

test "a chosen ramp's curve covers its keys and its needed frames, and follows each edit" {
  tab = open_ramp("1000-1002", "1001: 1010, 1002: 1012, 1004: 1008")
  expect axis_ends(tab) == ["1012", "1008", "1000", "1004"]
  expect drawing(tab, "line") == "M0.00 100.00L25.00 50.00L50.00 0.00L75.00 50.00L100.00 100.00"
  expect drawing(tab, "keys") == "M25.00 50.00h0M50.00 0.00h0M100.00 100.00h0"
  expect drawing(tab, "shaded") == "M0 0h3v1h-3z"

  enter(tab, "Keys", "1001: 50%")
  expect axis_ends(tab) == ["1002", "1000", "1000", "1002"]
  expect drawing(tab, "line") == "M0.00 75.00L50.00 50.00L100.00 25.00"

  choose(tab, "Plate")
  expect axis_ends(tab) == []
}

test "a shot with no list still has its ramp's curve, over just the keys" {
  tab = open_ramp("1001-1003", "1001: 1001, 1002: 99999999")
  expect axis_ends(tab) == ["99999999", "1001", "1001", "1002"] and drawing(tab, "shaded") == ""
}
