import test_tabs { css, open_tab }

with test_tabs

test "each box says how it's set, and which frames are needed from it" {
  tab = open_tab("/")
  expect tab.texts(css(".box text")).chunks(3).map(lines => lines.join(" | ")) == [
    "Rooftop plate | 61 on hand | 1000-1071",
    "Motion blur | 1 before, 1 after | 1001-1070",
    "Speed up | 150% from 1001 | 1001-1047",
    "Alley plate | 52 on hand | 2007-2019, 2031-2050",
    "Line up | 970 frames earlier | 1037-1049, 1061-1080",
    "Run backward | 1080 down to 1037 | 1037-1056, 1068-1080",
    "Hold the leap | 1056 for 1056-1067 | 1037-1080",
    "Dissolve | A at 1036, B at 1048 | 1001-1080",
    "Delivery | 1001-1080 | 1001-1080",
  ]
}

test "a box's strip shows its gaps, and the frames that can't be made yet" {
  tab = open_tab("/")
  expect tab.attribute(css(`[data-box="5"] .needed`), "d") == "M0 0h13v1h-13zM24 0h20v1h-20z"
  expect tab.attribute(css(`[data-box="5"] .missing`), "d") == "M0 0h2v1h-2z"
}

test "a wire runs from a box's right edge to the input that it feeds" {
  tab = open_tab("/")
  expect tab.count(css(".wire")) == 8
  expect tab.attribute(css(`[data-wire="7-8b"]`), "d") == "M748 160C772 160 760 124 784 124"
}
