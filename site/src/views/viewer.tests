import test_tabs { BrowserTab, css, open_tab, wait }
import ../helpers { click_frame, enter, made_from, painted }

with test_tabs

fn flags(tab: BrowserTab) -> List<Text> { tab.texts(css(".flags span")) }

test "a frame in the dissolve is made from both plates, and the one that ends it from only one" {
  tab = open_tab("/")
  click_frame(tab, "Delivered frames", 1044)
  expect made_from(tab) == ["Rooftop plate 1064-1067 lacks 1065-1067", "Alley plate 2043"]
  expect flags(tab) == ["Held up"] and tab.count(css(".traces")) == 2
  expect painted(tab, "Frames of Rooftop plate", "traced") == "1064-1067"
  enter(tab, "Delivered frame", "1048")
  expect made_from(tab) == ["Alley plate 2039"]
  expect flags(tab).is_empty() and tab.count(css(".traces")) == 1

  // The ribbon starts 47 of 80 frames along the delivery, and ends 33 of 56 along the source.
  expect tab.attribute(css(".traces"), "d")
    == "M58.750 50C58.750 112 58.929 112 58.929 174H60.714C60.714 112 60.000 112 60.000 50z"
}

test "the frames at both ends of a held-up run are flagged, and their neighbors aren't" {
  tab = open_tab("/")
  for (frame, is_held_up) in [(1019, false), (1020, true), (1023, true), (1024, false)] {
    enter(tab, "Delivered frame", "{frame}")
    expect flags(tab).has("Held up") == is_held_up
  }
}

test "a spoiled frame is flagged, and its picture shows the damage" {
  tab = open_tab("/")
  enter(tab, "Delivered frame", "1067")
  expect flags(tab) == ["Spoiled"] and tab.count(css(".glitch")) == 1
  tab.press_in("Delivered frames", "right")
  expect made_from(tab) == ["Alley plate 2019"]
  expect flags(tab).is_empty() and tab.count(css(".glitch")) == 0
}

test "playing goes round to the first frame, and stops at Pause" {
  tab = open_tab("/")
  enter(tab, "Delivered frame", "1075")
  tab.click("Play")
  wait(1040ms)  // That's twelve frames, and is well clear of the thirteenth.
  tab.click("Pause")
  wait(1s)
  expect tab.value("Delivered frame") == "1007"
}

test "the frame in view stays inside a delivery that shrinks" {
  tab = open_tab("/")
  enter(tab, "Delivered frame", "5000")
  expect tab.value("Delivered frame") == "1080"
  enter(tab, "Range to deliver", "1001-1003")
  expect tab.value("Delivered frame") == "1003" and made_from(tab) == ["Rooftop plate 1003-1005"]
}
