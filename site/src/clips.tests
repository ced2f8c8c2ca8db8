// Clip ranges on the page. The answers here were worked out by hand.
import test_tabs { BrowserTab, css, open_tab }
import ./helpers {
  choose, click_frame, deliver, enter, made_from, needed, open_file, open_new, open_plate,
  open_saved_copy, open_stored, order_rows, painted, reasons, save, to_order, verdict, warnings,
}

with test_tabs

fn set_clip_range(tab: BrowserTab, source: Str, range: Str) {
  choose(tab, source)
  enter(tab, "Clip range", range)
}

fn warning(source: Str, frames: Str) -> Text {
  "“{source}” repeats an end frame where it's asked for frames outside its Clip range: {frames}"
}

fn expect_the_clipped_chase(tab: BrowserTab) {
  expect warnings(tab) == [warning("Rooftop plate", "1000, 1065-1071")]
  expect order_rows(tab) == [
    "Rooftop plate | 1001-1064 | 1001-1030, 1034-1064 | 1031-1033 | 3",
    "Alley plate | 2007-2019, 2031-2050 | 2009-2060 | 2007-2008 | 2",
  ]
  expect verdict(tab)
    == ["5 frames to order", "That holds up 6 of 80 delivered frames: 1020-1023, 1079-1080"]
  tab.click("Copy the order")
  expect tab.copied() == """
    Frames to order for Rooftop chase (1001-1080)
    Rooftop plate: 1031-1033 (3 frames)
    Alley plate: 2007-2008 (2 frames)
    """

  tab.click("Download CSV")
  expect tab.downloads().last()?.text().lines()[1..].list() == [
    `Rooftop plate,frames 1001-1064,"frames 1001-1030, 1034-1064",frames 1031-1033,3`,
    `Alley plate,"frames 2007-2019, 2031-2050",frames 2009-2060,frames 2007-2008,2`,
  ]

  choose(tab, "Rooftop plate")
  expect tab.value("Clip range") == "1001-1064"
  expect tab.texts(css(".inspector .needed")) == ["64 frames needed: 1001-1064"]
  expect tab.texts(css(`[data-box="1"] .demand`)) == ["1001-1064"]
  expect painted(tab, "Frames of Rooftop plate", "missing") == "1031-1033"
}

test "frames that were never shot aren't ordered, after a reload and from a file too" {
  set_time_limit(2m)
  tab = open_tab("/")
  set_clip_range(tab, "Rooftop plate", "1001-1064")
  expect_the_clipped_chase(tab)
  tab.reload()
  expect_the_clipped_chase(tab)
  expect_the_clipped_chase(open_saved_copy(tab))
}

test "a wide Clip range changes nothing, and one that's cleared comes back at one Undo" {
  tab = open_tab("/")
  before = order_rows(tab)
  set_clip_range(tab, "Rooftop plate", "900-1200")
  expect order_rows(tab) == before and verdict(tab)[0] == "13 frames to order"
  expect warnings(tab) == []
  enter(tab, "Clip range", "1001-1064")
  enter(tab, "Clip range", "")
  expect order_rows(tab) == before and verdict(tab)[0] == "13 frames to order"
  expect warnings(tab) == []
  tab.click("Undo")
  expect tab.value("Clip range") == "1001-1064" and verdict(tab)[0] == "5 frames to order"
}

test "a ramp that races past the end of its clip has all that it needs" {
  tab = open_new("Skate jump")
  expect verdict(tab)[0] == "4 frames to order"
  set_clip_range(tab, "Skate plate", "1001-1096")
  expect verdict(tab)[0] == "Every needed frame is on hand"
  expect needed(tab).ends_with(", 1090-1091, 1094-1096")
  expect warnings(tab) == [warning("Skate plate", "1098-1099, 1102-1103")]
}

test "an end frame that a retime would skip is needed only once the retime passes it" {
  tab = open_new("Blank shot")
  set_clip_range(tab, "Plate", "1001-1010")
  choose(tab, "Delivery")
  tab.click("Add Retime")
  expect tab.value("Speed") == "200%" and tab.value("Pivot frame") == "1001"
  deliver(tab, "1001-1005")
  expect needed(tab) == "1001-1009x2" and warnings(tab) == []
  enter(tab, "Range to deliver", "1001-1008")
  expect needed(tab) == "1001-1007x2, 1009-1010"
  expect warnings(tab) == [warning("Plate", "1011, 1013, 1015")]
}

test "Clip range and Frames on hand leave each other alone" {
  tab = open_new("Blank shot")
  set_clip_range(tab, "Plate", "1011-1020")
  expect order_rows(tab) == ["Plate | 1011-1020 | 1001-1048 | None | 0"]
  expect tab.value("Frames on hand") == "1001-1048"
  expect warnings(tab) == [warning("Plate", "1001-1010, 1021-1048")]
  enter(tab, "Frames on hand", "1001-1014, 1017-1048")
  expect tab.value("Clip range") == "1011-1020"
  expect order_rows(tab) == ["Plate | 1011-1020 | 1001-1014, 1017-1048 | 1015-1016 | 2"]
  enter(tab, "Clip range", "1024")
  expect order_rows(tab) == ["Plate | 1024 | 1001-1014, 1017-1048 | None | 0"]
}

test "a Clip range outlasts files, pasted names and marked frames" {
  tab = open_tab("/")
  set_clip_range(tab, "Alley plate", "2031-2032")
  tab.add_file("alley.2031.exr", "image/x-exr", "x".bytes)
  tab.drop_files(css(".files"), ["alley.2031.exr"])
  expect order_rows(tab)[1] == "Alley plate | 2031-2032 | 2031 | 2032 | 1"
  tab.click("Mark as missing")
  expect order_rows(tab)[1] == "Alley plate | 2031-2032 | None | 2031-2032 | 2"
  enter(tab, "Frames on hand", "alley.7.exr")
  tab.click("Mark as on hand")
  expect order_rows(tab)[1] == "Alley plate | 2031-2032 | 7, 2031 | 2032 | 1"
  expect tab.value("Clip range") == "2031-2032"
}

test "a Clip range that's still being typed outlasts files, and is in the order that's copied" {
  tab = open_tab("/")
  choose(tab, "Alley plate")
  tab.type("Clip range", "2031-2032")
  tab.add_file("alley.2031.exr", "image/x-exr", "x".bytes)
  tab.drop_files(css(".files"), ["alley.2031.exr"])
  tab.click("Copy the order")
  expect (tab.copied() else "").lines()[2] == "Alley plate: 2032 (1 frame)"
}

test "a Clip range that's refused leaves nothing to undo, and the widest changes no answer" {
  tab = open_plate()
  for range in ["1048-1001", "1001-1010, 1020-1030", "1001-1048x2", "1-100000000"] {
    set_clip_range(tab, "Plate", range)
    expect reasons(tab) == ["Type a range from low to high, such as 1001-1040."]
    expect needed(tab) == "1001-1048" and tab.is_disabled("Undo")
  }

  enter(tab, "Clip range", "1-99999999")
  expect tab.is_enabled("Undo") and order_rows(tab) == ["Plate | 1001-1048 | 1001-1048 | None | 0"]
  expect warnings(tab) == []
}

test "an end frame spoils, makes and holds up every delivered frame that repeats it" {
  tab = open_tab("/")
  set_clip_range(tab, "Alley plate", "2011-2040")

  // From 1068 on, delivered frame n asks for 3087 - n.
  enter(tab, "Damaged", "2011")
  expect painted(tab, "Delivered frames", "spoiled") == "1076-1080"
  enter(tab, "Delivered frame", "1080")
  expect made_from(tab) == ["Alley plate 2011"]
  expect painted(tab, "Frames of Alley plate", "traced") == "2011"
  expect tab.count(css(".viewer .slate")) == 0 and tab.count(css(".viewer .glitch")) == 1
  tab.click("Mark as missing")
  expect verdict(tab)[1].ends_with(": 1001, 1020-1023, 1043-1047, 1076-1080")
  expect made_from(tab) == ["Alley plate 2011 lacks 2011"]

  enter(tab, "Damaged", "2007-2010")
  expect tab.texts(css(".damage-note p"))
    == ["Alley plate 2007-2010 would spoil no delivered frames."]
}

test "a box that's added after a clip starts from the frames that will be asked of it" {
  tab = open_new("Blank shot")
  set_clip_range(tab, "Plate", "1011-1020")
  tab.click("Add Ramp")
  expect tab.value("Keys") == "1001: 100%, 1048: 200%"
}

test "each source has its own warning, even if they share a name, and only while it's asked" {
  tab = open_tab("/")
  set_clip_range(tab, "Rooftop plate", "1000-1070")
  set_clip_range(tab, "Alley plate", "2009-2060")
  enter(tab, "Name", "Rooftop plate")
  expect warnings(tab) == [
    "2 sources are named “Rooftop plate”.",
    warning("Rooftop plate", "1071"),
    warning("Rooftop plate", "2007-2008"),
  ]

  deliver(tab, "1001-1030")
  expect warnings(tab) == ["2 sources are named “Rooftop plate”."]
}

test "a long warning is whole up to 200 pieces, and fits a phone" {
  tab = open_new("Harbor timelapse")
  set_clip_range(tab, "Harbor render", "1-96")
  pieces = List.filled_by(200, at => "{97 + 4 * at}-{98 + 4 * at}")
  expect warnings(tab) == [warning("Harbor render", pieces[..11].join(", "))]

  choose(tab, "Dissolve")
  enter(tab, "Dissolve during", "500-510")
  deliver(tab, "1-400")
  expect warnings(tab) == [warning("Harbor render", "{pieces.join(", ")}, …")]
  tab.resize(360, 740)
  expect not tab.overflows_horizontally(css(".orders [role=alert]"))
}

// As the page saved it before there were Clip ranges.
const old_shot = `{"name":"Old","boxes":[{"id":1,"name":"Plate","effect":{"source":[{"first":1,"last":5}]},"x":0,"y":0},{"id":0,"name":"Delivery","effect":{"delivery":{"first":0,"last":6}},"a":1,"x":196,"y":0}]}`

test "an old shot's sources and a new one have no ends, and are saved as they were" {
  tab = open_stored(old_shot)
  expect order_rows(tab) == ["Plate | 0-6 | 1-5 | 0, 6 | 2"]
  expect save(tab) == old_shot
  choose(tab, "Plate")
  expect tab.value("Clip range") == ""
  enter(tab, "Clip range", "1-5")
  tab.click("Add Source")
  expect tab.value("Name") == "Source" and tab.value("Clip range") == ""
}

const ramped_clip = `{"name":"Untitled shot","boxes":[{"id":1,"name":"Plate","effect":{"source":[{"first":1001,"last":1015}]},"x":0,"y":0,"clip_range":{"first":1001,"last":1020}},{"id":2,"name":"Ramp","effect":{"ramp":{"measure":"speed","list":[{"frame":1001,"value":10000},{"frame":1005,"value":30000}]}},"a":1,"x":196,"y":0},{"id":0,"name":"Delivery","effect":{"delivery":{"first":1001,"last":1010}},"a":2,"x":392,"y":0}]}`

test "a file is saved as it was opened, and a Clip range on its Ramp changes no answer" {
  stray = each("", `,"clip_range":{"first":1,"last":2}`)
  file = ramped_clip.replace(`"x":196,"y":0`, `"x":196,"y":0` + stray)
  tab = open_tab("/")
  open_file(tab, "shot.json", file.bytes)
  expect to_order(tab) == "1018, 1020" and verdict(tab)[1].ends_with(": 1008-1010")
  expect warnings(tab) == [warning("Plate", "1021, 1024")]
  choose(tab, "Ramp")
  expect not tab.has_text(css(".inspector"), "Clip range") and save(tab) == file
}

test "a Blend's handles past the ends of a clip take its end frames" {
  tab = open_plate()
  enter(tab, "Clip range", "1011-1020")
  enter(tab, "Frames on hand", "1012-1020")
  tab.click("Add Blend")
  expect to_order(tab) == "1011" and verdict(tab)[1].ends_with(": 1001-1012")
  expect warnings(tab) == [warning("Plate", "1000-1010, 1021-1049")]
  click_frame(tab, "Frames of Plate", 1020)
  enter(tab, "Damaged", "1020-1025")
  expect painted(tab, "Delivered frames", "spoiled") == "1019-1048"
  enter(tab, "Delivered frame", "1011")
  expect made_from(tab) == ["Plate 1011-1012 lacks 1011"]
}

test "on a laptop, a source's settings and its needed frames fit without scrolling" {
  tab = open_new("Skate jump")
  tab.resize(1280, 800)
  set_clip_range(tab, "Skate plate", "1001-1096")
  (last, panel) = (tab.bounding_box(css(".inspector .needed")), tab.bounding_box(css(".inspector")))
  expect last.y + last.height < panel.y + panel.height
}
