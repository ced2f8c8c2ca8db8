// Ways to read the page, which its tests share.
import test_tabs { BrowserTab, css, open_blank_tab, open_tab }

pub fn open_touch_tab(width: Int, height: Int, browser: Str = "tab") -> BrowserTab {
  tab = open_blank_tab(browser: browser)
  tab.add_touch_screen()
  tab.resize(width, height)
  tab.visit("/")
  tab
}

pub fn verdict(tab: BrowserTab) -> List<Text> { tab.texts(css(".verdict > *")) }

// Each row of the order list, with bars between its cells.
pub fn order_rows(tab: BrowserTab) -> List<Text> {
  tab.texts(css(".orders .cell")).chunks(5).map(cells => cells.join(" | "))
}

pub fn warnings(tab: BrowserTab) -> List<Text> { tab.texts(css(".orders [role=alert]")) }

pub fn choose(tab: BrowserTab, name: Str) { tab.click(css(`.box[aria-label="` + name + `"]`)) }

pub fn enter(tab: BrowserTab, field: Str, text: Str) {
  tab.type(field, text)
  tab.press_in(field, "enter")
}

pub fn paste(tab: BrowserTab, field: Str, text: Str) {
  tab.type(field, "")
  tab.paste(field, text)
  tab.press_in(field, "enter")
}

// Types at the cursor, and leaves the rest of the field as it is.
pub fn type_on(tab: BrowserTab, text: Str) {
  for char in text.chars {
    tab.press(match char {
      ' ' => "space"
      '\n' => "shift+enter"
      else => "{char}"
    })
  }
}

// Chromium sends these when the person goes to another tab or window. The field keeps the focus.
pub fn look_away(tab: BrowserTab, field: Str) {
  tab.fire_event(field, "change")
  tab.fire_event(field, "blur")
  tab.hide()
  tab.show()
}

// `choice` is one of those that New offers.
pub fn open_new(choice: Str) -> BrowserTab {
  tab = open_tab("/")
  tab.click("New")
  tab.click(choice)
  tab
}

// The blank shot, with its source chosen and nothing to undo.
pub fn open_plate() -> BrowserTab {
  tab = open_new("Blank shot")
  tab.reload()
  choose(tab, "Plate")
  tab
}

// The blank shot, with a Ramp before its delivery, which is left chosen.
pub fn open_ramp(range: Str, keys: Str) -> BrowserTab {
  tab = open_new("Blank shot")
  enter(tab, "Range to deliver", range)
  tab.click("Add Ramp")
  enter(tab, "Keys", keys)
  tab
}

fn number(text: Str?) -> Int { (text else "").to_int() else panic("that isn't a number") }

// Reads the bars of one color back from a strip's drawing, as a list of frames.
pub fn painted(tab: BrowserTab, strip: Str, state: Str) -> Text {
  first = number(tab.attribute(strip, "aria-valuemin"))
  path = tab.attribute(css(`[aria-label="` + strip + `"] .` + state), "d") else ""
  var runs = List<Text>()
  for bar in path.replace("M", " ").replace(" 0h", ",").words() {
    (left, width) = bar.cut('v').0.cut(',')
    (start, count) = (first + number(left), number(width))
    runs.push(if count == 1 { "{start}" } else { "{start}-{start + count - 1}" })
  }

  runs.join(", ")
}

// How many pixels along a strip the middle of a frame is.
pub fn offset_of(tab: BrowserTab, strip: Str, frame: Int) -> F64 {
  first = number(tab.attribute(strip, "aria-valuemin"))
  count = number(tab.attribute(strip, "aria-valuemax")) - first + 1
  tab.bounding_box(strip).width * (F64(frame - first) + 0.5) / F64(count)
}

pub fn click_frame(tab: BrowserTab, strip: Str, frame: Int) {
  tab.point_at(strip, offset_of(tab, strip, frame), 10.0)
  tab.pointer_down()
  tab.pointer_up()
}

// Whether the middle of one element is inside another.
pub fn is_within(tab: BrowserTab, inner: Str, outer: Str) -> Bool {
  (part, whole) = (tab.bounding_box(inner), tab.bounding_box(outer))
  0.0 <= part.x + part.width / 2.0 - whole.x <= whole.width
    and 0.0 <= part.y + part.height / 2.0 - whole.y <= whole.height
}
