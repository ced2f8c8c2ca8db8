// Ways to open, work and read the page, which its tests share.
import test_tabs { BrowserTab, css, open_blank_tab, open_tab, wait }

// Opening the page

// `choice` is one of those that New offers.
pub fn choose_new(tab: BrowserTab, choice: Str) {
  tab.click("New")
  tab.click(choice)
}

pub fn open_new(choice: Str) -> BrowserTab {
  tab = open_tab("/")
  choose_new(tab, choice)
  tab
}

// The blank shot, with its source chosen and nothing to undo.
pub fn open_plate() -> BrowserTab {
  tab = open_new("Blank shot")
  clear_undo(tab)
  choose(tab, "Plate")
  tab
}

// The blank shot, with a Ramp before its delivery, which is left chosen.
pub fn open_ramp(range: Str, keys: Str) -> BrowserTab {
  tab = open_new("Blank shot")
  enter(tab, "Range to deliver", range)
  tab.click("Add Ramp")
  enter(tab, "Keys", keys)
  tab
}

// `saved` is the text of a shot that the browser has kept from an earlier visit.
pub fn open_stored(saved: Str) -> BrowserTab {
  tab = open_blank_tab()
  tab.store(:local, "shot", saved)
  tab.visit("/")
  tab
}

// Saves the tab's shot, and opens that file in a browser that has never seen it.
pub fn open_saved_copy(tab: BrowserTab) -> BrowserTab {
  tab.click("Save")
  file = tab.downloads().last() else panic("it was just saved")
  other = open_tab("/", browser: "other")
  open_file(other, file.name, file.body)
  other
}

// A touch screen has to be added before the page loads.
pub fn open_touch_tab(width: Int, height: Int, browser: Str = "tab") -> BrowserTab {
  tab = open_blank_tab(browser: browser)
  tab.add_touch_screen()
  tab.resize(width, height)
  tab.visit("/")
  tab
}

// Working it

pub fn open_file(tab: BrowserTab, name: Str, body: [u8]) {
  tab.add_file(name, "application/json", body)
  tab.type("Open", name)
}

// Returns the text of the file.
pub fn save(tab: BrowserTab) -> Text {
  tab.click("Save")
  tab.downloads().last()?.text() else panic("it was just saved")
}

pub fn choose(tab: BrowserTab, name: Str) { tab.click(css(`.box[aria-label="` + name + `"]`)) }

pub fn enter(tab: BrowserTab, field: Str, text: Str) {
  tab.type(field, text)
  tab.press_in(field, "enter")
}

pub fn deliver(tab: BrowserTab, range: Str) {
  choose(tab, "Delivery")
  enter(tab, "Range to deliver", range)
}

// A paste goes in at the cursor, so the field is emptied first.
pub fn paste(tab: BrowserTab, field: Str, text: Str) {
  tab.type(field, "")
  tab.paste(field, text)
  tab.press_in(field, "enter")
}

// Types at the cursor, and leaves the rest of the field as it is.
pub fn type_on(tab: BrowserTab, text: Str) {
  for char in text.chars {
    tab.press(match char {
      ' ' => "space"
      '\n' => "shift+enter"
      else => "{char}"
    })
  }
}

// The page's title takes the focus away, and does nothing else.
pub fn leave_field(tab: BrowserTab) { tab.click(css("h1")) }

// Chromium sends these when the person goes to another tab or window. The field keeps the focus.
pub fn look_away(tab: BrowserTab, field: Str) {
  tab.fire_event(field, "change")
  tab.fire_event(field, "blur")
  tab.hide()
  tab.show()
}

// A reload keeps the shot but not its history, so a disabled Undo then shows that nothing changed.
pub fn clear_undo(tab: BrowserTab) { tab.reload() }

// A notice that's left over could cover a control, or be taken for a later step's.
pub fn let_notices_go() { wait(1m) }

pub fn click_frame(tab: BrowserTab, strip: Str, frame: Int) {
  tab.point_at(strip, offset_of(tab, strip, frame), 10.0)
  tab.pointer_down()
  tab.pointer_up()
}

// Reading it

pub fn verdict(tab: BrowserTab) -> List<Text> { tab.texts(css(".verdict > *")) }

// Each row of the order list, with bars between its cells.
pub fn order_rows(tab: BrowserTab) -> List<Text> {
  tab.texts(css(".orders .cell")).chunks(5).map(cells => cells.join(" | "))
}

// These two read the first source's row.
pub fn needed(tab: BrowserTab) -> Text { tab.texts(css(".orders .cell"))[1] }

pub fn to_order(tab: BrowserTab) -> Text { tab.texts(css(".orders .cell"))[3] }

pub fn warnings(tab: BrowserTab) -> List<Text> { tab.texts(css(".orders [role=alert]")) }

// Why any of the chosen box's fields are refused.
pub fn reasons(tab: BrowserTab) -> List<Text> { tab.texts(css(".inspector .danger")) }

pub fn made_from(tab: BrowserTab) -> List<Text> { tab.texts(css(".viewer li")) }

fn number(text: Str?) -> Int { (text else "").to_int() else panic("that isn't a number") }

// Reads the bars of one color back from a strip's drawing, as a list of frames.
pub fn painted(tab: BrowserTab, strip: Str, state: Str) -> Text {
  first = number(tab.attribute(strip, "aria-valuemin"))
  path = tab.attribute(css(`[aria-label="` + strip + `"] .` + state), "d") else ""
  var runs = List<Text>()
  for bar in path.replace("M", " ").replace(" 0h", ",").words() {
    (left, width) = bar.cut('v').0.cut(',')
    (start, count) = (first + number(left), number(width))
    runs.push(if count == 1 { "{start}" } else { "{start}-{start + count - 1}" })
  }

  runs.join(", ")
}

// How many pixels along a strip the middle of a frame is.
pub fn offset_of(tab: BrowserTab, strip: Str, frame: Int) -> F64 {
  first = number(tab.attribute(strip, "aria-valuemin"))
  count = number(tab.attribute(strip, "aria-valuemax")) - first + 1
  tab.bounding_box(strip).width * (F64(frame - first) + 0.5) / F64(count)
}

// Whether the middle of one element is inside another.
pub fn is_within(tab: BrowserTab, inner: Str, outer: Str) -> Bool {
  (part, whole) = (tab.bounding_box(inner), tab.bounding_box(outer))
  0.0 <= part.x + part.width / 2.0 - whole.x <= whole.width
    and 0.0 <= part.y + part.height / 2.0 - whole.y <= whole.height
}
