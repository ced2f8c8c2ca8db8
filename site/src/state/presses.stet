// The click or tap that ends an entry also works its button, even if the entry moves that button.
// The whole page's presses come here.
import browser

// Whether the latest press was a finger's or a pen's.
var is_tap = false

// An entry takes effect at the press that leaves its field, and that can move what's being pressed.
// So a button keeps such a press, and gets its click wherever the pointer is let go.
pub fn keep_press(event: PointerEvent) {
  @is_tap = event.touch or event.pen
  if button_ending_entry(event) is some(control) { control.set_pointer_capture(event.id) }
}

// A tap can't be kept like that. Once the finger is lifted, the browser sends a mousedown, and then
// aims a mouseup and the click afresh. So the field keeps the focus until that mouseup.
pub fn begin_tap(event: PointerEvent) {
  if @is_tap and button_ending_entry(event) is not none { event.prevent_default() }
}

pub fn end_tap(event: PointerEvent) {
  if @is_tap and button_ending_entry(event) is some(control) {
    control.focus(focus_visible: false, prevent_scroll: true)
  }
}

fn button_ending_entry(event: PointerEvent) -> Element? {
  if document.active_element?.closest("input, textarea") is none { return none }
  pressed = try browser.event_of(event.handle)?.target?.as<Element>()
  pressed.closest("button, [role=button]")
}
