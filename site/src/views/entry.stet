// A field for text that may not make sense, which takes effect at Enter or when it's left.
import browser
import widgets/toasts
import ../rules/settings { Mistake }

// Text that's refused stays in the field, above the reason, until it's mended or Escape is pressed.
pub view Entry<T: Copy + Equal + Owned>(
  label: Str,
  text: Str,
  parse: fn(Str) -> T fails Mistake,
  on.enter: T,
  hint: Str = "",
  is_long: Bool = false,
  revision: Int = 0,  // A new one drops what's typed, even if `text` is the same.
) {
  var typed: Text = text
  var problem: Text? = none
  var is_pending = false  // Whether there's typing that has been neither entered nor refused.

  task follow {
    restart on text, revision
    reset()
  }

  fn reset() { (@typed, @problem, @is_pending) = (text, none, false) }

  fn submit() {
    entered = parse(@typed) catch mistake {
      (@problem, @is_pending) = (mistake.message, false)
      return
    }

    on.enter(entered)
    reset()
  }

  fn leave() {
    // A text area sends no change if it's left as it was found, even after Enter.
    if @is_pending { submit() }

    // Whoever leaves the field may never see its reason, which goes when another box is chosen.
    if @problem is some(message) {
      toasts.show("“{label}” wasn't changed. {message}", kind: :warning, duration: 10s)
    }
  }

  <label>
    {label}
    if is_long {
      <textarea
        class="frames"
        aria-label={label}
        aria-invalid={@problem is not none}
        spellcheck="false"
        value={edit @typed}
        on.input={@is_pending = true}
        on.change={submit()}
        on.blur={leave()}
        on.keydown.enter.prevent={submit()}
        on.keydown.escape={reset()}
      ></textarea>
    } else {
      <input
        aria-label={label}
        aria-invalid={@problem is not none}
        autocomplete="off"
        value={edit @typed}
        on.input={@is_pending = true}
        on.change={submit()}
        on.blur={leave()}
        on.keydown.escape={reset()}
      />
    }
    if @problem is some(message) {
      <small class="danger" role="alert">{message}</small>
    } else if not hint.is_empty() {
      <small>{hint}</small>
    }
  </label>
}

// Whether the latest press was a finger's or a pen's.
var is_tap = false

// An entry takes effect at the press that leaves its field, and that can move what's being pressed.
// So a button keeps such a press, and gets its click wherever the pointer is let go.
pub fn keep_press(event: PointerEvent) {
  @is_tap = event.touch or event.pen
  if button_ending_entry(event) is some(control) { control.set_pointer_capture(event.id) }
}

// A tap can't be kept like that. Once the finger is lifted, the browser sends a mousedown, and then
// aims a mouseup and the click afresh. So the field keeps the focus until that mouseup.
pub fn begin_tap(event: PointerEvent) {
  if @is_tap and button_ending_entry(event) is not none { event.prevent_default() }
}

pub fn end_tap(event: PointerEvent) {
  if @is_tap and button_ending_entry(event) is some(control) {
    control.focus(focus_visible: false, prevent_scroll: true)
  }
}

fn button_ending_entry(event: PointerEvent) -> Element? {
  if document.active_element?.closest("input, textarea") is none { return none }
  pressed = try browser.event_of(event.handle)?.target?.as<Element>()
  pressed.closest("button, [role=button]")
}
