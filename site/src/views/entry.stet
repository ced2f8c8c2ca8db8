// A field for text that may not make sense, which takes effect at Enter or when it's left.
import browser
import page
import widgets/toasts
import ../rules/settings { Mistake }

// Text that's refused stays in the field, above the reason, until it's mended or Escape is pressed.
pub view Entry<T: Copy + Equal + Owned>(
  label: Str,
  text: Str,
  parse: fn(Str) -> T fails Mistake,
  on.enter: T,
  hint: Str = "",
  is_long: Bool = false,
  revision: Int = 0,  // A new one drops what's typed, even if `text` is the same.
) {
  var id: HtmlName = "entry-{page.uuid()}"
  var typed: Text = text
  var problem: Text? = none
  var is_pending = false      // Whether there's typing that has been neither entered nor refused.
  var is_interrupted = false  // Whether the person went to another tab in the middle of typing.
  var has_new_line = false    // Whether Enter has started a line below `text`.

  task follow_text {
    restart on text
    if not @is_interrupted { reset() }
  }

  task follow_revision {
    restart on revision
    reset()
  }

  fn reset() {
    @typed = if @has_new_line and not text.is_empty() { "{text}\n" } else { text }
    (@problem, @is_pending, @is_interrupted) = (none, false, false)
    if @has_new_line { Window.place_caret(@id, @typed) }
  }

  fn submit() {
    (@problem, @is_pending) = (none, false)
    entered = parse(@typed) catch mistake {
      @problem = mistake.message
      return
    }

    on.enter(entered)
  }

  fn finish() {
    if @is_pending or @is_interrupted { submit() }
    if @problem is none { reset() }
  }

  fn finish_line() {
    finish()
    if @problem is not none { return }
    @has_new_line = true
    reset()
  }

  fn leave() {
    // The person has gone to another tab or window, and may come back to type the rest. What they
    // have so far is entered, since they may not, but it stays just as they typed it.
    if document.active_element?.id == @id {
      if @is_pending or @problem is not none { @is_interrupted = true }
      if @is_pending { submit() }
      return
    }

    (@is_interrupted, @has_new_line) = (false, false)
    finish()

    // Whoever leaves the field may never see its reason, which goes when another box is chosen.
    if @problem is some(message) {
      toasts.show("“{label}” wasn't changed. {message}", kind: :warning, duration: 10s)
    }
  }

  <label>
    {label}
    if is_long {
      <textarea
        id={@id}
        class="frames"
        aria-label={label}
        aria-invalid={@problem is not none}
        spellcheck="false"
        value={edit @typed}
        on.input={@is_pending = true}
        on.blur={leave()}
        on.keydown.enter.prevent={finish_line()}
        on.keydown.escape={reset()}
      ></textarea>
    } else {
      <input
        id={@id}
        aria-label={label}
        aria-invalid={@problem is not none}
        autocomplete="off"
        value={edit @typed}
        on.input={@is_pending = true}
        on.blur={leave()}
        on.keydown={if event.key == "Enter" { finish() }}
        on.keydown.escape={reset()}
      />
    }
    if @problem is some(message) {
      <small class="danger" role="alert">{message}</small>
    } else if not hint.is_empty() {
      <small>{hint}</small>
    }
  </label>
}

// Whether the latest press was a finger's or a pen's.
var is_tap = false

// An entry takes effect at the press that leaves its field, and that can move what's being pressed.
// So a button keeps such a press, and gets its click wherever the pointer is let go.
pub fn keep_press(event: PointerEvent) {
  @is_tap = event.touch or event.pen
  if button_ending_entry(event) is some(control) { control.set_pointer_capture(event.id) }
}

// A tap can't be kept like that. Once the finger is lifted, the browser sends a mousedown, and then
// aims a mouseup and the click afresh. So the field keeps the focus until that mouseup.
pub fn begin_tap(event: PointerEvent) {
  if @is_tap and button_ending_entry(event) is not none { event.prevent_default() }
}

pub fn end_tap(event: PointerEvent) {
  if @is_tap and button_ending_entry(event) is some(control) {
    control.focus(focus_visible: false, prevent_scroll: true)
  }
}

fn button_ending_entry(event: PointerEvent) -> Element? {
  if document.active_element?.closest("input, textarea") is none { return none }
  pressed = try browser.event_of(event.handle)?.target?.as<Element>()
  pressed.closest("button, [role=button]")
}
