// A field for text that may not make sense, which takes effect at Enter or when it's left.
import browser
import page
import widgets/toasts
import ../rules/settings { Mistake }

// Text that's refused stays in the field, above the reason, until it's mended or Escape is pressed.
pub view Entry<T: Copy + Equal + Owned>(
  label: Str,
  text: Str,
  parse: fn(Str) -> T fails Mistake,
  on.enter: T,
  hint: Str = "",
  is_long: Bool = false,
  revision: Int = 0,  // A new one drops what's typed, even if `text` is the same.
) {
  var id: HtmlName = "entry-{page.uuid()}"
  var typed: Text = text
  var problem: Text? = none
  var is_pending = false      // Whether there's typing that has been neither entered nor refused.
  var is_interrupted = false  // Whether the person went to another tab in the middle of typing.
  var has_new_line = false    // Whether Enter has started a line below `text`.

  task follow_text {
    restart on text
    if not @is_interrupted { reset() }
  }

  task follow_revision {
    restart on revision
    reset()
  }

  fn reset() {
    @typed = if @has_new_line and not text.is_empty() { "{text}\n" } else { text }
    (@problem, @is_pending, @is_interrupted) = (none, false, false)
    if @has_new_line { Window.place_caret(@id, @typed) }
  }

  fn submit() {
    (@problem, @is_pending) = (none, false)
    entered = parse(@typed) catch mistake {
      @problem = mistake.message
      return
    }

    on.enter(entered)
  }

  fn finish() {
    if @is_pending or @is_interrupted { submit() }
    if @problem is none { reset() }
  }

  fn finish_line() {
    finish()
    if @problem is not none { return }
    @has_new_line = true
    reset()
  }

  fn leave() {
    // The person has gone to another tab or window, and may come back to type the rest. What they
    // have so far is entered, since they may not, but it stays just as they typed it.
    if document.active_element?.id == @id {
      if @is_pending or @problem is not none { @is_interrupted = true }
      if @is_pending { submit() }
      return
    }

    (@is_interrupted, @has_new_line) = (false, false)
    finish()

    // Whoever leaves the field may never see its reason, which goes when another box is chosen.
    if @problem is some(message) {
      toasts.show("“{label}” wasn't changed. {message}", kind: :warning, duration: 10s)
    }
  }

  <label>
    {label}
    if is_long {
      <textarea
        id={@id}
        class="frames"
        aria-label={label}
        aria-invalid={@problem is not none}
        spellcheck="false"
        value={edit @typed}
        on.input={@is_pending = true}
        on.blur={leave()}
        on.keydown.enter.prevent={finish_line()}
        on.keydown.escape={reset()}
      ></textarea>
    } else {
      <input
        id={@id}
        aria-label={label}
        aria-invalid={@problem is not none}
        autocomplete="off"
        value={edit @typed}
        on.input={@is_pending = true}
        on.blur={leave()}
        on.keydown={if event.key == "Enter" { finish() }}
        on.keydown.escape={reset()}
      />
    }
    if @problem is some(message) {
      <small class="danger" role="alert">{message}</small>
    } else if not hint.is_empty() {
      <small>{hint}</small>
    }
  </label>
}
