// A field for text that may not make sense, which takes effect at Enter or when it's left.
import browser
import page
import widgets/toasts
import ../rules/settings { Mistake }

// What has become of the text in a field. A reason is that of the latest refusal, and stays under
// the field while the text is mended.
type Draft =
  | tidy                   // It's the value, as the page writes it.
  | typing(reason: Text?)  // It has been typed since it was last entered or refused.
  | refused(reason: Text)
  | interrupted(reason: Text?)  // It was entered or refused as the person went to another tab.
  | resumed(reason: Text?)      // They came back, and have typed more.

fn Draft.reason(self) -> Text? {
  match self {
    :tidy => none
    :refused(reason) => reason
    :typing(reason) | :interrupted(reason) | :resumed(reason) => reason
  }
}

// Such text stays just as it was typed, even if the value changes, since the rest may be to come.
fn Draft.is_kept(self) -> Bool { self is :interrupted(_) | :resumed(_) }

// Text that's refused stays in the field, above the reason, until it's mended or Escape is pressed.
pub view Entry<T: Copy + Equal + Owned>(
  label: Str,
  text: Str,
  parse: fn(Str) -> T fails Mistake,
  on.enter: T,
  hint: Str = "",
  is_list: Bool = false,    // A list may take several lines, where other fields hold one value.
  times_replaced: Int = 0,  // Each change of this drops what's typed, even if `text` is the same.
) {
  var id: HtmlName = "entry-{page.uuid()}"
  var typed: Text = text
  var draft = Draft.tidy

  // From when Enter accepts a list until its field is left, whatever the draft is. The list is then
  // shown with a new line below it, so that the next number can't run on from the last.
  var has_new_line = false

  live reason = @draft.reason()

  task follow_text {
    restart on text
    if not @draft.is_kept() { show_value() }
  }

  task follow_replacements {
    restart on times_replaced
    show_value()
  }

  fn show_value() {
    @typed = if @has_new_line and not text.is_empty() { "{text}\n" } else { text }
    @draft = :tidy
    if @has_new_line { Window.place_caret(@id, @typed) }
  }

  // These two return the reason if the text is refused.
  fn submit() -> Text? {
    on.enter(parse(@typed) catch mistake { return mistake.message })
    none
  }

  fn submit_if_new() -> Text? {
    if @draft is :typing(_) | :resumed(_) { submit() } else { @reason }
  }

  fn note_typing() {
    @draft = if @draft.is_kept() { :resumed(@reason) } else { :typing(@reason) }
  }

  fn press_key(event: KeyEvent) {
    match event.key {
      "Escape" if not event.shift => show_value()
      "Enter" if not is_list => press_enter()

      // With Shift, the browser starts a line at the cursor, and nothing is entered.
      "Enter" if not event.shift => {
        event.prevent_default()
        press_enter()
      }
      else => {}
    }
  }

  fn press_enter() {
    // Kept text is entered again, since another tab may have changed the value since.
    refusal = if @draft.is_kept() { submit() } else { submit_if_new() }
    if refusal is some(message) {
      @draft = if @draft.is_kept() { :interrupted(message) } else { :refused(message) }
    } else {
      @has_new_line = is_list
      show_value()
    }
  }

  // A field that gets `blur` and still has the focus wasn't left: the person is in another tab or
  // window. What they have so far is entered, since they may never come back.
  fn lose_focus() {
    if document.active_element?.id != @id { return leave() }
    if @draft is not :tidy { @draft = :interrupted(submit_if_new()) }
  }

  fn leave() {
    @has_new_line = false
    message = submit_if_new() else return show_value()
    @draft = :refused(message)

    // Whoever leaves the field may never see its reason, which goes when another box is chosen.
    toasts.show("“{label}” wasn't changed. {message}", kind: :warning, duration: 10s)
  }

  // Typing and keys bubble up to the label from either kind of field, but `blur` doesn't.
  <label on.input={note_typing()} on.keydown={press_key(event)}>
    {label}
    if is_list {
      <textarea
        id={@id}
        class="frames"
        aria-label={label}
        aria-invalid={@reason is not none}
        spellcheck="false"
        value={edit @typed}
        on.blur={lose_focus()}
      ></textarea>
    } else {
      <input
        id={@id}
        aria-label={label}
        aria-invalid={@reason is not none}
        autocomplete="off"
        value={edit @typed}
        on.blur={lose_focus()}
      />
    }
    if @reason is some(message) {
      <small class="danger" role="alert">{message}</small>
    } else if not hint.is_empty() {
      <small>{hint}</small>
    }
  </label>
}
