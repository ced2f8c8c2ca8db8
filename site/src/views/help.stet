// How to use the page, and the rules that it goes by.
import widgets/dialog
import widgets/shortcuts
import ../state/commands

pub view Help(on.close) {
  <dialog.Dialog class="help" aria-label="Help" on.close={on.close()}>
    <header>
      <h2>"How it works"</h2>
      <button class="small" on.click={on.close()}>"Close"</button>
    </header>
    <ol>
      <li>
        <strong>"Wire the shot. "</strong>
        "A new box goes after the chosen one. Drag from a box's right dot to another box to wire them, or pull a wire off its left dot. Delete removes the box that has the focus."
      </li>
      <li>
        <strong>"Say what's wanted and what's on hand. "</strong>
        "Give the Delivery its range, and each source its frames. The page works backward to what must be ordered."
      </li>
      <li>
        <strong>"Ask about a frame. "</strong>
        "Select a source frame to see what it would spoil, and hold Shift for a range. Select a delivered frame to see what it's made from. The arrow keys step along a strip."
      </li>
    </ol>
    <h3>"The rules"</h3>
    <ul>
      <li>"Needed frames are exact. A gap is never filled in, and no handles are added."</li>
      <li>"Each box makes whole frames, so a time between two frames takes both."</li>
      <li>"An input that can't be seen in a frame is never asked for it."</li>
      <li>"Past the ends of its Clip range, a source repeats its first or last frame."</li>
    </ul>
    <p class="muted">
      "The picture is a stand-in, mixed as your graph would mix it. No footage is read, and nothing leaves this browser."
    </p>
    <h3>"Keys"</h3>
    <shortcuts.Sheet commands={commands.commands}/>
  </dialog.Dialog>
}
