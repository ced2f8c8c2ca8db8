// The keyboard's shortcuts, which the help sheet also lists.
import widgets/shortcuts { Command }
import ./dragging
import ./editing
import ./playhead
import ./session

pub type Shortcut = undo | redo | play | tidy | help

pub live commands: List<Command<Shortcut>> = [
  Command { id: :undo, label: "Undo", keys: "mod+z" },
  Command { id: :redo, label: "Redo", keys: "mod+shift+z" },
  Command { id: :play, label: "Play or pause", keys: "p" },
  Command { id: :tidy, label: "Tidy the graph", keys: "t" },
  Command { id: :help, label: "Show this help", keys: "?" },
]

pub var shows_help = false
var listener = shortcuts.Listener()

pub fn show_help(is_shown: Bool) { @shows_help = is_shown }

pub fn press(event: KeyEvent) {
  if event.key == "Escape" { dragging.abandon() }
  shortcut = @listener.press(event, @commands) else return

  // What's being dragged may be about to move, or to go.
  dragging.abandon()
  match shortcut {
    :undo => session.step_back()
    :redo => session.step_forward()
    :play => playhead.play_or_pause()
    :tidy => editing.tidy()
    :help => show_help(true)
  }
}
