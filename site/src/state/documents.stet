// Putting another shot in place of the one that's open, and saving one as a file.
import browser
import json
import widgets/dialog
import widgets/toasts
import ../rules/examples { Example }
import ../rules/report { Damage }
import ../rules/shot { Shot }
import ./camera
import ./editing
import ./picks
import ./playhead
import ./session

// The shot as it was last saved to a file, or opened.
var filed: Shot? = none

pub action open_example(example: Example) {
  skip if running

  await replace_with(example.shot(), example.damage())
}

pub action open_blank() {
  skip if running

  await replace_with(examples.blank(), none)
}

pub action open_file(file: File) {
  skip if running

  text = if await starts_as_json(file) { await Files.read_text(file) } else { none }
  if json.try_decode<Shot>(text else "") is some(opened) {
    await replace_with(opened, none)
  } else {
    toasts.show("{Files.name(file)} isn't a shot that this page saved.", kind: :error)
  }
}

// Footage that's chosen by mistake may be too large to read. Size can't tell it from a shot, whose
// lists of frames may take many megabytes.
fn starts_as_json(file: File) -> Bool {
  start = await Files.read_bytes(Files.slice(file, 0, 1024)) else return false
  (start.strip_prefix("\u{feff}") else start[..]).trim().starts_with("\{")
}

pub fn save_file() {
  Files.download(File([json.encode(session.shot)], "{session.shot.name}.json"))
  @filed = session.shot
}

fn replace_with(opened: Shot, damage: Damage?) {
  if has_unfiled_work() {
    question = "Replace {session.shot.name}?"
    detail = "It isn't saved to a file. Undo can bring it back, but only until this page is closed or reloaded."
    if not await dialog.confirm(question, detail: detail, accept: "Replace") { return }
  }

  session.change_to(opened)
  @filed = opened
  editing.choose(opened.delivery().id)
  picks.set_damage(damage)
  playhead.rewind()
  camera.reset(none)
}

fn has_unfiled_work() -> Bool {
  session.shot != @filed
    and session.shot != examples.blank()
    and not Example.all.any(example => example.shot() == session.shot)
}
