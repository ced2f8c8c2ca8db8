// The shot that's open, which is saved in the browser, and what follows from it.
import storage
import extra/undo
import ../rules/examples { Example }
import ../rules/report { Report, assess }
import ../rules/shot { Shot }

const most_undo_steps = 200

var history = undo.History<Shot>.new(most_undo_steps)

// Undo would otherwise erase what another tab has just done.
live store = storage.slot(
  "shot",
  Example.chase.shot(),
  shows_notice: false,
  on.outside_change: @history.clear(),
)

pub live shot = @store.value
pub live outcome = assess(@shot)
pub live report: Report? = if @outcome is :listed(listed) { listed } else { none }
pub live is_unreadable = @store.is_unreadable
pub live has_save_failed = @store.has_failed
pub live can_undo = @history.can_undo()
pub live can_redo = @history.can_redo()

// Makes a change as one step, which Undo takes back.
pub fn change_to(changed: Shot) {
  if changed == @shot { return }
  @history.record(@shot)
  @store.set(changed)
}

pub fn step_back() {
  var restored = copy @shot
  if @history.undo(edit restored) { @store.set(restored) }
}

pub fn step_forward() {
  var restored = copy @shot
  if @history.redo(edit restored) { @store.set(restored) }
}
