// Which Frames Are Needed: works backward from a delivery to the source frames that it takes.
import widgets/dialog
import widgets/toasts
import widgets/tooltips
import ./rules/order
import ./state/commands
import ./state/editing
import ./state/playhead
import ./state/presses
import ./state/session
import ./views/curve_panel { CurvePanel }
import ./views/graph_panel { GraphPanel }
import ./views/help { Help }
import ./views/inspector { Inspector }
import ./views/orders { Orders }
import ./views/timeline { Timeline }
import ./views/toolbar { Toolbar }
import ./views/verdict { Verdict }
import ./views/viewer { Viewer }

// Whatever the page copies is an order, just as it was proved.
claim before Clipboard.write(text) {
  any order.as_message(_) returned message { text == message }
}

view Page() {
  <div
    class="app dark"
    on.keydown={commands.press(event)}
    on.pointerdown={presses.keep_press(event)}
    on.mousedown={presses.begin_tap(event)}
    on.mouseup={presses.end_tap(event)}
  >
    <Toolbar/>
    <main>
      <StorageProblem/>
      <Verdict/>
      <GraphPanel/>
      <Inspector key={editing.chosen.id} box={editing.chosen}/>
      if editing.chosen.effect is :ramp(ramp) { <CurvePanel box={editing.chosen} ramp={ramp}/> }
      if session.report is some(report) {
        <Timeline report={report}/>
        if playhead.recipe is some(recipe) { <Viewer report={report} recipe={recipe}/> }
        <Orders report={report}/>
      }
    </main>
    if commands.shows_help { <Help on.close={commands.show_help(false)}/> }
    <dialog.ConfirmDialog/>
    <toasts.ToastList/>
    <tooltips.Tooltips/>
  </div>
}

view StorageProblem() {
  if session.has_save_failed {
    <p class="storage-problem alert danger" role="alert">
      "This browser couldn't keep the latest change. Save it to a file before you leave."
    </p>
  } else if session.is_unreadable {
    <p class="storage-problem alert warning" role="alert">
      "The shot that this browser kept couldn't be read, so this is an example."
    </p>
  }
}
