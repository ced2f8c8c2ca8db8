// Which Frames Are Needed: works backward from a delivery to the source frames that it takes.
import widgets/toasts
import widgets/tooltips
import ./state/dragging
import ./state/editing
import ./state/playhead
import ./state/session
import ./views/graph_panel { GraphPanel }
import ./views/inspector { Inspector }
import ./views/orders { Orders }
import ./views/timeline { Timeline }
import ./views/toolbar { Toolbar }
import ./views/verdict { Verdict }
import ./views/viewer { Viewer }

view Page() {
  <div class="app dark" on.keydown.escape={dragging.abandon()}>
    <Toolbar/>
    <main>
      <Verdict/>
      <GraphPanel/>
      <Inspector key={editing.chosen.id} box={editing.chosen}/>
      if session.report is some(report) {
        <Timeline report={report}/>
        if playhead.recipe is some(recipe) { <Viewer report={report} recipe={recipe}/> }
        <Orders report={report}/>
      }
    </main>
    <toasts.ToastList/>
    <tooltips.Tooltips/>
  </div>
}
