// Which Frames Are Needed: works backward from a delivery to the source frames that it takes.
import widgets/toasts
import ./state/session
import ./views/board { Board }
import ./views/orders { Orders }
import ./views/verdict { Verdict }

view Page() {
  <div class="app dark">
    <main>
      <Verdict/>
      <section class="panel" aria-label="Graph">
        <header><h2>"Graph"</h2></header>
        <Board/>
      </section>
      if session.report is some(report) { <Orders report={report}/> }
    </main>
    <toasts.ToastList/>
  </div>
}
