// The board, under the buttons that add boxes to it.
import icons { Icon }
import ../rules/kinds { Kind }
import ../rules/layout
import ../state/editing
import ../state/session
import ./board { Board }
import ./marks { KindIcon }

pub view GraphPanel() {
  <section class="panel" aria-label="Graph">
    <header>
      <h2>"Graph"</h2>
      <div class="palette" role="group" aria-label="Add a box">
        <span class="muted">"Add"</span>
        for kind in Kind.all {
          if kind is :delivery { continue }
          <button
            class="small ghost"
            aria-label="Add {kind.label}"
            data-tip={kind.purpose}
            on.click={editing.add(kind)}
          >
            <KindIcon kind={kind}/>{kind.label}
          </button>
        }
      </div>
      <button
        class="small ghost end"
        data-tip="Line the boxes up"
        on.click={session.change_to(layout.tidy(session.shot))}
      >
        <Icon name={icons.workflow}/>"Tidy"
      </button>
    </header>
    <Board/>
  </section>
}
