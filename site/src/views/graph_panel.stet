// The board, under the buttons that add boxes to it.
import icons { Icon }
import ../rules/kinds { Kind }
import ../state/editing
import ./board { Board }
import ./marks { KindIcon }

pub view GraphPanel() {
  <section class="panel graph" aria-label="Graph">
    <header>
      <h2>"Graph"</h2>
      <div class="palette" role="group" aria-label="Add a box">
        <span class="muted">"Add"</span>
        for kind in Kind.all {
          if kind is :delivery { continue }
          <button
            class="small ghost"
            aria-label="Add {kind.label}"
            data-tip={kind.purpose}
            on.click={editing.add(kind)}
          >
            <KindIcon kind={kind}/>{kind.label}
          </button>
        }
      </div>
      <button class="small ghost end" data-tip="Line the boxes up" on.click={editing.tidy()}>
        <Icon name={icons.workflow}/>"Tidy"
      </button>
    </header>
    <Board/>
  </section>
}
