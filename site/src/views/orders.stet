// The list of what to order from each source, and the ways to send it.
import browser
import fields
import icons { Icon }
import extra/data_table { column }
import widgets/toasts
import ../rules/frames { FrameSet }
import ../rules/notation
import ../rules/order
import ../rules/report { Report, Source }
import ../rules/shared_names { shared_names_in }
import ../rules/sheet
import ./marks { FrameList }

// The copy and the download have every piece, however many there are.
const most_pieces_shown = 200

data Row { id: Int, source: Text, needed: Text, on_hand: Text, missing: Text, count: Int }
Row is fields.Fields

fn row_for(source: Source) -> Row {
  Row {
    id: source.id,
    source: source.name,
    needed: listed(source.needed),
    on_hand: listed(source.on_hand),
    missing: listed(source.missing),
    count: source.missing.count(),
  }
}

fn listed(set: FrameSet) -> Text {
  if set.is_empty() { "None" } else { notation.write_briefly(set, most_pieces_shown) }
}

action copy_order(message: Text) {
  skip if running

  if await Clipboard.write(message) {
    toasts.show("The order is copied.", kind: :success)
  } else {
    toasts.show("This browser wouldn't copy it. Download it instead.", kind: :error)
  }
}

// Without the byte order mark, Excel garbles a name's accents.
fn download_order(report: Report) {
  Files.download(File(["\u{feff}{sheet.as_csv(report)}"], "{report.shot.name} order.csv"))
}

pub view Orders(report: Report) {
  live rows = report.sources.map(source => row_for(source))
  live columns = [
    column("source", "Source"),
    column("needed", "Needed", sortable: false),
    column("on_hand", "On hand", sortable: false),
    column("missing", "To order", sortable: false),
    column("count", "Frames to order", width: 150, numeric: true),
  ]
  live table = data_table.table(@rows, row => "{row.id}", @columns, is_paged: false)

  <section class="panel orders" aria-label="Order list">
    <header>
      <h2>"Order list"</h2>
      <button class="small ghost end" on.click={download_order(report)}>
        <Icon name={icons.download}/>"Download CSV"
      </button>
      <button
        class="small primary"
        disabled={report.missing_count() == 0}
        on.click={copy_order(order.as_message(report))}
      >
        <Icon name={icons.copy_icon}/>"Copy the order"
      </button>
    </header>
    for shared in shared_names_in(report.shot) {
      <p class="alert warning" role="alert">"{shared.count} sources are named “{shared.name}”."</p>
    }
    for source in report.sources {
      if source.past_ends.is_empty() { continue }
      <p class="alert warning" role="alert">
        "“{source.name}” repeats an end frame where it's asked for frames outside its Clip range: "
        <FrameList text={listed(source.past_ends)}/>
      </p>
    }
    <data_table.Table
      table={@table}
      class="sources"
      label="Sources"
      empty="The shot has no sources yet."
    >
      view cell(row, field) {
        text = @table.cell_text(row, field)
        <div class="cell" class.short={row.count > 0 and field is "missing" | "count"}>
          match field {
            "source" => "{text}"
            "count" => "{row.count.with_commas()}"
            else => <FrameList text={text}/>
          }
        </div>
      }
    </data_table.Table>
  </section>
}
