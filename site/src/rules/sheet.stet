// The order as it leaves the page, in a spreadsheet.
import csv
import ./frames { FrameSet }
import ./loose_ends { LooseEnd }
import ./notation
import ./order
import ./report { Report, Source }
import ./spelling { spells }

pub fn as_csv(report: Report) -> Text {
  claim any table: List<List<Text>> { is_table_for(table, report) and reads_back_as(result, table) }
  claim csv.rows(result, ',') succeeds and csv.is_formula_free(result)

  written(table_for(report))
}

// The headings, a row for each source, and a warning for each missing wire.
pub spec fn is_table_for(table: [List<Text>], report: Report) -> Bool {
  table.size == 1 + report.sources.size + report.loose_ends.size
    and (every row in table { row.size == 5 })
    and table[0] == ["Source", "Needed", "On hand", "To order", "Frames to order"]
    and (every at, source in report.sources { is_row_for(table[1 + at], source) })
    and every row in table[1 + report.sources.size..] { is_warning(row) }
}

spec fn is_row_for(row: [Text], source: Source) -> Bool {
  row.size == 5
    and row[0] == source.name
    and is_cell_for(row[1], source.needed)
    and is_cell_for(row[2], source.on_hand)
    and is_cell_for(row[3], source.missing)
    and parsed_int(row[4]) == some(source.missing.tally())
}

spec fn is_cell_for(cell: [u8], set: FrameSet) -> Bool {
  if set.is_empty() { cell == "" } else { cell.starts_with("frames ") and spells(cell[7..], set) }
}

spec fn is_warning(row: [Text]) -> Bool {
  row.size == 5 and row[0].starts_with("Incomplete: ") and every cell in row[1..] { cell == "" }
}

// Whether a reader finds just these cells, but for any ' that keeps one from running as a formula.
pub spec fn reads_back_as(text: [u8], table: [List<Text>]) -> Bool {
  found = csv.table_of(text, ',')
  found.size == table.size and every at, row in table {
    found[at].size == row.size
      and every column, cell in row { csv.reads_back_as(found[at][column], cell, true) }
  }
}

fn table_for(report: Report) -> List<List<Text>> {
  claim is_table_for(result, report)

  headings: List<Text> = ["Source", "Needed", "On hand", "To order", "Frames to order"]
  [headings]
    + report.sources.map(source => row_for(source))
    + report.loose_ends.map(end => warning(end))
}

fn row_for(source: Source) -> List<Text> {
  claim is_row_for(result, source)

  [
    source.name,
    cell_for(source.needed),
    cell_for(source.on_hand),
    cell_for(source.missing),
    "{source.missing.count()}",
  ]
}

// Without a word in front, a spreadsheet would take "1-12" for a date.
fn cell_for(set: FrameSet) -> Text {
  claim is_cell_for(result, set)

  if set.is_empty() { "" } else { "frames {notation.write(set)}" }
}

fn warning(end: LooseEnd) -> List<Text> {
  claim is_warning(result)

  ["Incomplete: {order.describe(end)}", "", "", "", ""]
}

fn written(table: [List<Text>]) -> Text {
  proved require every row in table { row.size == 5 }
  claim reads_back_as(result, table)
  claim csv.rows(result, ',') succeeds and csv.is_formula_free(result)

  var out = csv.Writer.for_people(',')
  for at, row in table {
    // What's written so far reads back as the rows so far.
    invariant csv.is_written_table(out.pending_text(), table[..at], ',', true)

    spec before = out.pending_text()
    out.write_row(row)
    proof csv.written_table_grows(out.pending_text(), before, table, at, out)
  }

  proof csv.written_table_reads_back(out.pending_text(), table, ',', true)
  out.take_text()
}
