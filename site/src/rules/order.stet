// The order as it leaves the page, in a message.
import ./loose_ends { LooseEnd }
import ./notation
import ./report { Report, Source }
import ./spelling { spells }

// A heading, a line for each source that's short of frames, and a warning for each missing wire.
pub fn as_message(report: Report) -> Text {
  spec lines = result.parts('\n')
  spec short = report.sources.filter(source => not source.missing.is_empty())
  claim lines.size == 1 + short.size + report.loose_ends.size
  claim lines[0].starts_with("Frames to order for ")
  claim every at, source in short { orders_from(lines[1 + at], source) }
  claim every line in lines[1 + short.size..] { line.starts_with("Incomplete: ") }

  orders =
    report.sources.filter(source => not source.missing.is_empty()).map(source => order_line(source))
  warnings = report.loose_ends.map(end => warning(end))
  all = [heading(report)] + orders + warnings
  proof joined_lines_read_back(all)
  all.join("\n")
}

// The line is "Name: frames (count)", where the frames are just those that the source is missing.
pub spec fn orders_from(line: [u8], source: Source) -> Bool {
  count = source.missing.tally()
  start = source.name.replace("\r", " ").replace("\n", " ") + ": "
  end = " (" + decimal_with_commas(count) + if count == 1 { " frame)" } else { " frames)" }
  start.size + end.size <= line.size
    and line.starts_with(start)
    and line.ends_with(end)
    and spells(line[start.size..line.size - end.size], source.missing)
}

fn heading(report: Report) -> Text {
  claim result.starts_with("Frames to order for ") and not result.has('\n')

  "Frames to order for {on_one_line(report.shot.name)} ({notation.write_run(report.shot.range())})"
}

fn order_line(source: Source) -> Text {
  claim orders_from(result, source) and not result.has('\n')

  count = source.missing.count().with_noun("frame", "frames")
  "{on_one_line(source.name)}: {notation.write(source.missing)} ({count})"
}

fn warning(end: LooseEnd) -> Text {
  claim result.starts_with("Incomplete: ") and not result.has('\n')

  "Incomplete: {on_one_line(describe(end))}"
}

// A name in a shot's file may have a line break, and what follows it would read as another order.
fn on_one_line(text: Str) -> Text { text.replace("\r", " ").replace("\n", " ") }

proof fn joined_lines_read_back(lines: [[u8]]) {
  require lines.size > 0 and every line in lines { not line.has('\n') }
  decreases lines.size
  claim lines.join("\n").parts('\n') == lines

  if lines.size > 1 { joined_lines_read_back(lines[..lines.size - 1]) }
}

pub fn describe(end: LooseEnd) -> Text {
  frames = notation.write_briefly(end.frames, 4)
  "{end.name} needs input {end.socket.input.label} for {frames}, but nothing is wired to it."
}
