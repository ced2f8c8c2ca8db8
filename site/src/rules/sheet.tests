import ./examples { Example }
import ./helpers { report_of }
import ./shot { Box, Name }
import ./wiring

// The rewind example, with another name for its dust element.
fn rows_with(name: Name) -> List<List<Text>> {
  shot = Example.rewind.shot()
  dust = shot.find(2) else panic("the example has its dust")
  report = report_of(wiring.update(shot, Box { ..dust, name }))
  csv.rows(as_csv(report), ',')
}

test "every source has a row, and a name keeps its commas, quotes and line breaks" {
  expect rows_with("Dust, \"fine\"\nv2") == [
    ["Source", "Needed", "On hand", "To order", "Frames to order"],
    ["Vase plate", "frames 1001-1036", "frames 1001-1040", "", "0"],
    ["Dust, \"fine\"\nv2", "frames 1001-1025", "frames 1001-1020", "frames 1021-1025", "5"],
  ]
}

test "a name can't run as a formula" { expect rows_with("=1+1")[2][0] == "'=1+1" }
