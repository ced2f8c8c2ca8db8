import ./examples { Example }
import ./report
import ./shot { Socket }
import ./wiring

test "an order says so if a missing wire may hide more frames" {
  shot = wiring.disconnect(Example.rewind.shot(), Socket { box: 4, input: :b })
  :listed(found) = report.assess(shot) else panic("the example is listed")
  warning = "Incomplete: Turn around needs input B for 1037-1072, but nothing is wired to it."
  expect as_message(found).lines() == [
    "Frames to order for Vase rewind (1001-1072)",
    "Dust element: 1021-1025 (5 frames)",
    warning,
  ]
  expect csv.rows(as_csv(found), ',')[3][0] == warning
}
