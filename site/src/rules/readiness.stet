// Whether the shot can be made now, which is the first thing that the page says.
import ./frames { FrameSet }
import ./loose_ends { LooseEnd }
import ./needs { asked_frames_are_exact }
import ./report { Report }
import ./shortfall

// A missing wire comes first, since there may be more to order behind it.
pub type Readiness = unwired(LooseEnd) | short(to_order: Int, held_up: FrameSet) | ready

pub fn readiness_of(report: Report) -> Readiness {
  claim never panics

  // Nobody is told that all is on hand while a delivered frame can't be made, or kept waiting when
  // every one can.
  claim (result is :ready) == every frame: Int { not report.is_held_up_at_delivery(frame) }

  claim if report.loose_ends.first() is some(end) {
    result == :unwired(end)
  } else {
    result is not :unwired(_)
  }

  claim if result is :short(to_order, held_up) {
    to_order == report.missing_count()
      and to_order > 0
      and every frame: Int { held_up.holds(frame) == report.is_held_up_at_delivery(frame) }
  }

  proof every_lack_is_reported(report)
  proof shortfall.all_can_be_made_unless_one_is_lacking(report.needs)
  if report.loose_ends.first() is some(end) { return :unwired(end) }
  to_order = report.missing_count()
  if to_order == 0 { :ready } else { :short(to_order, report.held_up_at_delivery()) }
}

proof fn every_lack_is_reported(report: Report) {
  claim shortfall.lacks_nothing(report.needs)
    == (report.loose_ends.is_empty()
      and every source in report.sources { source.missing.is_empty() })

  asked_frames_are_exact(report.needs)
}
