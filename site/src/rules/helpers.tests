// What the tests of the rules share.
import ./report { Report, assess }
import ./shot { Shot }

pub fn report_of(shot: Shot) -> Report {
  :listed(report) = assess(shot) else panic("the shot is within the limits")
  report
}
