// The answer in a sentence, at the top of the page.
import icons { Icon }
import ../rules/notation
import ../rules/order
import ../rules/report { Report }
import ../state/session
import ./marks { FrameList }

pub view Verdict() {
  <section class="verdict" role="status" aria-label="Verdict">
    match session.outcome {
      :listed(report) => <Findings report={report}/>
      :unlisted(reason) => <Line tone="bad" headline="This shot asks for too much">{reason}</Line>
    }
  </section>
}

view Findings(report: Report) {
  missing = report.missing_count()
  total = report.shot.range().count()

  if report.loose_ends.first() is some(end) {
    <Line tone="bad" headline="A wire is missing">{order.describe(end)}</Line>
  } else if missing == 0 {
    <Line tone="good" headline="Every needed frame is on hand">
      "The delivery's {total.with_noun("frame", "frames")} can be made now."
    </Line>
  } else {
    <Line tone="short" headline="{missing.with_noun("frame", "frames")} to order">
      "That holds up {report.blocked().count().with_commas()} of {total.with_noun("delivered frame", "delivered frames")}: "
      <FrameList class="blocked" text={notation.write_briefly(report.blocked(), 6)}/>
    </Line>
  }
}

view Line(tone: Literal, headline: Str, children: view()) {
  <h2 class={tone}>
    <Icon name={if tone == "good" { icons.circle_check } else { icons.triangle_alert }}/>
    {headline}
  </h2>
  <p>children()</p>
}
