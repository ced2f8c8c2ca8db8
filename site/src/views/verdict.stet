// The answer in a sentence, at the top of the page.
import icons { Icon }
import ../rules/notation
import ../rules/order
import ../rules/readiness { readiness_of }
import ../rules/report { Report }
import ../state/session
import ./marks { FrameList }

pub view Verdict() {
  <section class="verdict" role="status" aria-label="Verdict">
    match session.outcome {
      :listed(report) => <Findings report={report}/>
      :unlisted(reason) => <Line tone="bad" headline="This shot asks for too much">{reason}</Line>
    }
  </section>
}

view Findings(report: Report) {
  total = report.shot.range().count()

  match readiness_of(report) {
    :unwired(end) => <Line tone="bad" headline="A wire is missing">{order.describe(end)}</Line>
    :ready => <Line tone="good" headline="Every needed frame is on hand">
      "The delivery's {total.with_noun("frame", "frames")} can be made now."
    </Line>
    :short(to_order, held_up) => <Line
      tone="short"
      headline="{to_order.with_noun("frame", "frames")} to order"
    >
      "That holds up {held_up.count().with_commas()} of {total.with_noun("delivered frame", "delivered frames")}: "
      <FrameList class="held-up" text={notation.write_briefly(held_up, 6)}/>
    </Line>
  }
}

view Line(tone: Literal, headline: Str, children: view()) {
  <h2 class={tone}>
    <Icon name={if tone == "good" { icons.circle_check } else { icons.triangle_alert }}/>
    {headline}
  </h2>
  <p>children()</p>
}
