// The small pieces that state a finding, on the pad and in a report.
import ../rules/findings { Findings, Tally, Verdict }
import ../wording

pub view Figures(tally: Tally) {
  <dl class="figures">
    <div><dt>"Needed"</dt><dd>{tally.needed()}</dd></div>
    <div class.good={tally.in_time > 0}><dt>"In time"</dt><dd>{tally.in_time}</dd></div>
    <div class.bad={tally.missed > 0}><dt>"Missed"</dt><dd>{tally.missed}</dd></div>
  </dl>
}

pub view VerdictText(findings: Findings, step: Size) {
  live verdict = findings.verdict(step)

  if @verdict != :plain {
    <span class="verdict tone-{tone(@verdict)}">
      {wording.describe_verdict(findings, @verdict)}
    </span>
  }
}

table tone(verdict: Verdict) -> Literal {
  :missed(_)       => "miss"
  :exposed(:change) or :not_enough or :in_time(true) => "change"
  :exposed(:clean) => "clean"
  :in_time(false)  => "good"
  else             => "quiet"
}
