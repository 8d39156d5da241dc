import ./site_rules { SiteRules }

test "a span changes color when worse contamination arrives, and ends when it's cleared" {
  acts: List<Act> = [
    :touch(:left, :cart), :touch(:left, :device), :touch(:left, :face), :change(:left),
    :touch(:right, :logbook),
  ]
  findings = Findings(SiteRules(), acts)
  expect lanes(findings) == [
    :thing(:face), :thing(:cart), :glove(:left), :glove(:right), :thing(:logbook), :thing(:device),
  ]
  expect spans(findings, :glove(:left))
    == [Span { from: 0, to: 2, load: :clean }, Span { from: 2, to: 3, load: :change }]
  expect spans(findings, :thing(:device)) == [Span { from: 1, to: 5, load: :clean }]
}

test "the spans agree with the findings at every moment" (acts: [Act]) {
  findings = Findings(SiteRules(), [Act.touch(:left, :cart), Act.touch(:right, :face)] + acts)
  for place in lanes(findings) {
    all = spans(findings, place)
    for step in 0..findings.acts.size {
      expect all.first_where(span => span.from <= step < span.to)?.load
        == findings.load(place, step + 1)
    }
  }
}
