import ./site_rules { SiteRules }

test "a surface is listed until it's wiped, and a product even after it's replaced" {
  acts: List<Act> = [
    :touch(:right, :face),
    :touch(:right, :logbook),
    :touch(:right, :driver),
    :touch(:right, :parts),
    :touch(:left, :cart),
    :renew(:driver),
    :renew(:parts),
  ]
  expect jobs_left(Findings(SiteRules(), acts))
    == [:glove(:left, :clean), :glove(:right, :change), :wipe([:logbook]), :review([:parts])]
  expect jobs_left(Findings(SiteRules(), [])).is_empty()
}

fn acts_for(job: Job) -> List<Act> {
  match job {
    :glove(hand, :clean) => [:clean(hand)]
    :glove(hand, :change) => [:change(hand)]
    :wipe(spots) | :review(spots) => spots.map(spot => Act.renew(spot))
  }
}

test "once the jobs are done, work can go on without spreading anything" (acts: [Act]) {
  rules = SiteRules()
  start = [Act.touch(:left, :face), Act.touch(:right, :cart)] + acts
  done = start + jobs_left(Findings(rules, start)).flat_map(job => acts_for(job))
  findings = Findings(rules, done)
  expect findings.contaminated(done.size).is_empty()
  for hand in Hand.all { expect findings.load(:glove(hand), done.size) is none }
}
