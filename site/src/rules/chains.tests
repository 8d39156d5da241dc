// Each chain of the first miss, as its source and then each place with the step that reached it.
fn chains_of(acts: [Act]) -> List<Text> {
  explain(Findings(SiteRules(), acts), 0).map(chain => {
    links = chain.stays.map(stay => match stay.place {
      :glove(hand) => "{hand.name}@{stay.arrived}"
      :thing(spot) => "{spot.name}@{stay.arrived}"
    })

    "{chain.source.name} {links.join(" ")}"
  })
}

test "a chain that's the start of a longer one isn't shown twice" {
  acts: List<Act> = [
    :touch(:left, :face),
    :touch(:left, :tweezers),
    :touch(:left, :driver),
    :touch(:right, :tweezers),
    :touch(:right, :device),
  ]
  expect chains_of(acts) == ["face left@0 driver@2", "face left@0 tweezers@1 right@3 device@4"]
  expect reached(Findings(SiteRules(), acts), 0) == [:tweezers, :driver, :device]
}

test "each source gets a chain, but one that's touched again doesn't" {
  acts: List<Act> = [
    :touch(:left, :cart), :touch(:left, :face), :touch(:left, :cart), :touch(:left, :device),
  ]
  expect chains_of(acts) == ["cart left@0 device@3", "face left@1 device@3"]
}

test "a chain leads through a shared surface and the other glove" {
  acts: List<Act> = [
    :touch(:left, :bin), :touch(:left, :logbook), :change(:left), :touch(:right, :logbook), :join,
    :touch(:left, :parts),
  ]
  expect chains_of(acts) == ["bin left@0 logbook@1 right@3 left@4 parts@5"]
}

test "every source, and everything reached, is in some chain" (acts: [Act]) {
  findings = Findings(SiteRules(), [Act.touch(:left, :face), Act.touch(:right, :cart)] + acts)
  for index in 0..findings.misses.size {
    all = explain(findings, index)
    for source in sources(findings, index) { expect all.any(chain => chain.source == source) }
    for spot in reached(findings, index) {
      expect all.any(chain => chain.stays.any(stay => stay.place == :thing(spot)))
    }
  }
}

test "the chain to a thing is the one that got there first" {
  acts: List<Act> = [
    :touch(:left, :cart),
    :touch(:left, :logbook),
    :touch(:left, :gown),
    :touch(:left, :driver),
    :touch(:right, :logbook),
    :touch(:right, :device),
    :touch(:left, :device),
  ]
  expect chains_of(acts)
    == ["cart left@0 driver@3", "cart left@0 logbook@1 right@4 device@5", "gown left@2 driver@3"]
}

test "the second glove's miss shows its own touch, and nothing that was reached before it" {
  acts: List<Act> = [
    :touch(:left, :face), :join, :touch(:left, :driver), :touch(:left, :device),
    :touch(:right, :device),
  ]
  findings = Findings(SiteRules(), acts)
  expect reached(findings, 0) == [:driver, :device] and reached(findings, 1) == [:device]
  expect explain(findings, 1).map(chain => chain.stays.map(stay => stay.arrived)) == [[0, 1, 4]]
}
