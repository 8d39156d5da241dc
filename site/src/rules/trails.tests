// Where the first act's contamination is once all the acts are done.
fn ends_on(acts: [Act]) -> List<Place> {
  trail = follow_all(SiteRules(), acts)[0]
  trail.stays.filter(stay => stay.cleared == acts.size).map(stay => stay.place)
}

test "contamination goes from a glove to a tool, the other glove and the product" {
  acts: List<Act> = [
    :touch(:left, :face),
    :touch(:left, :tweezers),
    :touch(:right, :tweezers),
    :touch(:right, :device),
  ]
  expect ends_on(acts) == [:glove(:left), :thing(:tweezers), :glove(:right), :thing(:device)]
}

test "a tool that was put down before it was dirtied passes nothing on" {
  acts: List<Act> = [
    :touch(:left, :face),
    :touch(:right, :tweezers),
    :touch(:left, :tweezers),
    :touch(:right, :device),
  ]
  expect ends_on(acts) == [:glove(:left), :thing(:tweezers)]
}

test "changing one glove clears neither the other nor a tool" {
  acts: List<Act> = [:touch(:left, :cart), :join, :touch(:left, :driver), :change(:left)]
  expect ends_on(acts) == [:glove(:right), :thing(:driver)]
}

test "a fresh glove picks it up again from the tool, unless that was wiped" {
  start: List<Act> = [:touch(:left, :cart), :touch(:left, :driver), :change(:left)]
  expect ends_on(start + [:touch(:left, :driver)]) == [:thing(:driver), :glove(:left)]
  expect ends_on(start + [:renew(:driver), :touch(:left, :driver)]).is_empty()
}

test "a cleaning is enough after the cart, but not after the face" {
  expect ends_on([:touch(:left, :cart), :clean(:left)]).is_empty()
  expect ends_on([:touch(:left, :face), :clean(:left)]) == [:glove(:left)]
}

test "a source doesn't pass on what another source left" {
  expect ends_on([:touch(:left, :face), :touch(:left, :cart), :touch(:right, :cart)])
    == [:glove(:left)]
}
