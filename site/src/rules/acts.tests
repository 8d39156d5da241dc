test "only a touch of a source is an exposure, and it isn't a contact" {
  rules = SiteRules()
  face = Act.touch(:left, :face)
  expect face.exposure(rules) == Exposure { hand: :left, source: :face, remedy: :change }
  expect face.contact(rules) is none

  tweezers = Act.touch(:right, :tweezers)
  expect tweezers.exposure(rules) is none
  expect tweezers.contact(rules) == (Place.glove(:right), Place.thing(:tweezers))
}

test "a cleaning leaves whatever needs a change" {
  expect Act.clean(:left).clears(SiteRules(), :glove(:left), :clean)
  expect not Act.clean(:left).clears(SiteRules(), :glove(:left), :change)
  expect not Act.clean(:left).clears(SiteRules(), :glove(:right), :clean)
}
