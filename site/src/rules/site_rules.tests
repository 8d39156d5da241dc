import json

test "the starting rules tell the face and the cart apart" {
  rules = SiteRules()
  expect rules.role(:face).remedy == some(:change)
  expect rules.role(:cart).remedy == some(:clean)
  expect rules.role(:device).is_protected and rules.role(:tweezers).is_protected
  expect not rules.role(:logbook).is_protected and not rules.role(:logbook).is_source()
}

test "a site's own rules read back from JSON" (spot: Spot, thing: Thing) {
  var rules = SiteRules()
  rules.set(spot, thing)
  expect json.decode<SiteRules>(json.encode(rules)).thing(spot) == thing
}

test "rules that leave a spot out can't be read" {
  expect json.try_decode<SiteRules>(`{"things": []}`) is none
}
