import json

test "the starting rules tell the face and the cart apart" {
  rules = SiteRules()
  expect rules.role(:face).remedy == some(:change)
  expect rules.role(:cart).remedy == some(:clean)
  expect rules.role(:device).is_protected and rules.role(:tweezers).is_protected
  expect not rules.role(:logbook).is_protected and not rules.role(:logbook).is_source()
}

// This goes around `set`, since rules that were saved with a bad name have to read back too.
test "a site's own rules read back from JSON" (spot: Spot, thing: Thing) {
  var rules = SiteRules()
  rules.things[spot] = thing
  expect json.decode<SiteRules>(json.encode(rules)).thing(spot) == thing
}

test "rules that leave a spot out can't be read" {
  expect json.try_decode<SiteRules>(`{"things": []}`) is none
}

test "rules with a blank name can't be read" {
  expect json.try_decode<SiteRules>(json.encode(SiteRules()).replace(`"Cart"`, `" "`)) is none
}

fn rename_cart(name: Name) -> SiteRules {
  var rules = SiteRules()
  rules.set(:cart, Thing { ..rules.thing(:cart), name })
  rules
}

test "a name that looks like another thing's is refused" {
  name = each("Device", "DEVICE", " Device ", "Parts  tray", "Parts\u{a0}tray", "De\u{200b}vice")
  expect rename_cart(name) fails BadName.taken(:cart)
}

test "a thing may keep its name, or take one that's only close to another's" {
  name = each("Cart", "CART", "Device 2", "Dévice", "Partstray")
  expect rename_cart(name).thing(:cart).name == name
}

test "a name's length is counted as the form's field counts it" {
  (letter, most) = each(("x", 24), ("é", 24), ("𠮷", 12))
  expect rename_cart(letter.repeat(most)) succeeds
  expect rename_cart(letter.repeat(most) + "x") fails BadName.too_long(:cart)
}

test "a bad name is found in any spot, even one that's left off the pad" {
  (spot, is_present) = (each(Spot.all), each(true, false))
  var rules = SiteRules()
  expect rules.first_bad_name() is none
  rules.things[spot] = Thing { ..rules.thing(spot), name: "x".repeat(25), is_present }
  expect rules.first_bad_name() == some(:too_long(spot))
  rules.things[spot] = Thing {
    ..rules.thing(spot),
    name: if spot == :face { "Gown" } else { "Face" },
  }

  expect rules.first_bad_name() == some(:taken(:face))
}
