// What stands at a site's bench, and what the site asks of a glove that touches each thing.
import json { Json }
import unicode
import ./acts { Hand }
import ./meaning

must only panic explicitly

// What it takes to get contamination off a glove. A change removes all that a cleaning does.
pub type Remedy = clean | change

// A source is always dirty, and its role says what a glove needs after touching it. Everything else
// starts out clean, and keeps whatever is left on it. Only a clean glove may touch a product or a
// tool, but any glove may touch a shared surface.
pub table Role | remedy: Remedy? | is_protected: Bool {
  change_after | :change         | false
  clean_after  | :clean          | false
  product      | none            | true
  tool         | none            | true
  shared       | none            | false
}

pub fn Role.is_source(self) -> Bool { @remedy is not none }

// The places in the picture of the bench. Each is named for what usually stands there, but a site
// can put something else in it.
pub type Spot =
  | face
  | gown
  | cart
  | bin
  | phone
  | computer
  | microscope
  | adhesive
  | tweezers
  | driver
  | device
  | parts
  | pouch
  | cutters
  | logbook
  | bench_top

// Each of these has a drawing in site/public/things.
pub table Picture | label: Str {
  face            | "Face"
  gown            | "Gown"
  cart            | "Cart"
  bin             | "Waste bin"
  phone           | "Phone"
  computer        | "Computer"
  microscope      | "Microscope"
  adhesive        | "Adhesive"
  tweezers        | "Tweezers"
  driver          | "Driver"
  device          | "Device"
  parts           | "Parts tray"
  pouch           | "Pouch"
  cutters         | "Cutters"
  logbook         | "Logbook"
  bench_top       | "Bench top"
  chair           | "Chair"
  carton          | "Carton"
  fixture         | "Fixture"
  tubing          | "Tubing"
}

pub type Name = Text where not it.is_blank(), "Give it a name."

// A product leaves with each unit, as a device does, or stays on the bench, as a tray of parts
// does.
pub type Home = unit | bench

pub table usual_home(spot: Spot) -> Home {
  :device or :pouch => :unit
  else              => :bench
}

// A thing that the site doesn't have is left off the pad. It keeps its name and its role, so a
// touch that was already recorded still counts. With no `home`, it has its spot's usual one.
pub data Thing {
  name: Name,
  picture: Picture,
  role: Role,
  is_present: Bool = true,
  home: Home? = none,
}

pub type SiteRules { things: Map<Spot, Thing> } where Spot.all.all(spot => things.has(spot))

pub SiteRules is Json

// The rules that a site starts from. They're an example, and come from no standard.
pub fn SiteRules.new() -> SiteRules {
  claim result.has_good_names()

  rules = SiteRules { things: Map.of(Spot.all, spot => (spot, usual_thing(spot))) }
  if rules.first_bad_name() is not none { panic("each picture has a short label of its own") }
  rules
}

pub fn SiteRules.thing(self, spot: Spot) -> Thing {
  claim never panics
  claim @things.get(spot) == result

  @things.get(spot) else panic("every spot has a thing")
}

pub fn SiteRules.role(self, spot: Spot) -> Role {
  claim @things.get(spot)?.role == result

  @thing(spot).role
}

pub fn SiteRules.home(self, spot: Spot) -> Home { @thing(spot).home else usual_home(spot) }

pub fn SiteRules.is_part_of_unit(self, spot: Spot) -> Bool {
  claim result == meaning.is_part_of_unit(self, spot)

  @role(spot) == :product and @home(spot) == :unit
}

// A name's length is in UTF-16 units, as a browser's field counts it.
pub const longest_name = 24

pub fn is_overlong(name: Str) -> Bool { name.utf16_size() > longest_name }

pub type BadName = invisible | too_long(Spot) | taken(Spot) | taken_by_glove(Spot)

// Whether a name is short enough, shows, and tells this spot from the other things and the gloves.
pub spec fn SiteRules.is_good_name(self, name: Str, spot: Spot) -> Bool {
  name.utf16_size() <= 24
    and not name_key(name).is_empty()
    and every hand: Hand { name_key(hand.glove_name()) != name_key(name) }
    and every other: Spot {
      other == spot or name_key(@thing(other).name) != name_key(name)
    }
}

// This is asked of the rules that a site takes on, and isn't a claim on the type. Files with bad
// names used to load, and the reports that were saved with those have to stay readable.
pub spec fn SiteRules.has_good_names(self) -> Bool {
  every spot: Spot { @is_good_name(@thing(spot).name, spot) }
}

pub fn SiteRules.set(edit self, spot: Spot, take thing: Thing) {
  claim succeeds == (old self).is_good_name((old thing).name, spot)
  claim if fails { identical(self, old self) } else { @thing(spot) == old thing }
  claim every other: Spot { other == spot or @thing(other) == (old self).thing(other) }
  claim if (old self).has_good_names() { @has_good_names() }

  if @judge_name(thing.name, spot) is some(problem) { fail problem }

  // allow(slow-guard): there are only sixteen spots to check.
  @things[spot] = thing
}

pub fn SiteRules.first_bad_name(self) -> BadName? {
  claim (result is none) == @has_good_names()

  for spot in Spot.all {
    if @judge_name(@thing(spot).name, spot) is some(problem) { return problem }
  }

  none
}

fn SiteRules.judge_name(self, name: Str, spot: Spot) -> BadName? {
  claim (result is none) == @is_good_name(name, spot)

  if is_overlong(name) { return :too_long(spot) }
  key = name_key(name)
  if key.is_empty() { return :invisible }
  if Hand.all.any(hand => name_key(hand.glove_name()) == key) { return :taken_by_glove(spot) }
  is_taken = Spot.all.any(other => other != spot and name_key(@thing(other).name) == key)
  if is_taken { :taken(spot) } else { none }
}

// Names that have the same key can't be told apart on a page, which draws a run of spaces as one.
pub fn name_key(name: Str) -> Text {
  var seen = ""
  for char in name.chars {
    if not unicode.is_default_ignorable(char) { seen.push_char(char) }
  }

  unicode.name_key(unicode.words(seen).join(" "))
}

fn usual_thing(spot: Spot) -> Thing {
  picture = Picture.from_name(spot.name) else panic("every spot is named for a picture")
  Thing { name: picture.label, picture, role: usual_role(spot) }
}

table usual_role(spot: Spot) -> Role {
  :face or :bin                         => :change_after
  :gown or :cart or :phone or :computer => :clean_after
  :device or :parts or :pouch           => :product
  :microscope or :adhesive or :tweezers or :driver or :cutters => :tool
  :logbook or :bench_top                => :shared
}
