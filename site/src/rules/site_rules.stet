// What stands at a site's bench, and what the site asks of a glove that touches each thing.
import json { Json }
import unicode

// What it takes to get contamination off a glove. A change removes all that a cleaning does.
pub type Remedy = clean | change

// A source is always dirty, and its role says what a glove needs after touching it. Everything else
// starts out clean, and holds whatever is left on it. Only a clean glove may touch a product or a
// tool, but any glove may touch a shared surface.
pub table Role | remedy: Remedy? | is_protected: Bool {
  change_after | :change         | false
  clean_after  | :clean          | false
  product      | none            | true
  tool         | none            | true
  shared       | none            | false
}

pub fn Role.is_source(self) -> Bool { @remedy is not none }

// The places in the picture of the bench. Each is named for what usually stands there, but a site
// can put something else in it.
pub type Spot =
  | face
  | gown
  | cart
  | bin
  | phone
  | computer
  | microscope
  | adhesive
  | tweezers
  | driver
  | device
  | parts
  | pouch
  | cutters
  | logbook
  | bench_top

// Each of these has a drawing in site/public/things.
pub table Picture | label: Str {
  face            | "Face"
  gown            | "Gown"
  cart            | "Cart"
  bin             | "Waste bin"
  phone           | "Phone"
  computer        | "Computer"
  microscope      | "Microscope"
  adhesive        | "Adhesive"
  tweezers        | "Tweezers"
  driver          | "Driver"
  device          | "Device"
  parts           | "Parts tray"
  pouch           | "Pouch"
  cutters         | "Cutters"
  logbook         | "Logbook"
  bench_top       | "Bench top"
  chair           | "Chair"
  carton          | "Carton"
  fixture         | "Fixture"
  tubing          | "Tubing"
}

pub type Name = Text where not it.is_blank(), "Give it a name."

// A thing that the site doesn't have is left off the pad. It keeps its name and its role, so a
// touch that was already recorded still counts.
pub data Thing { name: Name, picture: Picture, role: Role, is_present: Bool = true }

pub type SiteRules { things: Map<Spot, Thing> } where Spot.all.all(spot => things.has(spot))

pub SiteRules is Json

// The rules that a site starts from. They're an example, and come from no standard.
pub fn SiteRules.new() -> SiteRules {
  SiteRules { things: Map.of(Spot.all, spot => (spot, usual_thing(spot))) }
}

pub fn SiteRules.thing(self, spot: Spot) -> Thing {
  claim never panics

  @things.get(spot) else panic("every spot has a thing")
}

pub fn SiteRules.role(self, spot: Spot) -> Role { @thing(spot).role }

pub fn SiteRules.set(edit self, spot: Spot, take thing: Thing) {
  // allow(slow-guard): there are only sixteen spots to check.
  @things[spot] = thing
}

// Whether something in another spot has this name, which would make a report ambiguous.
pub fn SiteRules.is_name_taken(self, name: Str, spot: Spot) -> Bool {
  @things.any(
    (other, thing) => other != spot and unicode.name_key(thing.name) == unicode.name_key(name)
  )
}

fn usual_thing(spot: Spot) -> Thing {
  picture = Picture.from_name(spot.name) else panic("every spot is named for a picture")
  Thing { name: picture.label, picture, role: usual_role(spot) }
}

table usual_role(spot: Spot) -> Role {
  :face or :bin                         => :change_after
  :gown or :cart or :phone or :computer => :clean_after
  :device or :parts or :pouch           => :product
  :microscope or :adhesive or :tweezers or :driver or :cutters => :tool
  :logbook or :bench_top                => :shared
}
