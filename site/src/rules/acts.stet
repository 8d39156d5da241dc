// What a trainer can record, and what each act physically does.
import json { Json }
import ./meaning
import ./site_rules { Remedy, SiteRules, Spot }

must only panic explicitly

pub type Hand = left | right

pub table Hand.other(self) -> Hand {
  :left  => :right
  :right => :left
}

claim every hand: Hand { hand.other() != hand }

pub table Hand.glove_name(self) -> Str {
  :left  => "Left glove"
  :right => "Right glove"
}

// Somewhere that contamination can be.
pub type Place = glove(Hand) | thing(Spot)

pub type Act =
  | touch(hand: Hand, spot: Spot)
  | join  // The gloves touch each other.
  | clean(Hand)
  | change(Hand)
  | renew(Spot)  // A tool or a surface is wiped down, or a product is replaced by the next one.
  | next_unit    // The products that are part of each unit are replaced, and a new unit begins.

pub Act is Json

// The same act, done by the other hand.
pub fn Act.mirrored(self) -> Act {
  claim match (self, result) {
    (:touch(hand, spot), :touch(other, same)) => other != hand and same == spot
    (:clean(hand), :clean(other)) | (:change(hand), :change(other)) => other != hand
    else => self is :join | :renew(_) | :next_unit and result == self
  }

  match self {
    :touch(hand, spot) => :touch(hand.other(), spot)
    :clean(hand) => :clean(hand.other())
    :change(hand) => :change(hand.other())
    :join | :renew(_) | :next_unit => self
  }
}

// A touch of a source, which leaves contamination on the glove.
pub data Exposure { hand: Hand, source: Spot, remedy: Remedy }

pub fn Act.exposure(self, rules: SiteRules) -> Exposure? {
  claim result == meaning.exposure(rules, self)

  :touch(hand, source) = self else return none
  Exposure { hand, source, remedy: try rules.role(source).remedy }
}

// The two places that this act brings together, which then share whatever is on either. A source
// takes nothing on, since its own rule already says what a touch of it calls for.
pub fn Act.contact(self, rules: SiteRules) -> (Place, Place)? {
  claim every a: Place {
    every b: Place {
      (result == (a, b) or result == (b, a)) == meaning.are_in_contact(rules, self, a, b)
    }
  }

  // The callers look at the first place to see what a contact involved.
  claim if result is some((first, _)) { first is :glove(_) }

  match self {
    :touch(hand, spot) if not rules.role(spot).is_source() => (Place.glove(hand), Place.thing(spot))
    :join => (Place.glove(:left), Place.glove(:right))
    else => none
  }
}

// Whether this act takes contamination that needs `remedy` off a place.
pub fn Act.clears(self, rules: SiteRules, place: Place, remedy: Remedy) -> Bool {
  // Changing a glove clears that glove, and neither the other glove nor any tool.
  claim if self is :change(hand) { result == (place == :glove(hand)) }

  // A new unit clears its own products, and no glove, tool or tray that stays on the bench.
  claim if self == :next_unit {
    result == (place is :thing(spot) and meaning.is_part_of_unit(rules, spot))
  }

  // A cleaning is never taken for a change, and touching something never clears it.
  claim if self is :clean(_) and remedy == :change { not result }
  claim if self is :touch(_, _) | :join { not result }

  match self {
    :clean(hand) => place == :glove(hand) and remedy == :clean
    :change(hand) => place == :glove(hand)
    :renew(spot) => place == :thing(spot)
    :next_unit => place is :thing(spot) and rules.is_part_of_unit(spot)
    :touch(_, _) | :join => false
  }
}

// The unit that's on the bench after these acts. Units are counted from 0, as steps are.
pub fn unit_after(acts: [Act]) -> Size { acts.count(act => act == :next_unit) }
