// What the page's findings mean, in plain definitions that the claims in this folder refer to.
//
// None of this runs. It reads a site's rule for a thing, and calls no other code, so that a slip
// in the code can't change what's claimed of it. Keep it that way, however alike the two look.
//
// A step is an act's position in the record. Moment n is the time just before step n, so moment 0
// is the start, and moment `acts.size` is the end.
import ./acts { Act, Exposure, Hand, Place }
import ./site_rules { Remedy, SiteRules, Spot }

pub spec fn is_source(rules: SiteRules, spot: Spot) -> Bool {
  rules.role(spot) is :change_after | :clean_after
}

pub spec fn needs_clean_glove(rules: SiteRules, spot: Spot) -> Bool {
  rules.role(spot) is :product | :tool
}

// Unless a site says otherwise, that's only the products in Device's and Pouch's places.
pub spec fn is_part_of_unit(rules: SiteRules, spot: Spot) -> Bool {
  rules.role(spot) == :product and match rules.thing(spot).home {
    some(home) => home == :unit
    none => spot is :device | :pouch
  }
}

// Touching a source dirties the glove that touched it, and the source's rule says what clears that.
pub spec fn exposure(rules: SiteRules, act: Act) -> Exposure? {
  :touch(hand, source) = act else return none
  match rules.role(source) {
    :change_after => Exposure { hand, source, remedy: :change }
    :clean_after => Exposure { hand, source, remedy: :clean }
    :product | :tool | :shared => none
  }
}

// Whether an act lets contamination pass between two places, in either direction.
pub spec fn are_in_contact(rules: SiteRules, act: Act, a: Place, b: Place) -> Bool {
  match (a, b) {
    (:glove(one), :glove(other)) => one != other and act == :join
    (:glove(hand), :thing(spot)) | (:thing(spot), :glove(hand)) =>
      act == :touch(hand, spot) and not is_source(rules, spot)
    (:thing(_), :thing(_)) => false
  }
}

// Whether what was picked up at step `origin` is on a place at a moment. It gets there only by a
// recorded contact, and stays until that very place is cleared.
pub spec fn is_on(
  rules: SiteRules,
  acts: [Act],
  origin: Int,
  picked_up: Exposure,
  place: Place,
  moment: Int,
) -> Bool {
  step = moment - 1
  if step < origin or step < 0 or step >= acts.size { return false }
  if step == origin { return place == :glove(picked_up.hand) }

  was_on = is_on(rules, acts, origin, picked_up, place, step)
  match acts[step] {
    :touch(_, spot) if is_source(rules, spot) => was_on
    :touch(hand, spot) if place == :glove(hand) =>
      was_on or is_on(rules, acts, origin, picked_up, :thing(spot), step)
    :touch(hand, spot) if place == :thing(spot) =>
      was_on or is_on(rules, acts, origin, picked_up, :glove(hand), step)
    :touch(_, _) => was_on
    :join => match place {
      :glove(:left) => was_on or is_on(rules, acts, origin, picked_up, :glove(:right), step)
      :glove(:right) => was_on or is_on(rules, acts, origin, picked_up, :glove(:left), step)
      :thing(_) => was_on
    }
    :clean(hand) => was_on and (place != :glove(hand) or picked_up.remedy == :change)
    :change(hand) => was_on and place != :glove(hand)
    :renew(spot) => was_on and place != :thing(spot)
    :next_unit => was_on and not (place is :thing(spot) and is_part_of_unit(rules, spot))
  }
}

// Whether step `origin` touched a source, and what it picked up is on a place at a moment.
pub spec fn carries(rules: SiteRules, acts: [Act], origin: Int, place: Place, moment: Int) -> Bool {
  0 <= origin < acts.size
    and exposure(rules, acts[origin]) is some(picked_up)
    and is_on(rules, acts, origin, picked_up, place, moment)
}

pub spec fn takes_a_change(rules: SiteRules, act: Act) -> Bool {
  act is :touch(_, spot) and rules.role(spot) == :change_after
}

pub spec fn is_dirty(rules: SiteRules, acts: [Act], place: Place, moment: Int) -> Bool {
  any origin in 0..acts.size { carries(rules, acts, origin, place, moment) }
}

// What it takes to clear a place. A cleaning will only do if nothing on it takes a change.
pub spec fn load(rules: SiteRules, acts: [Act], place: Place, moment: Int) -> Remedy? {
  if not is_dirty(rules, acts, place, moment) { return none }
  needs_change = any origin in 0..acts.size {
    carries(rules, acts, origin, place, moment) and takes_a_change(rules, acts[origin])
  }

  if needs_change { :change } else { :clean }
}

// Whether what was picked up at `origin` has been on a product or a tool by this moment.
pub spec fn has_got_through(rules: SiteRules, acts: [Act], origin: Int, moment: Int) -> Bool {
  any earlier in 0..=moment {
    any spot: Spot {
      needs_clean_glove(rules, spot) and carries(rules, acts, origin, :thing(spot), earlier)
    }
  }
}

// Whether an act is a touch of a product or a tool by this glove.
pub spec fn is_work(rules: SiteRules, act: Act, hand: Hand) -> Bool {
  act is :touch(used, spot) and used == hand and needs_clean_glove(rules, spot)
}

// Whether it's on a glove, and could still cause a miss. What a glove picks up after it has got
// through belongs to that miss. But a glove that had it already is still due, until its own turn.
pub spec fn is_pending(
  rules: SiteRules,
  acts: [Act],
  origin: Int,
  hand: Hand,
  moment: Int,
) -> Bool {
  if not 0 < moment <= acts.size or not carries(rules, acts, origin, :glove(hand), moment) {
    return false
  }

  not has_got_through(rules, acts, origin, moment)
    or (is_pending(rules, acts, origin, hand, moment - 1)
      and not is_work(rules, acts[moment - 1], hand))
}

// What a glove needs if it's to touch a product or a tool without a miss.
pub spec fn due(rules: SiteRules, acts: [Act], hand: Hand, moment: Int) -> Remedy? {
  is_due = any origin in 0..acts.size { is_pending(rules, acts, origin, hand, moment) }
  if not is_due { return none }
  needs_change = any origin in 0..acts.size {
    is_pending(rules, acts, origin, hand, moment) and takes_a_change(rules, acts[origin])
  }

  if needs_change { :change } else { :clean }
}

// Whether a step is a touch of a product or a tool, by a glove that `origin` had left due.
pub spec fn is_behind(rules: SiteRules, acts: [Act], origin: Int, step: Int) -> Bool {
  0 <= step < acts.size
    and acts[step] is :touch(hand, spot)
    and needs_clean_glove(rules, spot)
    and is_pending(rules, acts, origin, hand, step)
}

// A cleaning is missed when a glove that's due one touches a product or a tool.
pub spec fn is_missed(rules: SiteRules, acts: [Act], step: Int) -> Bool {
  any origin in 0..acts.size { is_behind(rules, acts, origin, step) }
}

// A cleaning is in time if it's all that the glove was due, and a change is if anything was.
pub spec fn is_in_time(rules: SiteRules, acts: [Act], step: Int) -> Bool {
  0 <= step < acts.size and match acts[step] {
    :clean(hand) => due(rules, acts, hand, step) == some(:clean)
    :change(hand) => due(rules, acts, hand, step) is not none
    else => false
  }
}

// Whether anything was on a thing at any time, even if it was then wiped or replaced.
pub spec fn was_reached(rules: SiteRules, acts: [Act], spot: Spot) -> Bool {
  any moment in 0..=acts.size { is_dirty(rules, acts, :thing(spot), moment) }
}

// Whether a step is a contact in which either side had what was picked up at `origin`.
pub spec fn involves(rules: SiteRules, acts: [Act], step: Int, origin: Int) -> Bool {
  0 <= step < acts.size and match acts[step] {
    :touch(hand, spot) => not is_source(rules, spot)
      and (carries(rules, acts, origin, :glove(hand), step)
        or carries(rules, acts, origin, :thing(spot), step))
    :join => carries(rules, acts, origin, :glove(:left), step)
      or carries(rules, acts, origin, :glove(:right), step)
    else => false
  }
}

// Whether a step is a later contact with something that was behind the miss at step `missed`.
pub spec fn follows_from(rules: SiteRules, acts: [Act], step: Int, missed: Int) -> Bool {
  missed < step and any origin in 0..acts.size {
    is_behind(rules, acts, origin, missed) and involves(rules, acts, step, origin)
  }
}

// Whether a step cleaned the glove of the miss at step `missed`, while something behind that miss
// was on it, and stayed on it until then.
pub spec fn is_in_vain(rules: SiteRules, acts: [Act], step: Int, missed: Int) -> Bool {
  0 <= step < missed < acts.size
    and acts[missed] is :touch(hand, _)
    and acts[step] == :clean(hand)
    and any origin in 0..acts.size {
      is_behind(rules, acts, origin, missed)
        and takes_a_change(rules, acts[origin])
        and every moment in step..=missed { carries(rules, acts, origin, :glove(hand), moment) }
    }
}

// Whether a source was touched at a step that's behind the miss at step `missed`.
pub spec fn is_source_of(rules: SiteRules, acts: [Act], source: Spot, missed: Int) -> Bool {
  any origin in 0..acts.size {
    is_behind(rules, acts, origin, missed) and acts[origin] is :touch(_, spot) and spot == source
  }
}

// Whether a step is a touch of a thing, by a glove that had what was picked up at `origin`.
pub spec fn brings(rules: SiteRules, acts: [Act], step: Int, origin: Int, spot: Spot) -> Bool {
  0 <= step < acts.size
    and acts[step] is :touch(hand, touched)
    and touched == spot
    and carries(rules, acts, origin, :glove(hand), step)
}

// Whether a thing is a product or a tool to which something behind that miss was brought, by the
// missed touch or a later one.
pub spec fn is_reached_by(rules: SiteRules, acts: [Act], spot: Spot, missed: Int) -> Bool {
  needs_clean_glove(rules, spot) and any origin in 0..acts.size {
    is_behind(rules, acts, origin, missed)
      and any step in missed..acts.size { brings(rules, acts, step, origin, spot) }
  }
}

// The unit that a step is in, counted from 0. A "Next unit" step is the first of the one it begins.
pub spec fn unit_of(acts: [Act], step: Int) -> Int {
  acts[..step + 1].count(act => act == :next_unit)
}

// Whether a step is a glove's touch of any product, during this unit.
pub spec fn touches_product(rules: SiteRules, acts: [Act], step: Int, unit: Int) -> Bool {
  0 <= step < acts.size
    and unit_of(acts, step) == unit
    and acts[step] is :touch(_, spot)
    and rules.role(spot) == :product
}

// Whether it's such a touch, while the glove or the product had contamination on it.
pub spec fn holds(rules: SiteRules, acts: [Act], step: Int, unit: Int) -> Bool {
  touches_product(rules, acts, step, unit)
    and acts[step] is :touch(hand, spot)
    and (is_dirty(rules, acts, :glove(hand), step) or is_dirty(rules, acts, :thing(spot), step))
}

// Whether something behind the miss at step `missed` was in such a touch, at or after that miss.
pub spec fn is_held_for(rules: SiteRules, acts: [Act], unit: Int, missed: Int) -> Bool {
  any step in missed..acts.size {
    touches_product(rules, acts, step, unit) and any origin in 0..acts.size {
      is_behind(rules, acts, origin, missed) and involves(rules, acts, step, origin)
    }
  }
}
