// Follows contamination from one touch of a source to everywhere that it may have gone.
// meaning.stet says what a step and a moment are, and has `is_on`, the rule that this file keeps.
import ./acts { Act, Exposure, Hand, Place }
import ./meaning { are_in_contact, carries, is_on }
import ./site_rules { Remedy, SiteRules, Spot }

must only panic explicitly

part proofs/trails

// A stretch of time that contamination spends in one place. It came at step `arrived`, from the
// stay whose index is `came_from`, and was removed at step `cleared`. If it never was, that's the
// number of acts.
pub data Stay { place: Place, arrived: Size, cleared: Size, came_from: Size? }

pub fn Stay.covers(self, place: Place, moment: Int) -> Bool {
  @place == place and @arrived < moment <= @cleared
}

// The stays are in the order that they began, and the first is on the glove that was exposed.
pub type Trail {
  pub readonly origin: Size,
  pub readonly exposure: Exposure,
  pub readonly stays: List<Stay>,
}
  claim every index, stay in @stays {
    if stay.came_from is some(from) { from < index }
  }

pub fn Trail.is_on(self, place: Place, moment: Int) -> Bool {
  @stays.any(stay => stay.covers(place, moment))
}

// Whether a stay began by a recorded contact with an earlier one, while that one lasted.
pub spec fn is_explained(rules: SiteRules, acts: [Act], stays: [Stay], index: Int) -> Bool {
  stay = stays[index]
  from = stay.came_from else return false
  from < index
    and stay.arrived < acts.size
    and stays[from].covers(stays[from].place, stay.arrived)
    and are_in_contact(rules, acts[stay.arrived], stays[from].place, stay.place)
}

pub spec fn are_in_order(stays: [Stay]) -> Bool {
  every later in 0..stays.size {
    every earlier in 0..later { stays[earlier].arrived < stays[later].arrived }
  }
}

// Whether a trail begins at a touch of a source, and says just where that contamination went.
pub spec fn Trail.is_true_to(self, rules: SiteRules, acts: [Act]) -> Bool {
  @origin < acts.size
    and meaning.exposure(rules, acts[@origin]) == @exposure
    and is_sound(rules, acts, @origin, @exposure, @stays)
    and are_in_order(@stays)
    and every moment in 0..=acts.size {
      every place: Place {
        @is_on(place, moment) == carries(rules, acts, @origin, place, moment)
      }
    }
}

// Whether there's a true trail for each touch of a source, and no other.
pub spec fn are_complete(rules: SiteRules, acts: [Act], all: [Trail]) -> Bool {
  every trail in all { trail.is_true_to(rules, acts) } and every step in 0..acts.size {
    if meaning.exposure(rules, acts[step]) is not none {
      any trail in all { trail.origin == step }
    }
  }
}

pub fn follow(rules: SiteRules, acts: [Act], origin: Size, exposure: Exposure) -> Trail {
  require origin < acts.size
  claim result.origin == origin and result.exposure == exposure
  claim every moment in 0..=acts.size {
    every place: Place {
      result.is_on(place, moment) == is_on(rules, acts, origin, exposure, place, moment)
    }
  }

  claim result.stays.size > 0 and result.stays[0].arrived == origin
  claim result.stays[0].place == :glove(exposure.hand) and result.stays[0].came_from is none
  claim every index in 1..result.stays.size { is_explained(rules, acts, result.stays, index) }
  claim are_in_order(result.stays)
  claim if meaning.exposure(rules, acts[origin]) == exposure { result.is_true_to(rules, acts) }

  var stays: List<Stay> = [
    begin_stay(rules, acts, exposure.remedy, :glove(exposure.hand), origin, none),
  ]
  for step in origin + 1..acts.size {
    invariant is_sound(rules, acts, origin, exposure, stays)
    invariant every earlier in origin + 1..step { is_shared(rules, acts, stays, earlier) }
    invariant are_in_order(stays) and every stay in stays { stay.arrived < step }

    (a, b) = acts[step].contact(rules) else continue
    on_a = stays.find_last_where(stay => stay.covers(a, step))
    on_b = stays.find_last_where(stay => stay.covers(b, step))
    if on_a is not none and on_b is none {
      stays.push(begin_stay(rules, acts, exposure.remedy, b, step, on_a))
    } else if on_b is not none and on_a is none {
      stays.push(begin_stay(rules, acts, exposure.remedy, a, step, on_b))
    }
  }

  prove every moment in 0..=acts.size {
    every place: Place {
      is_covered(stays, place, moment) == is_on(rules, acts, origin, exposure, place, moment)
    }
  } by {
    stays_match_the_rule(rules, acts, origin, exposure, stays, moment)
  }

  Trail { origin, exposure, stays }
}

pub fn begin_stay(
  rules: SiteRules,
  acts: [Act],
  remedy: Remedy,
  place: Place,
  arrived: Size,
  came_from: Size?,
) -> Stay {
  require arrived < acts.size
  claim result.place == place and result.arrived == arrived and result.came_from == came_from
  claim arrived < result.cleared <= acts.size
  claim result.cleared == acts.size or acts[result.cleared].clears(rules, place, remedy)
  claim every step in arrived + 1..result.cleared { not acts[step].clears(rules, place, remedy) }

  for step in arrived + 1..acts.size {
    if acts[step].clears(rules, place, remedy) {
      return Stay { place, arrived, cleared: step, came_from }
    }
  }

  Stay { place, arrived, cleared: acts.size, came_from }
}

// One trail for each touch of a source, in order.
pub fn follow_all(rules: SiteRules, acts: [Act]) -> List<Trail> {
  claim are_complete(rules, acts, result)
  claim every trail in result {
    trail.origin < acts.size
      and meaning.exposure(rules, acts[trail.origin]) == trail.exposure
      and trail == follow(rules, acts, trail.origin, trail.exposure)
  }

  claim every later in 0..result.size {
    every earlier in 0..later { result[earlier].origin < result[later].origin }
  }

  var trails = List<Trail>()
  for step, act in acts {
    if act.exposure(rules) is some(exposure) { trails.push(follow(rules, acts, step, exposure)) }
  }

  trails
}

// Contamination passes only forward in time. It's nowhere until its source has been touched, and
// where it is at a moment doesn't depend on anything that's recorded afterward.
pub proof fn passes_only_forward(
  rules: SiteRules,
  acts: [Act],
  other_acts: [Act],
  origin: Size,
  exposure: Exposure,
  moment: Size,
) {
  require origin < acts.size and origin < other_acts.size
  require moment <= acts.size
    and moment <= other_acts.size
    and acts[..moment] == other_acts[..moment]

  spec trail = follow(rules, acts, origin, exposure)
  spec other_trail = follow(rules, other_acts, origin, exposure)
  claim every place: Place {
    if moment <= origin { not trail.is_on(place, moment) }
  }

  claim every place: Place {
    trail.is_on(place, moment) == other_trail.is_on(place, moment)
  }

  only_the_past_matters(rules, acts, other_acts, origin, exposure, moment)
}

// Changing a glove clears it, and leaves the other glove and everything on the bench as they were.
pub proof fn a_change_clears_one_glove(
  rules: SiteRules,
  acts: [Act],
  origin: Size,
  exposure: Exposure,
  step: Size,
  hand: Hand,
) {
  require origin < step < acts.size and acts[step] == :change(hand)

  spec trail = follow(rules, acts, origin, exposure)
  claim not trail.is_on(:glove(hand), step + 1)
  claim trail.is_on(:glove(hand.other()), step + 1) == trail.is_on(:glove(hand.other()), step)
  claim every spot: Spot {
    trail.is_on(:thing(spot), step + 1) == trail.is_on(:thing(spot), step)
  }
}
