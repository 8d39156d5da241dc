// Why the stays that `follow` finds are just those that `is_on` describes.
part of trails

// Whether, by these stays, a place has the contamination at a moment.
spec fn is_covered(stays: [Stay], place: Place, moment: Int) -> Bool {
  stays.any(stay => stay.covers(place, moment))
}

// A stay ends at the first act that clears its place.
spec fn ends_when_cleared(rules: SiteRules, acts: [Act], remedy: Remedy, stay: Stay) -> Bool {
  stay.arrived < stay.cleared <= acts.size
    and (stay.cleared == acts.size or acts[stay.cleared].clears(rules, stay.place, remedy))
    and every step in stay.arrived + 1..stay.cleared {
      not acts[step].clears(rules, stay.place, remedy)
    }
}

// No stay is made up.
spec fn is_sound(
  rules: SiteRules,
  acts: [Act],
  origin: Int,
  exposure: Exposure,
  stays: [Stay],
) -> Bool {
  stays.size > 0
    and stays[0].arrived == origin
    and stays[0].place == :glove(exposure.hand)
    and stays[0].came_from is none
    and every stay in stays { ends_when_cleared(rules, acts, exposure.remedy, stay) }
    and every index in 1..stays.size {
      stays[index].arrived > origin and is_explained(rules, acts, stays, index)
    }
}

// No stay is left out: after a contact, both places have what either had.
spec fn is_shared(rules: SiteRules, acts: [Act], stays: [Stay], step: Int) -> Bool {
  (a, b) = acts[step].contact(rules) else return true
  if is_covered(stays, a, step) or is_covered(stays, b, step) {
    is_covered(stays, a, step + 1) and is_covered(stays, b, step + 1)
  } else {
    true
  }
}

proof fn stays_match_the_rule(
  rules: SiteRules,
  acts: [Act],
  origin: Int,
  exposure: Exposure,
  stays: [Stay],
  moment: Int,
) {
  require 0 <= moment <= acts.size and is_sound(rules, acts, origin, exposure, stays)
  require every step in origin + 1..acts.size { is_shared(rules, acts, stays, step) }
  claim every place: Place {
    is_covered(stays, place, moment) == is_on(rules, acts, origin, exposure, place, moment)
  }

  if moment > origin + 1 {
    step = moment - 1
    stays_match_the_rule(rules, acts, origin, exposure, stays, step)

    // The prover can do without this step, but it's the heart of the induction.
    prove every place: Place {
      is_covered(stays, place, moment) == is_on(rules, acts, origin, exposure, place, moment)
    } by {
      // This lemma says what one step does to the stays.
      one_step(rules, acts, origin, exposure, stays, step, place)
    }
  }
}

// Across one step, a contact shares what's on its two places, and any other place keeps what it
// had unless it's cleared.
proof fn one_step(
  rules: SiteRules,
  acts: [Act],
  origin: Int,
  exposure: Exposure,
  stays: [Stay],
  step: Int,
  place: Place,
) {
  require origin < step < acts.size and is_sound(rules, acts, origin, exposure, stays)
  require is_shared(rules, acts, stays, step)
  claim is_covered(stays, place, step + 1) == match acts[step].contact(rules) {
    some((a, b)) if place == a or place == b =>
      is_covered(stays, a, step) or is_covered(stays, b, step)
    else => is_covered(stays, place, step) and not acts[step].clears(rules, place, exposure.remedy)
  }
}

pub proof fn only_the_past_matters(
  rules: SiteRules,
  acts: [Act],
  other_acts: [Act],
  origin: Int,
  exposure: Exposure,
  moment: Size,
) {
  require moment <= acts.size and moment <= other_acts.size
  require every step in 0..moment { acts[step] == other_acts[step] }
  claim every place: Place {
    is_on(rules, acts, origin, exposure, place, moment)
      == is_on(rules, other_acts, origin, exposure, place, moment)
  }

  if moment > 0 {
    only_the_past_matters(rules, acts, other_acts, origin, exposure, moment - 1)
  }
}

// A place has contamination from one moment right through to another just when one stay lasts that
// long.
pub proof fn unbroken_is_one_stay(
  rules: SiteRules,
  acts: [Act],
  trail: Trail,
  place: Place,
  from: Size,
  to: Size,
) {
  require trail.is_true_to(rules, acts) and from <= to <= acts.size
  claim (every moment in from..=to { carries(rules, acts, trail.origin, place, moment) })
    == any stay in trail.stays { stay.covers(place, to) and stay.arrived < from }

  prove trail.is_on(place, from) == carries(rules, acts, trail.origin, place, from)

  if trail.stays.first_where(stay => stay.covers(place, from)) is some(stay) {
    prove stay.cleared >= to or not carries(rules, acts, trail.origin, place, stay.cleared + 1)
  }
}
