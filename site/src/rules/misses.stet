// Works out which cleanings were missed.
//
// A cleaning is missed at the touch that first takes some contamination to a product or a tool.
// Wherever that contamination goes afterward is a result of the same miss, and not a new one.
import ./acts { Act, Exposure, Hand, Place }
import ./meaning { is_behind, needs_clean_glove }
import ./site_rules { Remedy, SiteRules, Spot }
import ./trails { Trail }

part proofs/misses

// At `step`, this glove touched this thing without the cleaning or change that it needed. One
// cleaning would have dealt with all of the `causes`, so they make one miss between them.
pub data Miss { step: Size, hand: Hand, spot: Spot, causes: List<Trail> }

pub fn Miss.remedy(self) -> Remedy {
  claim (result == :clean) == every cause in @causes { cause.exposure.remedy == :clean }

  if @causes.any(trail => trail.exposure.remedy == :change) { :change } else { :clean }
}

pub fn is_protected(rules: SiteRules, place: Place) -> Bool {
  claim result == (place is :thing(spot) and needs_clean_glove(rules, spot))

  place is :thing(spot) and rules.role(spot).is_protected
}

// The step at which a trail first reaches a product or a tool, if it ever does.
pub fn breach(rules: SiteRules, trail: Trail) -> Size? {
  trail.stays.first_where(stay => is_protected(rules, stay.place))?.arrived
}

// Whether a miss really happened, and has just the causes that were behind it.
pub spec fn Miss.is_true_to(self, rules: SiteRules, acts: [Act]) -> Bool {
  @step < acts.size
    and acts[@step] == :touch(@hand, @spot)
    and @causes.size > 0
    and every cause in @causes {
      cause.is_true_to(rules, acts) and is_behind(rules, acts, cause.origin, @step)
    }
    and every origin in 0..acts.size {
      if is_behind(rules, acts, origin, @step) {
        any cause in @causes { cause.origin == origin }
      }
    }
}

// Whether these are all the misses in a record, each given once and in order.
pub spec fn are_complete(rules: SiteRules, acts: [Act], all: [Miss]) -> Bool {
  every miss in all { miss.is_true_to(rules, acts) }
    and every step in 0..acts.size {
      if meaning.is_missed(rules, acts, step) {
        any miss in all { miss.step == step }
      }
    }
    and every later in 0..all.size {
      every earlier in 0..later { all[earlier].step < all[later].step }
    }
}

pub fn find_misses(rules: SiteRules, acts: [Act], all: [Trail]) -> List<Miss> {
  claim if trails.are_complete(rules, acts, all) { are_complete(rules, acts, result) }
  claim every miss in result {
    miss.step < acts.size
      and acts[miss.step] == :touch(miss.hand, miss.spot)
      and miss.causes.size > 0
      and miss.causes == all.filter(trail => breach(rules, trail) == miss.step)
  }

  claim every later in 0..result.size {
    every earlier in 0..later { result[earlier].step < result[later].step }
  }

  claim every trail in all {
    every step in 0..acts.size {
      if breach(rules, trail) == step and acts[step] is :touch(_, _) {
        any miss in result { miss.step == step }
      }
    }
  }

  prove every trail in all {
    every step in 0..acts.size {
      if trail.is_true_to(rules, acts) {
        (breach(rules, trail) == step) == is_behind(rules, acts, trail.origin, step)
      }
    }
  } by {
    breach_is_behind(rules, acts, trail, step)
  }

  var misses = List<Miss>()
  for step, act in acts {
    :touch(hand, spot) = act else continue
    causes = all.filter(trail => breach(rules, trail) == step)
    if not causes.is_empty() { misses.push(Miss { step, hand, spot, causes }) }
  }

  misses
}

pub spec fn misses_in(rules: SiteRules, acts: [Act]) -> [Miss] {
  find_misses(rules, acts, trails.follow_all(rules, acts))
}

// Each missed cleaning is counted once: no touch of a source is behind two misses, however far its
// contamination goes, and every miss has such a touch behind it.
pub proof fn each_is_counted_once(rules: SiteRules, acts: [Act]) {
  spec misses = misses_in(rules, acts)
  claim every miss in misses { miss.causes.size > 0 }
  claim every i, one in misses {
    every j, other in misses {
      every a in one.causes {
        every b in other.causes {
          if a.origin == b.origin { i == j }
        }
      }
    }
  }
}

// Contamination is never on a product or a tool without a miss that answers for it.
pub proof fn nothing_goes_unreported(
  rules: SiteRules,
  acts: [Act],
  origin: Size,
  exposure: Exposure,
  spot: Spot,
  moment: Size,
) {
  require origin < acts.size and meaning.exposure(rules, acts[origin]) == exposure
  require needs_clean_glove(rules, spot) and moment <= acts.size
  require meaning.is_on(rules, acts, origin, exposure, :thing(spot), moment)
  claim any miss in misses_in(rules, acts) {
    miss.step < moment and any cause in miss.causes { cause.origin == origin }
  }

  all = trails.follow_all(rules, acts)
  if all.first_where(trail => trail.origin == origin) is some(trail) {
    prove trail.is_on(:thing(spot), moment)
    if breach(rules, trail) is some(step) {
      breach_is_by_a_dirty_glove(rules, acts, trail, step)
      breach_is_a_miss(rules, acts, all, trail, step)
    }
  }
}

// Nobody is blamed for a clean glove, or for touching something that any glove may touch.
pub proof fn nobody_is_wrongly_blamed(rules: SiteRules, acts: [Act], miss: Miss, cause: Trail) {
  require misses_in(rules, acts).has(miss) and miss.causes.has(cause)
  claim needs_clean_glove(rules, miss.spot)
  claim cause.origin < miss.step and meaning.exposure(rules, acts[cause.origin]) == cause.exposure
  claim meaning.is_on(rules, acts, cause.origin, cause.exposure, :glove(miss.hand), miss.step)

  prove trails.follow_all(rules, acts).has(cause) and breach(rules, cause) == miss.step

  breach_is_by_a_dirty_glove(rules, acts, cause, miss.step)
}

// A report says that a glove wasn't changed, and not just cleaned, exactly when it was due a
// change.
pub proof fn a_miss_names_what_was_due(rules: SiteRules, acts: [Act], miss: Miss) {
  require miss.is_true_to(rules, acts)
  claim meaning.due(rules, acts, miss.hand, miss.step) == miss.remedy()
}
