// Works out which cleanings were missed.
//
// A cleaning is missed at the touch that first takes some contamination to a product or a tool.
// Wherever that contamination goes afterward is a result of the same miss, and not a new one. But
// if it was on the other glove already, that glove still needs a cleaning of its own.
import ./acts { Act, Exposure, Hand, Place }
import ./meaning { is_behind, needs_clean_glove }
import ./site_rules { Remedy, SiteRules, Spot }
import ./trails { Trail }

must only panic explicitly

part proofs/misses

// At `step`, this glove touched this thing without the cleaning or change that it needed. One
// cleaning would have dealt with all of the `causes`, so they make one miss between them.
pub data Miss { step: Size, hand: Hand, spot: Spot, causes: List<Trail> }

pub fn Miss.remedy(self) -> Remedy {
  claim (result == :clean) == every cause in @causes { cause.exposure.remedy == :clean }

  if @causes.any(trail => trail.exposure.remedy == :change) { :change } else { :clean }
}

pub fn is_protected(rules: SiteRules, place: Place) -> Bool {
  claim result == (place is :thing(spot) and needs_clean_glove(rules, spot))

  place is :thing(spot) and rules.role(spot).is_protected
}

// The step at which a trail first reaches a product or a tool, if it ever does.
fn breach(rules: SiteRules, trail: Trail) -> Size? {
  trail.stays.first_where(stay => is_protected(rules, stay.place))?.arrived
}

// The trails that leave a glove due at a moment. Each came onto it before getting through anywhere,
// and the glove hasn't taken it to a product or a tool yet.
pub fn pending(
  rules: SiteRules,
  acts: [Act],
  all: [Trail],
  hand: Hand,
  moment: Size,
) -> List<Trail> {
  require moment <= acts.size
  claim every trail in result { all.has(trail) }
  claim every trail in all {
    if trail.is_true_to(rules, acts) {
      result.has(trail) == meaning.is_pending(rules, acts, trail.origin, hand, moment)
    }
  }

  last_work = acts[..moment].find_last_where(act => is_work(rules, act, hand)) else -1
  prove every trail in all {
    if trail.is_true_to(rules, acts) {
      is_pending(rules, trail, hand, last_work, moment)
        == meaning.is_pending(rules, acts, trail.origin, hand, moment)
    }
  } by {
    pending_by_a_stay(rules, acts, trail, hand, last_work, moment)
  }

  all.filter(trail => is_pending(rules, trail, hand, last_work, moment))
}

fn is_work(rules: SiteRules, act: Act, hand: Hand) -> Bool {
  claim result == meaning.is_work(rules, act, hand)

  act is :touch(used, spot) and used == hand and rules.role(spot).is_protected
}

fn is_pending(rules: SiteRules, trail: Trail, hand: Hand, last_work: Int, moment: Size) -> Bool {
  if trail.origin >= moment { return false }
  through = breach(rules, trail) else moment
  last_work < through
    and trail.stays.any(stay => stay.covers(:glove(hand), moment) and stay.arrived < through)
}

// Whether a miss really happened, and has just the causes that were behind it.
pub spec fn Miss.is_true_to(self, rules: SiteRules, acts: [Act]) -> Bool {
  @step < acts.size
    and acts[@step] == :touch(@hand, @spot)
    and @causes.size > 0
    and every cause in @causes {
      cause.is_true_to(rules, acts) and is_behind(rules, acts, cause.origin, @step)
    }
    and every origin in 0..acts.size {
      if is_behind(rules, acts, origin, @step) {
        any cause in @causes { cause.origin == origin }
      }
    }
}

// Whether these are all the misses in a record, each given once and in order.
pub spec fn are_complete(rules: SiteRules, acts: [Act], all: [Miss]) -> Bool {
  every miss in all { miss.is_true_to(rules, acts) }
    and every step in 0..acts.size {
      if meaning.is_missed(rules, acts, step) {
        any miss in all { miss.step == step }
      }
    }
    and every later in 0..all.size {
      every earlier in 0..later { all[earlier].step < all[later].step }
    }
}

pub fn find_misses(rules: SiteRules, acts: [Act], all: [Trail]) -> List<Miss> {
  claim if trails.are_complete(rules, acts, all) { are_complete(rules, acts, result) }

  var misses = List<Miss>()
  for step, act in acts {
    :touch(hand, spot) = act else continue
    if not rules.role(spot).is_protected { continue }
    causes = pending(rules, acts, all, hand, step)
    if not causes.is_empty() { misses.push(Miss { step, hand, spot, causes }) }
  }

  misses
}

pub spec fn misses_in(rules: SiteRules, acts: [Act]) -> [Miss] {
  find_misses(rules, acts, trails.follow_all(rules, acts))
}

// Each missed cleaning is counted once, however far its contamination goes. Every miss has a touch
// of a source behind it, and no such touch is behind two misses of one glove. It's behind a miss of
// the other glove only if that one was due for it too, before the first miss.
pub proof fn each_is_counted_once(rules: SiteRules, acts: [Act], one: Miss, later: Miss) {
  require misses_in(rules, acts).has(one) and misses_in(rules, acts).has(later)
  claim one.causes.size > 0
  claim if one.step < later.step {
    every a in one.causes {
      every b in later.causes {
        if a.origin == b.origin {
          later.hand != one.hand and meaning.is_pending(rules, acts, a.origin, later.hand, one.step)
        }
      }
    }
  }

  prove every origin in 0..acts.size {
    if one.step < later.step
        and is_behind(rules, acts, origin, one.step)
        and is_behind(rules, acts, origin, later.step) {
      later.hand != one.hand and meaning.is_pending(rules, acts, origin, later.hand, one.step)
    }
  } by {
    nothing_new_is_pending(rules, acts, origin, one.step, later.hand, later.step)
  }
}

// Contamination is never on a product or a tool without a miss that answers for it.
pub proof fn nothing_goes_unreported(
  rules: SiteRules,
  acts: [Act],
  origin: Size,
  exposure: Exposure,
  spot: Spot,
  moment: Size,
) {
  require origin < acts.size and meaning.exposure(rules, acts[origin]) == exposure
  require needs_clean_glove(rules, spot) and moment <= acts.size
  require meaning.is_on(rules, acts, origin, exposure, :thing(spot), moment)
  claim any miss in misses_in(rules, acts) {
    miss.step < moment and any cause in miss.causes { cause.origin == origin }
  }

  gets_through_by_a_miss(rules, acts, origin, moment)
}

// Nobody is blamed for a clean glove, or for touching something that any glove may touch.
pub proof fn nobody_is_wrongly_blamed(rules: SiteRules, acts: [Act], miss: Miss, cause: Trail) {
  require misses_in(rules, acts).has(miss) and miss.causes.has(cause)
  claim needs_clean_glove(rules, miss.spot)
  claim cause.origin < miss.step and meaning.exposure(rules, acts[cause.origin]) == cause.exposure
  claim meaning.is_on(rules, acts, cause.origin, cause.exposure, :glove(miss.hand), miss.step)
}

// A report says that a glove wasn't changed, and not just cleaned, exactly when it was due a
// change.
pub proof fn a_miss_names_what_was_due(rules: SiteRules, acts: [Act], miss: Miss) {
  require miss.is_true_to(rules, acts)
  claim meaning.due(rules, acts, miss.hand, miss.step) == miss.remedy()
}
