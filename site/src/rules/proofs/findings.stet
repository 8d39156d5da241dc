// What one step does to the gloves, and how the misses add up.
part of findings

proof fn what_a_cleaning_leaves(rules: SiteRules, acts: [Act], hand: Hand, step: Size) {
  require step < acts.size and (acts[step] == :clean(hand) or acts[step] == :change(hand))

  spec is_cleaned = acts[step] == :clean(hand)
  spec due = meaning.due(rules, acts, hand, step)
  spec load = meaning.load(rules, acts, :glove(hand), step)
  claim meaning.due(rules, acts, hand, step + 1)
    == if is_cleaned and due == some(:change) { due } else { none }
  claim meaning.load(rules, acts, :glove(hand), step + 1)
    == if is_cleaned and load == some(:change) { load } else { none }

  prove every origin in 0..acts.size {
    meaning.carries(rules, acts, origin, :glove(hand), step + 1)
      == (is_cleaned
        and meaning.takes_a_change(rules, acts[origin])
        and meaning.carries(rules, acts, origin, :glove(hand), step))
  }

  prove every origin in 0..acts.size {
    meaning.has_got_through(rules, acts, origin, step + 1)
      == meaning.has_got_through(rules, acts, origin, step)
  }
}

proof fn misses_before(rules: SiteRules, acts: [Act], all: [Miss], moment: Size) {
  require moment <= acts.size and misses.are_complete(rules, acts, all)
  claim all.count(miss => miss.step < moment)
    == range_list(0, moment).count(step => meaning.is_missed(rules, acts, step))

  if moment > 0 {
    misses_before(rules, acts, all, moment - 1)
    one_more_step(all, moment - 1)
    prove meaning.is_missed(rules, acts, moment - 1) == any miss in all { miss.step == moment - 1 }
  }
}

proof fn one_more_step(all: [Miss], step: Size) {
  require every later in 0..all.size {
    every earlier in 0..later { all[earlier].step < all[later].step }
  }

  claim all.count(miss => miss.step < step + 1)
    == all.count(miss => miss.step < step)
      + if any miss in all { miss.step == step } { 1 } else { 0 }

  if all.size > 0 { one_more_step(all[..all.size - 1], step) }
}

proof fn reached_by_a_stay(rules: SiteRules, acts: [Act], all: [Trail], spot: Spot) {
  require trails.are_complete(rules, acts, all)
  claim meaning.was_reached(rules, acts, spot) == any trail in all {
    any stay in trail.stays { stay.place == :thing(spot) }
  }

  prove every trail in all {
    every stay in trail.stays { meaning.is_dirty(rules, acts, stay.place, stay.arrived + 1) }
  } by {
    prove trail.is_on(stay.place, stay.arrived + 1)
  }
}

// After a contact, the glove has all that either side had.
proof fn the_glove_shows_a_contact(rules: SiteRules, acts: [Act], step: Size) {
  require step < acts.size
  claim every origin in 0..acts.size {
    meaning.involves(rules, acts, step, origin)
      == (acts[step].contact(rules) is some((glove, _))
        and meaning.carries(rules, acts, origin, glove, step + 1))
  }
}

proof fn the_glove_shows_what_follows(rules: SiteRules, acts: [Act], miss: Miss, step: Size) {
  require miss.is_true_to(rules, acts) and miss.step < step < acts.size
  claim meaning.follows_from(rules, acts, step, miss.step)
    == (acts[step].contact(rules) is some((glove, _))
      and miss.causes.any(trail => trail.is_on(glove, step + 1)))

  the_glove_shows_a_contact(rules, acts, step)
}

proof fn in_vain_within_a_stay(rules: SiteRules, acts: [Act], miss: Miss, step: Size) {
  require miss.is_true_to(rules, acts) and step < miss.step
  claim meaning.is_in_vain(rules, acts, step, miss.step)
    == (acts[step] == :clean(miss.hand) and was_on_glove_since(miss, step))

  prove every trail in miss.causes {
    (every moment in step..=miss.step {
      meaning.carries(rules, acts, trail.origin, :glove(miss.hand), moment)
    })
      == any stay in trail.stays {
        stay.covers(:glove(miss.hand), miss.step) and stay.arrived < step
      }
  } by {
    trails.unbroken_is_one_stay(rules, acts, trail, :glove(miss.hand), step, miss.step)
  }

  prove every trail in miss.causes {
    if acts[step] == :clean(miss.hand)
        and meaning.carries(rules, acts, trail.origin, :glove(miss.hand), step + 1) {
      meaning.takes_a_change(rules, acts[trail.origin])
    }
  }
}
