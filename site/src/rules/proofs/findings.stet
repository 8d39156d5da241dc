// What one step does to the gloves, and how the misses add up.
part of findings

proof fn what_a_cleaning_leaves(rules: SiteRules, acts: [Act], hand: Hand, step: Size) {
  require step < acts.size and (acts[step] == :clean(hand) or acts[step] == :change(hand))

  spec is_cleaned = acts[step] == :clean(hand)
  spec due = meaning.due(rules, acts, hand, step)
  spec load = meaning.load(rules, acts, :glove(hand), step)
  claim meaning.due(rules, acts, hand, step + 1)
    == if is_cleaned and due == some(:change) { due } else { none }
  claim meaning.load(rules, acts, :glove(hand), step + 1)
    == if is_cleaned and load == some(:change) { load } else { none }

  prove every origin in 0..acts.size {
    meaning.carries(rules, acts, origin, :glove(hand), step + 1)
      == (is_cleaned
        and meaning.takes_a_change(rules, acts[origin])
        and meaning.carries(rules, acts, origin, :glove(hand), step))
  }
}

proof fn misses_before(rules: SiteRules, acts: [Act], all: [Miss], moment: Size) {
  require moment <= acts.size and misses.are_complete(rules, acts, all)
  claim all.count(miss => miss.step < moment)
    == range_list(0, moment).count(step => meaning.is_missed(rules, acts, step))

  if moment > 0 {
    misses_before(rules, acts, all, moment - 1)
    prove meaning.is_missed(rules, acts, moment - 1) == any miss in all { miss.step == moment - 1 }
  }
}

proof fn reached_by_a_stay(rules: SiteRules, acts: [Act], all: [Trail], spot: Spot) {
  require trails.are_complete(rules, acts, all)
  claim meaning.was_reached(rules, acts, spot) == any trail in all {
    any stay in trail.stays { stay.place == :thing(spot) }
  }

  prove every trail in all {
    every stay in trail.stays { meaning.is_dirty(rules, acts, stay.place, stay.arrived + 1) }
  }
}

// After a contact, the glove has all that either side had.
proof fn the_glove_shows_a_contact(rules: SiteRules, acts: [Act], step: Size) {
  require step < acts.size
  claim every origin in 0..acts.size {
    meaning.involves(rules, acts, step, origin)
      == (acts[step].contact(rules) is some((glove, _))
        and meaning.carries(rules, acts, origin, glove, step + 1))
  }
}

proof fn the_glove_shows_what_follows(rules: SiteRules, acts: [Act], miss: Miss, step: Size) {
  require miss.is_true_to(rules, acts) and miss.step < step < acts.size
  claim meaning.follows_from(rules, acts, step, miss.step)
    == (acts[step].contact(rules) is some((glove, _))
      and miss.causes.any(trail => trail.is_on(glove, step + 1)))

  the_glove_shows_a_contact(rules, acts, step)
}

proof fn in_vain_within_a_stay(rules: SiteRules, acts: [Act], miss: Miss, step: Size) {
  require miss.is_true_to(rules, acts) and step < miss.step
  claim meaning.is_in_vain(rules, acts, step, miss.step)
    == (acts[step] == :clean(miss.hand) and was_on_glove_since(miss, step))

  prove every trail in miss.causes {
    (every moment in step..=miss.step {
      meaning.carries(rules, acts, trail.origin, :glove(miss.hand), moment)
    })
      == any stay in trail.stays {
        stay.covers(:glove(miss.hand), miss.step) and stay.arrived < step
      }
  } by {
    trails.unbroken_is_one_stay(rules, acts, trail, :glove(miss.hand), step, miss.step)
  }
}

proof fn stays_on_a_glove(
  findings: Findings,
  origin: Size,
  source: Spot,
  hand: Hand,
  from: Size,
  to: Size,
) {
  require origin <= from < to <= findings.acts.size
    and findings.is_neglected(hand, source, from, to)
  require findings.acts[origin] is :touch(_, spot) and spot == source
  require meaning.carries(findings.rules, findings.acts, origin, :glove(hand), from + 1)
  claim meaning.carries(findings.rules, findings.acts, origin, :glove(hand), to)

  if to > from + 1 {
    stays_on_a_glove(findings, origin, source, hand, from, to - 1)
  }
}

proof fn stays_due(findings: Findings, source: Spot, hand: Hand, from: Size, to: Size) {
  require from < to <= findings.acts.size and findings.acts[from] == :touch(hand, source)
  require findings.is_neglected(hand, source, from, to)
  require every step in from + 1..to {
    not meaning.is_work(findings.rules, findings.acts[step], hand)
  }

  claim meaning.is_pending(findings.rules, findings.acts, from, hand, to)

  if to > from + 1 { stays_due(findings, source, hand, from, to - 1) }
}

proof fn stays_on_a_thing(findings: Findings, origin: Size, spot: Spot, from: Size, to: Size) {
  require origin <= from < to <= findings.acts.size
  require findings.rules.role(spot) != :product
  require every step in from..to { findings.acts[step] != :renew(spot) }
  require meaning.carries(findings.rules, findings.acts, origin, :thing(spot), from + 1)
  claim meaning.carries(findings.rules, findings.acts, origin, :thing(spot), to)

  if to > from + 1 { stays_on_a_thing(findings, origin, spot, from, to - 1) }
}

proof fn a_product_is_reported(findings: Findings, origin: Size, product: Spot, moment: Size) {
  require findings.rules.role(product) == :product and moment <= findings.acts.size
  require meaning.carries(findings.rules, findings.acts, origin, :thing(product), moment)
  claim meaning.was_reached(findings.rules, findings.acts, product) and findings.misses.size > 0

  if meaning.exposure(findings.rules, findings.acts[origin]) is some(exposure) {
    misses.nothing_goes_unreported(findings.rules, findings.acts, origin, exposure, product, moment)
  }
}
