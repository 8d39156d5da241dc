// What a trail's breach says about the trail, and about the misses.
part of misses

proof fn breach_is_a_miss(rules: SiteRules, acts: [Act], all: [Trail], trail: Trail, step: Size) {
  require all.has(trail) and breach(rules, trail) == step
  require step < acts.size and acts[step] is :touch(_, _)
  claim any miss in find_misses(rules, acts, all) { miss.step == step and miss.causes.has(trail) }
}

proof fn breach_is_by_a_dirty_glove(rules: SiteRules, acts: [Act], trail: Trail, step: Size) {
  require trail.origin < acts.size and breach(rules, trail) == step
  require trail == trails.follow(rules, acts, trail.origin, trail.exposure)
  claim trail.origin < step < acts.size
  claim acts[step] is :touch(hand, spot)
    and needs_clean_glove(rules, spot)
    and trail.is_on(:glove(hand), step)
}

// A trail's breach is the step at which its contamination first got through.
pub proof fn breach_is_the_first(rules: SiteRules, acts: [Act], trail: Trail, moment: Int) {
  require trail.is_true_to(rules, acts) and 0 <= moment <= acts.size
  claim meaning.has_got_through(rules, acts, trail.origin, moment)
    == (breach(rules, trail) is some(step) and step < moment)

  if trail.stays.first_where(stay => is_protected(rules, stay.place)) is some(stay) {
    prove trail.is_on(stay.place, stay.arrived + 1)
  }
}

proof fn breach_is_behind(rules: SiteRules, acts: [Act], trail: Trail, step: Size) {
  require trail.is_true_to(rules, acts) and step < acts.size
  claim (breach(rules, trail) == step) == is_behind(rules, acts, trail.origin, step)

  breach_is_the_first(rules, acts, trail, step)
  gets_through_by_a_glove(rules, acts, trail.origin, step)
}

proof fn gets_through_by_a_glove(rules: SiteRules, acts: [Act], origin: Int, step: Size) {
  require step < acts.size
  claim is_behind(rules, acts, origin, step)
    == (meaning.has_got_through(rules, acts, origin, step + 1)
      and not meaning.has_got_through(rules, acts, origin, step))
}
