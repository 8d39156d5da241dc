// What a trail's breach says about the trail, and about the misses.
part of misses

proof fn breach_is_a_miss(rules: SiteRules, acts: [Act], all: [Trail], trail: Trail, step: Size) {
  require all.has(trail) and breach(rules, trail) == step
  require step < acts.size and acts[step] is :touch(_, _)
  claim any miss in find_misses(rules, acts, all) { miss.step == step and miss.causes.has(trail) }
}

proof fn breach_is_by_a_dirty_glove(rules: SiteRules, acts: [Act], trail: Trail, step: Size) {
  require trail.origin < acts.size and breach(rules, trail) == step
  require trail == trails.follow(rules, acts, trail.origin, trail.exposure)
  claim trail.origin < step < acts.size
  claim acts[step] is :touch(hand, spot)
    and needs_clean_glove(rules, spot)
    and trail.is_on(:glove(hand), step)

  if trail.stays.find_where(stay => is_protected(rules, stay.place)) is some(index) {
    prove index > 0 and trails.is_explained(rules, acts, trail.stays, index)
  }
}
