// What a trail's breach says about the trail, and about the misses.
part of misses

// A trail's breach is the step at which its contamination first got through.
proof fn breach_is_the_first(rules: SiteRules, acts: [Act], trail: Trail, moment: Int) {
  require trail.is_true_to(rules, acts) and 0 <= moment <= acts.size
  claim meaning.has_got_through(rules, acts, trail.origin, moment)
    == (breach(rules, trail) is some(step) and step < moment)

  if trail.stays.first_where(stay => is_protected(rules, stay.place)) is some(stay) {
    prove trail.is_on(stay.place, stay.arrived + 1)
  }
}

// Once contamination has got through, it's pending only on a glove that has had it ever since, and
// has done no work.
proof fn pending_since(
  rules: SiteRules,
  acts: [Act],
  origin: Int,
  hand: Hand,
  through: Size,
  moment: Size,
) {
  require through <= moment <= acts.size
  require not meaning.has_got_through(rules, acts, origin, through)
  require through == moment or meaning.has_got_through(rules, acts, origin, through + 1)
  claim meaning.is_pending(rules, acts, origin, hand, moment)
    == (every it in through..=moment { meaning.carries(rules, acts, origin, :glove(hand), it) }
      and every step in through..moment { not meaning.is_work(rules, acts[step], hand) })

  if through < moment {
    pending_since(rules, acts, origin, hand, through, moment - 1)
  }
}

proof fn pending_by_a_stay(
  rules: SiteRules,
  acts: [Act],
  trail: Trail,
  hand: Hand,
  last_work: Int,
  moment: Size,
) {
  require trail.is_true_to(rules, acts) and -1 <= last_work < moment <= acts.size
  require last_work == -1 or meaning.is_work(rules, acts[last_work], hand)
  require every step in last_work + 1..moment { not meaning.is_work(rules, acts[step], hand) }
  claim is_pending(rules, trail, hand, last_work, moment)
    == meaning.is_pending(rules, acts, trail.origin, hand, moment)

  through = min(breach(rules, trail) else moment, moment)
  breach_is_the_first(rules, acts, trail, through)
  pending_since(rules, acts, trail.origin, hand, through, moment)
  trails.unbroken_is_one_stay(rules, acts, trail, :glove(hand), through, moment)
}

// After a miss, what was behind it is pending only on the other glove, and only if it was already.
proof fn nothing_new_is_pending(
  rules: SiteRules,
  acts: [Act],
  origin: Int,
  missed: Size,
  hand: Hand,
  moment: Size,
) {
  require missed < moment <= acts.size and is_behind(rules, acts, origin, missed)
  require meaning.is_pending(rules, acts, origin, hand, moment)
  claim meaning.is_pending(rules, acts, origin, hand, missed)
    and not meaning.is_work(rules, acts[missed], hand)

  if acts[missed] is :touch(_, spot) {
    prove meaning.carries(rules, acts, origin, :thing(spot), missed + 1)
  }

  if moment > missed + 1 {
    nothing_new_is_pending(rules, acts, origin, missed, hand, moment - 1)
  }
}

proof fn gets_through_by_a_miss(rules: SiteRules, acts: [Act], origin: Int, moment: Size) {
  require moment <= acts.size and meaning.has_got_through(rules, acts, origin, moment)
  claim any step in 0..moment {
    is_behind(rules, acts, origin, step) and not meaning.has_got_through(rules, acts, origin, step)
  }

  if moment > 0 and meaning.has_got_through(rules, acts, origin, moment - 1) {
    gets_through_by_a_miss(rules, acts, origin, moment - 1)
  } else {
    // It got through at the last step, so that's the miss.
    prove is_behind(rules, acts, origin, moment - 1)
  }
}
