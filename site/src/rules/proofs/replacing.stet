// Each definition gives the same answer for `a`, which has a "Next unit" at step `at`, as for `b`,
// in which it's written out as `n` steps.
part of findings

type Two { rules: SiteRules, a: List<Act>, b: List<Act>, at: Size, n: Size }
  claim is_written_out(@rules, @a, @b, @at, @n)

spec fn Two.moved(self, step: Int) -> Int { moved(step, @at, @n) }

// Partway through the replacing, a place has what it had before, unless it has been replaced.
proof fn on_while_replacing(two: Two, origin: Int, picked_up: Exposure, moment: Size) {
  require two.at <= moment <= two.at + two.n
  require origin < two.at or origin >= two.at + two.n
  claim every place: Place {
    meaning.is_on(two.rules, two.b, origin, picked_up, place, moment)
      == (meaning.is_on(two.rules, two.b, origin, picked_up, place, two.at)
        and not (place is :thing(spot)
          and any step in two.at..moment { two.b[step] == :renew(spot) }))
  }

  if moment > two.at { on_while_replacing(two, origin, picked_up, moment - 1) }
}

proof fn same_on(two: Two, origin: Size, picked_up: Exposure, moment: Size) {
  require origin != two.at and moment <= two.a.size
  claim every place: Place {
    meaning.is_on(two.rules, two.a, origin, picked_up, place, moment)
      == meaning.is_on(two.rules, two.b, two.moved(origin), picked_up, place, two.moved(moment))
  }

  if moment == 0 { return }
  same_on(two, origin, picked_up, moment - 1)
  if moment == two.at + 1 {
    on_while_replacing(two, two.moved(origin), picked_up, two.at + two.n)
  }
}

proof fn same_carried(two: Two, origin: Size, moment: Size) {
  require origin != two.at and origin < two.a.size and moment <= two.a.size
  claim every place: Place {
    meaning.carries(two.rules, two.a, origin, place, moment)
      == meaning.carries(two.rules, two.b, two.moved(origin), place, two.moved(moment))
  }

  if meaning.exposure(two.rules, two.a[origin]) is some(picked_up) {
    same_on(two, origin, picked_up, moment)
  }
}

// Replacing takes nothing anywhere, and leaves the gloves and what they're due as they were.
proof fn still_while_replacing(two: Two, origin: Int, moment: Size) {
  require two.at <= moment <= two.at + two.n
  claim every place: Place {
    if meaning.carries(two.rules, two.b, origin, place, moment) {
      meaning.carries(two.rules, two.b, origin, place, two.at)
    }
  }

  claim meaning.has_got_through(two.rules, two.b, origin, moment)
    == meaning.has_got_through(two.rules, two.b, origin, two.at)
  claim every hand: Hand {
    meaning.is_pending(two.rules, two.b, origin, hand, moment)
      == meaning.is_pending(two.rules, two.b, origin, hand, two.at)
  }

  if moment == two.at { return }
  still_while_replacing(two, origin, moment - 1)
}

proof fn still_across_a_step(rules: SiteRules, acts: [Act], origin: Int, step: Size) {
  require step < acts.size and acts[step] is :renew(_) | :next_unit
  claim every place: Place {
    if meaning.carries(rules, acts, origin, place, step + 1) {
      meaning.carries(rules, acts, origin, place, step)
    }
  }

  claim meaning.has_got_through(rules, acts, origin, step + 1)
    == meaning.has_got_through(rules, acts, origin, step)
  claim every hand: Hand {
    meaning.is_pending(rules, acts, origin, hand, step + 1)
      == meaning.is_pending(rules, acts, origin, hand, step)
  }
}

proof fn same_pending(two: Two, origin: Size, moment: Size) {
  require origin != two.at and origin < two.a.size and moment <= two.a.size
  claim meaning.has_got_through(two.rules, two.a, origin, moment)
    == meaning.has_got_through(two.rules, two.b, two.moved(origin), two.moved(moment))
  claim every hand: Hand {
    meaning.is_pending(two.rules, two.a, origin, hand, moment)
      == meaning.is_pending(two.rules, two.b, two.moved(origin), hand, two.moved(moment))
  }

  if moment == 0 { return }
  same_pending(two, origin, moment - 1)
  if moment == two.at + 1 {
    still_across_a_step(two.rules, two.a, origin, two.at)
    still_while_replacing(two, two.moved(origin), two.at + two.n)
  } else {
    same_carried(two, origin, moment)
  }
}

// Where a step of `b` is in `a`, unless it's one of those that replace.
spec fn Two.moved_back(self, step: Int) -> Int {
  if step < @at { step } else { step + 1 - @n }
}

proof fn same_due(two: Two, hand: Hand, moment: Size) {
  require moment <= two.a.size
  claim meaning.due(two.rules, two.a, hand, moment)
    == meaning.due(two.rules, two.b, hand, two.moved(moment))

  prove every origin in 0..two.a.size {
    if meaning.is_pending(two.rules, two.a, origin, hand, moment) {
      meaning.is_pending(two.rules, two.b, two.moved(origin), hand, two.moved(moment))
        and two.b[two.moved(origin)] == two.a[origin]
    }
  } by {
    if origin != two.at { same_pending(two, origin, moment) }
  }

  prove every origin in 0..two.b.size {
    if meaning.is_pending(two.rules, two.b, origin, hand, two.moved(moment)) {
      meaning.is_pending(two.rules, two.a, two.moved_back(origin), hand, moment)
        and two.a[two.moved_back(origin)] == two.b[origin]
    }
  } by {
    if not two.at <= origin < two.at + two.n { same_pending(two, two.moved_back(origin), moment) }
  }
}

proof fn same_verdict(two: Two, step: Size) {
  require step != two.at and step < two.a.size
  claim meaning.is_missed(two.rules, two.a, step)
    == meaning.is_missed(two.rules, two.b, two.moved(step))
  claim meaning.is_in_time(two.rules, two.a, step)
    == meaning.is_in_time(two.rules, two.b, two.moved(step))

  if two.a[step] is :touch(hand, _) | :clean(hand) | :change(hand) { same_due(two, hand, step) }
}

spec fn score_by(rules: SiteRules, acts: [Act], moment: Int) -> (Int, Int) {
  steps = range_list(0, moment)
  (
    steps.count(step => meaning.is_in_time(rules, acts, step)),
    steps.count(step => meaning.is_missed(rules, acts, step)),
  )
}

proof fn replacing_counts_for_nothing(two: Two, moment: Size) {
  require two.at <= moment <= two.at + two.n
  claim score_by(two.rules, two.b, moment) == score_by(two.rules, two.b, two.at)

  if moment == two.at { return }
  replacing_counts_for_nothing(two, moment - 1)
}

proof fn same_counts(two: Two, moment: Size) {
  require moment <= two.a.size
  claim score_by(two.rules, two.a, moment) == score_by(two.rules, two.b, two.moved(moment))

  if moment == 0 { return }
  same_counts(two, moment - 1)
  if moment == two.at + 1 {
    replacing_counts_for_nothing(two, two.at + two.n)
  } else {
    same_verdict(two, moment - 1)
    prove two.moved(moment) == two.moved(moment - 1) + 1
  }
}

proof fn carried_in_a(two: Two, origin: Size, spot: Spot, moment: Size) {
  require moment <= two.b.size and meaning.carries(two.rules, two.b, origin, :thing(spot), moment)
  claim meaning.was_reached(two.rules, two.a, spot)

  in_a = if two.at <= moment <= two.at + two.n { two.at } else { two.moved_back(moment) }
  if two.at <= moment <= two.at + two.n { still_while_replacing(two, origin, moment) }
  same_carried(two, two.moved_back(origin), in_a)
}

proof fn carried_in_b(two: Two, origin: Size, spot: Spot, moment: Size) {
  require moment <= two.a.size and meaning.carries(two.rules, two.a, origin, :thing(spot), moment)
  claim meaning.was_reached(two.rules, two.b, spot)

  same_carried(two, origin, moment)
}

proof fn same_reach(two: Two, spot: Spot) {
  claim meaning.was_reached(two.rules, two.a, spot) == meaning.was_reached(two.rules, two.b, spot)

  prove every moment in 0..=two.a.size {
    every origin in 0..two.a.size {
      if meaning.carries(two.rules, two.a, origin, :thing(spot), moment) {
        meaning.was_reached(two.rules, two.b, spot)
      }
    }
  } by {
    carried_in_b(two, origin, spot, moment)
  }

  prove every moment in 0..=two.b.size {
    every origin in 0..two.b.size {
      if meaning.carries(two.rules, two.b, origin, :thing(spot), moment) {
        meaning.was_reached(two.rules, two.a, spot)
      }
    }
  } by {
    carried_in_a(two, origin, spot, moment)
  }
}
