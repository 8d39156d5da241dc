// "Next unit" is only a quicker way to replace its products. None of this runs.
part of findings

// Whether `by_hand` is `acts` with the "Next unit" at step `at` written out, as `count` steps that
// replace each product that's part of each unit, in any order, and nothing else.
pub spec fn is_written_out(
  rules: SiteRules,
  acts: [Act],
  by_hand: [Act],
  at: Int,
  count: Int,
) -> Bool {
  0 <= at < acts.size
    and acts[at] == :next_unit
    and count >= 0
    and by_hand.size == acts.size - 1 + count
    and every step in 0..acts.size { step == at or by_hand[moved(step, at, count)] == acts[step] }
    and every step in at..at + count {
      by_hand[step] is :renew(spot) and meaning.is_part_of_unit(rules, spot)
    }
    and every spot: Spot {
      if meaning.is_part_of_unit(rules, spot) {
        any step in at..at + count { by_hand[step] == :renew(spot) }
      }
    }
}

// Where a step or a moment then is.
pub spec fn moved(step: Int, at: Int, count: Int) -> Int {
  if step <= at { step } else { step - 1 + count }
}

// The counts and the products are the same either way, and the same touches are the misses.
pub proof fn a_new_unit_scores_as_replacing_does(
  findings: Findings,
  by_hand: Findings,
  at: Size,
  count: Size,
) {
  spec rules = findings.rules

  require identical(by_hand.rules, rules)
    and is_written_out(rules, findings.acts, by_hand.acts, at, count)

  claim findings.tally() == by_hand.tally()
  claim every spot: Spot {
    findings.products_reached().has(spot) == by_hand.products_reached().has(spot)
  }

  claim every step in 0..findings.acts.size {
    step == at
      or meaning.is_missed(rules, findings.acts, step)
        == meaning.is_missed(rules, by_hand.acts, moved(step, at, count))
  }

  (a, b) = (findings.acts, by_hand.acts)
  two = Two { rules, a, b, at, n: count }
  same_counts(two, a.size)
  prove every spot: Spot {
    meaning.was_reached(rules, a, spot) == meaning.was_reached(rules, b, spot)
  } by {
    same_reach(two, spot)
  }

  prove every step in 0..a.size {
    step == at
      or meaning.is_missed(rules, a, step) == meaning.is_missed(rules, b, moved(step, at, count))
  } by {
    if step != at { same_verdict(two, step) }
  }
}
