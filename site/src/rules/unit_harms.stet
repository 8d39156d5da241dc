// What must never happen to a unit. harms.stet has two more of these, for a glove and for a tool.
part of units

// If the bench ever shows contamination on a unit's own product, that unit is held, whatever is
// replaced or cleaned afterward.
pub proof fn a_reached_unit_is_held(findings: Findings, product: Spot, moment: Size) {
  require moment <= findings.acts.size and findings.rules.is_part_of_unit(product)
  require findings.load(:thing(product), moment) is not none
  claim status(findings, unit_after(findings.acts[..moment])) is :hold(_)

  (rules, acts) = (findings.rules, findings.acts)
  prove every origin in 0..acts.size {
    if meaning.carries(rules, acts, origin, :thing(product), moment) {
      any step in 0..moment {
        meaning.holds(rules, acts, step, meaning.unit_of(acts, moment - 1))
      }
    }
  } by {
    brought_during_the_unit(findings, origin, product, moment)
  }
}

// Once "Next unit" has ended a unit, no step can hold it, release it or change the touch that held
// it.
pub proof fn an_ended_unit_is_settled(findings: Findings, later: Findings, unit: Size) {
  spec end = findings.acts.size

  require identical(later.rules, findings.rules) and unit <= unit_after(findings.acts)
  require end < later.acts.size
    and later.acts[..end] == findings.acts
    and later.acts[end] == :next_unit

  claim status(later, unit) == status(findings, unit)

  (rules, acts) = (findings.rules, findings.acts)
  prove every step in 0..later.acts.size {
    meaning.touches_product(rules, acts, step, unit)
        == meaning.touches_product(rules, later.acts, step, unit)
      and meaning.holds(rules, acts, step, unit) == meaning.holds(rules, later.acts, step, unit)
  } by {
    only_its_past_holds_a_unit(rules, acts, later.acts, unit, step)
  }
}

// No unit is held without a reason that the report gives: it has a miss, and the product that held
// it is named. So careful work, which has no miss, holds none.
pub proof fn every_hold_is_explained(findings: Findings, unit: Size, first: Touch) {
  require status(findings, unit) == :hold(first)
  claim findings.products_reached().has(first.product)
  claim not misses_of(findings, unit).is_empty()

  (rules, acts) = (findings.rules, findings.acts)
  prove every origin in 0..acts.size {
    if meaning.involves(rules, acts, first.step, origin) {
      meaning.carries(rules, acts, origin, :thing(first.product), first.step + 1)
        and any miss in findings.misses { meaning.is_held_for(rules, acts, unit, miss.step) }
    }
  } by {
    if meaning.exposure(rules, acts[origin]) is some(exposure) {
      misses.nothing_goes_unreported(rules, acts, origin, exposure, first.product, first.step + 1)
    }
  }
}

// A miss never asks for a unit that the summary leaves out.
pub proof fn a_unit_with_a_miss_is_held(findings: Findings, unit: Size, miss: Size) {
  require misses_of(findings, unit).has(miss)
  claim status(findings, unit) is :hold(_)
}
