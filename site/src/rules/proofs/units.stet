// Why a look at the glove after each touch of a product is enough, and what a unit rests on.
part of units

proof fn the_glove_shows_a_touch(findings: Findings, touch: Touch, unit: Int) {
  spec rules = findings.rules
  spec acts = findings.acts

  require touch.is_in(findings, unit)

  claim every origin in 0..acts.size {
    meaning.involves(rules, acts, touch.step, origin)
      == meaning.carries(rules, acts, origin, :glove(touch.hand), touch.step + 1)
  }

  claim meaning.holds(rules, acts, touch.step, unit)
    == meaning.is_dirty(rules, acts, :glove(touch.hand), touch.step + 1)
}

proof fn a_touch_shows_a_miss(findings: Findings, touch: Touch, unit: Int, miss: Miss) {
  spec rules = findings.rules
  spec acts = findings.acts

  require touch.is_in(findings, unit) and miss.is_true_to(rules, acts)

  claim touch.involves(miss) == is_in_touch(findings, miss.step, touch.step)

  the_glove_shows_a_touch(findings, touch, unit)
}

spec fn is_in_touch(findings: Findings, missed: Int, step: Int) -> Bool {
  missed <= step and any origin in 0..findings.acts.size {
    meaning.is_behind(findings.rules, findings.acts, origin, missed)
      and meaning.involves(findings.rules, findings.acts, step, origin)
  }
}

proof fn the_touches_show_a_miss(findings: Findings, touches: [Touch], unit: Int, miss: Miss) {
  spec rules = findings.rules
  spec acts = findings.acts

  require miss.is_true_to(rules, acts) and every touch in touches { touch.is_in(findings, unit) }
  require every step in 0..acts.size {
    if meaning.touches_product(rules, acts, step, unit) {
      any touch in touches { touch.step == step }
    }
  }

  claim touches.any(touch => touch.involves(miss))
    == meaning.is_held_for(rules, acts, unit, miss.step)

  prove every touch in touches {
    touch.involves(miss) == is_in_touch(findings, miss.step, touch.step)
  } by {
    a_touch_shows_a_miss(findings, touch, unit, miss)
  }
}

// Whatever is on a unit's own product was put there by a touch during that unit.
proof fn brought_during_the_unit(findings: Findings, origin: Int, product: Spot, moment: Size) {
  spec rules = findings.rules
  spec acts = findings.acts

  require moment <= acts.size and meaning.is_part_of_unit(rules, product)
  require meaning.carries(rules, acts, origin, :thing(product), moment)

  claim any step in 0..moment {
    meaning.holds(rules, acts, step, meaning.unit_of(acts, moment - 1))
  }

  if meaning.carries(rules, acts, origin, :thing(product), moment - 1) {
    brought_during_the_unit(findings, origin, product, moment - 1)
  }
}

// Whether a step holds a unit depends on nothing after the unit's end.
proof fn only_its_past_holds_a_unit(
  rules: SiteRules,
  acts: [Act],
  longer: [Act],
  unit: Size,
  step: Size,
) {
  require acts.size < longer.size
    and longer[..acts.size] == acts
    and longer[acts.size] == :next_unit
  require unit <= unit_after(acts) and step < longer.size
  claim meaning.touches_product(rules, acts, step, unit)
    == meaning.touches_product(rules, longer, step, unit)
  claim meaning.holds(rules, acts, step, unit) == meaning.holds(rules, longer, step, unit)

  if step < acts.size {
    prove acts[..step + 1] == longer[..step + 1]
    prove every origin in 0..longer.size {
      every place: Place {
        meaning.carries(rules, acts, origin, place, step)
          == meaning.carries(rules, longer, origin, place, step)
      }
    } by {
      if meaning.exposure(rules, longer[origin]) is some(exposure) {
        trails.only_the_past_matters(rules, acts, longer, origin, exposure, step)
      }
    }
  }
}
