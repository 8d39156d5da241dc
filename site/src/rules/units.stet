// Which units have to be held, and for which misses. Units are counted from 0, as steps are.
import ./acts { Act, Hand, Place, unit_after }
import ./findings { Findings }
import ./meaning
import ./misses { Miss }
import ./site_rules { SiteRules, Spot }
import ./trails

must only panic explicitly

part proofs/units
part unit_harms

// A glove's touch of a product.
pub data Touch { step: Size, hand: Hand, product: Spot }

// A unit that's held has the first touch that held it.
pub type Status = hold(Touch) | not_reached | no_product_touched

// `start` is the step that began it, and `misses` are positions in the findings' list of those.
pub data Unit { start: Size, status: Status, misses: List<Size> }

pub spec fn Touch.is_in(self, findings: Findings, unit: Int) -> Bool {
  meaning.touches_product(findings.rules, findings.acts, @step, unit)
    and findings.acts[@step] == :touch(@hand, @product)
}

pub spec fn Status.is_true_to(self, findings: Findings, unit: Int) -> Bool {
  (rules, acts) = (findings.rules, findings.acts)
  is_touched = any step in 0..acts.size { meaning.touches_product(rules, acts, step, unit) }
  match self {
    :hold(first) => first.is_in(findings, unit)
      and meaning.holds(rules, acts, first.step, unit)
      and every step in 0..first.step { not meaning.holds(rules, acts, step, unit) }
    :not_reached => is_touched
      and every step in 0..acts.size { not meaning.holds(rules, acts, step, unit) }
    :no_product_touched => not is_touched
  }
}

pub spec fn is_ascending(numbers: [Size]) -> Bool {
  every later in 0..numbers.size {
    every earlier in 0..later { numbers[earlier] < numbers[later] }
  }
}

// Whether these are just the misses that hold a unit, each given once and in order.
pub spec fn are_its_misses(findings: Findings, unit: Int, indexes: [Size]) -> Bool {
  is_ascending(indexes) and every index: Size {
    indexes.has(index)
      == (index < findings.misses.size
        and meaning.is_held_for(findings.rules, findings.acts, unit, findings.misses[index].step))
  }
}

pub fn all_units(findings: Findings) -> List<Unit> {
  claim result.size == 1 + findings.acts.count(act => act == :next_unit)
  claim every index, unit in result {
    unit.start == starts(findings.acts)[index]
      and unit.status.is_true_to(findings, index)
      and are_its_misses(findings, index, unit.misses)
  }

  var units = List<Unit>()
  for index, start in starts(findings.acts) {
    units.push(Unit { start, status: status(findings, index), misses: misses_of(findings, index) })
  }

  units
}

// The step at which each unit begins. The first begins with the record, even one with no steps.
pub fn starts(acts: [Act]) -> List<Size> {
  claim result.size == 1 + acts.count(act => act == :next_unit) and result[0] == 0
  claim every unit in 1..result.size {
    result[unit] < acts.size
      and acts[result[unit]] == :next_unit
      and meaning.unit_of(acts, result[unit]) == unit
  }

  var found: List<Size> = [0]
  for step, act in acts {
    if act == :next_unit { found.push(step) }
  }

  found
}

fn product_touches(findings: Findings, unit: Size) -> List<Touch> {
  claim every touch in result { touch.is_in(findings, unit) }
  claim every step in 0..findings.acts.size {
    if meaning.touches_product(findings.rules, findings.acts, step, unit) {
      any touch in result { touch.step == step }
    }
  }

  claim every later in 0..result.size {
    every earlier in 0..later { result[earlier].step < result[later].step }
  }

  var touches = List<Touch>(), current = 0
  for step, act in findings.acts {
    if act == :next_unit { current += 1 }
    :touch(hand, product) = act else continue
    if current == unit and findings.rules.role(product) == :product {
      touches.push(Touch { step, hand, product })
    }
  }

  touches
}

// After a touch, the glove has all that either side had, so it's enough to look there.
pub fn status(findings: Findings, unit: Size) -> Status {
  claim result.is_true_to(findings, unit)

  touches = product_touches(findings, unit)
  prove every touch in touches {
    meaning.holds(findings.rules, findings.acts, touch.step, unit)
      == meaning.is_dirty(findings.rules, findings.acts, :glove(touch.hand), touch.step + 1)
  } by {
    // The prover can do without this lemma, but it's why one look at the glove is enough.
    the_glove_shows_a_touch(findings, touch, unit)
  }

  for touch in touches {
    if findings.load(:glove(touch.hand), touch.step + 1) is not none { return :hold(touch) }
  }

  if touches.is_empty() { :no_product_touched } else { :not_reached }
}

fn misses_of(findings: Findings, unit: Size) -> List<Size> {
  claim are_its_misses(findings, unit, result)

  touches = product_touches(findings, unit)
  var found = List<Size>()
  for index, miss in findings.misses {
    proof the_touches_show_a_miss(findings, touches, unit, miss)
    if touches.any(touch => touch.involves(miss)) { found.push(index) }
  }

  found
}

fn Touch.involves(self, miss: Miss) -> Bool {
  miss.step <= @step and miss.causes.any(trail => trail.is_on(:glove(@hand), @step + 1))
}

// What a report's sentence on units rests on. A unit of which no product was touched isn't counted.
pub data Holds { held: List<Size>, out_of: Size }

pub fn holds(units: [Unit]) -> Holds {
  claim is_ascending(result.held) and every index: Size {
    result.held.has(index) == (index < units.size and units[index].status is :hold(_))
  }

  claim result.out_of == units.count(unit => unit.status is :hold(_) | :not_reached)

  var held = List<Size>()
  for index, unit in units {
    if unit.status is :hold(_) { held.push(index) }
  }

  Holds { held, out_of: units.count(unit => unit.status != :no_product_touched) }
}

pub fn held_for(units: [Unit], miss: Size) -> List<Size> {
  claim is_ascending(result) and every index: Size {
    result.has(index) == (index < units.size and units[index].misses.has(miss))
  }

  var held = List<Size>()
  for index, unit in units {
    if unit.misses.has(miss) { held.push(index) }
  }

  held
}

// Units that follow one another, as in "7 to 20".
pub data Run { first: Size, last: Size }

pub fn runs(units: [Size]) -> List<Run> {
  // Writing units as runs leaves none out, and takes in no other.
  claim every unit: Size {
    units.has(unit) == any run in result { run.first <= unit <= run.last }
  }

  var found = List<Run>()
  for unit in units {
    invariant every run in found { run.first <= run.last }

    if edit found.last() is some(run) and unit - 1 == run.last {
      run.last = unit
    } else {
      found.push(Run { first: unit, last: unit })
    }
  }

  found
}
