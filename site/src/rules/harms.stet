// What a report must never do to those who rely on it.
//
// The claims are worded from the recorded acts alone. Only their proofs use meaning.stet, so they'd
// catch a mistake in its definitions as well as one in the code.
part of findings

// Whether a glove went between two steps without what the site asks for after this source.
pub spec fn Findings.is_neglected(self, hand: Hand, source: Spot, from: Int, to: Int) -> Bool {
  role = @rules.role(source)
  role is :change_after | :clean_after and every step in from + 1..to {
    @acts[step] != :change(hand) and (@acts[step] != :clean(hand) or role == :change_after)
  }
}

// A glove goes from a source to a product. Whatever happens to the other glove meanwhile, and even
// if the product is then replaced, the report names that product, counts a miss and holds the unit.
pub proof fn a_dirty_touch_is_never_hidden(
  findings: Findings,
  hand: Hand,
  source: Spot,
  product: Spot,
  first: Size,
  last: Size,
) {
  require first < last < findings.acts.size and findings.rules.role(product) == :product
  require findings.acts[first] == :touch(hand, source)
    and findings.acts[last] == :touch(hand, product)
  require findings.is_neglected(hand, source, first, last)
  claim findings.products_reached().has(product) and findings.tally().missed > 0
  claim units.status(findings, unit_after(findings.acts[..=last])) is :hold(_)

  stays_on_a_glove(findings, first, source, hand, first, last)
  a_product_is_reported(findings, first, product, last + 1)
}

// A glove goes from a source to its next product or tool. That very touch is a miss, whatever the
// other glove has touched or missed meanwhile.
pub proof fn each_glove_answers_for_itself(
  findings: Findings,
  hand: Hand,
  source: Spot,
  thing: Spot,
  first: Size,
  last: Size,
) {
  require first < last < findings.acts.size and findings.rules.role(thing) is :product | :tool
  require findings.acts[first] == :touch(hand, source)
    and findings.acts[last] == :touch(hand, thing)
  require findings.is_neglected(hand, source, first, last)
  require every step in first + 1..last {
    if findings.acts[step] is :touch(used, spot) and used == hand {
      findings.rules.role(spot) is not :product | :tool
    }
  }

  claim any miss in findings.misses { miss.step == last and miss.hand == hand }

  stays_due(findings, source, hand, first, last)
}

// A cleaning that's due never drops out of the count. It stays due until that same glove is cleaned
// or changed in time, or has a miss.
pub proof fn a_due_cleaning_is_never_dropped(findings: Findings, hand: Hand, step: Size) {
  require step < findings.acts.size
  require findings.due(hand, step) is not none and findings.due(hand, step + 1) is none
  claim match findings.acts[step] {
    :clean(used) | :change(used) => used == hand and findings.verdict(step) is :in_time(_)
    else => any miss in findings.misses { miss.step == step and miss.hand == hand }
  }
}

// A glove goes from a source to a tool or a surface, which isn't wiped. Either glove then goes from
// there to a product. However many gloves were changed or units begun between, the report names
// that product and holds the unit.
pub proof fn a_dirty_tool_is_never_hidden(
  findings: Findings,
  hand: Hand,
  next_hand: Hand,
  source: Spot,
  tool: Spot,
  product: Spot,
  first: Size,
  put_down: Size,
  picked_up: Size,
  last: Size,
) {
  require first < put_down < picked_up < last < findings.acts.size
  require findings.rules.role(tool) is :tool | :shared and findings.rules.role(product) == :product
  require findings.acts[first] == :touch(hand, source)
    and findings.acts[put_down] == :touch(hand, tool)
  require findings.is_neglected(hand, source, first, put_down)
  require every step in put_down..picked_up { findings.acts[step] != :renew(tool) }
  require findings.acts[picked_up] == :touch(next_hand, tool)
    and findings.acts[last] == :touch(next_hand, product)
  require findings.is_neglected(next_hand, source, picked_up, last)
  claim findings.products_reached().has(product) and findings.tally().missed > 0
  claim units.status(findings, unit_after(findings.acts[..=last])) is :hold(_)

  stays_on_a_glove(findings, first, source, hand, first, put_down)
  stays_on_a_thing(findings, first, tool, put_down, picked_up)
  stays_on_a_glove(findings, first, source, next_hand, picked_up, last)
  prove meaning.holds(findings.rules, findings.acts, last, meaning.unit_of(findings.acts, last))
  a_product_is_reported(findings, first, product, last + 1)
}

// A report never names a product beside a perfect score.
pub proof fn a_reached_product_spoils_the_score(findings: Findings, product: Spot) {
  require findings.products_reached().has(product)
  claim findings.tally().percent_in_time() is some(percent) and percent < 100

  prove every origin in 0..findings.acts.size {
    every moment in 0..=findings.acts.size {
      if meaning.carries(findings.rules, findings.acts, origin, :thing(product), moment) {
        findings.misses.size > 0
      }
    }
  } by {
    a_product_is_reported(findings, origin, product, moment)
  }
}

// An assembler who always does what the site asks, straight after touching a source, is never
// blamed, and no product of hers is doubted.
pub proof fn careful_work_is_never_blamed(findings: Findings) {
  require findings.is_careful()
  claim findings.tally().missed == 0 and findings.products_reached().is_empty()

  prove every origin in 0..findings.acts.size {
    every moment in 0..=findings.acts.size {
      every place: Place {
        if meaning.carries(findings.rules, findings.acts, origin, place, moment) {
          moment == origin + 1 and place is :glove(_)
        }
      }
    }
  }

  if findings.misses.first() is some(miss) {
    prove meaning.is_behind(findings.rules, findings.acts, miss.causes[0].origin, miss.step)
  }

  if findings.products_reached().first() is some(product) {
    prove findings.products_reached().has(product)
  }
}

pub spec fn Findings.is_careful(self) -> Bool {
  every step in 1..@acts.size {
    if @acts[step - 1] is :touch(hand, spot) {
      match @rules.role(spot) {
        :change_after => @acts[step] == :change(hand)
        :clean_after => @acts[step] == :change(hand) or @acts[step] == :clean(hand)
        else => true
      }
    }
  }
}

// Cleaning or changing a glove twice over can't raise the score.
pub proof fn a_repeat_earns_nothing(findings: Findings, step: Size) {
  require 0 < step < findings.acts.size and findings.acts[step] == findings.acts[step - 1]
  claim findings.verdict(step) is not :in_time(_)
}
