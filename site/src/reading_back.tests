// No claim says what a view draws, so these read reports of generated records back from the page.
import test_tabs { BrowserTab, css }
import ./rules/acts { Act, Hand }
import ./rules/chains
import ./rules/findings { Findings }
import ./rules/plain_model { FewSpots, Model, Move, model_of, rules_with, with_dirty_gloves }
import ./rules/site_rules { Role, SiteRules, Spot }
import ./helpers { figures, report_of, unit_column }

with test_tabs

// The steps are a second apart, so a record this short has them all in its first minute.
type Moves = List<Move> where it.size <= 40

fn names(rules: SiteRules, spots: [Spot]) -> Text {
  listed(spots.map(spot => rules.thing(spot).name))
}

fn numbers(all: [Int]) -> Text {
  var parts = List<Text>()
  for n in all {
    if all.has(n - 1) and all.has(n + 1) { continue }
    if all.has(n - 1) and all.has(n - 2) {
      parts[parts.size - 1].add(" to {n}")
    } else {
      parts.push("{n}")
    }
  }

  listed(parts)
}

fn listed(all: [Text]) -> Text {
  if all.size <= 2 { return all.join(" and ") }
  "{all[..all.size - 1].join(", ")}, and {all[all.size - 1]}"
}

fn time_of(step: Int) -> Text { "+0:{step.zero_pad(2)}" }

test "a report's summary and jobs match a plain model" (moves: Moves, roles: [(FewSpots, Role)]) {
  set_time_limit(120s)
  (rules, acts) = (rules_with(roles), with_dirty_gloves(moves))
  (tab, model) = (report_of(acts, rules: rules, apart: 1s), model_of(rules, acts))
  (in_time, missed) = (model.in_time, model.misses.size)
  expect figures(tab) == ["{in_time + missed}", "{in_time}", "{missed}"]

  products = model.products_reached()
  expect tab.texts(css(".products"))
    == if products.is_empty() {
      ["No recorded touch brought contamination to product."]
    } else {
      ["Contamination may have reached product: {names(rules, products)}."]
    }

  still_due = Hand.all.filter(hand => model.due(hand) is not none)
  expect tab.texts(css(".summary p.muted")) == still_due.map(hand => {
    "The {hand.name} glove was still due when the record ended, which isn't counted."
  })

  var held = List<Int>()
  for index, unit in model.units {
    if unit.held_by is not none { held.push(index + 1) }
  }

  var jobs = List<Text>()
  if model.units.size == 1 {
    expect tab.count(css(".holds")) == 0
  } else if held.is_empty() {
    expect tab.texts(css(".holds")) == ["No unit needs holding."]
  } else {
    out_of = model.units.count(unit => unit.is_touched).with_noun("unit", "units")
    jobs.push("Hold {held.size} of {out_of}: {numbers(held)}.")
    expect tab.texts(css(".holds")) == jobs
  }

  for hand in Hand.all {
    if model.load(:glove(hand)) == some(:clean) { jobs.push("Clean the {hand.name} glove.") }
    if model.load(:glove(hand)) == some(:change) { jobs.push("Change the {hand.name} glove.") }
  }

  dirty = Spot.all.filter(spot => model.load(:thing(spot)) is not none and not products.has(spot))
  if not dirty.is_empty() { jobs.push("Wipe down {names(rules, dirty)}.") }
  if not products.is_empty() {
    jobs.push("Review the product that was reached: {names(rules, products)}.")
  }

  expect tab.texts(css(".jobs li")) == jobs
  expect tab.is_visible("The record ends with the gloves and the bench clear.") == jobs.is_empty()
}

test "each miss is drawn with its own story and chains" (moves: Moves) {
  set_time_limit(120s)
  rules = SiteRules()
  acts = with_dirty_gloves(moves) + [Act.touch(:right, :driver), Act.touch(:left, :pouch)]
  (tab, model) = (report_of(acts, rules: rules, apart: 1s), model_of(rules, acts))
  expect tab.count(css(".concern")) == model.misses.size

  if model.units.size > 1 { expect_units(tab, rules, model) }

  for index, miss in model.misses {
    :touch(_, spot) = acts[miss.step] else panic("a miss is a touch")
    need = if miss.remedy == :change { "changing" } else { "cleaning" }
    in_vain = miss.cleaned_in_vain.map(step => {
      " It was cleaned at {time_of(step)}, but the site's rules ask for a change."
    })

    expect tab.texts(css(".story"))[index]
      == "It may have carried contamination from {names(rules, miss.sources)}, and needed {need} before it touched {names(rules, [spot])} at {time_of(miss.step)}.{in_vain else ""}"

    affected: Text = match miss.affected {
      0 => "No later touch was affected."
      1 => "It affected 1 later touch, and is counted once."
      many => "It affected {many} later touches, and is counted once."
    }

    expect tab.texts(css(".effect"))[index]
      == "It may have reached {names(rules, miss.reached)}. {affected}"
    expect tab.texts(css(".concern:nth-of-type({index + 1}) :is(.node, .arrow span, h4)"))
      == drawn_chains(Findings(rules, acts), index)
  }
}

fn expect_units(tab: BrowserTab, rules: SiteRules, model: Model) {
  units = model.units
  expect unit_column(tab, "Start") == units.map(unit => time_of(unit.start))
  expect unit_column(tab, "Misses") == units.map(unit => unit.misses.map(n => "{n + 1}").join(", "))
  (statuses, held_by) = (unit_column(tab, "Status"), unit_column(tab, "Held by"))
  for index, unit in units {
    if unit.held_by is some((step, product)) {
      expect statuses[index] == "Hold"
      expect held_by[index] == "{names(rules, [product])} at {time_of(step)}"
    } else {
      expect statuses[index] == if unit.is_touched { "Not reached" } else { "No product touched" }
      expect held_by[index] == ""
    }
  }

  for miss, said in tab.texts(css(".held")) {
    held = List.filled_by(units.size, index => index + 1).filter(n => units[n - 1].misses.has(miss))
    expect said
      == if held.is_empty() { "It holds no unit." } else { "Units to hold: {numbers(held)}." }
  }
}

// The words of a miss's chains, which are proved to be real, in the order that they're drawn.
fn drawn_chains(findings: Findings, index: Size) -> List<Text> {
  var marked = List<Text>(), others = List<Text>()
  for chain in chains.explain(findings, index) {
    var words: List<Text> = [findings.rules.thing(chain.source).name]
    for stay in chain.stays {
      words.push(time_of(stay.arrived))
      if stay.arrived == findings.misses[index].step { words.push("missed") }
      words.push(match stay.place {
        :glove(:left) => "Left glove"
        :glove(:right) => "Right glove"
        :thing(spot) => findings.rules.thing(spot).name
      })
    }

    if words.has("missed") { marked.append(words) } else { others.append(words) }
  }

  if not others.is_empty() { marked.push("How else it spread") }
  marked + others
}
