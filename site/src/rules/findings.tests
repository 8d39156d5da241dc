import ./chains
import ./plain_model {
  FewSpots, Model, Move, model_of, rules_with, rules_with_homes, unit_products, with_dirty_gloves,
}
import ./site_rules { Home, Role }

fn verdicts(acts: [Act]) -> List<Verdict> {
  findings = Findings(SiteRules(), acts)
  List.filled_by(acts.size, step => findings.verdict(step))
}

test "each kind of cleaning gets its own verdict" {
  acts: List<Act> = [
    :clean(:left),
    :touch(:left, :face),
    :clean(:left),
    :change(:left),
    :touch(:left, :cart),
    :touch(:left, :logbook),
    :touch(:left, :device),
    :touch(:left, :device),
    :clean(:left),
  ]
  expect verdicts(acts) == [
    :routine,
    :exposed(:change),
    :not_enough,
    :in_time(false),
    :exposed(:clean),
    :spread,
    :missed(0),
    :affected([0]),
    :late,
  ]
  expect Findings(SiteRules(), acts).tally() == Tally { in_time: 1, missed: 1 }
}

test "cleanings after a dirty shared surface count until it causes a miss, and then nothing does" {
  (logbook, clean) = (Act.touch(:left, :logbook), Act.clean(:left))
  device = Act.touch(:left, :device)
  before: List<Act> = [:touch(:left, :cart), logbook, clean, logbook, clean, logbook, device]
  after: List<Act> = [clean, logbook, clean, logbook, device]
  for acts in [before, before + after] {
    expect Findings(SiteRules(), acts).tally() == Tally { in_time: 2, missed: 1 }
  }
}

test "one miss in many never rounds up to 100%" {
  expect Tally { in_time: 999, missed: 1 }.percent_in_time() == 99
  expect Tally { in_time: 0, missed: 0 }.percent_in_time() is none
}

fn cleaning_before_the_device(acts: [Act]) -> Size? {
  Findings(SiteRules(), acts + [Act.touch(:left, :device)]).cleaning_in_vain(0)
}

test "a cleaning is only in vain if what caused the miss stayed on that glove" {
  (face, clean) = (Act.touch(:left, :face), Act.clean(:left))
  expect cleaning_before_the_device([face, clean, clean]) == 2
  expect cleaning_before_the_device([clean, face]) is none
  expect cleaning_before_the_device([face, :clean(:right)]) is none

  // The glove was changed after all, and the fresh one picked it up again.
  logbook = Act.touch(:left, :logbook)
  expect cleaning_before_the_device([face, logbook, clean, :change(:left), logbook]) is none
}

test "a miss affects the later contacts with what it left, and no other step" {
  acts: List<Act> = [
    :touch(:left, :cart),
    :touch(:left, :driver),
    :touch(:right, :device),
    :touch(:left, :gown),
    :join,
    :change(:right),
    :touch(:right, :driver),
  ]
  expect Findings(SiteRules(), acts).touches_affected(0) == 2
}

test "the findings match a plain model, under any rules" (
  moves: [Move],
  roles: [(FewSpots, Role)],
) {
  rules = rules_with(roles)
  acts = moves.map(move => move.act())
  findings = Findings(rules, acts)
  places = Hand.all.map(hand => Place.glove(hand)) + FewSpots.all.map(it => Place.thing(it.spot))

  var model = Model()
  for step, act in acts {
    credit_before = model.in_time
    model.play(rules, step, act)
    if act is :clean(hand) | :change(hand) and model.in_time > credit_before {
      expect findings.verdict(step) == :in_time(model.load(:glove(hand)) == some(:change))
    }

    for place in places { expect findings.load(place, step + 1) == model.load(place) }
    for hand in Hand.all { expect findings.due(hand, step + 1) == model.due(hand) }
  }

  expect findings.misses.map(miss => Int(miss.step)) == model.misses.map(miss => miss.step)
  expect findings.tally() == Tally { in_time: model.in_time, missed: model.misses.size }
  expect findings.products_reached() == model.products_reached()
}

test "what's said of each miss matches a plain model" (moves: [Move], roles: [(FewSpots, Role)]) {
  rules = rules_with(roles)
  acts = with_dirty_gloves(moves)
  (findings, model) = (Findings(rules, acts), model_of(rules, acts))
  expect findings.misses.size == model.misses.size
  for index, miss in model.misses {
    expect findings.misses[index].remedy() == miss.remedy
    expect findings.touches_affected(index) == miss.affected
    expect findings.cleaning_in_vain(index) == miss.cleaned_in_vain
    expect chains.sources(findings, index) == miss.sources
    expect chains.reached(findings, index) == miss.reached
  }
}

test "nothing that's recorded later changes an earlier verdict" (earlier: [Move], later: [Move]) {
  before = verdicts(earlier.map(move => move.act()))
  after = verdicts((earlier + later).map(move => move.act()))
  expect after[..before.size] == before
}

test "after a miss, there's no other until a source is touched again" (later: [Move]) {
  rules = SiteRules()
  start: List<Act> = [:touch(:left, :face), :touch(:left, :tweezers)]
  rest = later.map(move => move.act()).filter(act => act.exposure(rules) is none)
  expect Findings(rules, start + rest).tally() == Tally { in_time: 0, missed: 1 }
}

test "a new unit scores as replacing its products one by one does" (
  moves: [Move],
  roles: [(FewSpots, Role)],
  homes: [(FewSpots, Home)],
) {
  (rules, acts) = (rules_with_homes(roles, homes), with_dirty_gloves(moves))
  renewals = unit_products(rules).map(spot => Act.renew(spot))
  by_unit = Findings(rules, acts)
  by_hand = Findings(rules, acts.flat_map(act => if act == :next_unit { renewals } else { [act] }))
  expect by_unit.tally() == by_hand.tally()
  expect by_unit.products_reached() == by_hand.products_reached()
  expect by_unit.contaminated(acts.size) == by_hand.contaminated(by_hand.acts.size)
  for index, miss in by_unit.misses {
    other = by_hand.misses[index]
    expect (miss.hand, miss.spot, miss.remedy()) == (other.hand, other.spot, other.remedy())
    expect chains.sources(by_unit, index) == chains.sources(by_hand, index)
    expect chains.reached(by_unit, index) == chains.reached(by_hand, index)
    expect by_unit.touches_affected(index) == by_hand.touches_affected(index)
  }
}
