import ./site_rules { Role, Spot }

fn verdicts(acts: [Act]) -> List<Verdict> {
  findings = Findings(SiteRules(), acts)
  List.filled_by(acts.size, step => findings.verdict(step))
}

test "each kind of cleaning gets its own verdict" {
  acts: List<Act> = [
    :clean(:left),
    :touch(:left, :face),
    :clean(:left),
    :change(:left),
    :touch(:left, :cart),
    :touch(:left, :logbook),
    :touch(:left, :device),
    :touch(:left, :device),
    :clean(:left),
  ]
  expect verdicts(acts) == [
    :routine, :exposed(:change), :not_enough, :in_time, :exposed(:clean), :spread, :missed(0),
    :affected([0]), :late,
  ]
  expect Findings(SiteRules(), acts).tally() == Tally { in_time: 1, missed: 1 }
}

test "one miss in many never rounds up to 100%" {
  expect Tally { in_time: 999, missed: 1 }.percent_in_time() == 99
  expect Tally { in_time: 0, missed: 0 }.percent_in_time() is none
}

fn cleaning_before_the_device(acts: [Act]) -> Size? {
  Findings(SiteRules(), acts + [Act.touch(:left, :device)]).cleaning_in_vain(0)
}

test "a cleaning is only in vain if what caused the miss stayed on that glove" {
  (face, clean) = (Act.touch(:left, :face), Act.clean(:left))
  expect cleaning_before_the_device([face, clean, clean]) == 2
  expect cleaning_before_the_device([clean, face]) is none
  expect cleaning_before_the_device([face, :clean(:right)]) is none

  // The glove was changed after all, and the fresh one picked it up again.
  logbook = Act.touch(:left, :logbook)
  expect cleaning_before_the_device([face, logbook, clean, :change(:left), logbook]) is none
}

test "a miss affects the later contacts with what it left, and no other step" {
  acts: List<Act> = [
    :touch(:left, :cart),
    :touch(:left, :driver),
    :touch(:right, :device),
    :touch(:left, :gown),
    :join,
    :change(:right),
    :touch(:right, :driver),
  ]
  expect Findings(SiteRules(), acts).touches_affected(0) == 2
}

// A few spots, so that generated acts keep meeting each other.
table FewSpots | spot: Spot {
  face         | :face
  cart         | :cart
  tweezers     | :tweezers
  logbook      | :logbook
  device       | :device
}

type Move =
  | touch(Hand, FewSpots)
  | hold(Hand, FewSpots)
  | join
  | clean(Hand)
  | change(Hand)
  | renew(FewSpots)

fn Move.act(self) -> Act {
  match self {
    :touch(hand, it) | :hold(hand, it) => :touch(hand, it.spot)
    :join => :join
    :clean(hand) => :clean(hand)
    :change(hand) => :change(hand)
    :renew(it) => :renew(it.spot)
  }
}

// A plain model, which goes through the acts once with a set of marks on each place. A mark is the
// step at which a source was touched.
type Model {
  marks: Map<Place, Set<Int>> = Map(),
  needs_change: Set<Int> = Set(),
  counted: Set<Int> = Set(),
  missed_at: List<Int> = [],
  in_time: Int = 0,
}

fn Model.on(self, place: Place) -> List<Int> {
  var found = List<Int>()
  for mark in @marks.get(place) else return found { found.push(mark) }
  found
}

fn Model.is_due(self, hand: Hand) -> Bool { @on(:glove(hand)).any(mark => not @counted.has(mark)) }

fn Model.mix(edit self, a: Place, b: Place) {
  both = @on(a) + @on(b)
  @marks[a] = Set.of(both)
  @marks[b] = Set.of(both)
}

fn Model.touch(edit self, step: Int, hand: Hand, spot: Spot, role: Role) {
  if role == :change_after { @needs_change.add(step) }
  if role is :change_after | :clean_after {
    @marks.get_or_insert(:glove(hand), Set()).add(step)
    return
  }

  if role != :shared and @is_due(hand) {
    @missed_at.push(step)
    for mark in @on(:glove(hand)) { @counted.add(mark) }
  }

  @mix(:glove(hand), :thing(spot))
}

fn Model.wash(edit self, hand: Hand, is_change: Bool) {
  was_due = @is_due(hand)
  left = @on(:glove(hand)).filter(mark => not is_change and @needs_change.has(mark))
  @marks[:glove(hand)] = Set.of(left)
  if was_due and not @is_due(hand) { @in_time += 1 }
}

fn Model.play(edit self, rules: SiteRules, step: Int, act: Act) {
  match act {
    :touch(hand, spot) => @touch(step, hand, spot, rules.role(spot))
    :join => @mix(:glove(:left), :glove(:right))
    :clean(hand) => @wash(hand, false)
    :change(hand) => @wash(hand, true)
    :renew(spot) => @marks[:thing(spot)] = Set()
  }
}

fn Model.remedy(self, marks: [Int]) -> Remedy? {
  if marks.is_empty() { return none }
  if marks.any(mark => @needs_change.has(mark)) { :change } else { :clean }
}

fn Model.load(self, place: Place) -> Remedy? { @remedy(@on(place)) }

fn Model.due(self, hand: Hand) -> Remedy? {
  @remedy(@on(:glove(hand)).filter(mark => not @counted.has(mark)))
}

test "the findings match a plain model, under any rules" (
  moves: [Move],
  roles: [(FewSpots, Role)],
) {
  var rules = SiteRules(), model = Model {}
  for (it, role) in roles {
    rules.set(it.spot, site_rules.Thing { ..rules.thing(it.spot), role })
  }

  acts = moves.map(move => move.act())
  findings = Findings(rules, acts)
  places = Hand.all.map(hand => Place.glove(hand)) + FewSpots.all.map(it => Place.thing(it.spot))

  for step, act in acts {
    if findings.misses.first_where(miss => miss.step == step) is some(miss) {
      expect model.due(miss.hand) == miss.remedy()
    }

    model.play(rules, step, act)
    for place in places { expect findings.load(place, step + 1) == model.load(place) }
    for hand in Hand.all { expect findings.due(hand, step + 1) == model.due(hand) }
  }

  expect findings.misses.map(miss => Int(miss.step)) == model.missed_at
  expect findings.tally() == Tally { in_time: model.in_time, missed: model.missed_at.size }
}

test "nothing that's recorded later changes an earlier verdict" (earlier: [Move], later: [Move]) {
  before = verdicts(earlier.map(move => move.act()))
  after = verdicts((earlier + later).map(move => move.act()))
  expect after[..before.size] == before
}

test "after a miss, there's no other until a source is touched again" (later: [Move]) {
  rules = SiteRules()
  start: List<Act> = [:touch(:left, :face), :touch(:left, :tweezers)]
  rest = later.map(move => move.act()).filter(act => act.exposure(rules) is none)
  expect Findings(rules, start + rest).tally() == Tally { in_time: 0, missed: 1 }
}
