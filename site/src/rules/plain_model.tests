// A plain model of the findings, and generated records to try it on. It shares no code with them.
import ./acts { Act, Hand, Place }
import ./site_rules { Home, Remedy, Role, SiteRules, Spot, Thing }

// A few spots, so that generated acts keep meeting each other.
pub table FewSpots | spot: Spot {
  face             | :face
  cart             | :cart
  tweezers         | :tweezers
  logbook          | :logbook
  device           | :device
  parts            | :parts
}

pub type Move =
  | touch(Hand, FewSpots)
  | hold(Hand, FewSpots)
  | join
  | clean(Hand)
  | change(Hand)
  | renew(FewSpots)
  | next_unit

pub fn Move.act(self) -> Act {
  match self {
    :touch(hand, it) | :hold(hand, it) => :touch(hand, it.spot)
    :join => :join
    :clean(hand) => :clean(hand)
    :change(hand) => :change(hand)
    :renew(it) => :renew(it.spot)
    :next_unit => :next_unit
  }
}

// With this start, even a short record is likely to have a miss.
pub fn with_dirty_gloves(moves: [Move]) -> List<Act> {
  [Act.touch(:left, :face), Act.touch(:right, :cart)] + moves.map(move => move.act())
}

pub fn rules_with(roles: [(FewSpots, Role)]) -> SiteRules {
  var rules = SiteRules()
  for (it, role) in roles { rules.set(it.spot, Thing { ..rules.thing(it.spot), role }) }
  rules
}

pub fn rules_with_homes(roles: [(FewSpots, Role)], homes: [(FewSpots, Home)]) -> SiteRules {
  var rules = rules_with(roles)
  for (it, home) in homes { rules.set(it.spot, Thing { ..rules.thing(it.spot), home }) }
  rules
}

// What one touch of a source leaves behind.
data Mark { step: Int, source: Spot, needs_change: Bool }

pub data ModelMiss {
  step: Int,
  marks: List<Int>,
  remedy: Remedy,
  sources: List<Spot>,
  cleaned_in_vain: Size?,
  reached: List<Spot> = [],
  affected: Int = 0,
}

pub data ModelUnit {
  start: Int,
  is_touched: Bool = false,
  held_by: (Int, Spot)? = none,
  misses: List<Int> = [],
}

// It goes through the acts once, with a set of marks on each place. `owed` has what a glove was due
// for when the other one had a miss.
pub type Model {
  marks: Map<Place, Set<Mark>> = Map(),
  owed: Map<Hand, List<Mark>> = Map(),
  last_survived: Map<(Hand, Mark), Size> = Map(),
  dirtied_products: Set<Spot> = Set(),
  pub readonly misses: List<ModelMiss> = [],
  pub readonly units: List<ModelUnit> = [ModelUnit { start: 0 }],
  pub readonly in_time: Int = 0,
}

pub fn Model.new() -> Model { Model {} }

pub fn model_of(rules: SiteRules, acts: [Act]) -> Model {
  var model = Model()
  for step, act in acts { model.play(rules, step, act) }
  model
}

pub fn Model.play(edit self, rules: SiteRules, step: Size, act: Act) {
  match act {
    :touch(hand, spot) => @touch(step, hand, spot, rules.role(spot))
    :join => @mix(step, :glove(:left), :glove(:right))
    :clean(hand) => @wash(step, hand, false)
    :change(hand) => @wash(step, hand, true)
    :renew(spot) => @marks[:thing(spot)] = Set()
    :next_unit => {
      for spot in unit_products(rules) { @marks[:thing(spot)] = Set() }
      @units.push(ModelUnit { start: step })
    }
  }
}

pub fn unit_products(rules: SiteRules) -> List<Spot> {
  Spot.all.filter(spot => {
    thing = rules.thing(spot)
    is_usual = thing.home is none and [Spot.device, Spot.pouch].has(spot)
    thing.role == :product and (is_usual or thing.home == some(:unit))
  })
}

pub fn Model.load(self, place: Place) -> Remedy? { remedy_for(@on(place)) }

pub fn Model.due(self, hand: Hand) -> Remedy? { remedy_for(@uncounted(hand)) }

pub fn Model.products_reached(self) -> List<Spot> {
  Spot.all.filter(spot => @dirtied_products.has(spot))
}

fn remedy_for(marks: [Mark]) -> Remedy? {
  if marks.is_empty() { return none }
  if marks.any(mark => mark.needs_change) { :change } else { :clean }
}

fn Model.on(self, place: Place) -> List<Mark> {
  var found = List<Mark>()
  for mark in @marks.get(place) else return found { found.push(mark) }
  found.sorted_by(mark => mark.step)
}

fn Model.uncounted(self, hand: Hand) -> List<Mark> {
  @on(:glove(hand)).filter(mark => {
    @owed.get(hand)?.has(mark) == true or not @misses.any(miss => miss.marks.has(mark.step))
  })
}

fn ModelMiss.is_among(self, marks: [Mark]) -> Bool { marks.any(mark => @marks.has(mark.step)) }

fn Model.mix(edit self, step: Int, a: Place, b: Place) {
  both = @on(a) + @on(b)
  @marks[a] = Set.of(both)
  @marks[b] = Set.of(both)
  for edit miss in @misses {
    if miss.step < step and miss.is_among(both) { miss.affected += 1 }
  }
}

fn Model.touch(edit self, step: Int, hand: Hand, spot: Spot, role: Role) {
  if role is :change_after | :clean_after {
    mark = Mark { step, source: spot, needs_change: role == :change_after }
    @marks.get_or_insert(:glove(hand), Set()).add(mark)
    return
  }

  if role != :shared and @due(hand) is some(remedy) { @count_miss(step, hand, remedy) }
  brought = @on(:glove(hand))
  if role == :product { @touch_unit(step, spot, brought + @on(:thing(spot))) }
  @mix(step, :glove(hand), :thing(spot))

  left = @on(:thing(spot))
  if role == :product and not left.is_empty() { @dirtied_products.add(spot) }
  for edit miss in @misses {
    if role != :shared and miss.is_among(brought) and not miss.reached.has(spot) {
      miss.reached.push(spot)
    }
  }
}

fn Model.touch_unit(edit self, step: Int, product: Spot, marks: [Mark]) {
  edit unit = @units[@units.size - 1]
  unit.is_touched = true
  if not marks.is_empty() and unit.held_by is none { unit.held_by = (step, product) }
  for index, miss in @misses {
    if miss.is_among(marks) and not unit.misses.has(index) { unit.misses.push(index) }
  }

  unit.misses.sort()
}

fn Model.count_miss(edit self, step: Int, hand: Hand, remedy: Remedy) {
  marks = @uncounted(hand)
  var sources = List<Spot>()
  for mark in marks {
    if not sources.has(mark.source) { sources.push(mark.source) }
  }

  other = if hand == :left { Hand.right } else { Hand.left }
  @owed[other] = @uncounted(other)
  @owed[hand] = []

  cleaned_in_vain = marks.filter_map(mark => @last_survived.get((hand, mark))).max()
  @misses.push(ModelMiss {
    step,
    marks: marks.map(mark => mark.step),
    remedy,
    sources,
    cleaned_in_vain,
  })
}

fn Model.wash(edit self, step: Size, hand: Hand, is_change: Bool) {
  was_due = @due(hand) is not none
  left = @on(:glove(hand)).filter(mark => not is_change and mark.needs_change)
  @marks[:glove(hand)] = Set.of(left)
  @owed.get_or_insert(hand, []).retain(mark => left.has(mark))
  @last_survived.retain((key, _) => key.0 != hand)
  for mark in left { @last_survived[(hand, mark)] = step }
  if was_due and @due(hand) is none { @in_time += 1 }
}
