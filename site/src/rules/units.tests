import ./plain_model { FewSpots, ModelUnit, Move, model_of, rules_with_homes, with_dirty_gloves }
import ./site_rules { Home, Role, SiteRules }

fn as_in_the_model(unit: Unit) -> ModelUnit {
  ModelUnit {
    start: unit.start,
    is_touched: unit.status != :no_product_touched,
    held_by: if unit.status is :hold(first) { (Int(first.step), first.product) } else { none },
    misses: unit.misses.map(index => Int(index)),
  }
}

test "the units match a plain model, under any rules" (
  moves: [Move],
  roles: [(FewSpots, Role)],
  homes: [(FewSpots, Home)],
) {
  acts = with_dirty_gloves(moves)
  for rules in [SiteRules(), rules_with_homes(roles, homes)] {
    units = all_units(Findings(rules, acts))
    expect units.map(unit => as_in_the_model(unit)) == model_of(rules, acts).units
  }
}

test "no step after a unit's end changes what's said of it" (earlier: [Move], later: [Move]) {
  acts = with_dirty_gloves(earlier)
  before = all_units(Findings(SiteRules(), acts))
  after = all_units(Findings(SiteRules(), acts + [Act.next_unit] + later.map(move => move.act())))
  expect after[..before.size] == before
}

test "a record with no steps has one unit, and a new unit may be the first step" {
  untouched = Unit { start: 0, status: :no_product_touched, misses: [] }
  expect all_units(Findings(SiteRules(), [])) == [untouched]
  expect all_units(Findings(SiteRules(), [:next_unit])) == [untouched, untouched]
}

test "a miss on a tool holds a unit only when its contamination is in a touch of a product" {
  acts: List<Act> = [
    :touch(:left, :cart),
    :touch(:left, :driver),
    :touch(:right, :device),
    :next_unit,
    :touch(:right, :driver),
    :touch(:right, :pouch),
    :touch(:right, :device),
  ]
  first = Touch { step: 5, hand: :right, product: :pouch }
  expect all_units(Findings(SiteRules(), acts)) == [
    Unit { start: 0, status: :not_reached, misses: [] },
    Unit { start: 3, status: :hold(first), misses: [0] },
  ]
}
