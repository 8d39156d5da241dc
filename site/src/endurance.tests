// The page at its largest and its least expected.
import random
import test_tabs { css, open_tab }
import ./rules/acts { Act, Hand }
import ./rules/findings { Findings }
import ./rules/plain_model { model_of }
import ./rules/site_rules { SiteRules, Spot }
import ./helpers { add_before, figures, left, logged, pad_with, unit_column }

with test_tabs

// About an hour of a careless assembler's work, in which nothing on the bench is ever wiped.
fn an_hours_work() -> List<Act> {
  var rng = random.new(7)
  var acts = List<Act>()
  for _ in 0..1000 {
    hand = Hand.all[rng.below(2)]
    acts.push(match rng.below(20) {
      0 => :change(hand)
      1 => :clean(hand)
      2 | 3 => :touch(hand, Spot.all[rng.below(6)])
      else => :touch(hand, Spot.all[6 + rng.below(10)])
    })
  }

  acts
}

test "an hour's observation can be added to and reported on" {
  set_time_limit(120s)
  acts = an_hours_work()
  tally = Findings(SiteRules(), acts).tally()
  tab = pad_with(acts, apart: 3s)
  left(tab, ["Logbook"])
  expect logged(tab).last() == "Left glove → Logbook"
  tab.click("Finish and see the report")
  expect figures(tab) == ["{tally.needed()}", "{tally.in_time}", "{tally.missed}"]
  expect tab.count(css(".concern")) == tally.missed
}

test "a step put into an hour's observation scores as it would have if tapped in order" {
  set_time_limit(120s)
  acts = an_hours_work()
  tally = Findings(SiteRules(), acts[..969] + [Act.touch(:left, :face)] + acts[969..]).tally()
  tab = pad_with(acts)
  at_first = figures(tab)
  add_before(tab, 970)
  left(tab, ["Face"])
  expect figures(tab) == ["{tally.needed()}", "{tally.in_time}", "{tally.missed}"]
  expect figures(tab) != at_first
}

test "an hour's observation of 200 units can be added to and reported on" {
  set_time_limit(120s)
  var acts = an_hours_work()
  for step in 4..acts.size by 5 { acts[step] = :next_unit }
  model = model_of(SiteRules(), acts)

  tab = pad_with(acts, apart: 3s)
  tab.type("Serial", "SN-201")
  left(tab, ["Logbook", "Finish and see the report"])
  expect unit_column(tab, "Misses")
    == model.units.map(unit => unit.misses.map(miss => "{miss + 1}").join(", "))
  expect tab.value("Serial of unit 201") == "SN-201"
}

test "random taps, typing and reloads never make the page panic" {
  set_time_limit(120s)
  tab = open_tab("/")
  if each(false, true) { tab.click("See an example report") }
  expect tab.run_random_steps(50) succeeds
}
