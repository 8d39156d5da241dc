// The page at its largest and its least expected.
import json
import random
import test_tabs { css, open_tab }
import ./rules/acts { Act, Hand }
import ./rules/findings { Findings }
import ./rules/observation { Observation, Record }
import ./rules/plain_model { model_of }
import ./rules/site_rules { SiteRules, Spot }
import ./steps { add_before, figures, left, logged, pad_with, unit_column }

with test_tabs

// About an hour of a careless assembler's work, in which nothing on the bench is ever wiped.
fn long_observation() -> Observation {
  var rng = random.new(7)
  var made = Observation { created: Clock.now(), rules: SiteRules() }
  for step in 0..1000 {
    hand = Hand.all[rng.below(2)]
    act: Act = match rng.below(20) {
      0 => :change(hand)
      1 => :clean(hand)
      2 | 3 => :touch(hand, Spot.all[rng.below(6)])
      else => :touch(hand, Spot.all[6 + rng.below(10)])
    }

    made.record.add(act, made.created + 3s * step)
  }

  made
}

test "an hour's observation can be added to and reported on" {
  set_time_limit(120s)
  long = long_observation()
  tally = long.findings().tally()
  tab = open_tab("/")
  tab.store_file("observations/long", json.encode(long).bytes)
  tab.reload()
  left(tab, ["Logbook"])
  expect logged(tab).last() == "Left glove → Logbook"
  tab.click("Finish and see the report")
  expect figures(tab) == ["{tally.needed()}", "{tally.in_time}", "{tally.missed}"]
  expect tab.count(css(".concern")) == tally.missed
}

test "a step put into an hour's observation scores as it would have if tapped in order" {
  set_time_limit(120s)
  acts = long_observation().record.acts()
  tally = Findings(SiteRules(), acts[..969] + [Act.touch(:left, :face)] + acts[969..]).tally()
  tab = pad_with(acts)
  at_first = figures(tab)
  add_before(tab, 970)
  left(tab, ["Face"])
  expect figures(tab) == ["{tally.needed()}", "{tally.in_time}", "{tally.missed}"]
  expect figures(tab) != at_first
}

test "an hour's observation of 200 units can be added to and reported on" {
  set_time_limit(120s)
  var long = long_observation()
  entries = long.record.entries
  long.record = Record()
  for step, entry in entries {
    long.record.add(if step % 5 == 4 { :next_unit } else { entry.act }, entry.at)
  }

  model = model_of(long.rules, long.record.acts())

  tab = open_tab("/")
  tab.store_file("observations/long", json.encode(long).bytes)
  tab.reload()
  tab.type("Serial", "SN-201")
  left(tab, ["Logbook", "Finish and see the report"])
  expect unit_column(tab, "Misses")
    == model.units.map(unit => unit.misses.map(miss => "{miss + 1}").join(", "))
  expect tab.value("Serial of unit 201") == "SN-201"
}

test "random taps, typing and reloads never make the page panic" {
  set_time_limit(120s)
  tab = open_tab("/")
  if each(false, true) { tab.click("See an example report") }
  expect tab.run_random_steps(50) succeeds
}
