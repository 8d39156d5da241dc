import json

fn second(n: Int) -> Moment {
  (Moment.checked_from_ms(0) else panic("that's a time")) + 1s * n
}

test "a clock that's put back doesn't put a step out of order" {
  var record = Record()
  record.add(:touch(:left, :face), second(100))
  record.add(:touch(:left, :device), second(107))
  record.add(:change(:left), second(40))
  expect record.acts() == [:touch(:left, :face), :touch(:left, :device), :change(:left)]
  expect [record.elapsed(0), record.elapsed(1), record.elapsed(2)] == [0s, 7s, 7s]
}

test "an observation reads back as it was saved" (acts: [Act], notes: Text) {
  var observation = Observation { created: second(0), rules: SiteRules(), notes }
  for step, act in acts { observation.record.add(act, second(step)) }
  expect json.decode<Observation>(json.encode(observation)) == observation
}

test "a saved record whose times run backward can't be read" {
  var record = Record()
  record.add(:join, second(1))
  record.add(:change(:left), second(2))
  text = json.encode(record)
  expect json.try_decode<Record>(text.replace("00:00:02", "00:00:03")) is some(later)
    and later.length() == 2s
  expect json.try_decode<Record>(text.replace("00:00:02", "00:00:00")) is none
}

test "a correction changes just its own step" {
  var record = Record()
  for step, act in [Act.touch(:left, :face), Act.change(:left), Act.join] {
    record.add(act, second(step))
  }

  record.correct(1, :other_hand)
  record.correct(2, :earlier)
  expect record.acts() == [:touch(:left, :face), :join, :change(:right)]
  expect record.entries.map(entry => entry.at) == [second(0), second(1), second(1)]
  record.correct(1, :remove)
  record.correct(0, :earlier)
  record.correct(9, :remove)
  expect record.acts() == [:touch(:left, :face), :change(:right)]
}

test "a saved record can't be read unless it has a serial for each unit" {
  var record = Record()
  record.add(:next_unit, second(1))
  text = json.encode(record)
  expect json.try_decode<Record>(text) == record
  expect json.try_decode<Record>(text.replace(`["",""]`, `[""]`)) is none
}

test "steps that are put in take the time of the one that they go before" {
  var record = Record()
  for step, act in [Act.touch(:left, :cart), Act.join] { record.add(act, second(10 * step)) }
  record.put_in(1, [:clean(:left), :clean(:right)], :earlier)
  record.put_in(0, [:renew(:driver)], :earlier)
  expect record.acts()
    == [:renew(:driver), :touch(:left, :cart), :clean(:left), :clean(:right), :join]
  expect record.entries.map(entry => entry.at) == [0, 0, 10, 10, 10].map(n => second(n))
}

test "a split unit's serial is on the chosen part alone, and every other unit keeps its own" {
  (step, if_earlier, if_later) = each(
    (0, "A,,B,C", ",A,B,C"),
    (1, "A,,B,C", ",A,B,C"),
    (2, "A,B,,C", "A,,B,C"),
    (3, "A,B,C,", "A,B,,C"),
  )
  (keeper, expected) = each((Part.earlier, if_earlier), (Part.later, if_later))
  var record = Record()
  for act in [Act.join, Act.next_unit, Act.next_unit, Act.join] { record.add(act, second(0)) }
  for unit, serial in ["A", "B", "C"] { record.set_serial(unit, serial) }
  record.put_in(step, [:next_unit], keeper)
  expect record.serials.join(",") == expected
}
