// What a report says of units, for records that were worked out by hand.
import test_tabs { css, open_tab }
import ./rules/acts { Act }
import ./rules/site_rules { SiteRules, Thing }
import ./helpers { figures, left, report_of, serials_in_report, unit_column }

with test_tabs

const by_the_driver: List<Act> = [
  :touch(:left, :device),
  :next_unit,
  :touch(:right, :cart), :touch(:right, :driver), :touch(:right, :device), :clean(:right),
  :next_unit,
  :touch(:right, :driver), :touch(:right, :device), :renew(:driver), :clean(:right),
  :next_unit,
  :touch(:right, :driver), :touch(:right, :device),
  :next_unit,
]

test "one miss holds each unit that its tool reaches, and counts once" {
  tab = report_of(by_the_driver)
  expect tab.has_text(css("hgroup"), "15 steps") and figures(tab) == ["1", "0", "1"]
  expect tab.texts(css(".holds")) == ["Hold 2 of 4 units: 2 and 3."]
  expect tab.texts(css(".jobs li"))
    == ["Hold 2 of 4 units: 2 and 3.", "Review the product that was reached: Device."]
  expect tab.texts(css(".held")) == ["Units to hold: 2 and 3."]

  expect tab.texts(css("h2"))[..2] == ["Units", "Missed cleanings"]
  expect unit_column(tab, "Unit") == ["1", "2", "3", "4", "5"]
  expect unit_column(tab, "Start") == ["+0:00", "+0:10", "+1:00", "+1:50", "+2:20"]
  expect unit_column(tab, "Status")
    == ["Not reached", "Hold", "Hold", "Not reached", "No product touched"]
  expect unit_column(tab, "Held by") == ["", "Device at +0:40", "Device at +1:20", "", ""]
  expect unit_column(tab, "Misses") == ["", "1", "1", "", ""]
  expect tab.count(css(".units button", text: "Replay")) == 2
  tab.click("Replay unit 3")
  expect tab.texts(css(".caption p"))[..2] == ["Step 9 of 15, at +1:20", "Right glove → Device"]
}

const by_the_tray: List<Act> = [
  :touch(:left, :cart), :touch(:left, :parts), :change(:left),
  :next_unit,
  :touch(:left, :device),
  :next_unit,
  :touch(:left, :parts), :clean(:left), :touch(:left, :device), :renew(:parts),
  :next_unit,
  :touch(:left, :parts), :touch(:left, :device),
]

test "a dirty tray that stays on the bench holds each unit in which it's touched" {
  tab = report_of(by_the_tray)
  expect tab.count(css(".concern")) == 1
  expect tab.texts(css(".products")) == ["Contamination may have reached product: Parts tray."]
  expect tab.texts(css(".holds")) == ["Hold 2 of 4 units: 1 and 3."]
  expect unit_column(tab, "Held by") == ["Parts tray at +0:10", "", "Parts tray at +1:00", ""]
}

test "a dirty tray that's part of each unit holds only its own" {
  var rules = SiteRules()
  rules.set(:parts, Thing { ..rules.thing(:parts), home: :unit })
  expect report_of(by_the_tray, rules).texts(css(".holds")) == ["Hold 1 of 4 units: 1."]
}

test "a unit of which no product was touched is left out of the totals" {
  tab = report_of([
    :touch(:left, :face),
    :next_unit,
    :touch(:left, :pouch), :change(:left), :renew(:pouch), :touch(:left, :pouch),
  ])
  expect tab.texts(css(".holds")) == ["Hold 1 of 1 unit: 2."]
  expect unit_column(tab, "Status") == ["No product touched", "Hold"]
}

pub const by_both_gloves: List<Act> = [
  :touch(:left, :cart), :join, :touch(:left, :device),
  :next_unit,
  :touch(:right, :device), :clean(:left), :clean(:right),
  :next_unit,
  :touch(:left, :device), :touch(:left, :phone), :touch(:left, :cutters),
]

test "a miss holds no unit that ended before it, even with the same contamination" {
  tab = report_of(by_both_gloves)
  expect figures(tab) == ["3", "0", "3"]
  expect tab.texts(css(".held"))
    == ["Units to hold: 1 and 2.", "Units to hold: 2.", "It holds no unit."]
  expect unit_column(tab, "Misses") == ["1", "1, 2", ""]
}

test "units whose serials match are each marked, and keep their statuses" {
  tab = report_of(by_both_gloves)
  expect tab.count(css(".units .badge")) == 0
  serials: List<Text> = ["SN 7, rework", "SN-8", " sn-8"]
  for unit, serial in serials { tab.type("Serial of unit {unit + 1}", serial) }
  tab.reload()
  expect serials_in_report(tab) == serials
  expect unit_column(tab, "Serial").map(it => it.contains("Repeated serial")) == [false, true, true]
  expect unit_column(tab, "Status") == ["Hold", "Hold", "Not reached"]
}

test "a run of three or more units is written with “to”" {
  var acts = List<Act>()
  for mark in "x.xx.xxx.".chars {
    if mark == 'x' { acts.push(:touch(:left, :cart)) }
    acts.extend([:touch(:left, :device), :clean(:left), :next_unit])
  }

  expect report_of(acts).texts(css(".holds")) == ["Hold 6 of 9 units: 1, 3, 4, and 6 to 8."]
}

test "only the summary says that no unit needs holding" {
  tab = report_of([:touch(:left, :device), :next_unit, :touch(:left, :cart)])
  expect tab.texts(css(".holds")) == ["No unit needs holding."]
  expect tab.texts(css(".jobs li")) == ["Clean the left glove."]
}

test "a lot is in the heading, and doesn't make a report speak of units" {
  tab = open_tab("/")
  tab.type("Lot", " L-7 ")
  left(tab, ["Device", "Finish and see the report"])
  expect tab.has_text(css("hgroup"), "Lot L-7 · ")
  expect not tab.screen().lower_ascii().contains("unit")
}
