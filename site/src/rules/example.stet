// A made-up observation, which shows a newcomer what a report looks like.
import ./acts { Act }
import ./observation { Observation }
import ./site_rules { SiteRules }

// Each act, with the second that it happened in.
const script: List<(Int, Act)> = [
  (0, :clean(:left)),
  (0, :clean(:right)),
  (6, :touch(:left, :parts)),
  (10, :touch(:right, :tweezers)),
  (19, :touch(:right, :device)),
  (41, :touch(:right, :cart)),
  (47, :clean(:right)),
  (55, :touch(:right, :driver)),
  (62, :touch(:left, :device)),

  // She straightens her goggles, and only cleans the glove.
  (84, :touch(:left, :face)),
  (89, :clean(:left)),
  (96, :touch(:left, :tweezers)),
  (108, :change(:left)),
  (118, :touch(:right, :tweezers)),
  (123, :touch(:right, :device)),
  (131, :touch(:right, :driver)),
  (150, :change(:right)),
  (158, :renew(:tweezers)),
  (166, :renew(:device)),

  // She cleans the glove that used the computer, but not before it has been on the logbook.
  (178, :touch(:right, :computer)),
  (185, :touch(:right, :logbook)),
  (192, :clean(:right)),
  (206, :touch(:left, :logbook)),
  (213, :touch(:left, :pouch)),
  (235, :clean(:left)),
  (250, :touch(:right, :bin)),
  (256, :change(:right)),
  (265, :touch(:right, :adhesive)),
  (271, :touch(:left, :device)),
]

pub fn example(now: Moment) -> Observation {
  created = now - 5m
  var made = Observation {
    created,
    rules: SiteRules(),
    assembler: "Example: Dana R.",
    station: "Line 2, pump assembly",
    is_finished: true,
  }

  for (second, act) in script { made.record.add(act, created + 1s * second) }
  made
}
