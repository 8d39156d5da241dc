// The words that the page uses for gloves, things, rules and findings.
import locale
import ./rules/acts { Hand, Place, unit_after }
import ./rules/findings { Findings, Verdict }
import ./rules/jobs { Job }
import ./rules/observation { Observation, Record }
import ./rules/site_rules { Home, Remedy, Role, SiteRules, Spot, name_key }
import ./rules/units { Holds, Status, Unit, runs }

pub fn place_name(rules: SiteRules, place: Place) -> Text {
  match place {
    :glove(hand) => hand.glove_name()
    :thing(spot) => rules.thing(spot).name
  }
}

// Under the rules that a site can take on, each thing's name shows, and is no other place's.
pub proof fn places_are_told_apart(rules: SiteRules, spot: Spot, other: Place) {
  require rules.has_good_names() and other != :thing(spot)

  spec key = name_key(place_name(rules, :thing(spot)))
  claim not key.is_empty() and key != name_key(place_name(rules, other))
}

pub fn thing_names(rules: SiteRules, spots: [Spot]) -> Text {
  locale.list(spots.map(spot => rules.thing(spot).name))
}

pub fn assembler_name(observation: Observation) -> Text {
  if observation.assembler.is_blank() { "Unnamed assembler" } else { observation.assembler.trim() }
}

pub table role_title(role: Role) -> Str {
  :change_after => "Change gloves after"
  :clean_after  => "Clean gloves after"
  :product      => "Product"
  :tool         => "Tool"
  :shared       => "Shared surface"
}

pub table role_meaning(role: Role) -> Str {
  :change_after => "Always dirty. Cleaning the glove isn't enough."
  :clean_after  => "Always dirty. A cleaning or a change will do."
  :product      => "Only a clean glove may touch it. It's named in the report if anything reaches it."
  :tool         => "Only a clean glove may touch it. It holds what's left on it until it's wiped."
  :shared       => "Any glove may touch it, but it passes on what's left there."
}

pub table home_title(home: Home) -> Str {
  :unit  => "Part of each unit"
  :bench => "Stays on the bench"
}

pub table home_meaning(home: Home) -> Str {
  :unit  => "“Next unit” replaces it."
  :bench => "It keeps what's left on it from one unit to the next."
}

pub table glove_state(load: Remedy?) -> Str {
  none          => "Clear"
  some(:clean)  => "Needs cleaning"
  some(:change) => "Needs changing"
}

// The plus sign keeps it from being read as the time of day.
pub fn step_time(record: Record, step: Size) -> Text { "+{stopwatch(record.elapsed(step))}" }

pub fn length(record: Record) -> Text { stopwatch(record.length()) }

// A time on a stopwatch, such as 4:07 or 1:04:07.
fn stopwatch(elapsed: Duration) -> Text {
  total = elapsed.ms() / 1000
  (hours, minutes, seconds) = (total / 3600, total / 60 % 60, total % 60)
  if hours == 0 { return "{minutes}:{seconds.zero_pad(2)}" }
  "{hours}:{minutes.zero_pad(2)}:{seconds.zero_pad(2)}"
}

expect [0s, 59.9s, 247s, 3847s].map(it => stopwatch(it)) == ["0:00", "0:59", "4:07", "1:04:07"]

pub fn describe_step(findings: Findings, step: Size) -> Text {
  rules = findings.rules
  match findings.acts[step] {
    :touch(hand, spot) => "{hand.glove_name()} → {rules.thing(spot).name}"
    :join => "Gloves touched each other"
    :clean(hand) => "{hand.glove_name()} cleaned"
    :change(hand) => "{hand.glove_name()} changed"
    :renew(spot) if rules.role(spot) == :product => "{rules.thing(spot).name} replaced"
    :renew(spot) => "{rules.thing(spot).name} wiped down"
    :next_unit => "Unit {unit_after(findings.acts[..=step]) + 1} began"
  }
}

pub fn describe_verdict(findings: Findings, verdict: Verdict) -> Text {
  match verdict {
    :plain => ""
    :exposed(:clean) => "Calls for a cleaning"
    :exposed(:change) => "Calls for a change"
    :spread => "May pass contamination on"
    :missed(index) => match findings.misses[index].remedy() {
      :clean => "Miss {index + 1}: not cleaned first"
      :change => "Miss {index + 1}: not changed first"
    }
    :affected([only]) => "Follows from miss {only + 1}"
    :affected(many) if many.size > 3 => "Follows from {many.size} earlier misses"
    :affected(several) => "Follows from misses {miss_numbers(several)}"
    :in_time(false) => "In time"
    :in_time(true) => "In time, but it still needs a change"
    :not_enough => "Not enough: it needs a change"
    :late => "Clears what a miss left"
    :routine => "Routine"
  }
}

// The finding on a cleaning or a change ends in a warning exactly when the glove is left unfit.
pub proof fn an_unfit_glove_is_never_passed(findings: Findings, hand: Hand, step: Size) {
  require step < findings.acts.size
  require findings.acts[step] == :clean(hand) or findings.acts[step] == :change(hand)
  claim describe_verdict(findings, findings.verdict(step)).ends_with("needs a change")
    == (findings.load(:glove(hand), step + 1) is not none)
}

pub fn describe_job(rules: SiteRules, job: Job) -> Text {
  match job {
    :glove(hand, :clean) => "Clean the {hand.name} glove."
    :glove(hand, :change) => "Change the {hand.name} glove."
    :wipe(spots) => "Wipe down {thing_names(rules, spots)}."
    :review(spots) => "Review the product that was reached: {thing_names(rules, spots)}."
  }
}

pub table status_title(status: Status) -> Str {
  :hold(_)            => "Hold"
  :not_reached        => "Not reached"
  :no_product_touched => "No product touched"
}

// The first unit begins at +0:00, even in a record that has no steps.
pub fn start_time(record: Record, unit: Unit) -> Text {
  if unit.start == 0 { "+{stopwatch(0s)}" } else { step_time(record, unit.start) }
}

pub fn miss_numbers(misses: [Size]) -> Text { misses.map(index => "{index + 1}").join(", ") }

pub fn describe_holds(holds: Holds) -> Text {
  if holds.held.is_empty() { return "No unit needs holding." }
  out_of = holds.out_of.with_noun("unit", "units")
  "Hold {holds.held.size.with_commas()} of {out_of}: {unit_numbers(holds.held)}."
}

pub fn describe_held_for_miss(held: [Size]) -> Text {
  if held.is_empty() { "It holds no unit." } else { "Units to hold: {unit_numbers(held)}." }
}

// Such as "3, 4, and 7 to 200".
fn unit_numbers(units: [Size]) -> Text {
  var parts = List<Text>()
  for run in runs(units) {
    if run.last - run.first >= 2 {
      parts.push("{run.first + 1} to {run.last + 1}")
    } else {
      for unit in run.first..=run.last { parts.push("{unit + 1}") }
    }
  }

  locale.list(parts)
}
