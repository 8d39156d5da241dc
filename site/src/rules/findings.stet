// Judges a whole record: what each step amounted to, and how many cleanings were needed.
import ./acts { Act, Exposure, Hand, Place, unit_after }
import ./meaning
import ./misses { Miss }
import ./site_rules { Remedy, SiteRules, Spot }
import ./trails { Trail }
import ./units

must only panic explicitly

part harms
part replacing
part proofs/findings
part proofs/replacing

pub type Verdict =
  | plain
  | exposed(Remedy)
  | spread  // A contact with contamination that hasn't reached a product or a tool yet.
  | missed(miss: Size)
  | affected(misses: List<Size>)       // A contact with what these earlier misses left.
  | in_time(still_needs_change: Bool)  // It may, for what an earlier miss left on the glove.
  | not_enough                         // A cleaning, where the site asks for a change.
  | late                               // It only removed what had already been counted as a miss.
  | routine                            // There was nothing on the glove.

pub data Tally { in_time: Size, missed: Size }

pub fn Tally.needed(self) -> Int { @in_time + @missed }

// This rounds down, so that 100% means that nothing was missed.
pub fn Tally.percent_in_time(self) -> Int? {
  spec all = @in_time + @missed
  claim (result is none) == (all == 0)
  claim if result is some(percent) { percent * all <= 100 * @in_time < (percent + 1) * all }
  claim (result is none or result == 100) == (@missed == 0)

  if @needed() == 0 { none } else { @in_time * 100 / @needed() }
}

pub type Findings {
  pub readonly rules: SiteRules,
  pub readonly acts: List<Act>,
  pub readonly trails: List<Trail>,
  pub readonly misses: List<Miss>,
}
  claim @trails == trails.follow_all(@rules, @acts)
  claim trails.are_complete(@rules, @acts, @trails)
  claim @misses == misses.misses_in(@rules, @acts)
  claim misses.are_complete(@rules, @acts, @misses)

pub fn Findings.new(rules: SiteRules, acts: [Act]) -> Findings {
  claim result.rules == rules and result.acts == acts

  all = trails.follow_all(rules, acts)
  Findings { rules, acts, misses: misses.find_misses(rules, acts, all), trails: all }
}

// What it would take to clear a place at a moment, or none if nothing is on it.
pub fn Findings.load(self, place: Place, moment: Int) -> Remedy? {
  claim (result is none) == every trail in @trails { not trail.is_on(place, moment) }
  claim if 0 <= moment <= @acts.size { result == meaning.load(@rules, @acts, place, moment) }

  strongest(@trails, trail => trail.is_on(place, moment))
}

// What a glove needs at a moment to avoid a miss. That leaves out whatever has been counted
// already.
pub fn Findings.due(self, hand: Hand, moment: Size) -> Remedy? {
  require moment <= @acts.size
  claim result == meaning.due(@rules, @acts, hand, moment)

  strongest(misses.pending(@rules, @acts, @trails, hand, moment), _ => true)
}

fn strongest(all: [Trail], counts: fn(Trail) -> Bool) -> Remedy? {
  claim (result is none) == every trail in all { not counts(trail) }
  claim (result == some(:change))
    == any trail in all { counts(trail) and trail.exposure.remedy == :change }

  var found: Remedy? = none
  for trail in all {
    if not counts(trail) { continue }
    if trail.exposure.remedy == :change { return :change }
    found = :clean
  }

  found
}

// The verdict that a step deserves.
pub spec fn Findings.deserves(self, step: Int, verdict: Verdict) -> Bool {
  act = @acts[step]
  is_exposure = meaning.exposure(@rules, act) is not none
  is_missed = meaning.is_missed(@rules, @acts, step)
  is_in_time = meaning.is_in_time(@rules, @acts, step)
  is_involved = any origin in 0..@acts.size { meaning.involves(@rules, @acts, step, origin) }
  match verdict {
    :exposed(remedy) => meaning.exposure(@rules, act)?.remedy == remedy
    :missed(index) => index < @misses.size and @misses[index].step == step
    :affected(indexes) => not is_missed
      and indexes.size > 0
      and every later in 0..indexes.size {
        every earlier in 0..later { indexes[earlier] < indexes[later] }
      }
      and every index: Size {
        indexes.has(index)
          == (index < @misses.size
            and meaning.follows_from(@rules, @acts, step, @misses[index].step))
      }
    :spread => is_involved
      and not is_missed
      and every miss in @misses { not meaning.follows_from(@rules, @acts, step, miss.step) }
    :plain =>
      act is :touch(_, _) | :join | :renew(_) | :next_unit and not is_exposure and not is_involved
    :in_time(still_needs_change) => is_in_time
      and act is :clean(hand) | :change(hand)
      and meaning.load(@rules, @acts, :glove(hand), step + 1)
        == if still_needs_change { some(Remedy.change) } else { none }
    :not_enough => act is :clean(hand)
      and not is_in_time
      and meaning.load(@rules, @acts, :glove(hand), step) == some(:change)
    :late => act is :clean(hand) | :change(hand)
      and not is_in_time
      and meaning.is_dirty(@rules, @acts, :glove(hand), step)
      and not meaning.is_dirty(@rules, @acts, :glove(hand), step + 1)
    :routine => act is :clean(hand) | :change(hand)
      and not meaning.is_dirty(@rules, @acts, :glove(hand), step)
  }
}

// No two verdicts are deserved at once, so the claim on `verdict` leaves it no choice.
pub proof fn a_step_deserves_one_verdict(
  findings: Findings,
  step: Size,
  one: Verdict,
  other: Verdict,
) {
  require step < findings.acts.size
    and findings.deserves(step, one)
    and findings.deserves(step, other)
  claim one == other

  (rules, acts) = (findings.rules, findings.acts)
  prove meaning.is_missed(rules, acts, step) == any miss in findings.misses { miss.step == step }

  if one is :affected(these) { prove these.has(these[0]) }
  if other is :affected(those) { prove those.has(those[0]) }
  if one is :affected(these) and other is :affected(those) {
    prove every index in these { those.has(index) }
    prove every index in those { these.has(index) }
    same_members_sorted(these, those, (a, b) => a < b)
  }
}

pub fn Findings.verdict(self, step: Size) -> Verdict {
  require step < @acts.size
  claim (result is :in_time(_)) == meaning.is_in_time(@rules, @acts, step)
  claim @deserves(step, result)

  act = @acts[step]
  if act.exposure(@rules) is some(exposure) { return :exposed(exposure.remedy) }
  if act.contact(@rules) is some((glove, _)) { return @judge_contact(glove, step) }
  match act {
    :clean(hand) | :change(hand) => @judge_cleaning(hand, step)
    else => :plain
  }
}

// After a contact, the glove has all that either side had, so it's enough to look there.
fn Findings.judge_contact(self, glove: Place, step: Size) -> Verdict {
  proved require step < @acts.size
    and @acts[step].contact(@rules) is some((first, _))
    and first == glove
  claim result is not :in_time(_) and @deserves(step, result)

  proof the_glove_shows_a_contact(@rules, @acts, step)
  prove every miss in @misses {
    if miss.step < step {
      meaning.follows_from(@rules, @acts, step, miss.step)
        == miss.causes.any(trail => trail.is_on(glove, step + 1))
    }
  } by {
    the_glove_shows_what_follows(@rules, @acts, miss, step)
  }

  if @misses.find_where(miss => miss.step == step) is some(index) { return :missed(index) }

  var behind = List<Size>()
  for index, miss in @misses {
    invariant every it: Size {
      behind.has(it) == (it < index and meaning.follows_from(@rules, @acts, step, @misses[it].step))
    }

    if miss.step > step { break }
    if miss.causes.any(trail => trail.is_on(glove, step + 1)) { behind.push(index) }
  }

  if not behind.is_empty() { return :affected(behind) }
  if @load(glove, step + 1) is none { :plain } else { :spread }
}

fn Findings.judge_cleaning(self, hand: Hand, step: Size) -> Verdict {
  proved require step < @acts.size and (@acts[step] == :clean(hand) or @acts[step] == :change(hand))
  claim (result is :in_time(_)) == meaning.is_in_time(@rules, @acts, step)
  claim @deserves(step, result)

  proof what_a_cleaning_leaves(@rules, @acts, hand, step)
  needs_change = @load(:glove(hand), step + 1) is not none
  if @due(hand, step) is not none and @due(hand, step + 1) is none { return :in_time(needs_change) }
  if needs_change { return :not_enough }
  if @load(:glove(hand), step) is none { :routine } else { :late }
}

// How many later contacts involved what a miss left behind.
pub fn Findings.touches_affected(self, miss: Size) -> Int {
  require miss < @misses.size
  spec missed = @misses[miss].step
  claim result == range_list(missed + 1, @acts.size)
    .count(step => meaning.follows_from(@rules, @acts, step, missed))

  var count = 0
  for step in @misses[miss].step + 1..@acts.size {
    proof the_glove_shows_what_follows(@rules, @acts, @misses[miss], step)
    (glove, _) = @acts[step].contact(@rules) else continue
    if @misses[miss].causes.any(trail => trail.is_on(glove, step + 1)) { count += 1 }
  }

  count
}

// The last cleaning that left a miss's contamination on the glove, because it needed a change.
pub fn Findings.cleaning_in_vain(self, index: Size) -> Size? {
  require index < @misses.size
  spec missed = @misses[index].step
  claim if result is some(step) { meaning.is_in_vain(@rules, @acts, step, missed) }
  claim every later in (result else -1) + 1..missed {
    not meaning.is_in_vain(@rules, @acts, later, missed)
  }

  miss = @misses[index]
  prove every step in 0..miss.step {
    meaning.is_in_vain(@rules, @acts, step, miss.step)
      == (@acts[step] == :clean(miss.hand) and was_on_glove_since(miss, step))
  } by {
    in_vain_within_a_stay(@rules, @acts, miss, step)
  }

  step = try @acts[..miss.step].find_last_where(act => act == :clean(miss.hand))
  if was_on_glove_since(miss, step) { step } else { none }
}

// Whether something behind a miss was on its glove all the way from before this step.
fn was_on_glove_since(miss: Miss, step: Size) -> Bool {
  miss.causes.any(trail => {
    trail.stays.any(stay => stay.covers(:glove(miss.hand), miss.step) and stay.arrived < step)
  })
}

// The things that may be contaminated at a moment.
pub fn Findings.contaminated(self, moment: Int) -> List<Spot> {
  require 0 <= moment <= @acts.size
  claim every spot: Spot {
    result.has(spot) == meaning.is_dirty(@rules, @acts, :thing(spot), moment)
  }

  Spot.all.filter(spot => @load(:thing(spot), moment) is not none)
}

// The products that contamination may have reached at any time, even those since replaced.
pub fn Findings.products_reached(self) -> List<Spot> {
  claim every spot: Spot {
    result.has(spot) == (@rules.role(spot) == :product and meaning.was_reached(@rules, @acts, spot))
  }

  prove every spot: Spot {
    meaning.was_reached(@rules, @acts, spot) == any trail in @trails {
      any stay in trail.stays { stay.place == :thing(spot) }
    }
  } by {
    reached_by_a_stay(@rules, @acts, @trails, spot)
  }

  Spot.all.filter(spot => {
    @rules.role(spot) == :product
      and @trails.any(trail => trail.stays.any(stay => stay.place == :thing(spot)))
  })
}

pub fn Findings.tally(self) -> Tally {
  spec steps = range_list(0, @acts.size)
  claim result.in_time == steps.count(step => meaning.is_in_time(@rules, @acts, step))
  claim result.missed == steps.count(step => meaning.is_missed(@rules, @acts, step))
  claim result.missed == @misses.size

  var in_time = 0
  for step, act in @acts {
    if act is :clean(_) | :change(_) and @verdict(step) is :in_time(_) { in_time += 1 }
  }

  proof misses_before(@rules, @acts, @misses, @acts.size)
  Tally { in_time, missed: @misses.size }
}
