// What has to be done before work goes on.
import ./acts { Act, Hand, Place }
import ./findings { Findings }
import ./meaning
import ./site_rules { Remedy, Spot }

must only panic explicitly

pub type Job = glove(Hand, Remedy) | wipe(List<Spot>) | review(List<Spot>)

pub spec fn asks_to_wipe(jobs: [Job], spot: Spot) -> Bool {
  any job in jobs { job is :wipe(spots) and spots.has(spot) }
}

pub spec fn asks_to_review(jobs: [Job], spot: Spot) -> Bool {
  any job in jobs { job is :review(spots) and spots.has(spot) }
}

// What it would take to clear all that's contaminated when the record ends. A product that was
// replaced is listed too, since it has only moved on down the line.
pub fn jobs_left(findings: Findings) -> List<Job> {
  spec rules = findings.rules
  spec acts = findings.acts
  claim every hand: Hand {
    every remedy: Remedy {
      result.has(:glove(hand, remedy))
        == (meaning.load(rules, acts, :glove(hand), acts.size) == remedy)
    }
  }

  claim every spot: Spot {
    asks_to_wipe(result, spot)
      == (rules.role(spot) != :product and meaning.is_dirty(rules, acts, :thing(spot), acts.size))
  }

  claim every spot: Spot {
    asks_to_review(result, spot)
      == (rules.role(spot) == :product and meaning.was_reached(rules, acts, spot))
  }

  // No job is empty, so a report that has nothing to ask for says so.
  claim every job in result {
    if job is :wipe(spots) | :review(spots) { spots.size > 0 }
  }

  // A report never says that the gloves and the bench are clear while anything is on them.
  claim if result.is_empty() {
    every place: Place { not meaning.is_dirty(rules, acts, place, acts.size) }
  }

  end = findings.acts.size
  var jobs = List<Job>()
  for hand in Hand.all {
    if findings.load(:glove(hand), end) is some(remedy) { jobs.push(:glove(hand, remedy)) }
  }

  products = findings.products_reached()
  others = findings.contaminated(end).filter(spot => findings.rules.role(spot) != :product)
  if not others.is_empty() { jobs.push(:wipe(others)) }
  if not products.is_empty() { jobs.push(:review(products)) }
  jobs
}
