// What a timeline shows: a lane for each place, and when there was contamination on it.
import ./acts { Act, Hand, Place }
import ./findings { Findings }
import ./site_rules { Remedy, Spot }

// From step `from` until step `to`, it would have taken `load` to clear the place.
pub data Span { from: Int, to: Int, load: Remedy }

// The place that acts, and the one that it acts on. They're the same for a cleaning.
pub fn ends(act: Act) -> (Place, Place) {
  match act {
    :touch(hand, spot) => (:glove(hand), :thing(spot))
    :join => (:glove(:left), :glove(:right))
    :clean(hand) | :change(hand) => (:glove(hand), :glove(hand))
    :renew(spot) => (:thing(spot), :thing(spot))
  }
}

// The sources that were touched, the gloves, and then the other things that were, products last. So
// contamination mostly runs down the page.
pub fn lanes(findings: Findings) -> List<Place> {
  rules = findings.rules
  used = Spot.all.filter(spot => findings.acts.any(act => ends(act).1 == :thing(spot)))
  sources = used.filter(spot => rules.role(spot).is_source())
  others =
    used.filter(spot => not sources.has(spot)).sorted_by(spot => rules.role(spot) == :product)
  gloves = Hand.all.map(hand => Place.glove(hand))
  sources.map(spot => Place.thing(spot)) + gloves + others.map(spot => Place.thing(spot))
}

pub fn spans(findings: Findings, place: Place) -> List<Span> {
  var found = List<Span>()
  for step, after in loads_after_each_step(findings, place) {
    load = after else continue
    if edit found.last() is some(last) and last.to == step and last.load == load {
      last.to += 1
    } else {
      found.push(Span { from: step, to: step + 1, load })
    }
  }

  found
}

// This goes through the stays once, which is far quicker than asking about each moment.
fn loads_after_each_step(findings: Findings, place: Place) -> List<Remedy?> {
  var loads = List<Remedy?>.filled(findings.acts.size, none)
  for trail in findings.trails {
    for stay in trail.stays {
      if stay.place != place { continue }
      for step in stay.arrived..stay.cleared {
        if loads[step] != some(:change) { loads[step] = trail.exposure.remedy }
      }
    }
  }

  loads
}
