// What a timeline shows: a lane for each place, and when there was contamination on it.
import ./acts { Act, Hand, Place }
import ./findings { Findings }
import ./meaning
import ./site_rules { Remedy, Spot }
import ./trails { Trail }

must only panic explicitly

// From step `from` until step `to`, it would have taken `load` to clear the place.
pub data Span { from: Int, to: Int, load: Remedy }

// The place that acts, and the one that it acts on. They're the same for a cleaning. A new unit
// belongs to no one lane.
pub fn ends(act: Act) -> (Place, Place)? {
  match act {
    :touch(hand, spot) => (:glove(hand), :thing(spot))
    :join => (:glove(:left), :glove(:right))
    :clean(hand) | :change(hand) => (:glove(hand), :glove(hand))
    :renew(spot) => (:thing(spot), :thing(spot))
    :next_unit => none
  }
}

// The sources that were touched, the gloves, and then the other things that were, products last. So
// contamination mostly runs down the page.
pub fn lanes(findings: Findings) -> List<Place> {
  rules = findings.rules
  used = Spot.all.filter(
    spot => findings.acts.any(act => ends(act) is some((_, to)) and to == :thing(spot))
  )
  sources = used.filter(spot => rules.role(spot).is_source())
  others =
    used.filter(spot => not sources.has(spot)).sorted_by(spot => rules.role(spot) == :product)
  gloves = Hand.all.map(hand => Place.glove(hand))
  sources.map(spot => Place.thing(spot)) + gloves + others.map(spot => Place.thing(spot))
}

pub fn spans(findings: Findings, place: Place) -> List<Span> {
  // The timeline shows just what was on the place after each step.
  claim every span in result { 0 <= span.from < span.to <= findings.acts.size }
  claim every step in 0..findings.acts.size {
    every load: Remedy {
      (meaning.load(findings.rules, findings.acts, place, step + 1) == load)
        == any span in result { span.from <= step < span.to and span.load == load }
    }
  }

  var found = List<Span>()
  loads = loads_after_each_step(findings, place)
  for step, after in loads {
    invariant every span in found {
      0 <= span.from < span.to <= step and every it in span.from..span.to { loads[it] == span.load }
    }

    load = after else continue
    if edit found.last() is some(last) and last.to == step and last.load == load {
      last.to += 1
    } else {
      found.push(Span { from: step, to: step + 1, load })
    }
  }

  found
}

// This goes through the stays once, which is far quicker than asking about each moment.
fn loads_after_each_step(findings: Findings, place: Place) -> List<Remedy?> {
  claim result.size == findings.acts.size
  claim every step, load in result {
    load == meaning.load(findings.rules, findings.acts, place, step + 1)
  }

  var loads = List<Remedy?>.filled(findings.acts.size, none)
  for done, trail in findings.trails {
    invariant every step, load in loads {
      (load is not none) == any it in findings.trails[..done] { it.is_on(place, step + 1) }
    }

    invariant every step, load in loads {
      (load == some(:change)) == any it in findings.trails[..done] {
        it.is_on(place, step + 1) and it.exposure.remedy == :change
      }
    }

    add_trail(edit loads, trail, place)
  }

  loads
}

fn add_trail(edit loads: List<Remedy?>, trail: Trail, place: Place) {
  proved require every stay in trail.stays { stay.cleared <= loads.size }
  claim loads.size == old loads.size
  claim every step, load in old loads {
    loads[step]
      == if trail.is_on(place, step + 1) and load != some(:change) {
        some(trail.exposure.remedy)
      } else {
        load
      }
  }

  for stay in trail.stays {
    if stay.place != place { continue }
    for step in stay.arrived..stay.cleared {
      if loads[step] != some(:change) { loads[step] = trail.exposure.remedy }
    }
  }
}
