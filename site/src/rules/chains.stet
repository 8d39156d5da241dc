// The chains of touches that a report shows for a miss.
import ./acts { Act, Exposure }
import ./findings { Findings }
import ./meaning
import ./misses { Miss }
import ./site_rules { SiteRules, Spot }
import ./trails { Stay, Trail }

part proofs/chains

// Contamination got from `source` to the first stay's glove, and from each stay to the next.
pub data Chain { source: Spot, stays: List<Stay> }

// Whether `later` began while `earlier` lasted, by a recorded contact between their places.
spec fn leads_to(rules: SiteRules, acts: [Act], earlier: Stay, later: Stay) -> Bool {
  earlier.arrived < later.arrived <= earlier.cleared
    and later.arrived < acts.size
    and meaning.are_in_contact(rules, acts[later.arrived], earlier.place, later.place)
}

// Whether a chain is borne out by the record. It begins at a touch of its source, each link is a
// later recorded contact, and each place held that contamination until it passed it on.
pub spec fn Chain.is_real(self, rules: SiteRules, acts: [Act]) -> Bool {
  first = @stays.first() else return false
  first.arrived < acts.size
    and first.place is :glove(hand)
    and acts[first.arrived] == :touch(hand, @source)
    and meaning.is_source(rules, @source)
    and every link in 1..@stays.size {
      leads_to(rules, acts, @stays[link - 1], @stays[link])
        and every moment in @stays[link - 1].arrived + 1..=@stays[link].arrived {
          meaning.carries(rules, acts, first.arrived, @stays[link - 1].place, moment)
        }
    }
}

// Whether a chain is real, begins at one of the causes of the miss at step `missed`, and ends on a
// product or a tool.
pub spec fn Chain.belongs_to(self, rules: SiteRules, acts: [Act], missed: Int) -> Bool {
  opaque
  @is_real(rules, acts)
    and meaning.is_behind(rules, acts, @stays[0].arrived, missed)
    and @stays[@stays.size - 1].place is :thing(spot)
    and meaning.needs_clean_glove(rules, spot)
}

pub spec fn Chain.passes(self, spot: Spot) -> Bool {
  any stay in @stays { stay.place == :thing(spot) }
}

pub spec fn Chain.shows_step(self, step: Int) -> Bool {
  any stay in @stays { stay.arrived == step }
}

fn chain_to(trail: Trail, index: Size) -> Chain {
  require index < trail.stays.size
  decreases index
  claim terminates
  claim never panics except ["deep recursion"]
  claim result.source == trail.exposure.source and result.stays.last() == trail.stays[index]
  claim result.stays[0].came_from is none and every stay in result.stays { trail.stays.has(stay) }
  claim every link in 1..result.stays.size {
    result.stays[link].came_from is some(from) and trail.stays.get(from) == result.stays[link - 1]
  }

  stay = trail.stays[index]
  from = stay.came_from else return Chain { source: trail.exposure.source, stays: [stay] }
  var chain = chain_to(trail, from)
  chain.stays.push(stay)
  chain
}

// Whether `other` goes the same way as this chain, and then further.
fn Chain.is_start_of(self, other: Chain) -> Bool {
  @stays.size < other.stays.size and other.stays[..@stays.size] == @stays
}

// The products and tools that a miss reached, in the order that it reached them.
pub fn reached(findings: Findings, index: Size) -> List<Spot> {
  require index < findings.misses.size
  claim every spot: Spot {
    result.has(spot)
      == meaning.is_reached_by(findings.rules, findings.acts, spot, findings.misses[index].step)
  }

  miss = findings.misses[index]
  stays = miss.causes.flat_map(trail => trail.stays).sorted_by(stay => stay.arrived)
  var spots = List<Spot>()
  for done, stay in stays {
    invariant every spot: Spot {
      spots.has(spot)
        == (meaning.needs_clean_glove(findings.rules, spot)
          and any it in stays[..done] { it.place == :thing(spot) })
    }

    :thing(spot) = stay.place else continue
    if findings.rules.role(spot).is_protected and not spots.has(spot) { spots.push(spot) }
  }

  prove every spot: Spot {
    spots.has(spot)
      == (meaning.needs_clean_glove(findings.rules, spot) and gets_to(miss.causes, spot))
  }

  proof reached_by_a_stay(findings.rules, findings.acts, miss)
  spots
}

// The sources behind a miss, in the order that they were first touched.
pub fn sources(findings: Findings, index: Size) -> List<Spot> {
  require index < findings.misses.size
  claim every spot: Spot {
    result.has(spot)
      == meaning.is_source_of(findings.rules, findings.acts, spot, findings.misses[index].step)
  }

  causes = findings.misses[index].causes
  var spots = List<Spot>()
  for done, trail in causes {
    invariant every spot: Spot {
      spots.has(spot) == any it in causes[..done] { it.exposure.source == spot }
    }

    if not spots.has(trail.exposure.source) { spots.push(trail.exposure.source) }
  }

  spots
}

// The chain that first brought any of these trails to a thing.
fn first_chain(causes: [Trail], spot: Spot) -> Chain? {
  claim (result is not none) == gets_to(causes, spot)
  claim if result is some(chain) {
    any trail in causes { chain.is_first_way(trail, spot) }
  }

  all = causes.filter_map(trail => first_way(trail, spot))
  all.min_by(chain => chain.stays[chain.stays.size - 1].arrived)
}

fn first_way(trail: Trail, spot: Spot) -> Chain? {
  claim (result is not none) == any stay in trail.stays { stay.place == :thing(spot) }
  claim if result is some(chain) { chain.is_first_way(trail, spot) }

  chain_to(trail, try trail.stays.find_where(stay => stay.place == :thing(spot)))
}

// A chain to everything that a miss reached, and from each of its sources. One that's only the
// start of another is left out.
pub fn explain(findings: Findings, index: Size) -> List<Chain> {
  require index < findings.misses.size
  spec rules = findings.rules
  spec acts = findings.acts
  spec missed = findings.misses[index].step
  claim every chain in result { chain.belongs_to(rules, acts, missed) }
  claim every source: Spot {
    if meaning.is_source_of(rules, acts, source, missed) {
      any chain in result { chain.source == source }
    }
  }

  claim every spot: Spot {
    if meaning.is_reached_by(rules, acts, spot, missed) {
      any chain in result { chain.passes(spot) }
    }
  }

  // The touch that was the miss is always shown.
  claim any chain in result { chain.shows_step(missed) }

  var all = chains_to_things(findings, index)
  spec to_things = all
  origins = sources(findings, index)
  for done, source in origins {
    invariant every it in origins[..done] {
      any chain in all { chain.source == it }
    }

    if all.any(chain => chain.source == source) { continue }
    if chain_from(findings, index, source) is some(chain) { all.push(chain) }
  }

  shown = without_starts(all)
  proof the_starts_add_nothing(rules, acts, missed, all, shown)
  prove every source in origins {
    any chain in shown { chain.source == source }
  }

  prove every chain in to_things {
    every spot: Spot {
      if chain.passes(spot) {
        any other in shown { other.passes(spot) }
      }
    }
  }

  shown
}

fn chains_to_things(findings: Findings, index: Size) -> List<Chain> {
  proved require index < findings.misses.size
  spec rules = findings.rules
  spec acts = findings.acts
  spec missed = findings.misses[index].step
  claim every chain in result { chain.belongs_to(rules, acts, missed) }
  claim every spot: Spot {
    if meaning.is_reached_by(rules, acts, spot, missed) {
      any chain in result { chain.passes(spot) }
    }
  }

  claim any chain in result { chain.shows_step(missed) }

  miss = findings.misses[index]
  spots = reached(findings, index)
  proof first_ways_belong(rules, acts, miss)
  proof reached_by_a_stay(rules, acts, miss)
  prove spots.has(miss.spot)

  var all = List<Chain>()
  for done, spot in spots {
    invariant every chain in all { chain.belongs_to(rules, acts, missed) }
    invariant every it in spots[..done] {
      any chain in all {
        chain.passes(it) and (it != miss.spot or chain.shows_step(missed))
      }
    }

    if first_chain(miss.causes, spot) is some(chain) { all.push(chain) }
  }

  all
}

// The chain from one of a miss's sources to the thing that was touched.
fn chain_from(findings: Findings, index: Size, source: Spot) -> Chain? {
  proved require index < findings.misses.size
  spec rules = findings.rules
  spec acts = findings.acts
  spec missed = findings.misses[index].step
  claim if meaning.is_source_of(rules, acts, source, missed) { result is not none }
  claim if result is some(chain) {
    chain.source == source and chain.belongs_to(rules, acts, missed)
  }

  miss = findings.misses[index]
  proof first_ways_belong(rules, acts, miss)
  causes = miss.causes.filter(trail => trail.exposure.source == source)
  prove every trail in causes { miss.causes.has(trail) and trail.exposure.source == source }
  prove if meaning.is_source_of(rules, acts, source, missed) {
    any trail in miss.causes { trail.exposure.source == source }
  }

  first_chain(causes, miss.spot)
}

fn without_starts(all: [Chain]) -> List<Chain> {
  claim every chain in result { all.has(chain) }
  claim every chain in all {
    any other in result { chain == other or chain.is_start_of(other) }
  }

  prove every chain in all {
    any other in all {
      (chain == other or chain.is_start_of(other)) and not all.any(it => other.is_start_of(it))
    }
  } by {
    some_chain_goes_furthest(all, chain)
  }

  all.filter(chain => not all.any(other => chain.is_start_of(other)))
}

// A chain begins with the touch of its source, and ends where it was asked to. Each link between is
// a recorded contact, which came after the one before and before that place was cleared.
pub proof fn every_link_was_recorded(
  rules: SiteRules,
  acts: [Act],
  origin: Size,
  exposure: Exposure,
  index: Size,
) {
  require origin < acts.size and meaning.exposure(rules, acts[origin]) == exposure

  spec trail = trails.follow(rules, acts, origin, exposure)

  require index < trail.stays.size

  spec chain = chain_to(trail, index)
  claim chain.stays.last() == trail.stays[index]
  claim chain.stays[0].place is :glove(hand)
    and acts[chain.stays[0].arrived] == :touch(hand, chain.source)
  claim every link in 1..chain.stays.size {
    leads_to(rules, acts, chain.stays[link - 1], chain.stays[link])
  }
}
