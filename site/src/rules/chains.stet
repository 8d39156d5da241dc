// The chains of touches that a report shows for a miss.
import ./acts { Act }
import ./findings { Findings }
import ./meaning
import ./misses { Miss }
import ./site_rules { SiteRules, Spot }
import ./trails { Stay, Trail }

must only panic explicitly

part proofs/chains

// Contamination got from `source` to the first stay's glove, and from each stay to the next.
pub data Chain { source: Spot, stays: List<Stay> }

// Whether `later` began while `earlier` lasted, by a recorded contact between their places.
spec fn leads_to(rules: SiteRules, acts: [Act], earlier: Stay, later: Stay) -> Bool {
  earlier.arrived < later.arrived <= earlier.cleared
    and later.arrived < acts.size
    and meaning.are_in_contact(rules, acts[later.arrived], earlier.place, later.place)
}

// Whether a chain is borne out by the record. It begins at a touch of its source, each link is a
// later recorded contact, and each place had that contamination until it passed it on.
pub spec fn Chain.is_real(self, rules: SiteRules, acts: [Act]) -> Bool {
  first = @stays.first() else return false
  first.arrived < acts.size
    and first.place is :glove(hand)
    and acts[first.arrived] == :touch(hand, @source)
    and meaning.is_source(rules, @source)
    and every link in 1..@stays.size {
      leads_to(rules, acts, @stays[link - 1], @stays[link])
        and every moment in @stays[link - 1].arrived + 1..=@stays[link].arrived {
          meaning.carries(rules, acts, first.arrived, @stays[link - 1].place, moment)
        }
    }
}

// Whether a chain is real, begins at one of the causes of the miss at step `missed`, and ends on a
// product or a tool.
pub spec fn Chain.belongs_to(self, rules: SiteRules, acts: [Act], missed: Int) -> Bool {
  opaque
  @is_real(rules, acts)
    and meaning.is_behind(rules, acts, @stays[0].arrived, missed)
    and @stays[@stays.size - 1].place is :thing(spot)
    and meaning.needs_clean_glove(rules, spot)
}

pub spec fn Chain.passes(self, spot: Spot) -> Bool {
  any stay in @stays { stay.place == :thing(spot) }
}

pub spec fn Chain.shows_step(self, step: Int) -> Bool {
  any stay in @stays { stay.arrived == step }
}

fn chain_to(trail: Trail, index: Size) -> Chain {
  require index < trail.stays.size
  decreases index
  claim terminates
  claim never panics except ["deep recursion"]
  claim result.source == trail.exposure.source and result.stays.last() == trail.stays[index]
  claim result.stays[0].came_from is none and every stay in result.stays { trail.stays.has(stay) }
  claim every link in 1..result.stays.size {
    result.stays[link].came_from is some(from) and trail.stays.get(from) == result.stays[link - 1]
  }

  stay = trail.stays[index]
  from = stay.came_from else return Chain { source: trail.exposure.source, stays: [stay] }
  var chain = chain_to(trail, from)
  chain.stays.push(stay)
  chain
}

// Whether `other` goes the same way as this chain, and then further.
fn Chain.is_start_of(self, other: Chain) -> Bool {
  @stays.size < other.stays.size and other.stays[..@stays.size] == @stays
}

// The products and tools that a miss reached, in the order that it reached them.
pub fn reached(findings: Findings, index: Size) -> List<Spot> {
  require index < findings.misses.size
  claim every spot: Spot {
    result.has(spot)
      == meaning.is_reached_by(findings.rules, findings.acts, spot, findings.misses[index].step)
  }

  miss = findings.misses[index]
  var spots = List<Spot>()
  for step in miss.step..findings.acts.size {
    invariant every spot: Spot {
      spots.has(spot)
        == (meaning.needs_clean_glove(findings.rules, spot)
          and any it in miss.step..step { any_brings(findings, miss.causes, it, spot) })
    }

    :touch(hand, spot) = findings.acts[step] else continue
    if spots.has(spot) or not findings.rules.role(spot).is_protected { continue }
    if miss.causes.any(trail => trail.is_on(:glove(hand), step)) { spots.push(spot) }
  }

  spots
}

// No product is named in a report without a miss that lists it, and so has a chain to it.
pub proof fn every_product_has_its_miss(findings: Findings, product: Spot) {
  require findings.products_reached().has(product)
  claim any miss in findings.misses {
    meaning.is_reached_by(findings.rules, findings.acts, product, miss.step)
  }

  prove every origin in 0..findings.acts.size {
    every moment in 0..=findings.acts.size {
      if meaning.carries(findings.rules, findings.acts, origin, :thing(product), moment) {
        any miss in findings.misses {
          meaning.is_reached_by(findings.rules, findings.acts, product, miss.step)
        }
      }
    }
  } by {
    brought_after_a_miss(findings, origin, product, moment)
  }
}

// The sources behind a miss, in the order that they were first touched.
pub fn sources(findings: Findings, index: Size) -> List<Spot> {
  require index < findings.misses.size
  claim every spot: Spot {
    result.has(spot)
      == meaning.is_source_of(findings.rules, findings.acts, spot, findings.misses[index].step)
  }

  causes = findings.misses[index].causes
  var spots = List<Spot>()
  for done, trail in causes {
    invariant every spot: Spot {
      spots.has(spot) == any it in causes[..done] { it.exposure.source == spot }
    }

    if not spots.has(trail.exposure.source) { spots.push(trail.exposure.source) }
  }

  spots
}

// The chain that first brought any of these causes of a miss to a thing, from that miss on. Of
// those that one touch brought, it's the shortest.
fn first_chain(findings: Findings, causes: [Trail], missed: Size, spot: Spot) -> Chain? {
  spec rules = findings.rules
  spec acts = findings.acts
  proved require missed < acts.size and meaning.needs_clean_glove(rules, spot)
  proved require every trail in causes {
    trail.is_true_to(rules, acts) and meaning.is_behind(rules, acts, trail.origin, missed)
  }

  claim if result is none {
    every step in missed..acts.size { not any_brings(findings, causes, step, spot) }
  }

  claim if result is some(chain) {
    chain.belongs_to(rules, acts, missed)
      and chain.passes(spot)
      and any trail in causes { trail.exposure.source == chain.source }
      and if any_brings(findings, causes, missed, spot) { chain.shows_step(missed) }
  }

  for step in missed..findings.acts.size {
    invariant every it in missed..step { not any_brings(findings, causes, it, spot) }

    var shortest: Chain? = none
    for trail in causes {
      chain = chain_by(findings, trail, step, spot) else continue
      if shortest is some(other) and other.stays.size <= chain.stays.size { continue }
      shortest = chain
    }

    if shortest is not none { return shortest }
  }

  none
}

// The chain by which a step brought a trail to a thing, if it did. The thing may have had it
// already, from the other glove.
fn chain_by(findings: Findings, trail: Trail, step: Size, spot: Spot) -> Chain? {
  spec rules = findings.rules
  spec acts = findings.acts
  proved require step < acts.size and meaning.needs_clean_glove(rules, spot)
  proved require trail.is_true_to(rules, acts)
  claim (result is not none) == meaning.brings(rules, acts, step, trail.origin, spot)
  claim if result is some(chain) {
    chain.is_real(rules, acts)
      and chain.source == trail.exposure.source
      and chain.stays[0].arrived == trail.origin
      and chain.stays[chain.stays.size - 1].place == :thing(spot)
      and chain.stays[chain.stays.size - 1].arrived == step
  }

  :touch(hand, touched) = findings.acts[step] else return none
  if touched != spot { return none }
  from = try trail.stays.find_where(stay => stay.covers(:glove(hand), step))
  var chain = chain_to(trail, from)
  proof a_trail_is_real(rules, acts, trail, chain)
  chain.stays.push(
    trails.begin_stay(
      findings.rules,
      findings.acts,
      trail.exposure.remedy,
      :thing(spot),
      step,
      from,
    )
  )
  chain
}

// A chain to everything that a miss reached, and from each of its sources. One that's only the
// start of another is left out.
pub fn explain(findings: Findings, index: Size) -> List<Chain> {
  require index < findings.misses.size
  spec rules = findings.rules
  spec acts = findings.acts
  spec missed = findings.misses[index].step
  claim every chain in result { chain.belongs_to(rules, acts, missed) }
  claim every source: Spot {
    if meaning.is_source_of(rules, acts, source, missed) {
      any chain in result { chain.source == source }
    }
  }

  claim every spot: Spot {
    if meaning.is_reached_by(rules, acts, spot, missed) {
      any chain in result { chain.passes(spot) }
    }
  }

  // The touch that was the miss is always shown.
  claim any chain in result { chain.shows_step(missed) }

  var all = chains_to_things(findings, index)
  spec to_things = all
  origins = sources(findings, index)
  for done, source in origins {
    invariant every it in origins[..done] {
      any chain in all { chain.source == it }
    }

    if all.any(chain => chain.source == source) { continue }
    if chain_from(findings, index, source) is some(chain) { all.push(chain) }
  }

  shown = without_starts(all)
  proof the_starts_add_nothing(rules, acts, missed, all, shown)
  prove every source in origins {
    any chain in shown { chain.source == source }
  }

  prove every chain in to_things {
    every spot: Spot {
      if chain.passes(spot) {
        any other in shown { other.passes(spot) }
      }
    }
  }

  shown
}

// A miss's chains, as those that have the missed touch in them, and the others.
pub fn split_by_missed_touch(findings: Findings, index: Size) -> (List<Chain>, List<Chain>) {
  require index < findings.misses.size
  spec missed = findings.misses[index].step
  spec all = explain(findings, index)
  claim every chain: Chain {
    result.0.has(chain) == (all.has(chain) and chain.shows_step(missed))
      and result.1.has(chain) == (all.has(chain) and not chain.shows_step(missed))
  }

  claim not result.0.is_empty() and result.0.size + result.1.size == all.size

  step = findings.misses[index].step
  var marked = List<Chain>(), others = List<Chain>()
  for chain in explain(findings, index) {
    if chain.stays.any(stay => stay.arrived == step) {
      marked.push(chain)
    } else {
      others.push(chain)
    }
  }

  (marked, others)
}

fn chains_to_things(findings: Findings, index: Size) -> List<Chain> {
  proved require index < findings.misses.size
  spec rules = findings.rules
  spec acts = findings.acts
  spec missed = findings.misses[index].step
  claim every chain in result { chain.belongs_to(rules, acts, missed) }
  claim every spot: Spot {
    if meaning.is_reached_by(rules, acts, spot, missed) {
      any chain in result { chain.passes(spot) }
    }
  }

  claim any chain in result { chain.shows_step(missed) }

  miss = findings.misses[index]
  spots = reached(findings, index)
  prove meaning.brings(rules, acts, missed, miss.causes[0].origin, miss.spot)
  prove spots.has(miss.spot)

  var all = List<Chain>()
  for done, spot in spots {
    invariant every chain in all { chain.belongs_to(rules, acts, missed) }
    invariant every it in spots[..done] {
      any chain in all {
        chain.passes(it) and (it != miss.spot or chain.shows_step(missed))
      }
    }

    if first_chain(findings, miss.causes, miss.step, spot) is some(chain) { all.push(chain) }
  }

  // Without this step, the proof takes a long search.
  prove every spot in spots {
    any chain in all { chain.passes(spot) }
  }

  all
}

// The chain from one of a miss's sources to the thing that was touched.
fn chain_from(findings: Findings, index: Size, source: Spot) -> Chain? {
  proved require index < findings.misses.size
  spec rules = findings.rules
  spec acts = findings.acts
  spec missed = findings.misses[index].step
  claim if meaning.is_source_of(rules, acts, source, missed) { result is not none }
  claim if result is some(chain) {
    chain.source == source and chain.belongs_to(rules, acts, missed)
  }

  miss = findings.misses[index]
  causes = miss.causes.filter(trail => trail.exposure.source == source)
  prove if meaning.is_source_of(rules, acts, source, missed) {
    any trail in miss.causes { trail.exposure.source == source }
  }

  first_chain(findings, causes, miss.step, miss.spot)
}

fn without_starts(all: [Chain]) -> List<Chain> {
  claim every chain in result { all.has(chain) }
  claim every chain in all {
    any other in result { chain == other or chain.is_start_of(other) }
  }

  prove every chain in all {
    any other in all {
      (chain == other or chain.is_start_of(other)) and not all.any(it => other.is_start_of(it))
    }
  } by {
    some_chain_goes_furthest(all, chain)
  }

  all.filter(chain => not all.any(other => chain.is_start_of(other)))
}
