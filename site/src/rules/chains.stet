// The chains of touches that a report shows for a miss.
import ./acts { Act, Exposure }
import ./meaning
import ./misses { Miss }
import ./site_rules { SiteRules, Spot }
import ./trails { Stay, Trail }

// Contamination got from `source` to the first stay's glove, and from each stay to the next.
pub data Chain { source: Spot, stays: List<Stay> }

// Whether `later` began while `earlier` lasted, by a recorded contact between their places.
spec fn leads_to(rules: SiteRules, acts: [Act], earlier: Stay, later: Stay) -> Bool {
  earlier.arrived < later.arrived <= earlier.cleared
    and later.arrived < acts.size
    and meaning.are_in_contact(rules, acts[later.arrived], earlier.place, later.place)
}

fn chain_to(trail: Trail, index: Size) -> Chain {
  require index < trail.stays.size
  decreases index
  claim terminates
  claim never panics except ["deep recursion"]
  claim result.source == trail.exposure.source and result.stays.last() == trail.stays[index]
  claim result.stays[0].came_from is none and every stay in result.stays { trail.stays.has(stay) }
  claim every link in 1..result.stays.size {
    result.stays[link].came_from is some(from) and trail.stays.get(from) == result.stays[link - 1]
  }

  stay = trail.stays[index]
  from = stay.came_from else return Chain { source: trail.exposure.source, stays: [stay] }
  var chain = chain_to(trail, from)
  chain.stays.push(stay)
  chain
}

// Whether `other` goes the same way as this chain, and then further.
fn Chain.is_start_of(self, other: Chain) -> Bool {
  @stays.size < other.stays.size and other.stays[..@stays.size] == @stays
}

// The products and tools that a miss reached, in the order that it reached them.
pub fn reached(rules: SiteRules, miss: Miss) -> List<Spot> {
  stays = miss.causes.flat_map(trail => trail.stays).sorted_by(stay => stay.arrived)
  var spots = List<Spot>()
  for stay in stays {
    :thing(spot) = stay.place else continue
    if rules.role(spot).is_protected and not spots.has(spot) { spots.push(spot) }
  }

  spots
}

// The sources behind a miss, in the order that they were first touched.
pub fn sources(miss: Miss) -> List<Spot> {
  var spots = List<Spot>()
  for trail in miss.causes {
    if not spots.has(trail.exposure.source) { spots.push(trail.exposure.source) }
  }

  spots
}

// The chain that first brought any of these trails to a thing.
fn first_chain(causes: [Trail], spot: Spot) -> Chain? {
  all = causes.filter_map(trail => {
    trail.stays.find_where(stay => stay.place == :thing(spot)).map(index => chain_to(trail, index))
  })

  all.min_by(chain => chain.stays[chain.stays.size - 1].arrived)
}

// A chain to everything that a miss reached, and from each of its sources. One that's only the
// start of another is left out.
pub fn explain(rules: SiteRules, miss: Miss) -> List<Chain> {
  var all = reached(rules, miss).filter_map(spot => first_chain(miss.causes, spot))
  for source in sources(miss) {
    if all.any(chain => chain.source == source) { continue }
    causes = miss.causes.filter(trail => trail.exposure.source == source)
    if first_chain(causes, miss.spot) is some(chain) { all.push(chain) }
  }

  all.filter(chain => not all.any(other => chain.is_start_of(other)))
}

// A chain begins with the touch of its source, and ends where it was asked to. Each link between is
// a recorded contact, which came after the one before and before that place was cleared.
pub proof fn every_link_was_recorded(
  rules: SiteRules,
  acts: [Act],
  origin: Size,
  exposure: Exposure,
  index: Size,
) {
  require origin < acts.size and meaning.exposure(rules, acts[origin]) == exposure

  spec trail = trails.follow(rules, acts, origin, exposure)

  require index < trail.stays.size

  spec chain = chain_to(trail, index)
  claim chain.stays.last() == trail.stays[index]
  claim chain.stays[0].place is :glove(hand)
    and acts[chain.stays[0].arrived] == :touch(hand, chain.source)
  claim every link in 1..chain.stays.size {
    leads_to(rules, acts, chain.stays[link - 1], chain.stays[link])
  }
}
