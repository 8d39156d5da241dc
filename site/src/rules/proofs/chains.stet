// Why the chains that `explain` picks are real, and leave nothing out.
part of chains

spec fn gets_to(causes: [Trail], spot: Spot) -> Bool {
  any trail in causes {
    any stay in trail.stays { stay.place == :thing(spot) }
  }
}

// Whether a chain leads along a trail, from its start to its first stay on a thing.
spec fn Chain.is_first_way(self, trail: Trail, spot: Spot) -> Bool {
  @source == trail.exposure.source
    and @stays.size > 0
    and @stays[0].came_from is none
    and trail.stays.first_where(stay => stay.place == :thing(spot)) == @stays[@stays.size - 1]
    and every stay in @stays { trail.stays.has(stay) }
    and every link in 1..@stays.size {
      @stays[link].came_from is some(from) and trail.stays.get(from) == @stays[link - 1]
    }
}

proof fn first_way_is_real(rules: SiteRules, acts: [Act], trail: Trail, spot: Spot, chain: Chain) {
  require trail.is_true_to(rules, acts) and chain.is_first_way(trail, spot)
  claim chain.is_real(rules, acts) and chain.stays[0].arrived == trail.origin

  prove every stay in trail.stays {
    every moment in stay.arrived + 1..=stay.cleared {
      meaning.carries(rules, acts, trail.origin, stay.place, moment)
    }
  }
}

proof fn arrives_at_the_miss(rules: SiteRules, acts: [Act], miss: Miss, trail: Trail) {
  require miss.is_true_to(rules, acts) and miss.causes.has(trail)
  claim trail.stays.first_where(stay => stay.place == :thing(miss.spot)) is some(stay)
    and stay.arrived == miss.step

  prove trail.is_on(:thing(miss.spot), miss.step + 1)

  if trail.stays.first_where(stay => stay.place == :thing(miss.spot)) is some(stay) {
    prove trail.is_on(stay.place, stay.arrived + 1)
    prove meaning.carries(rules, acts, trail.origin, :thing(miss.spot), stay.arrived + 1)
  }
}

proof fn first_ways_belong(rules: SiteRules, acts: [Act], miss: Miss) {
  require miss.is_true_to(rules, acts)
  claim every trail in miss.causes {
    trail.stays.first_where(stay => stay.place == :thing(miss.spot)) is some(stay)
      and stay.arrived == miss.step
  } by {
    arrives_at_the_miss(rules, acts, miss, trail)
  }

  claim every trail in miss.causes {
    every chain: Chain {
      every spot: Spot {
        if chain.is_first_way(trail, spot) and meaning.needs_clean_glove(rules, spot) {
          chain.belongs_to(rules, acts, miss.step)
        }
      }
    }
  } by {
    first_way_is_real(rules, acts, trail, spot, chain)
  }
}

proof fn reached_by_a_stay(rules: SiteRules, acts: [Act], miss: Miss) {
  require miss.is_true_to(rules, acts)
  claim every spot: Spot {
    meaning.is_reached_by(rules, acts, spot, miss.step)
      == (meaning.needs_clean_glove(rules, spot) and gets_to(miss.causes, spot))
  }

  prove every trail in miss.causes {
    every stay in trail.stays {
      meaning.carries(rules, acts, trail.origin, stay.place, stay.arrived + 1)
    }
  } by {
    prove trail.is_on(stay.place, stay.arrived + 1)
  }
}

proof fn some_chain_goes_furthest(all: [Chain], chain: Chain) {
  require all.has(chain)
  claim any other in all {
    (chain == other or chain.is_start_of(other)) and not all.any(it => other.is_start_of(it))
  }

  longer = all.filter(other => chain == other or chain.is_start_of(other))
  prove longer.has(chain)
  if longer.max_by(other => other.stays.size) is some(longest) {
    prove every it in all {
      if longest.is_start_of(it) { chain.is_start_of(it) and longer.has(it) }
    }

    prove all.has(longest) and not all.any(it => longest.is_start_of(it))
  }
}

spec fn tells_no_less(longer: Chain, chain: Chain) -> Bool {
  longer.source == chain.source and every stay in chain.stays { longer.stays.has(stay) }
}

proof fn the_starts_add_nothing(
  rules: SiteRules,
  acts: [Act],
  missed: Int,
  all: [Chain],
  shown: [Chain],
) {
  require every chain in all { chain.belongs_to(rules, acts, missed) }
  require every chain in shown { all.has(chain) }
  require every chain in all {
    any other in shown { chain == other or chain.is_start_of(other) }
  }

  claim every chain in all {
    any other in shown { tells_no_less(other, chain) }
  }
}
