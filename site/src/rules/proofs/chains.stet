// Why the chains that `explain` picks are real, and leave nothing out.
part of chains

spec fn any_brings(findings: Findings, causes: [Trail], step: Int, spot: Spot) -> Bool {
  any trail in causes {
    meaning.brings(findings.rules, findings.acts, step, trail.origin, spot)
  }
}

proof fn brought_after_a_miss(findings: Findings, origin: Size, spot: Spot, moment: Size) {
  spec rules = findings.rules
  spec acts = findings.acts

  require moment <= acts.size and meaning.needs_clean_glove(rules, spot)
  require meaning.carries(rules, acts, origin, :thing(spot), moment)

  claim any miss in findings.misses { meaning.is_reached_by(rules, acts, spot, miss.step) }

  if meaning.carries(rules, acts, origin, :thing(spot), moment - 1) {
    brought_after_a_miss(findings, origin, spot, moment - 1)
  } else if meaning.exposure(rules, acts[origin]) is some(exposure) {
    misses.nothing_goes_unreported(rules, acts, origin, exposure, spot, moment)
  }
}

// A chain that leads along a trail, from its start, is real.
proof fn a_trail_is_real(rules: SiteRules, acts: [Act], trail: Trail, chain: Chain) {
  require trail.is_true_to(rules, acts) and chain.source == trail.exposure.source
  require chain.stays.size > 0 and chain.stays[0].came_from is none
  require every stay in chain.stays { trail.stays.has(stay) }
  require every link in 1..chain.stays.size {
    chain.stays[link].came_from is some(from) and trail.stays.get(from) == chain.stays[link - 1]
  }

  claim chain.is_real(rules, acts) and chain.stays[0].arrived == trail.origin
  claim every stay in trail.stays {
    every moment in stay.arrived + 1..=stay.cleared {
      meaning.carries(rules, acts, trail.origin, stay.place, moment)
    }
  }
}

proof fn some_chain_goes_furthest(all: [Chain], chain: Chain) {
  require all.has(chain)
  claim any other in all {
    (chain == other or chain.is_start_of(other)) and not all.any(it => other.is_start_of(it))
  }

  longer = all.filter(other => chain == other or chain.is_start_of(other))
  prove longer.has(chain)
  if longer.max_by(other => other.stays.size) is some(longest) {
    prove every it in all {
      if longest.is_start_of(it) { chain.is_start_of(it) and longer.has(it) }
    }

    prove all.has(longest) and not all.any(it => longest.is_start_of(it))
  }
}

spec fn tells_no_less(longer: Chain, chain: Chain) -> Bool {
  longer.source == chain.source and every stay in chain.stays { longer.stays.has(stay) }
}

proof fn the_starts_add_nothing(
  rules: SiteRules,
  acts: [Act],
  missed: Int,
  all: [Chain],
  shown: [Chain],
) {
  require every chain in all { chain.belongs_to(rules, acts, missed) }
  require every chain in shown { all.has(chain) }
  require every chain in all {
    any other in shown { chain == other or chain.is_start_of(other) }
  }

  claim every chain in all {
    any other in shown { tells_no_less(other, chain) }
  }
}
