// Why a refusal can be dropped when no cover would be left if its call had been accepted.

part of refusals

// Quotas that explained the others but not this refusal would make their windows a cover.
proof fn no_cover_implies(
  refusal: Refusal,
  others: [Refusal],
  candidates: [Candidate],
  reaches: [Reach],
  distinct: List<Reach>,
  most: LimitCount,
) {
  require refusal.size == candidates.size and reaches.size == candidates.size
  require every i, candidate in candidates {
    is_reach(reaches[i], candidate, others, i, max(candidate.lower, refusal[i]))
  }

  require distinct.size <= Int.max_value() and every reach in reaches { distinct.has(reach) }
  require are_smallest([], distinct, others.size, most)
  claim is_implied(refusal, others, candidates, most)

  prove every picks: Picks {
    every quotas: List<Int> {
      if is_choice(picks, candidates, most)
          and are_enough(quotas, picks, candidates)
          and refuse_all(quotas, picks, others) {
        refuse(quotas, picks, refusal)
      }
    }
  } by {
    if not refuse(quotas, picks, refusal) {
      cover_of_distinct(picks, reaches, distinct, others.size, most)
    }
  }
}

proof fn cover_of_distinct(
  picks: Picks,
  reaches: [Reach],
  distinct: List<Reach>,
  refusals: Int,
  most: LimitCount,
) {
  require 1 <= picks.size <= most and is_cover(picks, reaches, refusals)
  require distinct.size <= Int.max_value() and every reach in reaches { distinct.has(reach) }
  claim not are_smallest([], distinct, refusals, most)

  spec same = picks.map(i => position_of(reaches[i], distinct))
  prove every k, i in picks {
    0 <= same[k] < distinct.size and distinct[same[k]] == reaches[i]
  }

  prove every j in 0..refusals { is_reached(j, same, distinct) } by {
    prove is_reached(j, picks, reaches)
  }

  prove is_cover(same, distinct, refusals)
}

spec fn position_of(reach: Reach, reaches: [Reach]) -> Int {
  claim if reaches.has(reach) { 0 <= result < reaches.size and reaches[result] == reach }

  reaches.find_where(other => other == reach) else 0
}
