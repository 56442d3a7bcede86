// Keeps refusals for later results to settle, since it isn't known which limit caused each one.

part proofs/refusals

import ./candidate { Candidate, Quota }
import ./cover { LimitCount, Picks, Reach, are_smallest, is_cover, is_reached, smallest_covers }
import ./ledger { Cost }

// The quota that a refused call would have needed in each candidate's window. Any smaller quota
// explains the refusal.
pub type Refusal = List<Cost>

pub spec fn are_sized(refusals: [Refusal], candidates: [Candidate]) -> Bool {
  every needs in refusals { needs.size == candidates.size }
}

// Whether the picks are an allowed combination.
pub spec fn is_choice(picks: [Int], candidates: [Candidate], most: Int) -> Bool {
  1 <= picks.size <= most
    and every i in picks { 0 <= i < candidates.size }
    and every k in 0..picks.size {
      every j in 0..k {
        candidates[picks[j]].window.length < candidates[picks[k]].window.length
      }
    }
}

// Whether there's a quota for each pick, and none is under its lower bound.
pub spec fn are_enough(quotas: [Int], picks: [Int], candidates: [Candidate]) -> Bool {
  quotas.size == picks.size and every k, i in picks {
    0 <= i < candidates.size and quotas[k] >= candidates[i].lower
  }
}

// Whether at least one of the quotas explains the refusal.
pub spec fn refuse(quotas: [Int], picks: [Int], needs: Refusal) -> Bool {
  any k, i in picks {
    k < quotas.size and 0 <= i < needs.size and quotas[k] < needs[i]
  }
}

pub spec fn refuse_all(quotas: [Int], picks: [Int], refusals: [Refusal]) -> Bool {
  every needs in refusals { refuse(quotas, picks, needs) }
}

pub spec fn is_reach(
  reach: Reach,
  candidate: Candidate,
  refusals: [Refusal],
  i: Int,
  quota: Int,
) -> Bool {
  reach.length == candidate.window.length
    and reach.explains.size == refusals.size
    and every j, needs in refusals {
      0 <= i < needs.size and reach.explains[j] == (quota < needs[i])
    }
}

pub spec fn are_reaches(reaches: [Reach], candidates: [Candidate], refusals: [Refusal]) -> Bool {
  reaches.size == candidates.size and every i, candidate in candidates {
    is_reach(reaches[i], candidate, refusals, i, candidate.lower)
  }
}

// Says which refusals each window can explain. Its lower bound explains all that any quota does.
pub fn list_reaches(candidates: [Candidate], refusals: [Refusal]) -> List<Reach> {
  proved require are_sized(refusals, candidates)
  claim are_reaches(result, candidates, refusals)

  List.filled_by(candidates.size, i => reach(candidates, refusals, i, candidates[i].lower))
}

fn reach(candidates: [Candidate], refusals: [Refusal], i: Int, quota: Int) -> Reach {
  proved require are_sized(refusals, candidates) and 0 <= i < candidates.size
  claim is_reach(result, candidates[i], refusals, i, quota)

  Reach { length: candidates[i].window.length, explains: refusals.map(needs => quota < needs[i]) }
}

// Adds a refusal, but keeps only those that rule out something that the others don't. So once
// there's nothing left to learn, the list stays as it is.
pub fn add_refusal(
  edit refusals: List<Refusal>,
  take refusal: Refusal,
  candidates: [Candidate],
  most: LimitCount,
) {
  proved require are_sized(refusals, candidates) and refusal.size == candidates.size
  claim are_sized(refusals, candidates)

  // No quotas are let in or ruled out by what's dropped.
  claim are_alike(refusals, old refusals + [old refusal], candidates, most)

  if not rules_out_more(refusal, refusals, candidates, most) { return }

  earlier = refusals.size
  refusals.push(refusal)

  // Each earlier one is judged against all that are left, so two can't drop out for each other.
  for done in 0..earlier {
    invariant refusals.size > earlier - done and are_sized(refusals, candidates)

    oldest = refusals.remove(0)
    if rules_out_more(oldest, refusals, candidates, most) { refusals.push(oldest) }
  }
}

// Whether the two lists leave the same quotas to every allowed combination.
pub spec fn are_alike(
  some_refusals: [Refusal],
  others: [Refusal],
  candidates: [Candidate],
  most: Int,
) -> Bool {
  every picks: Picks {
    every quotas: List<Int> {
      if is_choice(picks, candidates, most) and are_enough(quotas, picks, candidates) {
        refuse_all(quotas, picks, some_refusals) == refuse_all(quotas, picks, others)
      }
    }
  }
}

// Whether all the quotas that explain the others explain this refusal too.
spec fn is_implied(
  refusal: Refusal,
  others: [Refusal],
  candidates: [Candidate],
  most: Int,
) -> Bool {
  every picks: Picks {
    every quotas: List<Int> {
      if is_choice(picks, candidates, most)
          and are_enough(quotas, picks, candidates)
          and refuse_all(quotas, picks, others) {
        refuse(quotas, picks, refusal)
      }
    }
  }
}

// Whether some allowed combination has quotas that explain the others, but not this refusal. That's
// whether one would have fitted if the call had been accepted.
fn rules_out_more(
  refusal: Refusal,
  others: [Refusal],
  candidates: [Candidate],
  most: LimitCount,
) -> Bool {
  proved require are_sized(others, candidates) and refusal.size == candidates.size
  claim result or is_implied(refusal, others, candidates, most)

  reaches = List.filled_by(candidates.size, i => {
    reach(candidates, others, i, max(candidates[i].lower, refusal[i]))
  })

  // Windows that are alike are tried just once, or many offsets would make this very slow.
  distinct = Set.of(reaches).into_list()
  found = smallest_covers(distinct, others.size, most)
  prove if found.is_empty() { is_implied(refusal, others, candidates, most) } by {
    proof no_cover_implies(refusal, others, candidates, reaches, distinct, most)
  }

  not found.is_empty()
}

// Returns the bounds that one of a cover's windows has in it. Its quota has to explain just the
// refusals that no other window of the cover can.
pub fn bounds_in(
  candidates: [Candidate],
  refusals: [Refusal],
  picks: Picks,
  own: Int,
) -> Candidate {
  proved require are_sized(refusals, candidates) and 0 <= own < candidates.size
  proved require every i in picks { 0 <= i < candidates.size }
  claim result.window == candidates[own].window and result.lower == candidates[own].lower
  claim every quota: Quota {
    result.admits(quota) == is_possible(quota, own, picks, candidates, refusals)
  }

  var bounds = Candidate { ..candidates[own], upper: none }
  for needs in refusals {
    if picks.any(other => other != own and candidates[other].lower < needs[other]) { continue }
    upper = needs[own] - 1
    bounds.upper = min(upper, bounds.upper else upper)
  }

  bounds
}

// Whether one window can have this quota while the others have their lower bounds.
pub spec fn is_possible(
  quota: Int,
  own: Int,
  picks: [Int],
  candidates: [Candidate],
  refusals: [Refusal],
) -> Bool {
  0 <= own < candidates.size and quota >= candidates[own].lower and every needs in refusals {
    needs.size == candidates.size
      and (quota < needs[own] or any other in picks {
        other != own and 0 <= other < candidates.size and candidates[other].lower < needs[other]
      })
  }
}
