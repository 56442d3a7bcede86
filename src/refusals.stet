// Keeps refusals for later results to settle, since it isn't known which limit caused each one.

import ./candidate { Candidate }
import ./cover { LimitCount, Picks, Reach, smallest_covers }
import ./ledger { Cost }

// The quota that a refused call would have needed in each candidate's window. Any smaller quota
// explains the refusal.
pub type Refusal = List<Cost>

// Says which refusals each window can explain. Its lower bound explains all that any quota does.
pub fn list_reaches(candidates: [Candidate], refusals: [Refusal]) -> List<Reach> {
  List.filled_by(candidates.size, i => reach(candidates, refusals, i, candidates[i].lower))
}

fn reach(candidates: [Candidate], refusals: [Refusal], i: Int, quota: Int) -> Reach {
  Reach { length: candidates[i].window.length, explains: refusals.map(needs => quota < needs[i]) }
}

// Adds a refusal, but keeps only those that rule out something that the others don't. So once
// there's nothing left to learn, the list stays as it is.
pub fn add_refusal(
  edit refusals: List<Refusal>,
  take refusal: Refusal,
  candidates: [Candidate],
  most: LimitCount,
) {
  if not rules_out_more(refusal, refusals, candidates, most) { return }

  earlier = refusals.size
  refusals.push(refusal)
  for _ in 0..earlier {
    oldest = refusals.remove(0)
    if rules_out_more(oldest, refusals, candidates, most) { refusals.push(oldest) }
  }
}

// Whether some allowed combination has quotas that explain the others, but not this refusal. That's
// whether one would have fitted if the call had been accepted.
fn rules_out_more(
  refusal: Refusal,
  others: [Refusal],
  candidates: [Candidate],
  most: LimitCount,
) -> Bool {
  // Windows that are alike are tried just once, or many offsets would make this very slow.
  reaches = Set.of(List.filled_by(candidates.size, i => {
    reach(candidates, others, i, max(candidates[i].lower, refusal[i]))
  }))

  not smallest_covers(reaches.into_list(), others.size, most).is_empty()
}

// Returns the bounds that one of a cover's windows has in it. Its quota has to explain just the
// refusals that no other window of the cover can.
pub fn bounds_in(
  candidates: [Candidate],
  refusals: [Refusal],
  picks: Picks,
  own: Int,
) -> Candidate {
  var bounds = Candidate { ..candidates[own], upper: none }
  for needs in refusals {
    if picks.any(other => other != own and candidates[other].lower < needs[other]) { continue }
    upper = needs[own] - 1
    bounds.upper = min(upper, bounds.upper else upper)
  }

  bounds
}
