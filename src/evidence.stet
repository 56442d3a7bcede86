// Holds every candidate to the results of the calls. When none is left it combines them, if that's
// allowed, and when no combination is left either it starts over.
//
// This file does the learning. listing.stet lists what survives, and pacing.stet times calls by it.

part knowledge, listing, pacing
part proofs/evidence, proofs/learning, proofs/listing, proofs/surviving

import ./candidate { Candidate, Quota }
import ./combination { Combination, all_accept, explain_together, is_allowed }
import ./combiner { Combiner, windows_at }
import ./cover { LimitCount, Picks, Reach, is_cover, is_reached }
import ./ledger { Call, Cost, Ledger, kindest_load_of, least_load_of, worst_load_of }
import ./micros { Micros, end_of_time }
import ./refusals {
  Refusal, are_enough, are_reaches, are_sized, bounds_in, is_choice, is_possible, refuse,
  refuse_all,
}
import ./window { Skew, Window }

// Whether a service with this limit could have given each call the result that it got, from the one
// at `first` on. The calls before that one use up quota too, but their results aren't judged. Each
// result is judged by itself, with whatever timing of the calls suits it best.
pub spec fn explains(window: Window, quota: Int, calls: [Call], first: Int, skew: Skew) -> Bool {
  every i, call in calls {
    if i >= first {
      call.is_accepted == (kindest_load_of(calls[..i], call, window, skew) + call.cost <= quota)
    }
  }
}

// An index into the history. That list is never stored, so to the prover it can be any size. A bare
// ProofOnly<Int> would have just 64 bits, but an Int in a spec type has no limit.
pub spec data Position { index: Int }

pub type Evidence {
  pub readonly ledger: Ledger,

  // There's one for each window, with the bounds that it has as the only limit. One that no longer
  // fits stays here, to be combined with others or for when we start over.
  pub readonly candidates: List<Candidate>,
  pub readonly combiner: Combiner,

  // Where the retained calls begin in the ledger's history.
  pub readonly first_retained: ProofOnly<Position> = proof_only(Position { index: 0 }),
}
  claim every candidate in @candidates { candidate.window.length <= @ledger.horizon }
  claim any candidate in @candidates { candidate.window.length == @ledger.horizon }
  claim @candidates.all_distinct(candidate => candidate.window)
  claim 0 <= @first_retained.index <= @ledger.history.size
  claim @knowledge().has_survivor() and @combiner.suits(@candidates)
  claim @combiner.most_limits == 1 or @knowledge().sums_up()

  // The bounds hold just those quotas that explain the retained calls.
  claim every candidate in @candidates {
    is_exact(candidate, @ledger.history, @first_retained.index, @ledger.skew)
  }

pub spec fn is_exact(candidate: Candidate, calls: [Call], first: Int, skew: Skew) -> Bool {
  every quota: Quota {
    candidate.admits(quota) == explains(candidate.window, quota, calls, first, skew)
  }
}

pub fn Evidence.new(windows: [Window], skew: Skew = 0s, most_limits: LimitCount = 1) -> Evidence {
  proved require not windows.is_empty() and windows.all_distinct(window => window)
  claim result.ledger.history.is_empty() and result.first_retained.index == 0
  claim result.ledger.skew == skew and result.combiner.most_limits == most_limits
  claim result.limit_count() == 1
  claim result.candidates == windows.map(window => Candidate { window })

  var horizon = windows[0].length
  for window in windows { horizon = max(horizon, window.length) }
  candidates = windows.map(window => Candidate { window })
  combiner = Combiner.new(most_limits)
  Evidence { ledger: Ledger.new(horizon, skew), candidates, combiner }
}

// How many windows each surviving combination has.
pub fn Evidence.limit_count(self) -> Int { @combiner.covers.first()?.size else 1 }

// Whether the candidate at this position is in some surviving combination.
pub fn Evidence.survives(self, position: Int) -> Bool {
  proved require 0 <= position < @candidates.size

  @candidates[position].fits() or @combiner.is_picked(position)
}

// Returns the bounds that one of a cover's windows has in it.
fn Evidence.bounds(self, picks: Picks, position: Int) -> Candidate {
  proved require @combiner.covers.has(picks) and picks.has(position)

  bounds_in(@candidates, @combiner.refusals, picks, position)
}

// Learns from a call. Returns true if that left no combination, so that it had to start over.
pub fn Evidence.add(edit self, call: Call) -> Bool {
  proved require @ledger.can_record(call)
  claim @ledger.history == old @ledger.history + [call] and @ledger.skew == old @ledger.skew
  claim @candidates.size == old @candidates.size
  claim every i, candidate in @candidates { candidate.window == (old @candidates)[i].window }
  claim @first_retained.index
    == if result { old @ledger.history.size } else { old @first_retained.index }
  claim @combiner.most_limits == old @combiner.most_limits
  claim result == not (old self).knowledge().can_explain(@ledger.history)

  // The number of windows only falls when it starts over, and has to rise if a safe call is
  // refused.
  claim if result {
    @limit_count() == 1
  } else if not call.is_accepted and (old self).is_safe_despite_skew(call.sent, call.cost) {
    @limit_count() > (old self).limit_count()
  } else {
    @limit_count() >= (old self).limit_count()
  }

  spec before = @knowledge()
  var narrowed = learn(@candidates, edit @combiner, @ledger, call, @first_retained)
  spec after = Knowledge {
    ..before,
    candidates: narrowed,
    combiner: @combiner,
    calls: before.calls + [call],
  }

  proof survivor_explains(before, after, call)
  starts_over = @combiner.covers.is_empty() and not narrowed.any(candidate => candidate.fits())
  if starts_over {
    // The ledger is kept, because the service is still counting the calls in it.
    for edit candidate in narrowed { candidate = Candidate { window: candidate.window } }
    @combiner = Combiner.new(@combiner.most_limits)
    @first_retained = proof_only(Position { index: @ledger.history.size })
    proof blank_sums_up(knowledge_of(narrowed, @combiner, @ledger, @first_retained.index))
    narrowed = learn(narrowed, edit @combiner, @ledger, call, @first_retained)
  } else {
    proof count_rises(before, after, call)
  }

  @candidates = narrowed
  @ledger.record(call)
  starts_over
}

// Returns the candidates, narrowed by a call that isn't yet in the ledger, and tells the combiner.
fn learn(
  candidates: [Candidate],
  edit combiner: Combiner,
  ledger: Ledger,
  call: Call,
  first: ProofOnly<Position>,
) -> List<Candidate> {
  spec before = knowledge_of(candidates, old combiner, ledger, first.index)

  proved require ledger.can_record(call) and not candidates.is_empty()
  proved require knowledge_of(candidates, combiner, ledger, first.index).is_true()
  proved require every candidate in candidates { candidate.window.length <= ledger.horizon }
  claim have_same_windows(candidates, result) and combiner.most_limits == old combiner.most_limits
  claim Knowledge { ..before, candidates: result, combiner, calls: before.calls + [call] }.is_true()
  claim if candidates[0].lower == 0 and candidates[0].upper is none { result[0].fits() }

  narrowed = candidates.map(candidate => narrow(candidate, ledger, call))
  combiner.add(narrowed, ledger, call)
  spec after = Knowledge { ..before, candidates: narrowed, combiner, calls: before.calls + [call] }
  prove combiner.most_limits == 1 or after.sums_up() by {
    if combiner.most_limits > 1 { still_sums_up(before, after, call) }
  }

  narrowed
}

fn narrow(candidate: Candidate, ledger: Ledger, call: Call) -> Candidate {
  proved require ledger.can_record(call) and candidate.window.length <= ledger.horizon

  load = if call.is_accepted {
    ledger.least_load(candidate.window, call.at)
  } else {
    ledger.worst_load(candidate.window, call.sent)
  }

  candidate.narrowed(call, load)
}

// Whether an acceptance that's answered at `now` would raise a survivor's lower bound, even if that
// takes it past the upper one.
pub fn Evidence.would_raise_bound(self, now: Moment, cost: Cost) -> Bool {
  proved require @ledger.is_current(now)
  claim result == any i, candidate in @candidates {
    @survives(i)
      and least_load_of(@ledger.history, candidate.window, now, @ledger.skew) + cost
        > candidate.lower
  }

  for i, candidate in @candidates {
    if @survives(i) and @ledger.least_load(candidate.window, now) > candidate.lower - cost {
      return true
    }
  }

  false
}
