// Holds every candidate to the results of the calls. When none is left it combines them, if that's
// allowed, and when no combination is left either it starts over.

part proofs/evidence

import ./candidate { Candidate, Quota }
import ./combination { Combination }
import ./combiner { Combiner }
import ./cover { LimitCount, Picks }
import ./ledger { Call, Cost, Ledger, kindest_load_of, least_load_of, load_of, worst_load_of }
import ./refusals { bounds_in }
import ./window { Skew, Window }

// Whether a service with this limit could have given each call the result that it got, from the one
// at `first` on. The calls before that one use up quota too, but their results aren't judged. Each
// result is judged by itself, with whatever timing of the calls suits it best.
pub spec fn explains(window: Window, quota: Int, calls: [Call], first: Int, skew: Skew) -> Bool {
  every i, call in calls {
    if i >= first {
      call.is_accepted == (kindest_load_of(calls[..i], call, window, skew) + call.cost <= quota)
    }
  }
}

pub spec data Position { index: Int }

pub type Evidence {
  pub readonly ledger: Ledger,

  // There's one for each window, with the bounds that it has as the only limit. One that no longer
  // fits stays here, to be combined with others or for when we start over.
  pub readonly candidates: List<Candidate>,
  pub readonly combiner: Combiner,

  // Where the retained calls begin in the ledger's history.
  pub readonly first_retained: ProofOnly<Position> = proof_only(Position { index: 0 }),
}
  claim every candidate in @candidates { candidate.window.length <= @ledger.horizon }
  claim any candidate in @candidates { candidate.window.length == @ledger.horizon }
  claim @candidates.all_distinct(candidate => candidate.window)
  claim 0 <= @first_retained.index <= @ledger.history.size
  claim any candidate in @candidates { candidate.fits() }

  // The bounds hold just those quotas that explain the retained calls.
  claim every candidate in @candidates {
    is_exact(candidate, @ledger.history, @first_retained.index, @ledger.skew)
  }

pub spec fn is_exact(candidate: Candidate, calls: [Call], first: Int, skew: Skew) -> Bool {
  every quota: Quota {
    candidate.admits(quota) == explains(candidate.window, quota, calls, first, skew)
  }
}

pub fn Evidence.new(windows: [Window], skew: Skew = 0s, most_limits: LimitCount = 1) -> Evidence {
  proved require not windows.is_empty() and windows.all_distinct(window => window)
  claim result.ledger.history.is_empty() and result.first_retained.index == 0
  claim result.ledger.skew == skew
  claim result.candidates == windows.map(window => Candidate { window })

  var horizon = windows[0].length
  for window in windows { horizon = max(horizon, window.length) }
  Evidence {
    ledger: Ledger.new(horizon, skew),
    candidates: windows.map(window => Candidate { window }),
    combiner: Combiner.new(most_limits),
  }
}

// How many windows each surviving combination has.
pub fn Evidence.limit_count(self) -> Int { @combiner.covers.first()?.size else 1 }

// Whether the candidate at this position is in some surviving combination.
pub fn Evidence.survives(self, position: Int) -> Bool {
  @candidates[position].fits() or @combiner.is_picked(position)
}

// Returns the bounds that one of a cover's windows has in it.
fn Evidence.bounds(self, picks: Picks, position: Int) -> Candidate {
  bounds_in(@candidates, @combiner.refusals, picks, position)
}

pub fn Evidence.combinations(self) -> List<Combination> {
  if @combiner.covers.is_empty() {
    return @survivors().map(survivor => Combination { limits: [survivor] })
  }

  @combiner.covers.map(picks => Combination { limits: picks.map(i => @bounds(picks, i)) })
}

// Returns each window that's in a surviving combination, with the widest bounds that it has in any.
pub fn Evidence.survivors(self) -> List<Candidate> {
  if @combiner.covers.is_empty() { return @candidates.filter(candidate => candidate.fits()) }

  // None of these fits, until a cover widens it.
  var widest = copy @candidates
  for picks in @combiner.covers {
    for i in picks { widest[i] = widest[i].wider(@bounds(picks, i)) }
  }

  widest.filter(candidate => candidate.fits())
}

// Learns from a call. Returns true if that left no combination, so that it had to start over.
pub fn Evidence.add(edit self, call: Call) -> Bool {
  proved require @ledger.can_record(call)
  claim @ledger.history == old @ledger.history + [call] and @ledger.skew == old @ledger.skew
  claim @candidates.size == old @candidates.size
  claim every i, candidate in @candidates { candidate.window == (old @candidates)[i].window }
  claim @first_retained.index
    == if result { old @ledger.history.size } else { old @first_retained.index }
  claim result == every candidate in old @candidates {
    every quota: Quota {
      not explains(
        candidate.window,
        quota,
        @ledger.history,
        old @first_retained.index,
        @ledger.skew,
      )
    }
  }

  var narrowed = @candidates.map(candidate => narrow(candidate, @ledger, call))
  @combiner.add(narrowed, @ledger, call)
  starts_over = @combiner.covers.is_empty() and not narrowed.any(candidate => candidate.fits())
  if starts_over {
    // The ledger is kept, because the service is still counting the calls in it.
    narrowed =
      @candidates.map(candidate => narrow(Candidate { window: candidate.window }, @ledger, call))
    @combiner = Combiner.new(@combiner.most_limits)
    @combiner.add(narrowed, @ledger, call)
    @first_retained = proof_only(Position { index: @ledger.history.size })
  }

  @candidates = narrowed
  @ledger.record(call)
  starts_over
}

fn narrow(candidate: Candidate, ledger: Ledger, call: Call) -> Candidate {
  proved require ledger.can_record(call) and candidate.window.length <= ledger.horizon

  load = if call.is_accepted {
    ledger.least_load(candidate.window, call.at)
  } else {
    ledger.worst_load(candidate.window, call.sent)
  }

  candidate.narrowed(call, load)
}

// Whether every survivor's lower bound has room for this call.
pub spec fn Evidence.is_safe(self, now: Moment, cost: Cost) -> Bool {
  every i, candidate in @candidates {
    if @survives(i) {
      load_of(@ledger.history, candidate.window, now) + cost <= candidate.lower
    }
  }
}

// Whether they all would, however the skew moves the ends of fixed windows.
pub spec fn Evidence.is_safe_despite_skew(self, now: Moment, cost: Cost) -> Bool {
  claim if result { @is_safe(now, cost) }
  claim if @ledger.skew == 0s { result == @is_safe(now, cost) }

  every i, candidate in @candidates {
    if @survives(i) {
      worst_load_of(@ledger.history, candidate.window, now, @ledger.skew) + cost <= candidate.lower
    }
  }
}

// Whether an acceptance that's answered at `now` would raise a survivor's lower bound, even if that
// takes it past the upper one.
pub fn Evidence.would_raise_bound(self, now: Moment, cost: Cost) -> Bool {
  proved require @ledger.is_current(now)
  claim result == any i, candidate in @candidates {
    @survives(i)
      and least_load_of(@ledger.history, candidate.window, now, @ledger.skew) + cost
        > candidate.lower
  }

  for i, candidate in @candidates {
    if @survives(i) and @ledger.least_load(candidate.window, now) > candidate.lower - cost {
      return true
    }
  }

  false
}

// Returns the first time from `start` on at which a call is safe, or none if it never will be.
pub fn Evidence.first_safe(self, start: Moment, cost: Cost) -> Moment? {
  proved require @ledger.is_current(start)
  claim if result is some(first) { first >= start }
  claim every now: Moment {
    if now >= start {
      @is_safe_despite_skew(now, cost) == (result is some(first) and now >= first)
    }
  }

  var micros = start.micros()
  for i, candidate in @candidates {
    invariant micros >= start.micros()

    if not @survives(i) { continue }
    if cost > candidate.lower { return none }
    micros = max(micros, @ledger.drains_to(candidate.window, candidate.lower - cost, start))
  }

  Moment.checked_from_micros(micros)
}

// Whether a call is within all the upper bounds of some one surviving combination, however the skew
// falls.
pub spec fn Evidence.has_chance(self, now: Moment, cost: Cost) -> Bool {
  @candidates.any(candidate => candidate.fits() and @has_room(candidate, now, cost))
    or any picks in @combiner.covers {
      every i in picks { @has_room(@bounds(picks, i), now, cost) }
    }
}

pub spec fn Evidence.has_room(self, limit: Candidate, now: Moment, cost: Cost) -> Bool {
  needed = worst_load_of(@ledger.history, limit.window, now, @ledger.skew) + cost
  needed <= (limit.upper else needed)
}

// Returns the first time from `start` on at which a call has a chance, or none if it never will.
pub fn Evidence.first_possible(self, start: Moment, cost: Cost) -> Moment? {
  proved require @ledger.is_current(start)
  claim every now: Moment {
    if now >= start {
      @has_chance(now, cost) == (result is some(earliest) and now >= earliest)
    }
  }

  var first = Int.max_value()
  for candidate in @candidates {
    if not candidate.fits() { continue }
    if candidate.upper is none { return start }
    first = min(first, @first_room(candidate, start, cost))
  }

  for picks in @combiner.covers {
    var ready = start.micros()
    for i in picks {
      if ready >= first { break }
      ready = max(ready, @first_room(@bounds(picks, i), start, cost))
    }

    first = min(first, ready)
  }

  Moment.checked_from_micros(first)
}

// Returns the first time from `start` on at which a call is within a limit's upper bound. It's in
// microseconds, and lies beyond the last Moment if there's no such time.
fn Evidence.first_room(self, limit: Candidate, start: Moment, cost: Cost) -> Int {
  upper = limit.upper else return start.micros()
  if cost > upper { return Int.max_value() }
  @ledger.drains_to(limit.window, upper - cost, start)
}

// Returns when a probe's wait really ends, if it would otherwise end at `at`. It's moved just once,
// past the latest end of a surviving fixed window that's within the skew of `at`.
pub fn Evidence.clear_of_ends(self, at: Moment) -> Moment {
  claim at <= result <= at + @ledger.skew + @ledger.skew
  claim every i, candidate in @candidates {
    if @survives(i) { result >= candidate.window.clear_of_end(at, @ledger.skew) }
  }

  claim result == at or any i, candidate in @candidates {
    @survives(i) and result == candidate.window.clear_of_end(at, @ledger.skew)
  }

  if @ledger.skew == 0s { return at }
  var clear = at
  for i, candidate in @candidates {
    if @survives(i) {
      clear = max(clear, candidate.window.clear_of_end(at, @ledger.skew))
    }
  }

  clear
}
