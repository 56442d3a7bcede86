// Holds every candidate to the results of the calls. When none is left it combines them, if that's
// allowed, and when no combination is left either it starts over.

part knowledge, proofs/evidence, proofs/learning, proofs/listing, proofs/surviving

import ./candidate { Candidate, Quota }
import ./combination { Combination, all_have_room, explain_together, is_allowed }
import ./combiner { Combiner, windows_at }
import ./cover { LimitCount, Picks, Reach, is_cover, is_reached }
import ./ledger { Call, Cost, Ledger, kindest_load_of, least_load_of, load_of, worst_load_of }
import ./refusals {
  Refusal, are_enough, are_reaches, are_sized, bounds_in, is_choice, is_possible, refuse,
  refuse_all,
}
import ./window { Skew, Window }

// Whether a service with this limit could have given each call the result that it got, from the one
// at `first` on. The calls before that one use up quota too, but their results aren't judged. Each
// result is judged by itself, with whatever timing of the calls suits it best.
pub spec fn explains(window: Window, quota: Int, calls: [Call], first: Int, skew: Skew) -> Bool {
  every i, call in calls {
    if i >= first {
      call.is_accepted == (kindest_load_of(calls[..i], call, window, skew) + call.cost <= quota)
    }
  }
}

pub spec data Position { index: Int }

pub type Evidence {
  pub readonly ledger: Ledger,

  // There's one for each window, with the bounds that it has as the only limit. One that no longer
  // fits stays here, to be combined with others or for when we start over.
  pub readonly candidates: List<Candidate>,
  pub readonly combiner: Combiner,

  // Where the retained calls begin in the ledger's history.
  pub readonly first_retained: ProofOnly<Position> = proof_only(Position { index: 0 }),
}
  claim every candidate in @candidates { candidate.window.length <= @ledger.horizon }
  claim any candidate in @candidates { candidate.window.length == @ledger.horizon }
  claim @candidates.all_distinct(candidate => candidate.window)
  claim 0 <= @first_retained.index <= @ledger.history.size
  claim @knowledge().has_survivor() and @combiner.suits(@candidates)
  claim @combiner.most_limits == 1 or @knowledge().sums_up()

  // The bounds hold just those quotas that explain the retained calls.
  claim every candidate in @candidates {
    is_exact(candidate, @ledger.history, @first_retained.index, @ledger.skew)
  }

pub spec fn is_exact(candidate: Candidate, calls: [Call], first: Int, skew: Skew) -> Bool {
  every quota: Quota {
    candidate.admits(quota) == explains(candidate.window, quota, calls, first, skew)
  }
}

pub fn Evidence.new(windows: [Window], skew: Skew = 0s, most_limits: LimitCount = 1) -> Evidence {
  proved require not windows.is_empty() and windows.all_distinct(window => window)
  claim result.ledger.history.is_empty() and result.first_retained.index == 0
  claim result.ledger.skew == skew and result.combiner.most_limits == most_limits
  claim result.limit_count() == 1
  claim result.candidates == windows.map(window => Candidate { window })

  var horizon = windows[0].length
  for window in windows { horizon = max(horizon, window.length) }
  candidates = windows.map(window => Candidate { window })
  combiner = Combiner.new(most_limits)
  Evidence { ledger: Ledger.new(horizon, skew), candidates, combiner }
}

// How many windows each surviving combination has.
pub fn Evidence.limit_count(self) -> Int { @combiner.covers.first()?.size else 1 }

// Whether the candidate at this position is in some surviving combination.
pub fn Evidence.survives(self, position: Int) -> Bool {
  proved require 0 <= position < @candidates.size

  @candidates[position].fits() or @combiner.is_picked(position)
}

// Returns the bounds that one of a cover's windows has in it.
fn Evidence.bounds(self, picks: Picks, position: Int) -> Candidate {
  proved require @combiner.covers.has(picks) and picks.has(position)

  bounds_in(@candidates, @combiner.refusals, picks, position)
}

pub fn Evidence.combinations(self) -> List<Combination> {
  claim not result.is_empty() and result.all_distinct(found => found.windows())
  claim every found in result {
    found.limits.size == @limit_count() and @knowledge().describes(found)
  }

  claim every windows: List<Window> {
    if @knowledge().is_surviving(windows) { result.any(found => found.windows() == windows) }
  }

  // Each is a candidate that fits by itself, or has the windows and lower bounds of a cover.
  claim every found in result {
    any candidate in @candidates { candidate.fits() and found.limits == [candidate] }
      or any picks in @combiner.covers { @has_lower_bounds(found, picks) }
  }

  if @combiner.covers.is_empty() {
    fitting = @candidates.filter(candidate => candidate.fits())
    singles = fitting.map(candidate => Combination { limits: [candidate] })
    proof list_singles(@knowledge(), fitting, singles)
    return singles
  }

  several = @combiner.covers.map(picks => @combination(picks))
  proof list_covers(@knowledge(), several)
  several
}

pub spec fn Evidence.has_lower_bounds(self, found: Combination, picks: Picks) -> Bool {
  found.limits.size == picks.size and every k, i in picks {
    @candidates.get(i) is some(candidate)
      and found.limits[k].window == candidate.window
      and found.limits[k].lower == candidate.lower
  }
}

fn Evidence.combination(self, picks: Picks) -> Combination {
  proved require @combiner.covers.has(picks)
  claim @has_lower_bounds(result, picks)
  claim result.windows() == windows_at(picks, @candidates) and @knowledge().describes(result)

  proof cover_is_choice(@knowledge(), picks)
  proof cover_survives(@knowledge(), picks)
  combination = Combination { limits: picks.map(i => @bounds(picks, i)) }
  prove combination.windows() == windows_at(picks, @candidates)
  combination
}

// Returns each window that's in a surviving combination, with the widest bounds that it has in any.
pub fn Evidence.survivors(self) -> List<Candidate> {
  claim not result.is_empty() and result.all_distinct(survivor => survivor.window)
  claim if @limit_count() == 1 { result == @candidates.filter(candidate => candidate.fits()) }
  claim every survivor in result {
    survivor.fits() and any i, candidate in @candidates {
      @survives(i) and survivor.window == candidate.window and survivor.lower == candidate.lower
    }
  }

  claim every i, candidate in @candidates {
    if @survives(i) {
      result.any(
        survivor => survivor.window == candidate.window and survivor.lower == candidate.lower
      )
    }
  }

  claim every survivor in result {
    every quota: Quota {
      survivor.admits(quota) == @knowledge().can_survive_with(survivor.window, quota)
    }
  }

  claim every window: Window {
    every quota: Quota {
      if @knowledge().can_survive_with(window, quota) {
        result.any(survivor => survivor.window == window)
      }
    }
  }

  proof count_is_one(@knowledge())
  if @combiner.covers.is_empty() {
    proof widest_is_exact(@knowledge(), @candidates)
    return @candidates.filter(candidate => candidate.fits())
  }

  widest = @widest_bounds()
  proof widest_is_exact(@knowledge(), widest)
  widest.filter(candidate => candidate.fits())
}

// Returns the candidates, with the widest bounds that any cover gives each. The rest still don't
// fit.
fn Evidence.widest_bounds(self) -> List<Candidate> {
  claim @knowledge().are_widest(result, @combiner.covers)

  var widest = @candidates
  for picks in @combiner.covers {
    spec before = widest
    for k, own in picks {
      invariant every i, bounds in widest {
        bounds.window == before[i].window
          and bounds.lower == before[i].lower
          and every quota: Quota {
            bounds.admits(quota)
              == (before[i].admits(quota)
                or (picks[..k].has(i)
                  and is_possible(quota, i, picks, @candidates, @combiner.refusals)))
          }
      }

      widest[own] = widest[own].wider(@bounds(picks, own))
    }
  }

  widest
}

// Learns from a call. Returns true if that left no combination, so that it had to start over.
pub fn Evidence.add(edit self, call: Call) -> Bool {
  proved require @ledger.can_record(call)
  claim @ledger.history == old @ledger.history + [call] and @ledger.skew == old @ledger.skew
  claim @candidates.size == old @candidates.size
  claim every i, candidate in @candidates { candidate.window == (old @candidates)[i].window }
  claim @first_retained.index
    == if result { old @ledger.history.size } else { old @first_retained.index }
  claim @combiner.most_limits == old @combiner.most_limits
  claim result == not (old self).knowledge().can_explain(@ledger.history)

  // The number of windows only falls when it starts over, and has to rise if a safe call is
  // refused.
  claim if result {
    @limit_count() == 1
  } else if not call.is_accepted and (old self).is_safe_despite_skew(call.sent, call.cost) {
    @limit_count() > (old self).limit_count()
  } else {
    @limit_count() >= (old self).limit_count()
  }

  spec before = @knowledge()
  var narrowed = learn(@candidates, edit @combiner, @ledger, call, @first_retained)
  spec after = Knowledge {
    ..before,
    candidates: narrowed,
    combiner: @combiner,
    calls: before.calls + [call],
  }

  proof survivor_explains(before, after, call)
  starts_over = @combiner.covers.is_empty() and not narrowed.any(candidate => candidate.fits())
  if starts_over {
    // The ledger is kept, because the service is still counting the calls in it.
    for edit candidate in narrowed { candidate = Candidate { window: candidate.window } }
    @combiner = Combiner.new(@combiner.most_limits)
    @first_retained = proof_only(Position { index: @ledger.history.size })
    proof blank_sums_up(knowledge_of(narrowed, @combiner, @ledger, @first_retained.index))
    narrowed = learn(narrowed, edit @combiner, @ledger, call, @first_retained)
  } else {
    proof count_rises(before, after, call)
  }

  @candidates = narrowed
  @ledger.record(call)
  starts_over
}

// Returns the candidates, narrowed by a call that isn't yet in the ledger, and tells the combiner.
fn learn(
  candidates: [Candidate],
  edit combiner: Combiner,
  ledger: Ledger,
  call: Call,
  first: ProofOnly<Position>,
) -> List<Candidate> {
  spec before = knowledge_of(candidates, old combiner, ledger, first.index)

  proved require ledger.can_record(call) and not candidates.is_empty()
  proved require knowledge_of(candidates, combiner, ledger, first.index).is_true()
  proved require every candidate in candidates { candidate.window.length <= ledger.horizon }
  claim have_same_windows(candidates, result) and combiner.most_limits == old combiner.most_limits
  claim Knowledge { ..before, candidates: result, combiner, calls: before.calls + [call] }.is_true()
  claim if candidates[0].lower == 0 and candidates[0].upper is none { result[0].fits() }

  narrowed = candidates.map(candidate => narrow(candidate, ledger, call))
  combiner.add(narrowed, ledger, call)
  spec after = Knowledge { ..before, candidates: narrowed, combiner, calls: before.calls + [call] }
  prove combiner.most_limits == 1 or after.sums_up() by {
    if combiner.most_limits > 1 { still_sums_up(before, after, call) }
  }

  narrowed
}

fn narrow(candidate: Candidate, ledger: Ledger, call: Call) -> Candidate {
  proved require ledger.can_record(call) and candidate.window.length <= ledger.horizon

  load = if call.is_accepted {
    ledger.least_load(candidate.window, call.at)
  } else {
    ledger.worst_load(candidate.window, call.sent)
  }

  candidate.narrowed(call, load)
}

// Whether every survivor's lower bound has room for this call.
pub spec fn Evidence.is_safe(self, now: Moment, cost: Cost) -> Bool {
  every i, candidate in @candidates {
    if @survives(i) {
      load_of(@ledger.history, candidate.window, now) + cost <= candidate.lower
    }
  }
}

// Whether they all would, however the skew moves the ends of fixed windows.
pub spec fn Evidence.is_safe_despite_skew(self, now: Moment, cost: Cost) -> Bool {
  claim if result { @is_safe(now, cost) }
  claim if @ledger.skew == 0s { result == @is_safe(now, cost) }

  every i, candidate in @candidates {
    if @survives(i) {
      worst_load_of(@ledger.history, candidate.window, now, @ledger.skew) + cost <= candidate.lower
    }
  }
}

// Whether an acceptance that's answered at `now` would raise a survivor's lower bound, even if that
// takes it past the upper one.
pub fn Evidence.would_raise_bound(self, now: Moment, cost: Cost) -> Bool {
  proved require @ledger.is_current(now)
  claim result == any i, candidate in @candidates {
    @survives(i)
      and least_load_of(@ledger.history, candidate.window, now, @ledger.skew) + cost
        > candidate.lower
  }

  for i, candidate in @candidates {
    if @survives(i) and @ledger.least_load(candidate.window, now) > candidate.lower - cost {
      return true
    }
  }

  false
}

// Returns the first time from `start` on at which a call is safe, or none if it never will be.
pub fn Evidence.first_safe(self, start: Moment, cost: Cost) -> Moment? {
  proved require @ledger.is_current(start)
  claim if result is some(first) { first >= start }
  claim every now: Moment {
    if now >= start {
      @is_safe_despite_skew(now, cost) == (result is some(first) and now >= first)
    }
  }

  var micros = start.micros()
  for i, candidate in @candidates {
    invariant micros >= start.micros()

    if not @survives(i) { continue }
    if cost > candidate.lower { return none }
    micros = max(micros, @ledger.drains_to(candidate.window, candidate.lower - cost, start))
  }

  Moment.checked_from_micros(micros)
}

// Returns the most that a call can cost and be safe at `now`, or 0 if none would be.
pub fn Evidence.room(self, now: Moment) -> Int {
  proved require @ledger.is_current(now)
  claim result >= 0
  claim every cost: Cost { (cost <= result) == @is_safe_despite_skew(now, cost) }

  var room = Int.max_value()
  for i, candidate in @candidates {
    if not @survives(i) { continue }
    room = min(room, candidate.lower - @ledger.worst_load(candidate.window, now))
    if room <= 0 { return 0 }
  }

  room
}

// Whether a call is within all the lower bounds of some one surviving combination, however the skew
// falls.
pub spec fn Evidence.is_backed(self, now: Moment, cost: Cost) -> Bool {
  any i, candidate in @candidates { candidate.fits() and @is_within(i, now, cost) }
    or any picks in @combiner.covers {
      every i in picks { @is_within(i, now, cost) }
    }
}

// Whether it's within the lower bound of the candidate at this position.
pub spec fn Evidence.is_within(self, position: Int, now: Moment, cost: Cost) -> Bool {
  @candidates.get(position) is some(candidate)
    and worst_load_of(@ledger.history, candidate.window, now, @ledger.skew) + cost
      <= candidate.lower
}

// Returns the first time from `start` on at which a call is backed, or none if it never will be.
pub fn Evidence.first_backed(self, start: Moment, cost: Cost) -> Moment? {
  proved require @ledger.is_current(start)
  claim if result is some(first) { first >= start }
  claim every now: Moment {
    if now >= start {
      @is_backed(now, cost) == (result is some(first) and now >= first)
    }
  }

  ready = List.filled_by(@candidates.size, i => {
    if @survives(i) { @first_within(i, start, cost) } else { Int.max_value() }
  })

  var first = @combiner.first_ready(ready)
  for i, candidate in @candidates {
    invariant first >= start.micros()
    invariant every now: Moment {
      if now >= start {
        (now.micros() >= first)
          == (any j in 0..i { @candidates[j].fits() and @is_within(j, now, cost) }
            or any picks in @combiner.covers {
              every j in picks { @is_within(j, now, cost) }
            })
      }
    }

    if candidate.fits() { first = min(first, ready[i]) }
  }

  Moment.checked_from_micros(first)
}

// Whether a call is safe under all the survivors but those of this length.
pub spec fn Evidence.tests_only(self, length: Duration, now: Moment, cost: Cost) -> Bool {
  every i, candidate in @candidates {
    if @survives(i) and candidate.window.length != length { @is_within(i, now, cost) }
  }
}

// Returns the first time from `start` on at which that's so, or none if it never will be.
pub fn Evidence.first_test_of(self, length: Duration, start: Moment, cost: Cost) -> Moment? {
  proved require @ledger.is_current(start)
  claim if result is some(first) { first >= start }
  claim every now: Moment {
    if now >= start {
      @tests_only(length, now, cost) == (result is some(first) and now >= first)
    }
  }

  var micros = start.micros()
  for i, candidate in @candidates {
    if @survives(i) and candidate.window.length != length {
      micros = max(micros, @first_within(i, start, cost))
    }
  }

  Moment.checked_from_micros(micros)
}

// Returns the survivors' next length above this one, or else their shortest.
pub fn Evidence.length_after(self, length: Duration) -> Duration {
  claim @is_next_length(result, length)

  var lengths = List<Duration>()
  for i, candidate in @candidates {
    invariant every other: Duration {
      lengths.has(other) == any j in 0..i { @survives(j) and @candidates[j].window.length == other }
    }

    if @survives(i) { lengths.push(candidate.window.length) }
  }

  lengths.filter(other => other > length).min()
    else lengths.min()
    else panic("there's always a survivor")
}

// Whether `next` is a survivor's length, and none is skipped on the way round to it from `length`.
pub spec fn Evidence.is_next_length(self, next: Duration, length: Duration) -> Bool {
  any i, candidate in @candidates { @survives(i) and candidate.window.length == next }
    and every i, candidate in @candidates {
      other = candidate.window.length
      if @survives(i) {
        if next > length { not (length < other < next) } else { next <= other <= length }
      }
    }
}

// Returns the first time from `start` on at which a call is within a candidate's lower bound. It's
// in microseconds, and lies beyond the last Moment if there's no such time.
fn Evidence.first_within(self, position: Int, start: Moment, cost: Cost) -> Int {
  proved require @ledger.is_current(start) and 0 <= position < @candidates.size
  claim result >= start.micros()
  claim every now: Moment {
    if now >= start { @is_within(position, now, cost) == (now.micros() >= result) }
  }

  candidate = @candidates[position]
  if cost > candidate.lower { return Int.max_value() }
  @ledger.drains_to(candidate.window, candidate.lower - cost, start)
}

// Whether a call is within all the upper bounds of some one surviving combination, however the skew
// falls.
pub spec fn Evidence.has_chance(self, now: Moment, cost: Cost) -> Bool {
  @candidates.any(candidate => candidate.fits() and @has_room(candidate, now, cost))
    or any picks in @combiner.covers { @cover_has_room(picks, now, cost) }
}

pub spec fn Evidence.cover_has_room(self, picks: Picks, now: Moment, cost: Cost) -> Bool {
  @combiner.covers.has(picks) and every i in picks { @has_room(@bounds(picks, i), now, cost) }
}

pub spec fn Evidence.has_room(self, limit: Candidate, now: Moment, cost: Cost) -> Bool {
  needed = worst_load_of(@ledger.history, limit.window, now, @ledger.skew) + cost
  needed <= (limit.upper else needed)
}

// Returns the first time from `start` on at which a call has a chance, or none if it never will.
pub fn Evidence.first_possible(self, start: Moment, cost: Cost) -> Moment? {
  proved require @ledger.is_current(start)
  claim every now: Moment {
    if now >= start {
      @has_chance(now, cost) == (result is some(earliest) and now >= earliest)
    }
  }

  var first = Int.max_value()
  for candidate in @candidates {
    if not candidate.fits() { continue }
    if candidate.upper is none { return start }
    first = min(first, @first_room(candidate, start, cost))
  }

  spec single = first
  for done, picks in @combiner.covers {
    invariant start.micros() <= first <= single
    invariant every now: Moment {
      if now >= start {
        (now.micros() >= first)
          == (now.micros() >= single
            or any earlier in @combiner.covers[..done] { @cover_has_room(earlier, now, cost) })
      }
    }

    first = @first_cover_room(picks, start, cost, first)
  }

  Moment.checked_from_micros(first)
}

// Returns the first time from `start` on at which a call is within all of a cover's upper bounds,
// or `best` if that's sooner. Most covers can be given up at their first window.
fn Evidence.first_cover_room(self, picks: Picks, start: Moment, cost: Cost, best: Int) -> Int {
  proved require @ledger.is_current(start)
    and @combiner.covers.has(picks)
    and best >= start.micros()
  claim start.micros() <= result <= best
  claim every now: Moment {
    if now >= start {
      (now.micros() >= result) == (now.micros() >= best or @cover_has_room(picks, now, cost))
    }
  }

  var ready = start.micros()
  for done, own in picks {
    invariant every now: Moment {
      if now >= start {
        (now.micros() >= ready)
          == every i in picks[..done] { @has_room(@bounds(picks, i), now, cost) }
      }
    }

    ready = max(ready, @first_room(@bounds(picks, own), start, cost))
    if ready >= best { return best }
  }

  ready
}

// Returns the first time from `start` on at which a call is within a limit's upper bound. It's in
// microseconds, and lies beyond the last Moment if there's no such time.
fn Evidence.first_room(self, limit: Candidate, start: Moment, cost: Cost) -> Int {
  proved require @ledger.is_current(start) and limit.window.length <= @ledger.horizon
  claim result >= start.micros()
  claim every now: Moment {
    if now >= start { @has_room(limit, now, cost) == (now.micros() >= result) }
  }

  upper = limit.upper else return start.micros()
  if cost > upper { return Int.max_value() }
  @ledger.drains_to(limit.window, upper - cost, start)
}

// Returns when a probe's wait really ends, if it would otherwise end at `at`. It's moved just once,
// past the latest end of a surviving fixed window that's within the skew of `at`.
pub fn Evidence.clear_of_ends(self, at: Moment) -> Moment {
  claim at <= result <= at + @ledger.skew + @ledger.skew
  claim every i, candidate in @candidates {
    if @survives(i) { result >= candidate.window.clear_of_end(at, @ledger.skew) }
  }

  claim result == at or any i, candidate in @candidates {
    @survives(i) and result == candidate.window.clear_of_end(at, @ledger.skew)
  }

  if @ledger.skew == 0s { return at }
  var clear = at
  for i, candidate in @candidates {
    if @survives(i) {
      clear = max(clear, candidate.window.clear_of_end(at, @ledger.skew))
    }
  }

  clear
}
