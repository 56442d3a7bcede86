// Remembers recent calls, and says how much of a quota they use up in any window. Each entry has a
// running total, so a question takes one binary search however many calls there were.

part proofs/ledger, proofs/skew, proofs/timing

import ./micros { Micros }
import ./window { Length, Skew, Window }

// A call has to cost something, since no quota would explain the refusal of a free one.
pub type Cost = Int where it >= 1

// A call that the service accepted, or refused for being over the quota. It was answered at `at`.
pub data Call { sent: Moment, at: Moment, cost: Cost, is_accepted: Bool }

// How much of the quota a call uses up.
pub fn Call.charge(self) -> Int {
  if @is_accepted { @cost } else { 0 }
}

// How much of the quota these calls are using at `now`.
pub spec fn load_of(calls: [Call], window: Window, now: Moment) -> Int {
  claim result >= 0

  calls.sum(call => if call.is_accepted and window.counts(call.at, now) { call.cost } else { 0 })
}

// The most that they could be using, if each fixed window can end up to `skew` sooner or later.
pub spec fn worst_load_of(calls: [Call], window: Window, now: Moment, skew: Skew) -> Int {
  claim result >= load_of(calls, window, now)
  claim if skew == 0s { result == load_of(calls, window, now) }

  calls.sum(call => if window.may_count(call.at, now, skew) { call.charge() } else { 0 })
}

// The least that they could be using, whenever they and a call that's answered at `now` were
// judged.
pub spec fn least_load_of(calls: [Call], window: Window, now: Moment, skew: Skew) -> Int {
  claim result >= 0

  calls.sum(call => if window.must_count(call.sent, now, skew) { call.charge() } else { 0 })
}

// The load that best explains a call's result, of all that the earlier calls may have put on the
// quota: the least for an acceptance, and the most for a refusal.
pub spec fn kindest_load_of(earlier: [Call], call: Call, window: Window, skew: Skew) -> Int {
  if call.is_accepted {
    least_load_of(earlier, window, call.at, skew)
  } else {
    worst_load_of(earlier, window, call.sent, skew)
  }
}

type Total = Int where it >= 0

data Entry { sent: Moment, at: Moment, spent_before: Total }

pub type Ledger {
  // The length of the longest window that will be asked about.
  pub readonly horizon: Length,

  // How far the service's clock may be from ours.
  pub readonly skew: Skew,

  // The total cost of all the calls that were ever accepted.
  pub readonly spent: Total = 0,

  // When the latest call was answered.
  pub readonly latest: Moment? = none,

  // The entries are the end of the history. The rest of it is too old to count in any window, even
  // if that began early and ends late.
  entries: List<Entry> = [],
  pub readonly history: ProofOnly<List<Call>> = proof_only([]),
}
  claim is_in_order(@history) and @latest == @history.last()?.at
  claim @spent == total(@history)
  claim mirrors(@entries, @history)
  claim if @latest is some(latest) {
    every i in 0..@history.size - @entries.size {
      latest.micros() - @history[i].at.micros() >= @horizon.micros() + 2 * @skew.micros()
    }
  }

pub fn Ledger.new(horizon: Length, skew: Skew = 0s) -> Ledger {
  claim result.horizon == horizon and result.skew == skew and result.history.is_empty()

  Ledger { horizon, skew }
}

// Whether `now` is no earlier than any call so far. The ledger can't answer for an earlier time.
pub fn Ledger.is_current(self, now: Moment) -> Bool {
  if @latest is some(latest) { now >= latest } else { true }
}

// Whether the call can come next: its times are in order, and its cost won't overflow the total.
pub fn Ledger.can_record(self, call: Call) -> Bool {
  @is_current(call.sent) and call.sent <= call.at and call.cost <= Int.max_value() - @spent
}

pub fn Ledger.record(edit self, call: Call) {
  proved require @can_record(call)
  claim @history == old @history + [call] and @horizon == old @horizon and @skew == old @skew

  // Old calls don't pile up: either half of the entries go, or the newer half is still needed.
  claim @entries.size <= old @entries.size / 2 or every entry in @entries[@entries.size / 2..] {
    call.at.micros() - entry.at.micros() < @horizon.micros() + 2 * @skew.micros()
  }

  @entries.push(Entry { sent: call.sent, at: call.at, spent_before: @spent })
  @spent += call.charge()
  @latest = call.at
  @history = proof_only(@history + [call])

  // Waiting until half of the entries have expired keeps the cost of moving the rest constant, on
  // average.
  middle = @entries.size / 2
  age = call.at - @entries[middle].at

  // This is in microseconds, since a sum of Durations would be clamped.
  if age.micros() >= @horizon.micros() + 2 * @skew.micros() { @entries.remove_range(0, middle + 1) }
}

// Returns how much of the quota must have been in use for a call that's answered at `now`.
pub fn Ledger.least_load(self, window: Window, now: Moment) -> Total {
  proved require @is_current(now) and window.length <= @horizon
  claim result == least_load_of(@history, window, now, @skew) and result <= @spent

  leeway = window.leeway(@skew)
  start = window.start(now + leeway)
  first = @entries.partition_point(entry => (entry.sent - leeway).micros() < start)
  proof least_load_at_cut(self, window, now, first)
  @spent_from(first)
}

// Returns how much of the quota may be in use for a call that's sent at `now`.
pub fn Ledger.worst_load(self, window: Window, now: Moment) -> Total {
  proved require @is_current(now) and window.length <= @horizon
  claim result == worst_load_of(@history, window, now, @skew) and result <= @spent

  start = window.earliest_start(now, @skew)
  first = @entries.partition_point(entry => entry.at.micros() < start)

  // The search stops after the last call that has expired.
  prove first == 0 or not window.may_count(@entries[first - 1].at, now, @skew)

  // And it stops at the first that hasn't.
  prove first == @entries.size or window.may_count(@entries[first].at, now, @skew)
  proof load_at_cut(self, window, now, first)
  @spent_from(first)
}

// Returns the cost of the accepted calls from the entry at `first` on.
fn Ledger.spent_from(self, first: Int) -> Int {
  if @entries.get(first) is some(entry) { @spent - entry.spent_before } else { 0 }
}

// Returns the first time from `start` on at which the load is no more than `target`, if no more
// calls are made, allowing for the skew.
pub fn Ledger.drains_to(self, window: Window, target: Total, start: Moment) -> Micros {
  proved require @is_current(start) and window.length <= @horizon
  claim result >= start.micros()
  claim every now: Moment {
    if now >= start {
      (worst_load_of(@history, window, now, @skew) <= target) == (now.micros() >= result)
    }
  }

  // This many entries have to expire first.
  excess = @entries.partition_point(entry => @spent - entry.spent_before > target)
  prove every now: Moment {
    if now >= start {
      (worst_load_of(@history, window, now, @skew) <= target)
        == (excess == 0 or not window.may_count(@entries[excess - 1].at, now, @skew))
    }
  } by {
    if now >= start { load_at_cut(self, window, now, excess) }
  }

  if excess == 0 { return start.micros() }
  max(start.micros(), window.latest_expiry(@entries[excess - 1].at, @skew))
}
