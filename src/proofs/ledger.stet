// Why a binary search of the running totals gives the sums that `worst_load_of` and
// `least_load_of` describe.

part of ledger

spec fn total(calls: [Call]) -> Int { calls.sum(call => call.charge()) }

spec fn is_in_order(calls: [Call]) -> Bool {
  every j in 0..calls.size {
    calls[j].sent <= calls[j].at and every i in 0..j { calls[i].at <= calls[j].sent }
  }
}

spec fn mirrors(entries: [Entry], history: [Call]) -> Bool {
  dropped = history.size - entries.size
  dropped >= 0 and every i, entry in entries {
    entry.sent == history[dropped + i].sent
      and entry.at == history[dropped + i].at
      and entry.spent_before == total(history[..dropped + i])
  }
}

// If a call still counts, then so do all those after it.
proof fn counting_call(calls: [Call], window: Window, now: Moment, skew: Skew, index: Int) {
  require is_in_order(calls) and 0 <= index < calls.size and calls[calls.size - 1].at <= now
  require window.may_count(calls[index].at, now, skew)
  claim worst_load_of(calls, window, now, skew) >= total(calls) - total(calls[..index])

  prove every call in calls[index..] { window.may_count(call.at, now, skew) }
}

// If a call has expired, then so have all those before it.
proof fn expired_calls(calls: [Call], window: Window, now: Moment, skew: Skew, count: Int) {
  require is_in_order(calls) and 0 <= count <= calls.size
  require count == 0
    or (calls[count - 1].at <= now and not window.may_count(calls[count - 1].at, now, skew))
  claim worst_load_of(calls, window, now, skew) <= total(calls) - total(calls[..count])

  prove every call in calls[..count] { not window.may_count(call.at, now, skew) }
}

// What the entries on either side of a cut say about the load.
proof fn load_at_cut(ledger: Ledger, window: Window, now: Moment, cut: Int) {
  require ledger.is_current(now) and window.length <= ledger.horizon
  require 0 <= cut <= ledger.entries.size

  spec skew = ledger.skew
  spec load = worst_load_of(ledger.history, window, now, skew)
  spec rest = ledger.spent_from(cut)

  claim 0 <= rest
  claim if cut == 0 or not window.may_count(ledger.entries[cut - 1].at, now, skew) { load <= rest }
  claim if cut == ledger.entries.size or window.may_count(ledger.entries[cut].at, now, skew) {
    load >= rest
  }

  index = ledger.history.size - ledger.entries.size + cut
  if cut == 0 or not window.may_count(ledger.entries[cut - 1].at, now, skew) {
    expired_calls(ledger.history, window, now, skew, index)
  }

  if cut < ledger.entries.size and window.may_count(ledger.entries[cut].at, now, skew) {
    counting_call(ledger.history, window, now, skew, index)
  }
}

// If a call must count, then so must all those after it, and if it needn't, nor need those before.
proof fn must_count_from(calls: [Call], window: Window, now: Moment, skew: Skew, index: Int) {
  require is_in_order(calls) and 0 <= index <= calls.size and every call in calls { call.at <= now }
  require index == 0 or not window.must_count(calls[index - 1].sent, now, skew)
  require index == calls.size or window.must_count(calls[index].sent, now, skew)
  claim least_load_of(calls, window, now, skew) == total(calls) - total(calls[..index])

  prove every call in calls[..index] { not window.must_count(call.sent, now, skew) }
  prove every call in calls[index..] { window.must_count(call.sent, now, skew) }
}

// The calls that must count are just those from the first entry that must.
proof fn least_load_at_cut(ledger: Ledger, window: Window, now: Moment, cut: Int) {
  spec skew = ledger.skew

  require ledger.is_current(now) and window.length <= ledger.horizon
  require 0 <= cut <= ledger.entries.size
  require cut == 0 or not window.must_count(ledger.entries[cut - 1].sent, now, skew)
  require cut == ledger.entries.size or window.must_count(ledger.entries[cut].sent, now, skew)

  claim least_load_of(ledger.history, window, now, skew) == ledger.spent_from(cut)

  index = ledger.history.size - ledger.entries.size + cut
  must_count_from(ledger.history, window, now, skew, index)
}
