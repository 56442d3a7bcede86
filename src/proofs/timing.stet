// When a service may have judged each call, given when it was sent and answered.

part of ledger

// Whether `seen` could be these calls as a service saw them, with each `at` the time on its own
// clock when it judged the call. For a sliding window, that clock is steadily `ahead` of ours. For
// a fixed one, it may be anywhere within the skew each time.
pub spec fn is_timing(
  calls: [Call],
  seen: [Call],
  window: Window,
  skew: Skew,
  ahead: Duration,
) -> Bool {
  least_ahead = if window.kind is :sliding { ahead } else { -skew }
  most_ahead = if window.kind is :sliding { ahead } else { skew }
  seen.size == calls.size and -skew <= ahead <= skew and every i, call in calls {
    seen[i] == Call { ..call, at: seen[i].at }
      and seen[i].at - call.sent >= least_ahead
      and seen[i].at - call.at <= most_ahead
  }
}

// Whether a service with this limit, which saw the calls so, gives the one at `index` its result.
pub spec fn gives_result(seen: [Call], index: Int, window: Window, quota: Int) -> Bool {
  call = seen.get(index) else return false
  call.is_accepted == (load_of(seen[..index], window, call.at) + call.cost <= quota)
}

// If any timing gives a call its result, then so does the kindest load.
pub proof fn kindest_load_is_enough(
  calls: [Call],
  seen: [Call],
  index: Int,
  window: Window,
  quota: Int,
  skew: Skew,
  ahead: Duration,
) {
  require is_in_order(calls) and is_timing(calls, seen, window, skew, ahead)
  require gives_result(seen, index, window, quota)

  spec call = calls[index]

  claim call.is_accepted
    == (kindest_load_of(calls[..index], call, window, skew) + call.cost <= quota)

  now = seen[index].at
  prove every i in 0..index {
    if window.must_count(calls[i].sent, call.at, skew) { window.counts(seen[i].at, now) }
  }

  prove every i in 0..index {
    if window.counts(seen[i].at, now) { window.may_count(calls[i].at, call.sent, skew) }
  }

  prove least_load_of(calls[..index], window, call.at, skew) <= load_of(seen[..index], window, now)
  prove load_of(seen[..index], window, now)
    <= worst_load_of(calls[..index], window, call.sent, skew)
}

// Returns the timing that best explains the last call's result. It's as far from the earlier calls
// as it can be if it was accepted, and as close as it can be if it was refused.
pub spec fn kindest_timing(earlier: [Call], call: Call, window: Window, skew: Skew) -> [Call] {
  leeway = window.leeway(skew)
  if call.is_accepted {
    earlier.map(other => Call { ..other, at: other.sent - leeway })
      + [Call { ..call, at: call.at + leeway }]
  } else {
    worst_view(earlier, call.sent, window, skew)
      + [Call { ..call, at: worst_now(call.sent, window, skew) }]
  }
}

pub proof fn kindest_load_can_happen(calls: [Call], index: Int, window: Window, skew: Skew) {
  require is_in_order(calls) and 0 <= index < calls.size

  spec seen = kindest_timing(calls[..index], calls[index], window, skew)

  claim is_timing(calls[..index + 1], seen, window, skew, 0s)
  claim load_of(seen[..index], window, seen[index].at)
    == kindest_load_of(calls[..index], calls[index], window, skew)

  worst_load_can_happen(calls[..index], calls[index].sent, window, skew)
}
