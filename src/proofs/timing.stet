// When a service may have judged each call, given when it was sent and answered.

part of ledger

// Whether `seen` could be these calls as a service saw them, with each `at` the time on its own
// clock when it judged the call. For a sliding window, that clock is steadily `ahead` of ours. For
// a fixed one, it may be anywhere within the skew each time.
pub spec fn is_timing(
  calls: [Call],
  seen: [Call],
  window: Window,
  skew: Skew,
  ahead: Duration,
) -> Bool {
  least_ahead = if window.kind is :sliding { ahead } else { -skew }
  most_ahead = if window.kind is :sliding { ahead } else { skew }
  seen.size == calls.size and -skew <= ahead <= skew and every i, call in calls {
    seen[i] == Call { ..call, at: seen[i].at }
      and seen[i].at - call.sent >= least_ahead
      and seen[i].at - call.at <= most_ahead
  }
}

// Whether a service with this limit, which saw the calls so, gives the one at `index` its result.
pub spec fn gives_result(seen: [Call], index: Int, window: Window, quota: Int) -> Bool {
  call = seen.get(index) else return false
  call.is_accepted == (load_of(seen[..index], window, call.at) + call.cost <= quota)
}
