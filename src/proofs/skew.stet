// Why `worst_load_of` is the right allowance for skew: no service whose clock is within the skew of
// ours counts more than that, and one such service counts just that much.

part of ledger

// Whether `seen` is a timing of these calls, by a service's clock that shows `seen_now` for `now`.
pub spec fn is_within_skew(
  calls: [Call],
  now: Moment,
  seen: [Call],
  seen_now: Moment,
  window: Window,
  skew: Skew,
) -> Bool {
  is_timing(calls, seen, window, skew, ahead: seen_now - now)
}

pub proof fn worst_load_is_enough(
  calls: [Call],
  now: Moment,
  seen: [Call],
  seen_now: Moment,
  window: Window,
  skew: Skew,
) {
  require is_within_skew(calls, now, seen, seen_now, window, skew)
  require every call in calls { call.at <= now }
  claim load_of(seen, window, seen_now) <= worst_load_of(calls, window, now, skew)

  prove every i, call in calls {
    if window.counts(seen[i].at, seen_now) { window.may_count(call.at, now, skew) }
  }
}

// The reading of `now` that's the worst for us: a fixed window ends as late as it can.
pub spec fn worst_now(now: Moment, window: Window, skew: Skew) -> Moment {
  if window.kind is :sliding { now } else { now - skew }
}

// The calls as that service saw them. Its clock was ahead at first, but never ran backward.
pub spec fn worst_view(calls: [Call], now: Moment, window: Window, skew: Skew) -> [Call] {
  if window.kind is :sliding { return calls }
  calls.map(call => Call { ..call, at: min(call.at + skew, now - skew) })
}

pub proof fn worst_load_can_happen(calls: [Call], now: Moment, window: Window, skew: Skew) {
  require every call in calls { call.sent <= call.at <= now }

  spec seen = worst_view(calls, now, window, skew)
  spec seen_now = worst_now(now, window, skew)

  claim is_within_skew(calls, now, seen, seen_now, window, skew)
  claim load_of(seen, window, seen_now) == worst_load_of(calls, window, now, skew)

  prove every i, call in calls {
    window.counts(seen[i].at, seen_now) == window.may_count(call.at, now, skew)
  }
}
