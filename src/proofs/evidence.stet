part of evidence

// A longer history is explained if the shorter one is, and so is the new call.
proof fn one_more_call(
  window: Window,
  quota: Int,
  calls: [Call],
  call: Call,
  first: Int,
  skew: Skew,
) {
  about explains(window, quota, calls + [call], first, skew)

  require first <= calls.size

  claim explains(window, quota, calls + [call], first, skew)
    == (explains(window, quota, calls, first, skew)
      and call.is_accepted == (kindest_load_of(calls, call, window, skew) + call.cost <= quota))
}
