part of evidence

// A longer history is explained if the shorter one is, and so is the new call.
proof fn one_more_call(window: Window, quota: Int, calls: [Call], call: Call, first: Int) {
  about explains(window, quota, calls + [call], first)

  require first <= calls.size

  claim explains(window, quota, calls + [call], first)
    == (explains(window, quota, calls, first)
      and call.is_accepted == (load_of(calls, window, call.at) + call.cost <= quota))
}
