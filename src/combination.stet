// A guess that the service has several limits at once, and counts each call against them all.

import ./candidate { Candidate }
import ./ledger { Call, kindest_load_of }
import ./window { Skew, Window }

// The windows are all of different lengths, and the shortest comes first.
pub data Combination { limits: List<Candidate> }

Combination is Shown {
  fn text(self) -> Text { @limits.map(limit => "{limit}").join(" and ") }
}

pub spec fn Combination.windows(self) -> [Window] { @limits.map(limit => limit.window) }

// Whether the windows are an allowed combination, with the shortest first.
pub spec fn is_allowed(windows: [Window], candidates: [Candidate], most: Int) -> Bool {
  1 <= windows.size <= most
    and every window in windows {
      any candidate in candidates { candidate.window == window }
    }
    and every k in 0..windows.size {
      every j in 0..k { windows[j].length < windows[k].length }
    }
}

// Whether a service that has these windows, each with its quota, could have given each call from
// the one at `first` on its result. They all have to explain an acceptance, and at least one has to
// explain a refusal.
pub spec fn explain_together(
  windows: [Window],
  quotas: [Int],
  calls: [Call],
  first: Int,
  skew: Skew,
) -> Bool {
  quotas.size == windows.size and every quota in quotas { quota >= 0 } and every i, call in calls {
    if i >= first {
      call.is_accepted == all_accept(windows, quotas, calls[..i], call, skew)
    }
  }
}

// Whether each limit would accept a call, with the timing that best suits the call's result.
pub spec fn all_accept(
  windows: [Window],
  quotas: [Int],
  earlier: [Call],
  call: Call,
  skew: Skew,
) -> Bool {
  every k, window in windows {
    k < quotas.size and kindest_load_of(earlier, call, window, skew) + call.cost <= quotas[k]
  }
}
