// One guess at the service's window, and the quotas that are still possible if the guess is right.

import ./ledger { Call }
import ./window { Window }

// The total cost that a service accepts in one window.
pub type Quota = Int where it >= 0

// Both bounds are inclusive. There's no upper one until a call has been refused.
pub data Candidate { window: Window, lower: Quota = 0, upper: Quota? = none }

Candidate is Shown {
  fn text(self) -> Text {
    match @upper {
      none => "at least {@lower} per {@window}"
      some(upper) if upper == @lower => "{upper} per {@window}"
      some(upper) => "{@lower} to {upper} per {@window}"
    }
  }
}

// Whether the quota is within the bounds.
pub fn Candidate.admits(self, quota: Quota) -> Bool {
  claim result == (@lower <= quota <= (@upper else quota))

  quota >= @lower and if @upper is some(upper) { quota <= upper } else { true }
}

// Whether any quota is within the bounds.
pub fn Candidate.fits(self) -> Bool {
  claim result == any quota: Quota { @admits(quota) }

  @admits(@lower)
}

// Returns the candidate without the quotas that would have given the call another result. `load`
// is how much of the quota is taken to have been in use when the call was judged.
internal fn Candidate.narrowed(self, call: Call, load: Int) -> Candidate {
  proved require 0 <= load <= Int.max_value() - call.cost
  claim result.window == @window
  claim result.lower == if call.is_accepted { max(@lower, load + call.cost) } else { @lower }
  claim every quota: Quota {
    result.admits(quota) == (@admits(quota) and (load + call.cost <= quota) == call.is_accepted)
  }

  needed = load + call.cost
  if call.is_accepted { return Candidate { ..self, lower: max(@lower, needed) } }
  if @upper is some(upper) and upper < needed { return self }
  Candidate { ..self, upper: needed - 1 }
}

// Of two sets of bounds that differ only in the upper one, returns the one that holds more quotas.
internal fn Candidate.wider(self, other: Candidate) -> Candidate {
  proved require other.window == @window and other.lower == @lower
  claim result.window == @window and result.lower == @lower
  claim every quota: Quota {
    result.admits(quota) == (@admits(quota) or other.admits(quota))
  }

  upper = @upper else return self
  if other.upper is some(other_upper) and other_upper <= upper { self } else { other }
}
