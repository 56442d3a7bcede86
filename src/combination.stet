// A guess that the service has several limits at once, and counts each call against them all.

import ./candidate { Candidate }

// The windows are all of different lengths, and the shortest comes first.
pub data Combination { limits: List<Candidate> }

Combination is Shown {
  fn text(self) -> Text { @limits.map(limit => "{limit}").join(" and ") }
}
