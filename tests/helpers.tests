// What the worked examples share. Each gives its times as the time since `start`.
import ratelearner { Learner, LimitCount, Options, Outcome, Plan }

// This is on the hour, so it's where the examples' fixed windows begin.
pub const start = Moment.from_seconds(1_800_000_000)

pub fn after(elapsed: Duration) -> Moment { start + elapsed }

pub fn safe_at(elapsed: Duration) -> Plan { Plan { at: after(elapsed), is_probe: false } }
pub fn probe_at(elapsed: Duration) -> Plan { Plan { at: after(elapsed), is_probe: true } }

// Makes a learner that has no fixed windows.
pub fn sliding(lengths: [Duration], most_limits: LimitCount = 1) -> Learner {
  Learner.new(lengths, Options { fixed_offsets: [], most_limits })
}

// Reports a call that's answered at `at`.
pub fn see(
  edit learner: Learner,
  outcome: Outcome,
  at: Duration,
  cost: Int = 1,
  wait: Duration = 0s,
  sent: Duration? = none,
) {
  learner.report(after(at), cost, outcome, wait, sent.map(after))
}

pub fn survivors(learner: Learner) -> Text {
  learner.survivors().map(survivor => "{survivor}").join(", ")
}

pub fn combinations(learner: Learner) -> List<Text> {
  learner.combinations().map(combination => "{combination}").sorted()
}

// Two calls were accepted and one refused, 50 seconds into a minute.
pub fn after_a_burst() -> Learner {
  var learner = Learner.new([1s, 1m])
  for outcome in [Outcome.accepted, :accepted, :refused] { see(edit learner, outcome, 50s) }
  learner
}

// Only a window of 1s can explain the first refusal, and only a longer one the other.
pub fn after_two_refusals(most_limits: LimitCount) -> Learner {
  var learner = sliding([1s, 10s, 1m], most_limits)
  see(edit learner, :accepted, 0s)
  see(edit learner, :refused, 500ms)
  see(edit learner, :accepted, 1s)
  see(edit learner, :accepted, 2s)
  see(edit learner, :refused, 3s)
  learner
}
