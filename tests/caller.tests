// A caller who always has another call to make, for the tests against simulated services.
import random
import ratelearner { Learner, LimitCount, Options, Plan }
import ./helpers { start }
import ./simulated { Service, call_all }

// How long a call takes. Where there are two durations, it's drawn from between them.
// - answer_takes: the call is judged as it's sent.
// - each_way: the way there and the way back are drawn separately.
// - round_trip: the call is judged halfway through.
pub type Delay =
  | answer_takes(Duration)
  | each_way(Duration, Duration)
  | round_trip(Duration, Duration)

// Returns the time from a call's sending to its judging, and from then to its answer.
fn Delay.draw(self, edit rng: random.Rng) -> (Duration, Duration) {
  match self {
    :answer_takes(back) => (0s, back)
    :each_way(least, most) => (between(edit rng, least, most), between(edit rng, least, most))
    :round_trip(least, most) => {
      half = between(edit rng, least, most) / 2
      (half, half)
    }
  }
}

fn between(edit rng: random.Rng, least: Duration, most: Duration) -> Duration {
  rng.between(least.micros(), most.micros()) * 1us
}

pub data Caller {
  learner: Learner,
  limits: List<Service>,
  delay: Delay,
  reports_sending: Bool = true,
  has_retry_after: Bool = false,

  // How far the service's clock is ahead of the caller's.
  clock_ahead: Duration = 0s,
  rng: random.Rng = random.new(1),
  now: Moment = start,
}

pub data Tally { accepted: Int = 0, refused: Int = 0, refused_safe_calls: Int = 0 }

fn Tally.add(edit self, plan: Plan, is_accepted: Bool) {
  if is_accepted { @accepted += 1 } else { @refused += 1 }
  if not is_accepted and not plan.is_probe { @refused_safe_calls += 1 }
}

// Calls for this long, as fast as the learner allows.
pub fn Caller.run(edit self, time: Duration) -> Tally {
  end = @now + time
  var tally = Tally {}
  loop {
    plan = @learner.next_call(@now)
    if plan.at >= end { break }
    (there, back) = @delay.draw(edit @rng)
    judged = plan.at + there + @clock_ahead
    wait = if @has_retry_after { retry_after(edit @limits, judged) } else { 0s }
    is_accepted = call_all(edit @limits, judged)

    @now = plan.at + there + back
    sent: Moment? = if @reports_sending { plan.at } else { none }
    @learner.report(@now, 1, if is_accepted { :accepted } else { :refused }, wait, sent)
    tally.add(plan, is_accepted)
  }

  @now = max(@now, end)
  tally
}

// Like the HTTP header, this is in whole seconds. It's 0s for a call that will be accepted.
fn retry_after(edit limits: [Service], now: Moment) -> Duration {
  var wait = 0s
  for edit limit in limits { wait = max(wait, limit.time_until_accepted(now)) }
  wait.micros().ceil_div(1_000_000) * 1s
}

// Whether a survivor has the window of the service's one limit, and just its quota.
pub fn Caller.has_found_limit(self) -> Bool {
  real = @limits[0]
  @learner.survivors().any(survivor => {
    survivor.window == real.window and survivor.lower == real.quota and survivor.upper == real.quota
  })
}

// The learner that README.md's figures are for.
pub fn usual_learner(most_limits: LimitCount = 1, clock_skew: Duration = 50ms) -> Learner {
  Learner.new([1s, 10s, 1m, 1h], Options { clock_skew, most_limits })
}

// A real caller may begin at any point in a window.
pub const mid_window = start + 17s

// Makes a caller who gives no sending times, of a service that judges each call as it's sent.
pub fn plain_caller(limit: Service, clock_skew: Duration = 0s, latency: Duration = 0s) -> Caller {
  Caller {
    learner: Learner.new([1s, 10s, 1m], Options { clock_skew }),
    limits: [limit],
    delay: :answer_takes(latency),
    reports_sending: false,
    now: mid_window,
  }
}

// Makes a caller of a service that's 10 to 40 ms away.
pub fn nearby_caller(limits: [Service], most_limits: LimitCount, seed: u64) -> Caller {
  Caller {
    learner: usual_learner(most_limits),
    limits,
    delay: :each_way(10ms, 40ms),
    rng: random.new(seed),
    now: mid_window,
  }
}
