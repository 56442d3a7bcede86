// Checks what a caller gets over hours and days, if it always has another call to make.
import random
import ratelearner { Kind, Learner, Options }
import ./simulated { Service, Tally, call_all, service }

// Each answer takes from `fastest` to `slowest`, and the call is judged halfway through.
data Run {
  learner: Learner,
  limits: List<Service>,
  fastest: Duration,
  slowest: Duration,
  has_retry_after: Bool,
  rng: random.Rng = random.new(1),
  now: Moment = Moment.from_seconds(1_800_000_000),
}

// Sends each call when it's planned, and reports both times.
fn Run.call_for(edit self, time: Duration) -> Tally {
  end = @now + time
  var tally = Tally {}
  loop {
    plan = @learner.next_call(@now)
    if plan.at >= end { break }
    half = @rng.between(@fastest.micros(), @slowest.micros()) * 1us / 2
    var wait = 0s
    if @has_retry_after {
      for edit limit in @limits { wait = max(wait, limit.time_to_room(plan.at + half)) }
    }

    is_accepted = call_all(edit @limits, plan.at + half)
    retry_after = wait.micros().ceil_div(1_000_000) * 1s
    @now = plan.at + half * 2
    @learner.report(@now, 1, if is_accepted { :accepted } else { :refused }, retry_after, plan.at)
    tally.add(plan, is_accepted)
  }

  @now = max(@now, end)
  tally
}

fn sliding_minute(quota: Int, fastest: Duration, slowest: Duration, has_retry_after: Bool) -> Run {
  learner = Learner.new([1s, 1m, 1h], Options { clock_skew: 50ms })
  Run { learner, limits: [service(quota, 1m, :sliding)], fastest, slowest, has_retry_after }
}

// No two of these calls are known to have shared a second, so 1 per second explains them all.
test "with half-second answers it uses the quota, whether or not it's told how long to wait" {
  var run = sliding_minute(100, 550ms, 550ms, has_retry_after: each(true, false))
  for _ in 0..2 {
    day = run.call_for(24h)
    expect day.accepted >= 129_600
    expect day.refused <= 200 and day.refused_safe_calls == 0
  }

  expect run.learner.restarts == 0
  expect "{run.learner.survivors()}" == "[100 per sliding 60s]"
}

test "it uses the quota when slow answers vary a little" {
  (quota, fastest, slowest) = each((100, 500ms, 600ms), (150, 340ms, 400ms))
  var run = sliding_minute(quota, fastest, slowest, has_retry_after: true)
  run.rng = random.new(each(1, 2, 3))
  expect run.call_for(10h).accepted * 100 >= 90 * quota * 600
}

fn draw_kind(edit rng: random.Rng) -> Kind {
  if rng.below(2) == 0 { :sliding } else { :fixed(0s) }
}

// The answers are slow enough that the caller only just fills its quota, which is when a wrong
// window is hardest to rule out.
test "listing wrong windows beside the real one costs little of the quota" {
  var rng = random.new(u64(each(0..40)))
  quota = rng.between(20, 300)
  typical = 1m / quota * rng.between(70, 99) / 100
  spread = typical * rng.below(10) / 100
  kind = draw_kind(edit rng)
  options = Options { clock_skew: [0s, 50ms, 500ms, 1s][rng.below(4)] }
  var run = Run {
    learner: Learner.new([1s, 10s, 1m, 1h], options),
    limits: [service(quota, 1m, kind)],
    fastest: typical - spread,
    slowest: typical + spread,
    has_retry_after: rng.below(4) > 0,
    rng,
  }

  var informed = Run { ..run, learner: Learner.new([1m], options) }
  expect run.call_for(3h).accepted * 100 >= 95 * informed.call_for(3h).accepted
  expect run.call_for(1h).refused <= 7 and run.learner.restarts == 0
}

test "a short window that isn't listed still gets two thirds of its quota" {
  learner = Learner.new([1s, 10s, 1m, 1h], Options { clock_skew: 50ms })
  limits: List<Service> = [service(5, 2s, :sliding)]
  var run = Run { learner, limits, fastest: 20ms, slowest: 80ms, has_retry_after: false }
  expect run.call_for(10h).accepted * 3 >= 2 * 5 * (10h / 2s)
}

fn several_limits(limits: [Service], fastest: Duration, slowest: Duration) -> Run {
  options = Options { clock_skew: 50ms, most_limits: limits.size }
  learner = Learner.new([1s, 10s, 1m, 1h], options)
  Run { learner, limits, fastest, slowest, has_retry_after: false }
}

const fixed_limits = [service(5, 1s, :fixed(0s)), service(100, 1m, :fixed(0s))]

// Doubles a limit's quota, and returns whether the caller gets more than the old one within an
// hour.
fn Run.notices_raise(edit self, which: Int) -> Bool {
  quota = @limits[which].quota
  @limits[which].quota *= 2
  _ = @call_for(1h)
  @limits[which].most_used > quota
}

test "it notices when the longer of two fixed limits is raised" {
  var run = several_limits(fixed_limits, 50ms, 50ms)
  expect run.call_for(24h).refused <= 200
  expect run.notices_raise(1)
  _ = run.call_for(1h)
  expect run.call_for(1h).accepted >= 10_800
}

test "it notices that at any time in the first three days" {
  set_time_limit(120s)
  var run = several_limits(fixed_limits, 20ms, 80ms), rng = random.new(2)
  run.has_retry_after = each(true, false)
  end = run.now + 72h
  while run.now < end {
    _ = run.call_for(rng.between(0, 4 * 3600_000) * 1ms)
    var raised = copy run
    expect raised.notices_raise(1)
  }
}

// The longest limit sets the pace. The more of its window the others hold the caller back for, the
// fewer are the times at which a probe can test it.
test "whatever the limits are, it notices a raise of the one that sets the pace" {
  var rng = random.new(u64(each(0..30)))
  per_second = rng.between(2, 6)
  var limits = List.filled(1, service(per_second, 1s, draw_kind(edit rng)))
  var most = per_second * 55
  if rng.below(3) == 0 {
    limits.push(service(per_second * rng.between(4, 8), 10s, draw_kind(edit rng)))
    most = limits[1].quota * 5
  }

  limits.push(service(rng.between(most / 3, most), 1m, draw_kind(edit rng)))
  spread = rng.below(2) * 30ms
  var run = several_limits(limits, 50ms - spread, 50ms + spread)
  run.has_retry_after = rng.below(2) == 0

  // The first raise comes while the pause is still growing.
  for longest in [20m, 2h, 2h] {
    _ = run.call_for(longest * rng.below(1000) / 1000)
    var raised = copy run
    expect raised.notices_raise(limits.size - 1)
  }

  _ = run.call_for(1h)
  expect run.call_for(1h).refused <= 7 and run.learner.restarts == 0
}
