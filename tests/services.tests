// What a caller gets from a simulated service whose limits stay the same. A test of how the learner
// follows a change to them belongs in changes.tests.
import random
import ratelearner { Kind, Learner, Options }
import ./caller { Caller, Delay, mid_window, nearby_caller, plain_caller, usual_learner }
import ./simulated { Service, draw_kind, service }

// One limit

test "it finds a listed limit, uses all of it, and is seldom refused" {
  (quota, length) = each((3, 1s), (1, 10s), (20, 10s), (100, 1m))
  var caller = plain_caller(service(quota, length, each(Kind.sliding, :fixed(0s))))
  tally = caller.run(1h)
  expect caller.has_found_limit() and caller.learner.restarts == 0
  expect tally.accepted >= quota * (1h / length) and tally.refused_safe_calls == 0

  // It may take a refusal to rule out each of the five other candidates. The pause then takes ten
  // to grow to ten minutes, and an hour has room for six of those.
  expect tally.refused <= 5 + 10 + 6
  expect caller.run(1h).refused <= 6
}

test "it recovers if the quota was partly spent before it began" {
  var caller = plain_caller(service(10, 1m, :sliding))
  expect caller.limits[0].call(caller.now, each(7, 10))
  _ = caller.run(10m)
  expect caller.has_found_limit()
}

test "a limit that isn't listed still gets most calls through" {
  var caller = plain_caller(service(100, 30s, each(Kind.sliding, :fixed(7s))), latency: 7ms)
  tally = caller.run(1h)
  expect tally.accepted >= 100 * 120 / 2 and tally.refused * 10 <= tally.accepted
}

test "a short window that isn't listed still gets two thirds of its quota" {
  limits: List<Service> = [service(5, 2s, :sliding)]
  var caller = Caller { learner: usual_learner(), limits, delay: :round_trip(20ms, 80ms) }
  expect caller.run(10h).accepted * 3 >= 2 * 5 * (10h / 2s)
}

const lengths = [1s, 10s, 1m]

type Choice = Int where 0 <= it <= 2
type Quota = Int where 0 <= it <= 12
type Cost = Int where 1 <= it <= 5
type Millis = Int where 0 <= it <= 3000
data Attempt { cost: Cost, delay_ms: Millis, is_lost: Bool, wait_ms: Millis }

test "only probes are refused, at any cost and pace" (
  length: Choice,
  is_fixed: Bool,
  quota: Quota,
  attempts: List<Attempt>,
) {
  var hidden = service(quota, lengths[length], if is_fixed { :fixed(0s) } else { :sliding })
  var learner = Learner.new(lengths), now = mid_window, wait_ends = mid_window
  for attempt in attempts {
    plan = learner.next_call(now, attempt.cost)
    expect plan.at >= wait_ends
    now = plan.at + attempt.delay_ms * 1ms
    wait = attempt.wait_ms * 1ms
    wait_ends = now + wait
    if attempt.is_lost {
      learner.report(now, attempt.cost, :unrelated_error, wait)
      continue
    }

    is_accepted = hidden.call(now, attempt.cost)
    expect is_accepted or plan.is_probe
    learner.report(now, attempt.cost, if is_accepted { :accepted } else { :refused }, wait)
    expect learner.survivors()
      .any(each_one => each_one.window == hidden.window and each_one.admits(quota))
  }

  expect learner.restarts == 0
}

// Delay and skew

test "with clock_skew, it settles on a service whose clock is a little off" {
  limit = service(3, 1s, :fixed(each(-30ms, 0s, 30ms)))
  var caller = plain_caller(limit, clock_skew: 50ms, latency: each(0s, 7ms))
  _ = caller.run(1m)
  tally = caller.run(1h)
  expect caller.learner.restarts == 0 and tally.refused <= 16
  expect tally.accepted >= 3 * 3600
}

test "when answers are slow, it keeps the real limit and uses most of it" {
  (kind, clock_skew, clock_ahead, percent_used) = each(
    (Kind.sliding, 0s, 0s, 80),
    (Kind.fixed(0s), 0s, 0s, 95),
    (Kind.fixed(0s), 300ms, 200ms, 60),
    (Kind.fixed(0s), 300ms, -200ms, 60),
  )

  var caller = Caller {
    learner: usual_learner(clock_skew: clock_skew),
    limits: [service(5, 1s, kind)],
    delay: :each_way(10ms, 130ms),
    clock_ahead,
    rng: random.new(each(1, 2, 3)),
    now: mid_window,
  }

  tally = caller.run(1h)
  expect caller.learner.restarts == 0
  expect tally.refused_safe_calls == 0 and tally.refused <= 40
  expect tally.accepted * 100 >= percent_used * 5 * 3600
}

fn sliding_minute(quota: Int, delay: Delay, has_retry_after: Bool) -> Caller {
  learner = Learner.new([1s, 1m, 1h], Options { clock_skew: 50ms })
  Caller { learner, limits: [service(quota, 1m, :sliding)], delay, has_retry_after }
}

// No two of these calls are known to have shared a second, so 1 per second explains them all.
test "with half-second answers it uses the quota, whether or not it's told how long to wait" {
  var caller = sliding_minute(100, :round_trip(550ms, 550ms), has_retry_after: each(true, false))
  for _ in 0..2 {
    day = caller.run(24h)
    expect day.accepted >= 129_600
    expect day.refused <= 200 and day.refused_safe_calls == 0
  }

  expect caller.learner.restarts == 0
  expect "{caller.learner.survivors()}" == "[100 per sliding 60s]"
}

test "it uses the quota when slow answers vary a little" {
  (quota, fastest, slowest) = each((100, 500ms, 600ms), (150, 340ms, 400ms))
  var caller = sliding_minute(quota, :round_trip(fastest, slowest), has_retry_after: true)
  caller.rng = random.new(each(1, 2, 3))
  expect caller.run(10h).accepted * 100 >= 90 * quota * 600
}

// The answers are slow enough that the caller only just fills its quota, which is when a wrong
// window is hardest to rule out.
test "listing wrong windows beside the real one costs little of the quota" {
  var rng = random.new(u64(each(0..40)))
  quota = rng.between(20, 300)
  typical = 1m / quota * rng.between(70, 99) / 100
  spread = typical * rng.below(10) / 100
  kind = draw_kind(edit rng)
  clock_skew = [0s, 50ms, 500ms, 1s][rng.below(4)]
  var caller = Caller {
    learner: usual_learner(clock_skew: clock_skew),
    limits: [service(quota, 1m, kind)],
    delay: :round_trip(typical - spread, typical + spread),
    has_retry_after: rng.below(4) > 0,
    rng,
  }

  var informed = Caller { ..caller, learner: Learner.new([1m], Options { clock_skew }) }
  expect caller.run(3h).accepted * 100 >= 95 * informed.run(3h).accepted
  expect caller.run(1h).refused <= 7 and caller.learner.restarts == 0
}

// Several limits

fn keeps_real_limits(caller: Caller) -> Bool {
  caller.learner.combinations().any(found => {
    found.limits.map(limit => limit.window) == caller.limits.map(limit => limit.window)
      and caller.limits.all(real => {
        found.limits.any(limit => limit.window == real.window and limit.admits(real.quota))
      })
  })
}

test "it finds two limits at once, and uses nearly all of the longer one" {
  (second, minute) =
    each((Kind.sliding, Kind.sliding), (:fixed(0s), :fixed(0s)), (:sliding, :fixed(0s)))
  limits = [service(5, 1s, second), service(100, 1m, minute)]
  var caller = nearby_caller(limits, most_limits: 2, seed: each(1, 2, 3))
  tally = caller.run(2h)
  expect caller.learner.restarts == 0 and keeps_real_limits(caller)
  expect tally.accepted * 100 >= 98 * 100 * 120
  expect tally.refused <= 40 and tally.refused_safe_calls <= 1
}

test "it finds three limits at once, and uses nearly all of the longest" {
  kind = each(Kind.sliding, :fixed(0s))
  limits = [service(5, 1s, kind), service(100, 1m, kind), service(2000, 1h, kind)]
  var caller = nearby_caller(limits, most_limits: 3, seed: each(1, 2, 3))
  tally = caller.run(6h)
  expect caller.learner.restarts == 0 and keeps_real_limits(caller)
  expect tally.accepted * 100 >= 98 * 2000 * 6
  expect tally.refused <= 80 and tally.refused_safe_calls <= 2
}

test "while one limit explains everything, allowing more changes nothing" {
  limits = [service(100, 1m, each(Kind.sliding, :fixed(0s)))]
  var caller = nearby_caller(limits, most_limits: each(2, 3), seed: 1)
  var single = nearby_caller(limits, most_limits: 1, seed: 1)
  expect caller.run(1h) == single.run(1h)
  expect caller.learner.combinations() == single.learner.combinations()
  expect caller.learner.next_call(caller.now) == single.learner.next_call(single.now)
}

// Batches

// Sends a batch every second, which fills the room. Once in `probe_every`, it asks for one more.
fn send_batches(edit caller: Caller, time: Duration, probe_every: Int?) -> Int {
  var delivered = 0
  for round in 0..time / 1s {
    caller.now += 1s
    now = caller.now
    room = caller.learner.room(now)
    wants_more = probe_every is some(rounds)
      and round % rounds == 0
      and caller.learner.next_call(now, room + 1).at == now
    size = if wants_more { room + 1 } else { room }
    if size == 0 { continue }

    is_accepted = caller.limits[0].call(now, size)
    expect is_accepted or size > room
    caller.learner.report(now, size, if is_accepted { :accepted } else { :refused })
    if is_accepted { delivered += size }
  }

  delivered
}

test "batches that fill the room are accepted, but only larger ones find the quota" {
  var caller = plain_caller(service(20, 10s, each(Kind.sliding, :fixed(0s))))
  expect send_batches(edit caller, 1m, probe_every: none) == 0

  _ = send_batches(edit caller, 1h, probe_every: 3)
  expect caller.has_found_limit() and caller.learner.restarts == 0
  expect send_batches(edit caller, 10m, probe_every: none) == 20 * 60

  caller.limits[0].quota = 50
  expect send_batches(edit caller, 10m, probe_every: none) == 20 * 60
}
