// Lets the learner pace a caller of simulated services, and checks what the caller gets.
import random
import ratelearner { Kind, Learner, LimitCount, Options }
import ./simulated { Service, Tally, call_all, service }

const lengths = [1s, 10s, 1m]
const start = Moment.from_seconds(1_800_000_017)

type Caller { learner: Learner, now: Moment = start }

// Calls as fast as the learner allows. Each answer takes `latency` to come back.
fn Caller.run(edit self, edit service: Service, time: Duration, latency: Duration = 0s) -> Tally {
  end = @now + time
  var tally = Tally {}
  loop {
    plan = @learner.next_call(@now)
    if plan.at >= end { break }
    is_accepted = service.call(plan.at, 1)
    @now = plan.at + latency
    @learner.report(@now, 1, if is_accepted { :accepted } else { :refused })
    tally.add(plan, is_accepted)
  }

  @now = max(@now, end)
  tally
}

fn Caller.has_found(self, service: Service) -> Bool {
  @learner.survivors().any(survivor => {
    survivor.window == service.window
      and survivor.lower == service.quota
      and survivor.upper == service.quota
  })
}

test "it finds a listed limit, uses all of it, and is seldom refused" {
  (quota, length) = each((3, 1s), (1, 10s), (20, 10s), (100, 1m))
  var hidden = service(quota, length, each(Kind.sliding, :fixed(0s)))
  var caller = Caller { learner: Learner.new(lengths) }
  tally = caller.run(edit hidden, 1h)
  expect caller.has_found(hidden) and caller.learner.restarts == 0
  expect tally.accepted >= quota * (1h / length) and tally.refused_safe_calls == 0

  // It may take a refusal to rule out each of the five other candidates. The pause then takes ten
  // to grow to ten minutes, and an hour has room for six of those.
  expect tally.refused <= 5 + 10 + 6
  expect caller.run(edit hidden, 1h).refused <= 6
}

test "it follows a quota that's raised or cut" {
  var hidden = service(20, 10s, each(Kind.sliding, :fixed(0s)))
  var caller = Caller { learner: Learner.new(lengths) }
  _ = caller.run(edit hidden, 30m)
  hidden.quota = each(5, 50)
  expect caller.run(edit hidden, 15m).refused_safe_calls <= 1
  expect caller.has_found(hidden)
  expect caller.run(edit hidden, 10m).accepted >= hidden.quota * 60
}

test "it recovers if the quota was partly spent before it began" {
  var hidden = service(10, 1m, :sliding)
  expect hidden.call(start, each(7, 10))
  var caller = Caller { learner: Learner.new(lengths) }
  _ = caller.run(edit hidden, 10m)
  expect caller.has_found(hidden)
}

test "with clock_skew, it settles on a service whose clock is a little off" {
  offset = each(-30ms, 0s, 30ms)
  var hidden = service(3, 1s, :fixed(offset))
  var caller = Caller { learner: Learner.new(lengths, Options { clock_skew: 50ms }) }
  latency = each(0s, 7ms)
  _ = caller.run(edit hidden, 1m, latency)
  tally = caller.run(edit hidden, 1h, latency)
  expect caller.learner.restarts == 0 and tally.refused <= 16
  expect tally.accepted >= 3 * 3600
}

test "a limit that isn't listed still gets most calls through" {
  var hidden = service(100, 30s, each(Kind.sliding, :fixed(7s)))
  var caller = Caller { learner: Learner.new(lengths) }
  tally = caller.run(edit hidden, 1h, latency: 7ms)
  expect tally.accepted >= 100 * 120 / 2 and tally.refused * 10 <= tally.accepted
}

// Calls for an hour as fast as the learner allows, and reports both times. Each call takes 10 to
// 130 ms to arrive, and so does its answer. The service's clock is `ahead` of the caller's.
fn Caller.run_slowly(edit self, edit service: Service, ahead: Duration, seed: u64) -> Tally {
  end = @now + 1h
  var tally = Tally {}, rng = random.new(seed)
  loop {
    plan = @learner.next_call(@now)
    if plan.at >= end { return tally }
    arrived = plan.at + rng.between(10_000, 130_000) * 1us
    is_accepted = service.call(arrived + ahead, 1)
    @now = arrived + rng.between(10_000, 130_000) * 1us
    @learner.report(@now, 1, if is_accepted { :accepted } else { :refused }, sent: plan.at)
    tally.add(plan, is_accepted)
  }
}

test "when answers are slow, it keeps the real limit and uses most of it" {
  (kind, clock_skew, ahead, percent_used) = each(
    (Kind.sliding, 0s, 0s, 80),
    (Kind.fixed(0s), 0s, 0s, 95),
    (Kind.fixed(0s), 300ms, 200ms, 60),
    (Kind.fixed(0s), 300ms, -200ms, 60),
  )

  var hidden = service(5, 1s, kind)
  var caller = Caller { learner: Learner.new([1s, 10s, 1m, 1h], Options { clock_skew }) }
  tally = caller.run_slowly(edit hidden, ahead, seed: each(1, 2, 3))
  expect caller.learner.restarts == 0
  expect tally.refused_safe_calls == 0 and tally.refused <= 40
  expect tally.accepted * 100 >= percent_used * 5 * 3600
}

// Sends a batch every second, which fills the room. Once in `probe_every`, it asks for one more.
fn Caller.run_batches(edit self, edit service: Service, time: Duration, probe_every: Int?) -> Int {
  var delivered = 0
  for round in 0..time / 1s {
    @now += 1s
    room = @learner.room(@now)
    wants_more = probe_every is some(rounds)
      and round % rounds == 0
      and @learner.next_call(@now, room + 1).at == @now
    size = if wants_more { room + 1 } else { room }
    if size == 0 { continue }

    is_accepted = service.call(@now, size)
    expect is_accepted or size > room
    @learner.report(@now, size, if is_accepted { :accepted } else { :refused })
    if is_accepted { delivered += size }
  }

  delivered
}

test "batches that fill the room are accepted, but only larger ones find the quota" {
  var hidden = service(20, 10s, each(Kind.sliding, :fixed(0s)))
  var caller = Caller { learner: Learner.new(lengths) }
  expect caller.run_batches(edit hidden, 1m, probe_every: none) == 0

  _ = caller.run_batches(edit hidden, 1h, probe_every: 3)
  expect caller.has_found(hidden) and caller.learner.restarts == 0
  expect caller.run_batches(edit hidden, 10m, probe_every: none) == 20 * 60

  hidden.quota = 50
  expect caller.run_batches(edit hidden, 10m, probe_every: none) == 20 * 60
}

fn caller_of_several(most_limits: LimitCount) -> Caller {
  Caller { learner: Learner.new([1s, 10s, 1m, 1h], Options { clock_skew: 50ms, most_limits }) }
}

// Calls as fast as the learner allows, and reports both times. Each call takes 10 to 40 ms to
// arrive, and so does its answer.
fn Caller.run_against(edit self, edit limits: [Service], time: Duration, seed: u64) -> Tally {
  end = @now + time
  var tally = Tally {}, rng = random.new(seed)
  loop {
    plan = @learner.next_call(@now)
    if plan.at >= end { break }
    arrived = plan.at + rng.between(10_000, 40_000) * 1us
    is_accepted = call_all(edit limits, arrived)
    @now = arrived + rng.between(10_000, 40_000) * 1us
    @learner.report(@now, 1, if is_accepted { :accepted } else { :refused }, sent: plan.at)
    tally.add(plan, is_accepted)
  }

  @now = max(@now, end)
  tally
}

fn Caller.keeps(self, limits: [Service]) -> Bool {
  @learner.combinations().any(found => {
    found.limits.map(limit => limit.window) == limits.map(limit => limit.window)
      and limits.all(real => {
        found.limits.any(limit => limit.window == real.window and limit.admits(real.quota))
      })
  })
}

test "it finds two limits at once, and uses nearly all of the longer one" {
  (second, minute) =
    each((Kind.sliding, Kind.sliding), (:fixed(0s), :fixed(0s)), (:sliding, :fixed(0s)))
  var limits = [service(5, 1s, second), service(100, 1m, minute)]
  var caller = caller_of_several(2)
  tally = caller.run_against(edit limits, 2h, seed: each(1, 2, 3))
  expect caller.learner.restarts == 0 and caller.keeps(limits)
  expect tally.accepted * 100 >= 98 * 100 * 120
  expect tally.refused <= 40 and tally.refused_safe_calls <= 1
}

test "it finds three limits at once, and uses nearly all of the longest" {
  kind = each(Kind.sliding, :fixed(0s))
  var limits = [service(5, 1s, kind), service(100, 1m, kind), service(2000, 1h, kind)]
  var caller = caller_of_several(3)
  tally = caller.run_against(edit limits, 6h, seed: each(1, 2, 3))
  expect caller.learner.restarts == 0 and caller.keeps(limits)
  expect tally.accepted * 100 >= 98 * 2000 * 6
  expect tally.refused <= 80 and tally.refused_safe_calls <= 2
}

test "it follows one of two limits that's raised" {
  seed: u64 = each(1, 2, 3)
  var limits = [service(5, 1s, :sliding), service(100, 1m, :sliding)]
  var caller = caller_of_several(2)
  _ = caller.run_against(edit limits, 2h, seed)
  limits[1].quota = 200
  tally = caller.run_against(edit limits, 2h, seed + 100)
  expect caller.learner.restarts == 1
  expect "{caller.learner.combinations()}" == "[5 per sliding 1s and 200 per sliding 60s]"
  expect tally.accepted * 100 >= 90 * 200 * 120
}

test "while one limit explains everything, allowing more changes nothing" {
  var limits = [service(100, 1m, each(Kind.sliding, :fixed(0s)))], same_limits = copy limits
  var caller = caller_of_several(each(2, 3)), plain = caller_of_several(1)
  expect caller.run_against(edit limits, 1h, seed: 1)
    == plain.run_against(edit same_limits, 1h, seed: 1)
  expect caller.learner.combinations() == plain.learner.combinations()
  expect caller.learner.next_call(caller.now) == plain.learner.next_call(plain.now)
}

type Choice = Int where 0 <= it <= 2
type Quota = Int where 0 <= it <= 12
type Cost = Int where 1 <= it <= 5
type Delay = Int where 0 <= it <= 3000
data Attempt { cost: Cost, delay_ms: Delay, is_lost: Bool, wait_ms: Delay }

test "only probes are refused, at any cost and pace" (
  length: Choice,
  is_fixed: Bool,
  quota: Quota,
  attempts: List<Attempt>,
) {
  var hidden = service(quota, lengths[length], if is_fixed { :fixed(0s) } else { :sliding })
  var learner = Learner.new(lengths), now = start, wait_ends = start
  for attempt in attempts {
    plan = learner.next_call(now, attempt.cost)
    expect plan.at >= wait_ends
    now = plan.at + attempt.delay_ms * 1ms
    wait = attempt.wait_ms * 1ms
    wait_ends = now + wait
    if attempt.is_lost {
      learner.report(now, attempt.cost, :unrelated_error, wait)
      continue
    }

    is_accepted = hidden.call(now, attempt.cost)
    expect is_accepted or plan.is_probe
    learner.report(now, attempt.cost, if is_accepted { :accepted } else { :refused }, wait)
    expect learner.survivors()
      .any(each_one => each_one.window == hidden.window and each_one.admits(quota))
  }

  expect learner.restarts == 0
}
