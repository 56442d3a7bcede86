// How the learner follows a simulated service whose quota is raised or cut. A test of a service
// that stays the same belongs in services.tests.
import random
import ratelearner { Kind }
import ./caller { Caller, nearby_caller, plain_caller, usual_learner }
import ./simulated { Service, draw_kind, service }

test "it follows a quota that's raised or cut" {
  var caller = plain_caller(service(20, 10s, each(Kind.sliding, :fixed(0s))))
  _ = caller.run(30m)
  quota = each(5, 50)
  caller.limits[0].quota = quota
  expect caller.run(15m).refused_safe_calls <= 1
  expect caller.has_found_limit()
  expect caller.run(10m).accepted >= quota * 60
}

test "it follows one of two limits that's raised" {
  seed: u64 = each(1, 2, 3)
  limits = [service(5, 1s, :sliding), service(100, 1m, :sliding)]
  var caller = nearby_caller(limits, most_limits: 2, seed)
  _ = caller.run(2h)
  caller.limits[1].quota = 200
  caller.rng = random.new(seed + 100)
  tally = caller.run(2h)
  expect caller.learner.restarts == 1
  expect "{caller.learner.combinations()}" == "[5 per sliding 1s and 200 per sliding 60s]"
  expect tally.accepted * 100 >= 90 * 200 * 120
}

fn several_limits(limits: [Service], fastest: Duration, slowest: Duration) -> Caller {
  Caller { learner: usual_learner(limits.size), limits, delay: :round_trip(fastest, slowest) }
}

const fixed_limits = [service(5, 1s, :fixed(0s)), service(100, 1m, :fixed(0s))]

// Doubles a limit's quota, and returns whether the caller gets more than the old one within an
// hour.
fn notices_raise(edit caller: Caller, which: Int) -> Bool {
  quota = caller.limits[which].quota
  caller.limits[which].quota *= 2
  _ = caller.run(1h)
  caller.limits[which].most_used > quota
}

test "it notices when the longer of two fixed limits is raised" {
  var caller = several_limits(fixed_limits, 50ms, 50ms)
  expect caller.run(24h).refused <= 200
  expect notices_raise(edit caller, 1)
  _ = caller.run(1h)
  expect caller.run(1h).accepted >= 10_800
}

test "it notices that at any time in the first three days" {
  set_time_limit(120s)
  var caller = several_limits(fixed_limits, 20ms, 80ms), rng = random.new(2)
  caller.has_retry_after = each(true, false)
  end = caller.now + 72h
  while caller.now < end {
    _ = caller.run(rng.between(0, 4 * 3600_000) * 1ms)
    var raised = copy caller
    expect notices_raise(edit raised, 1)
  }
}

// The longest limit sets the pace. The more of its window the others hold the caller back for, the
// fewer are the times at which a probe can test it.
test "whatever the limits are, it notices a raise of the one that sets the pace" {
  var rng = random.new(u64(each(0..30)))
  per_second = rng.between(2, 6)
  var limits = List.filled(1, service(per_second, 1s, draw_kind(edit rng)))
  var most = per_second * 55
  if rng.below(3) == 0 {
    limits.push(service(per_second * rng.between(4, 8), 10s, draw_kind(edit rng)))
    most = limits[1].quota * 5
  }

  limits.push(service(rng.between(most / 3, most), 1m, draw_kind(edit rng)))
  spread = rng.below(2) * 30ms
  var caller = several_limits(limits, 50ms - spread, 50ms + spread)
  caller.has_retry_after = rng.below(2) == 0

  // The first raise comes while the pause is still growing.
  for longest in [20m, 2h, 2h] {
    _ = caller.run(longest * rng.below(1000) / 1000)
    var raised = copy caller
    expect notices_raise(edit raised, limits.size - 1)
  }

  _ = caller.run(1h)
  expect caller.run(1h).refused <= 7 and caller.learner.restarts == 0
}
