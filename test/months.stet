// Paces calls against three limits for two months, with every hour of the day as an offset. The
// offsets all give the same windows, so 13,824 combinations survive. A learner that went through
// those and its 8,000 refusals at each call would make this run for hours.
import random
import ratelearner { Learner, Options }

type Limit { quota: Int, length: Duration, began: Moment = Moment.epoch(), used: Int = 0 }

fn Limit.would_accept(edit self, now: Moment) -> Bool {
  if now >= @began + @length {
    @began = now.round_down(@length)
    @used = 0
  }

  @used < @quota
}

fn call(edit limits: [Limit], now: Moment) -> Bool {
  for edit limit in limits {
    if not limit.would_accept(now) { return false }
  }

  for edit limit in limits { limit.used += 1 }
  true
}

fn main() -> u8 {
  began = Clock.monotonic()
  var limits = [
    Limit { quota: 5, length: 1s },
    Limit { quota: 20, length: 1m },
    Limit { quota: 200, length: 1h },
  ]

  var learner = Learner.new([1s, 10s, 1m, 1h], Options {
    fixed_offsets: List.filled_by(24, hour => hour * 1h),
    clock_skew: 50ms,
    most_limits: 3,
  })

  var now = Moment.epoch(), rng = random.new(1), refused = 0
  while now < Moment.epoch() + 60 * 24h {
    plan = learner.next_call(now)
    sent = plan.at
    if (learner.room(sent) == 0) != plan.is_probe { panic("the room and the plan disagree") }
    arrived = sent + rng.between(10, 40) * 1ms
    is_accepted = call(edit limits, arrived)
    now = arrived + rng.between(10, 40) * 1ms
    learner.report(now, 1, if is_accepted { :accepted } else { :refused }, sent: sent)
    if not is_accepted { refused += 1 }
  }

  found = learner.combinations().map(combination => "{combination}")
  elapsed = Clock.monotonic() - began
  Console.print("{refused} refusals and {found.size} combinations in {elapsed}")

  // It takes about five seconds, so the limit leaves room for a slow machine.
  is_right = found.has("5 per fixed 1s and 20 per fixed 60s and 200 per fixed 3600s")
  if is_right and found.size == 24 * 24 * 24 and learner.restarts == 0 and elapsed < 2m {
    0
  } else {
    1
  }
}
