// A simulated service, for the tests in which the learner paces a caller.
import random
import ratelearner { Kind, Window }

pub data Service {
  window: Window,
  quota: Int,
  charges: Deque<(Moment, Int)> = Deque(),
  used: Int = 0,
  most_used: Int = 0,
}

fn Service.would_accept(edit self, now: Moment, cost: Int) -> Bool {
  first_counted = match @window.kind {
    :sliding => now - @window.length + 1us
    :fixed(offset) => (now - offset).round_down(@window.length) + offset
  }

  while @charges.first() is some((at, charge)) and at < first_counted {
    @used -= charge
    @charges.pop_front()
  }

  @used + cost <= @quota
}

pub fn Service.call(edit self, now: Moment, cost: Int) -> Bool {
  if not @would_accept(now, cost) { return false }
  @charges.push_back((now, cost))
  @used += cost
  @most_used = max(@most_used, @used)
  true
}

// Returns how long it is until a call that costs 1 would fit.
pub fn Service.time_until_accepted(edit self, now: Moment) -> Duration {
  if @would_accept(now, 1) { return 0s }
  (at, _) = @charges[@charges.size - @quota]
  began = match @window.kind {
    :sliding => at
    :fixed(offset) => (at - offset).round_down(@window.length) + offset
  }

  began + @window.length - now
}

pub fn service(quota: Int, length: Duration, kind: Kind) -> Service {
  Service { window: Window { length, kind }, quota }
}

pub fn draw_kind(edit rng: random.Rng) -> Kind {
  if rng.below(2) == 0 { :sliding } else { :fixed(0s) }
}

// A service with several limits accepts a call if they all would, and counts it against each.
pub fn call_all(edit limits: [Service], now: Moment) -> Bool {
  for edit limit in limits {
    if not limit.would_accept(now, 1) { return false }
  }

  for edit limit in limits { expect limit.call(now, 1) }
  true
}
