const sliding = Window { length: 10s, kind: :sliding }
const fixed = Window { length: 10s, kind: :fixed(0s) }

fn second(n: Int) -> Moment { Moment.from_seconds(n) }

fn instant_call(n: Int, cost: Cost, is_accepted: Bool) -> Call {
  Call { sent: second(n), at: second(n), cost, is_accepted }
}

// With instant calls and no skew, there's just one load that's possible.
fn Ledger.load(self, window: Window, now: Moment) -> Int {
  expect @least_load(window, now) == @worst_load(window, now)
  @least_load(window, now)
}

fn sample() -> Ledger {
  var ledger = Ledger.new(10s)
  ledger.record(instant_call(4, 1, true))
  ledger.record(instant_call(8, 2, true))
  ledger.record(instant_call(9, 50, false))
  ledger.record(instant_call(12, 4, true))
  ledger
}

test "the load is the cost of the accepted calls that are still in the window" {
  ledger = sample()
  expect [12, 14, 18, 21, 22].map(n => ledger.load(sliding, second(n))) == [7, 6, 4, 4, 0]
  expect [12, 19, 20].map(n => ledger.load(fixed, second(n))) == [4, 4, 0]
}

test "a call must count for a while from its sending, and may count from its answer" {
  var ledger = Ledger.new(10s, skew: 1s)
  ledger.record(Call { sent: second(0), at: second(1), cost: 1, is_accepted: true })
  ledger.record(Call { sent: second(1), at: second(4), cost: 2, is_accepted: true })
  expect [9, 10, 11].map(n => ledger.least_load(sliding, second(n))) == [3, 2, 0]
  expect [10, 11, 13, 14].map(n => ledger.worst_load(sliding, second(n))) == [3, 2, 2, 0]
  expect [8, 9].map(n => ledger.least_load(fixed, second(n))) == [2, 0]
  expect [10, 11].map(n => ledger.worst_load(fixed, second(n))) == [3, 0]
}

test "the load drains as the oldest calls expire" {
  ledger = sample()
  seconds = [7, 6, 5, 4, 3, 0].map(load => ledger.drains_to(sliding, load, second(13)) / 1_000_000)
  expect seconds == [13, 14, 18, 18, 22, 22]
  expect ledger.drains_to(fixed, 4, second(13)) == 13_000_000
  expect ledger.drains_to(fixed, 3, second(13)) == 20_000_000
}

test "a long run keeps only the recent calls" {
  var ledger = Ledger.new(10s)
  for n in 0..1000 {
    ledger.record(instant_call(n, 1, true))
    expect ledger.entries.size <= 20
    expect ledger.load(sliding, second(n)) == min(n + 1, 10)
  }
}

test "with skew, a long run keeps only the recent calls, whether they're accepted or refused" {
  is_accepted = each(true, false)
  var ledger = Ledger.new(10s, skew: 3s)
  for n in 0..1000 {
    ledger.record(instant_call(n, 1, is_accepted))
    expect min(n + 1, 16) <= ledger.entries.size <= 32
  }
}

test "a burst is forgotten within a few calls, once it has expired" {
  var ledger = Ledger.new(10s)
  for _ in 0..1000 { ledger.record(instant_call(0, 1, true)) }

  for _ in 0..10 { ledger.record(instant_call(10, 1, true)) }

  expect ledger.entries.size <= 20 and ledger.load(sliding, second(10)) == 10
}
