import clock { FakeClock }
import ratelearner { Kind, Options }
import /tests/simulated { service }

const start = Moment.from_seconds(1_800_000_000)

data Bill { calls: Int = 0, refusals: Int = 0, time: Duration = 0s }

// Sends the items through a new learner, to a service that answers in 100 ms.
fn send(items: Int, per_minute: Int, kind: Kind) -> Bill {
  var learner = Learner.new([1s, 1m, 1h], Options { clock_skew: 50ms })
  var hidden = service(per_minute, 1m, kind), bill = Bill {}, delivered = 0
  with Clock = FakeClock { ms: start.ms() } {
    send_all(edit learner, items, size => {
      is_accepted = hidden.call(Clock.now() + 50ms, size)
      expect clock.sleep_until(Clock.now() + 100ms) is :woke
      bill.calls += 1
      if is_accepted { delivered += size } else { bill.refusals += 1 }
      (if is_accepted { :accepted } else { :refused }, 0s)
    })

    bill.time = Clock.now() - start
  }

  expect delivered == items and learner.restarts == 0
  bill
}

test "batches grow while the quota is far off" {
  expect send(1000, per_minute: 10_000, kind: each(Kind.sliding, :fixed(0s))).calls <= 20
}

test "a long job uses a large quota, with few calls and few refusals" {
  bill = send(100_000, per_minute: 10_000, kind: each(Kind.sliding, :fixed(0s)))
  expect bill.time <= 15m and bill.calls <= 1000 and bill.refusals <= 50
}

test "items are batched under a small quota too" {
  bill = send(1000, per_minute: 100, kind: each(Kind.sliding, :fixed(0s)))
  expect bill.time <= 15m and bill.calls <= 500
}

test "it finishes when only one item fits" {
  expect send(10, per_minute: 1, kind: :sliding).time <= 15m
}

type Digits = Int where 1 <= it <= 99
type Zeros = Int where 0 <= it <= 5

test "whatever the quota, ten minutes' worth takes at most fifteen" (
  digits: Digits,
  zeros: Zeros,
  is_fixed: Bool,
) {
  quota = digits * 10.pow(zeros)
  bill = send(10 * quota, per_minute: quota, kind: if is_fixed { :fixed(0s) } else { :sliding })
  expect bill.time <= 15m and bill.calls <= 1000 and bill.refusals <= 50
}

const readme: [u8] = embed "../README.md"
const source: [u8] = embed "batches.stet"

test "README.md shows the loop that's tested" {
  loop_begins = source.find_bytes("fn send_all") else panic("the loop has been renamed")
  expect readme.contains(source[loop_begins..])
}
