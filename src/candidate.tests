const unknown = Candidate { window: Window { length: 1s, kind: :sliding } }

fn call(cost: Int, is_accepted: Bool) -> Call {
  Call { sent: Moment.epoch(), at: Moment.epoch(), cost, is_accepted }
}

test "acceptances raise the lower bound, and refusals bring down the upper one" {
  var candidate = unknown.narrowed(call(2, true), 3)
  expect "{candidate}" == "at least 5 per sliding 1s"
  candidate = candidate.narrowed(call(4, false), 5)
  expect "{candidate}" == "5 to 8 per sliding 1s"

  // These two were bound to go as they did.
  expect candidate.narrowed(call(1, true), 0) == candidate
  expect candidate.narrowed(call(20, false), 0) == candidate

  candidate = candidate.narrowed(call(1, false), 5)
  expect "{candidate}" == "5 per sliding 1s"
  expect candidate.fits()
  expect not candidate.narrowed(call(1, true), 5).fits()
  expect not candidate.narrowed(call(1, false), 4).fits()
}
