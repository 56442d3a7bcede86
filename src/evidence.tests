const windows = [
  Window { length: 1s, kind: :sliding },
  Window { length: 1m, kind: :fixed(0s) },
  Window { length: 1m, kind: :sliding },
]

fn Evidence.see(edit self, second: Int, is_accepted: Bool) -> Bool {
  at = Moment.from_seconds(second)
  @add(Call { sent: at, at, cost: 1, is_accepted })
}

fn Evidence.summary(self) -> Text {
  @candidates.filter(candidate => candidate.fits()).map(candidate => "{candidate}").join(", ")
}

fn two_per_fixed_minute() -> Evidence {
  var evidence = Evidence.new(windows)
  for (second, is_accepted) in [(50, true), (50, true), (50, false), (55, false), (60, true)] {
    expect not evidence.see(second, is_accepted)
  }

  evidence
}

test "the windows that are contradicted drop out" {
  expect two_per_fixed_minute().summary() == "2 per fixed 60s"
}

test "starting over brings back every window, and still counts the earlier calls" {
  var evidence = two_per_fixed_minute()
  expect not evidence.see(61, true)
  expect evidence.see(62, true)
  expect evidence.summary()
    == "at least 1 per sliding 1s, at least 3 per fixed 60s, at least 5 per sliding 60s"
}

test "a refusal can make it start over too" {
  var evidence = two_per_fixed_minute()
  expect evidence.see(61, false)
  expect evidence.summary() == "0 per sliding 1s, 0 to 1 per fixed 60s, 0 to 3 per sliding 60s"
}
