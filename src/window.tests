fn expiry(window: Window, at: Duration) -> Duration { window.expiry(Moment.epoch() + at) * 1us }

test expiry {
  Window { length: 1m, kind: :sliding }, 59s         => 119s
  Window { length: 1m, kind: :fixed(0s) }, 59s       => 60s
  Window { length: 1m, kind: :fixed(0s) }, 60s       => 120s
  Window { length: 1m, kind: :fixed(0s) }, -1us      => 0s
  Window { length: 24h, kind: :fixed(8h) }, 7h       => 8h
  Window { length: 24h, kind: :fixed(8h) }, 8h       => 32h
  Window { length: 24h, kind: :fixed(-1h) }, 0s      => 23h
  Window { length: 1m, kind: :fixed(1h + 10s) }, 15s => 70s
}

fn start(kind: Kind, now: Duration) -> Duration {
  Window { length: 10s, kind }.start(Moment.epoch() + now) * 1us
}

test start {
  :sliding, 12s         => 2_000_001us
  :fixed(0s), 10s       => 10s
  :fixed(0s), 10s - 1us => 0s
  :fixed(3s), 2s        => -7s
}

fn earliest_start(kind: Kind, now: Duration, skew: Skew) -> Duration {
  Window { length: 10s, kind }.earliest_start(Moment.epoch() + now, skew) * 1us
}

test earliest_start {
  :sliding, 12s, 1s         => 2_000_001us
  :fixed(0s), 10s, 0s       => 10s
  :fixed(0s), 11s - 1us, 1s => -1s
  :fixed(0s), 11s, 1s       => 9s
  :fixed(3s), 2s, 1s        => -8s
  :fixed(0s), 55s, 25s      => 5s
}

fn latest_expiry(kind: Kind, at: Duration, skew: Skew) -> Duration {
  Window { length: 10s, kind }.latest_expiry(Moment.epoch() + at, skew) * 1us
}

test latest_expiry {
  :sliding, 9s, 1s         => 19s
  :fixed(0s), 9s, 0s       => 10s
  :fixed(0s), 9s - 1us, 1s => 11s
  :fixed(0s), 9s, 1s       => 21s
  :fixed(3s), 9s, 1s       => 14s
  :fixed(0s), -1s, 1s      => 11s
  :fixed(0s), 0s, 25s      => 55s
}

fn clear_of_end(kind: Kind, at: Duration, skew: Skew) -> Duration {
  Window { length: 10s, kind }.clear_of_end(Moment.epoch() + at, skew) - Moment.epoch()
}

test clear_of_end {
  :sliding, 10s, 1s         => 10s
  :fixed(0s), 10s, 0s       => 10s
  :fixed(0s), 9s - 1us, 1s  => 8_999_999us
  :fixed(0s), 9s, 1s        => 11s
  :fixed(0s), 11s - 1us, 1s => 11s
  :fixed(0s), 11s + 1us, 1s => 11_000_001us
  :fixed(3s), -7s, 1s       => -6s
  :fixed(0s), 10s, 5s - 1us => 14_999_999us
  :fixed(0s), 10s, 5s       => 10s
}

expect "{Window { length: 1m, kind: :sliding }}" == "sliding 60s"
expect "{Window { length: 1m, kind: :fixed(0s) }}" == "fixed 60s"
expect "{Window { length: 1m, kind: :fixed(5s) }}" == "fixed 60s offset by 5s"
