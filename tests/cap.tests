// A learner that would have too many combinations to try can't be made.
import ratelearner { Learner, LimitCount, Options, SetupError }

fn spaced(count: Size, step: Duration) -> List<Duration> { List.filled_by(count, n => n * step) }

fn with_offsets(fixed_offsets: [Duration], most_limits: LimitCount) -> Learner {
  Learner.new([1s, 1m, 1h, 24h], Options { fixed_offsets, most_limits })
}

test "every minute or second of the day can be an offset only with one limit" {
  offsets = each(spaced(1440, 1m), spaced(86_400, 1s))
  expect with_offsets(offsets, 3) fails :too_many_combinations
  expect with_offsets(offsets, 2) fails :too_many_combinations
  expect with_offsets(offsets, 1) succeeds
}

test "every quarter of an hour can be one with three" {
  var learner = with_offsets(spaced(96, 15m), 3)
  learner.report(Moment.from_seconds(1_800_000_000), 1, :refused)
  learner.report(Moment.from_seconds(1_800_000_004), 1, :accepted)
  expect learner.restarts == 1
}

test "three lengths can have 156 offsets, however often each is listed" {
  times = each(1, 2)
  lengths = [1s, 1m, 1h].repeat(times)
  options = Options { fixed_offsets: spaced(156, 1s).repeat(times), most_limits: 3 }
  expect Learner.new(lengths, options) succeeds
  expect Learner.new(lengths, Options {
    ..options,
    fixed_offsets: spaced(157, 1s),
  }) fails :too_many_combinations
}

test "the other errors come first" {
  lengths = [1s, 1m, 1h]
  options = Options { fixed_offsets: spaced(157, 1s), most_limits: 3 }
  expect Learner.new(lengths, Options { ..options, clock_skew: -1s }) fails :negative_skew
  expect Learner.new(lengths, Options { ..options, shortest_pause: 0s }) fails :invalid_pauses
  expect Learner.new([1s, 1m, 1h, 0s], options) fails :length_not_positive(0s)
}

fn with_counts(lengths: Size, offsets: Size, most_limits: LimitCount) -> Learner {
  options = Options { fixed_offsets: spaced(offsets, 1s), most_limits }
  Learner.new(spaced(lengths + 1, 1s)[1..], options)
}

// Adds the lengths one at a time. Each of a length's windows extends every smaller combination.
fn count_slowly(lengths: Int, offsets: Int, most_limits: Int) -> Int {
  var by_size = [1, 0, 0, 0]
  for _ in 0..lengths {
    for size in reverse 1..most_limits + 1 { by_size[size] += by_size[size - 1] * (offsets + 1) }
  }

  by_size[1..].sum()
}

test count_slowly {
  4, 1440, 2 => 12_464_650
  4, 96, 3   => 3_707_534
  3, 156, 3  => 3_944_311
  3, 157, 3  => 4_019_678
}

test "it fails from just the number of offsets that passes the cap" {
  lengths = each(2, 3, 4, 7, 50, 288, 289, 2827, 2828)
  most_limits = each(2, 3)
  var offsets = 0
  while count_slowly(lengths, offsets, most_limits) <= 4_000_000 { offsets += 1 }
  expect with_counts(lengths, offsets, most_limits) fails :too_many_combinations
  if offsets > 0 {
    expect with_counts(lengths, offsets - 1, most_limits) succeeds
  }
}

test "it fails without listing the windows, even if their count would overflow" {
  expect with_counts(each(40, 100_000), 99_999, 3) fails :too_many_combinations
}

test "the message gives the cap, and says what to do" {
  expect "{SetupError.too_many_combinations}"
    == "there can't be more than 4,000,000 combinations of windows, "
      + "so list fewer offsets or lengths, or allow fewer limits"
}
