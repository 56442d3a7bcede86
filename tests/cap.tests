// A learner that would have too many combinations to try can't be made.
import ratelearner { Learner, LimitCount, Options }

fn spaced(count: Size, step: Duration) -> List<Duration> { List.filled_by(count, n => n * step) }

fn with_offsets(fixed_offsets: [Duration], most_limits: LimitCount) -> Learner {
  Learner.new([1s, 1m, 1h, 24h], Options { fixed_offsets, most_limits })
}

test "every minute or second of the day can be an offset only with one limit" {
  offsets = each(spaced(1440, 1m), spaced(86_400, 1s))
  expect with_offsets(offsets, 3) fails _
  expect with_offsets(offsets, 2) fails _
  expect with_offsets(offsets, 1) succeeds
}

test "every quarter of an hour can be one with three" {
  var learner = with_offsets(spaced(96, 15m), 3)
  learner.report(Moment.from_seconds(1_800_000_000), 1, :refused)
  learner.report(Moment.from_seconds(1_800_000_004), 1, :accepted)
  expect learner.restarts == 1
}
