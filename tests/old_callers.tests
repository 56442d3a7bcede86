// Code that was written before a report could give its sending time, or before there could be
// several limits, still has to build.
import ratelearner { Learner, Options, ReportError, SetupError }

// It passes the wait by position, and names the only type of failure.
fn report_refusal(edit learner: Learner, second: Int) fails ReportError {
  learner.report(Moment.from_seconds(second), 1, :refused, 5s)
}

// It has no `else` arm.
fn later_second(error: ReportError) -> Int? {
  match error {
    :out_of_order(later) => later.seconds()
    :total_cost_too_large => none
  }
}

test "a caller that knows nothing of sending times still builds and works" {
  var learner = Learner.new([1s]), later: Int? = none
  report_refusal(edit learner, 10)
  report_refusal(edit learner, 9) catch e { later = later_second(e) }
  expect later == 10 and learner.wait_until == Moment.from_seconds(15)
}

// It has no `else` arm either. The owner agreed to break it once, for :too_many_combinations.
fn is_about_lengths(error: SetupError) -> Bool {
  match error {
    :no_lengths | :length_not_positive(_) => true
    :negative_skew | :invalid_pauses | :too_many_combinations => false
  }
}

test "a caller that knows nothing of several limits still builds and works" {
  options = Options { fixed_offsets: [], clock_skew: 0s, shortest_pause: 1s, longest_pause: 1m }
  var blames_lengths = false
  _ = Learner.new([], options) catch e { blames_lengths = is_about_lengths(e) }
  expect blames_lengths
}
