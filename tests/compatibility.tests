// What a caller's code can rely on. If this file stops building, so will users' programs.
import ratelearner { Learner, Options, ReportError, SetupError }

// The wait can be passed by position, and the sending time left out. A report's only type of
// failure is ReportError.
fn report_refusal(edit learner: Learner, second: Int) fails ReportError {
  learner.report(Moment.from_seconds(second), 1, :refused, 5s)
}

// A match on a ReportError needs no `else` arm.
fn later_second(error: ReportError) -> Int? {
  match error {
    :out_of_order(later) => later.seconds()
    :total_cost_too_large => none
  }
}

test "a caller can leave out the sending time, and match every way that a report fails" {
  var learner = Learner.new([1s]), later: Int? = none
  report_refusal(edit learner, 10)
  report_refusal(edit learner, 9) catch e { later = later_second(e) }
  expect later == 10 and learner.wait_until == Moment.from_seconds(15)
}

// Nor does one on a SetupError.
fn is_about_lengths(error: SetupError) -> Bool {
  match error {
    :no_lengths | :length_not_positive(_) => true
    :negative_skew | :invalid_pauses | :too_many_combinations => false
  }
}

test "a caller can leave out most_limits, and match every way that setup fails" {
  options = Options { fixed_offsets: [], clock_skew: 0s, shortest_pause: 1s, longest_pause: 1m }
  var blames_lengths = false
  _ = Learner.new([], options) catch e { blames_lengths = is_about_lengths(e) }
  expect blames_lengths
}
