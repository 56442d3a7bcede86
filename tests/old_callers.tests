// Code that was written before a report could give its sending time still has to build.
import ratelearner { Learner, ReportError }

// It passes the wait by position, and names the only type of failure.
fn report_refusal(edit learner: Learner, second: Int) fails ReportError {
  learner.report(Moment.from_seconds(second), 1, :refused, 5s)
}

// It has no `else` arm.
fn later_second(error: ReportError) -> Int? {
  match error {
    :out_of_order(later) => later.seconds()
    :total_cost_too_large => none
  }
}

test "a caller that knows nothing of sending times still builds and works" {
  var learner = Learner.new([1s]), later: Int? = none
  report_refusal(edit learner, 10)
  report_refusal(edit learner, 9) catch e { later = later_second(e) }
  expect later == 10 and learner.wait_until == Moment.from_seconds(15)
}
