fn after(elapsed: Duration) -> Moment { Moment.epoch() + elapsed }

fn Learner.summary(self) -> Text { @survivors().map(survivor => "{survivor}").join(", ") }

fn Learner.knowledge(self) -> (List<Candidate>, Int, Moment?) {
  (@survivors(), @evidence.ledger.spent, @evidence.ledger.latest)
}

test "each length gets a sliding candidate and a fixed one for each offset" {
  expect Learner.new([1s, 1s]).summary() == "at least 0 per sliding 1s, at least 0 per fixed 1s"
  expect Learner.new([1m], Options { fixed_offsets: [] }).summary() == "at least 0 per sliding 60s"
  expect Learner.new([1m], Options { fixed_offsets: [0s, 30s] }).survivors().size == 3
}

test "the lengths are checked" {
  expect Learner.new([]) fails :no_lengths
  expect Learner.new([1s, 0s]) fails :length_not_positive(0s)
}

// Two calls were accepted and one refused, 50 seconds into a minute.
fn after_a_burst() -> Learner {
  var learner = Learner.new([1s, 1m])
  for outcome in [Outcome.accepted, :accepted, :refused] { learner.report(after(50s), 1, outcome) }
  learner
}

test "reports narrow the candidates down, until nothing fits" {
  var learner = after_a_burst()
  expect learner.survivors().all(survivor => survivor.lower == 2 and survivor.upper == 2)
  learner.report(after(51s), 1, :refused)
  expect learner.summary() == "2 per sliding 60s, 2 per fixed 60s"
  learner.report(after(60s), 1, :refused)
  expect learner.summary() == "2 per sliding 60s" and learner.restarts == 0
  learner.report(after(61s), 1, :accepted)
  expect learner.survivors().size == 4 and learner.restarts == 1
}

test "an unrelated error changes nothing, whenever it comes" {
  var learner = after_a_burst()
  learner.report(after(each(0s, 50s, 1000h)), each(1, Int.max_value()), :unrelated_error)
  expect learner.knowledge() == after_a_burst().knowledge()
}

test "a report that's late or too large fails, and changes nothing" {
  var learner = after_a_burst()
  outcome = each(Outcome.accepted, :refused)
  expect learner.report(after(49s), 1, outcome) fails :out_of_order(after(50s))
  expect learner.report(after(50s), Int.max_value() - 1, outcome) fails :total_cost_too_large
  expect learner.knowledge() == after_a_burst().knowledge()
}
