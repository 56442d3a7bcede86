// Worked examples of a service that has several limits at once.
import ratelearner { Learner, LimitCount, Options }
import ./helpers { after, after_two_refusals, combinations, probe_at, see, sliding, survivors }

test "one limit is the default, and no more than three are allowed" {
  expect Options {}.most_limits == 1
  expect [-1, 0, 1, 2, 3, 4].filter(count => LimitCount.of(count) is not none) == [1, 2, 3]
}

test "when no single limit fits, it moves on to two" {
  learner = after_two_refusals(each(2, 3))
  expect learner.restarts == 0
  expect combinations(learner)
    == ["1 per sliding 1s and 3 per sliding 10s", "1 per sliding 1s and 3 per sliding 60s"]
  expect survivors(learner) == "1 per sliding 1s, 3 per sliding 10s, 3 per sliding 60s"
  expect learner.next_call(after(3s)) == probe_at(7s)
  expect learner.next_safe_call(after(3s)) == after(60s)
}

test "with one limit allowed it starts over, and each survivor is a combination" {
  learner = after_two_refusals(1)
  expect learner.restarts == 1
  expect combinations(learner)
    == ["0 per sliding 1s", "0 to 3 per sliding 10s", "0 to 3 per sliding 60s"]
}

test "when no combination fits, it starts over with single limits" {
  var learner = after_two_refusals(each(2, 3))
  see(edit learner, :accepted, 7s)
  expect learner.restarts == 1 and learner.combinations().size == 3
  expect survivors(learner)
    == "at least 1 per sliding 1s, at least 4 per sliding 10s, at least 4 per sliding 60s"
}

test "it moves on to three limits only if they're allowed" {
  most_limits = each(2, 3)
  var learner = after_two_refusals(most_limits)
  for elapsed in [10s, 11s] { see(edit learner, :accepted, elapsed) }
  expect combinations(learner) == ["1 per sliding 1s and 3 per sliding 10s"]

  see(edit learner, :refused, 25s)
  expect learner.restarts == if most_limits == 3 { 0 } else { 1 }
  if most_limits == 3 {
    expect combinations(learner) == ["1 per sliding 1s and 3 per sliding 10s and 5 per sliding 60s"]
    expect learner.next_safe_call(after(25s)) == after(60s)
  }
}

test "which limit caused a refusal is left for later results to settle" {
  var learner = sliding([1s, 10s], 2)
  see(edit learner, :accepted, 0s, cost: 2)
  see(edit learner, :refused, 500ms, cost: 3)
  for elapsed in [1s, 2s] { see(edit learner, :accepted, elapsed, cost: 2) }
  see(edit learner, :refused, 3s, cost: 2)
  expect combinations(learner) == ["2 to 4 per sliding 1s and 6 to 7 per sliding 10s"]
  expect learner.next_call(after(3s), 1) == probe_at(4s)
  expect learner.next_call(after(3s), 2) == probe_at(7s)

  see(edit learner, :accepted, 10s, cost: 2)
  see(edit learner, :refused, 10500ms, cost: 1)
  expect combinations(learner) == ["2 to 4 per sliding 1s and 6 to 7 per sliding 10s"]

  see(edit learner, :accepted, 25s, cost: 3)
  expect combinations(learner) == ["3 to 4 per sliding 1s and 6 per sliding 10s"]
  expect learner.restarts == 0
}

test "a sliding and a fixed window of the same length aren't combined" {
  var learner = Learner.new([1s], Options { most_limits: 2 })
  see(edit learner, :accepted, 900ms, cost: 1)
  see(edit learner, :accepted, 1s, cost: 2)
  see(edit learner, :accepted, 5900ms, cost: 2)
  see(edit learner, :refused, 5950ms, cost: 1)
  see(edit learner, :refused, 6s, cost: 2)
  expect learner.restarts == 1
}
