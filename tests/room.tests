// Worked examples of how much can be spent at once.
import ratelearner { Learner, Options, Outcome }
import ./helpers { after, combinations, safe_at, see, sliding, survivors }

fn rooms(learner: Learner, times: [Duration]) -> List<Int> {
  times.map(elapsed => learner.room(after(elapsed)))
}

test "there's no room until an accepted call has left every surviving window" {
  var learner = sliding([1s, 10s])
  expect learner.room(after(0s)) == 0
  see(edit learner, :accepted, 0s, cost: 5)
  expect rooms(learner, [0s, 1s, 10s - 1us, 10s]) == [0, 0, 0, 5]
}

test "the room is the largest cost that isn't a probe, and an unrelated error uses none" {
  var learner = sliding([10s])
  see(edit learner, :accepted, 0s, cost: 4)
  see(edit learner, :accepted, 2s, cost: 6)
  expect rooms(learner, [5s, 10s, 12s]) == [0, 4, 10]

  see(edit learner, :accepted, 12s, cost: 3)
  expect learner.room(after(12s)) == 7
  expect learner.next_call(after(12s), 7) == safe_at(12s)
  expect learner.next_call(after(12s), 8).is_probe

  see(edit learner, :unrelated_error, 13s, cost: 5)
  expect rooms(learner, [13s, 11s, 12s]) == [7, 0, 7]
}

test "upper bounds don't raise the room, and the pause after a refusal doesn't lower it" {
  var learner = sliding([10s])
  see(edit learner, :accepted, 0s, cost: 4)
  see(edit learner, :refused, 1s, cost: 9)
  expect survivors(learner) == "4 to 12 per sliding 10s"
  expect learner.room(after(10s)) == 4

  see(edit learner, :accepted, 10s, cost: 1)
  see(edit learner, :refused, 10500ms, cost: 9)
  expect rooms(learner, [10500ms, 10500ms - 1us]) == [3, 0]
}

test "a window that has been ruled out doesn't lower the room" {
  var learner = sliding([1s, 10s])
  see(edit learner, :accepted, 0s, cost: 2)
  see(edit learner, :refused, 500ms, cost: 1)
  see(edit learner, :accepted, 1s, cost: 2)
  expect survivors(learner) == "2 per sliding 1s"
  expect rooms(learner, [1500ms, 2s]) == [0, 2]
}

test "with several limits, the room is what the tightest has left" {
  var learner = sliding([1s, 10s], most_limits: 2)
  see(edit learner, :accepted, 0s, cost: 2)
  see(edit learner, :refused, 500ms, cost: 3)
  for elapsed in [1s, 2s] { see(edit learner, :accepted, elapsed, cost: 2) }
  see(edit learner, :refused, 3s, cost: 2)
  expect combinations(learner) == ["2 to 4 per sliding 1s and 6 to 7 per sliding 10s"]
  expect rooms(learner, [3s, 10s]) == [0, 2]

  see(edit learner, :accepted, 10s, cost: 1)
  expect rooms(learner, [10500ms, 11s]) == [1, 2]
}

test "the room allows for a fixed window that ends late" {
  (clock_skew, expected) = each((1s, [4, 4, 4, 6]), (0s, [4, 6, 6, 6]))
  var learner = Learner.new([10s], Options { clock_skew })
  see(edit learner, :accepted, 5s, cost: 6)
  see(edit learner, :refused, 6s, cost: 1)
  see(edit learner, :accepted, 12s, cost: 2)
  expect survivors(learner) == "6 per fixed 10s"
  expect rooms(learner, [12s, 20s, 21s - 1us, 21s]) == expected
}

test "starting over on a refusal leaves no room" {
  var learner = sliding([10s])
  see(edit learner, :accepted, 0s, cost: 5)
  see(edit learner, :accepted, 10s, cost: 2)
  expect learner.room(after(11s)) == 3

  see(edit learner, :refused, 11s, cost: 1)
  expect learner.restarts == 1 and survivors(learner) == "0 to 2 per sliding 10s"
  expect rooms(learner, [11s, 30s]) == [0, 0]
}

test "there's no room until a wait is over, whatever outcome it came with" {
  (outcome, cost) = each((Outcome.accepted, 1), (:refused, 9), (:unrelated_error, 1))
  var learner = sliding([10s])
  see(edit learner, :accepted, 0s, cost: 5)
  see(edit learner, outcome, 10s, cost, wait: 30s)
  expect rooms(learner, [10s, 40s - 1us, 40s]) == [0, 0, 5]
}

test "nor until the wait from a report that failed is over" {
  var learner = sliding([10s])
  see(edit learner, :accepted, 1s, cost: 5)
  expect see(edit learner, :refused, 0s, wait: 30s) fails :out_of_order(_)
  expect rooms(learner, [11s, 30s - 1us, 30s]) == [0, 0, 5]
}

test "a slow call uses up room until a whole window after its answer" {
  var learner = sliding([10s])
  see(edit learner, :accepted, 2s, cost: 5, sent: 0s)
  expect rooms(learner, [1s, 12s - 1us, 12s]) == [0, 0, 5]
}

test "the room can be asked for at any time, with the largest quota" {
  longest = Duration.from_seconds(Int.max_value())
  var learner = Learner.new([1s], Options { clock_skew: each(0s, 1h) })
  expect rooms(learner, [-longest, longest]) == [0, 0]
  see(edit learner, :accepted, 0s, cost: Int.max_value())
  expect rooms(learner, [-longest, 0s, longest]) == [0, 0, Int.max_value()]
}
