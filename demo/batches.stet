// The batch loop that README.md shows. A test checks that the two are the same.
import clock
import ratelearner { Learner, Outcome }

data Interrupted {}

fn send_all(edit learner: Learner, items: Int, send_batch: fn(Int) -> (Outcome, Duration)) {
  var items_left = items
  while items_left > 0 {
    var sent = Clock.now()
    var size = min(learner.room(sent), items_left)

    // With no room, plan a call that goes beyond it. That waits for room, or is a probe.
    if size == 0 {
      size = 1
      plan = learner.next_call(sent, size)
      if clock.sleep_until(plan.at) is not :woke { fail Interrupted {} }
      sent = max(Clock.now(), plan.at)
    }

    (outcome, wait) = send_batch(size)
    learner.report(max(Clock.now(), sent), size, outcome, wait, sent)
    if outcome is :accepted { items_left -= size }
  }
}
