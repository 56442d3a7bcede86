// The batch loop that README.md shows. A test checks that the two are the same.
import clock
import ratelearner { Learner, Outcome }

data Interrupted {}

fn send_all(edit learner: Learner, items: Int, send_batch: fn(Int) -> (Outcome, Duration)) {
  var items_left = items, extra = 1
  while items_left > 0 {
    plan = learner.next_call(Clock.now(), cost: 1)
    if clock.sleep_until(plan.at) is not :woke { fail Interrupted {} }
    sent = max(Clock.now(), plan.at)

    // Add as much extra as can go without waiting. The plan leaves at least one item in all.
    room = learner.room(sent)
    while extra > 0 and learner.next_call(sent, room + extra).at > sent { extra /= 2 }
    size = min(room + extra, items_left)

    (outcome, wait) = send_batch(size)
    learner.report(max(Clock.now(), sent), size, outcome, wait, sent)
    if outcome is :accepted { items_left -= size }
    extra = max(1, if outcome is :accepted { extra * 2 } else { extra / 2 })
  }
}
