// Paces three million calls against a quota of a million a day, and asks for the room before each.
// A call that took time in proportion to the calls in its window would make this run for hours.
import ratelearner { Learner }

const quota = 1_000_000

fn main() -> u8 {
  var learner = Learner.new([1s, 1m, 1h, 24h])
  var now = Moment.epoch(), day = now, used = 0, accepted = 0, refused = 0
  while accepted < 3 * quota {
    plan = learner.next_call(now + 1ms)
    now = plan.at
    if (learner.room(now) == 0) != plan.is_probe { panic("the room and the plan disagree") }
    if now >= day + 24h {
      day = now.round_down(24h)
      used = 0
    }

    learner.report(now, 1, if used < quota { :accepted } else { :refused })
    if used < quota {
      used += 1
      accepted += 1
    } else {
      refused += 1
    }
  }

  survivors = learner.survivors().map(survivor => "{survivor}")
  Console.print("{refused} refusals by {now}, leaving {survivors}")

  // Once the pause has grown, there are 144 refusals a day.
  is_right = survivors.has("1000000 per fixed 86400s") and learner.restarts == 0
  if is_right and refused < 350 and now < Moment.epoch() + 49h { 0 } else { 1 }
}
