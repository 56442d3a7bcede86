// The first example in README.md. A test checks that the two are the same.
import clock
import ratelearner { Learner, Options, Outcome }

data Interrupted {}

// This pretend service takes five calls in any two seconds. Make your own call here instead, and
// return its outcome and any wait that the service asked for.
fn call_service(edit accepted: List<Moment>) -> (Outcome, Duration) {
  now = Clock.now()
  accepted.retain(at => now - at < 2s)
  if accepted.size >= 5 { return (:refused, 0s) }
  accepted.push(now)
  (:accepted, 0s)
}

fn main() {
  var learner = Learner.new([1s, 2s, 1m], Options { clock_skew: 50ms })
  var accepted = List<Moment>()
  for _ in 0..30 {
    plan = learner.next_call(Clock.now(), cost: 1)
    if clock.sleep_until(plan.at) is not :woke { fail Interrupted {} }

    // Each max keeps the times in order if the clock is set back.
    sent = max(Clock.now(), plan.at)
    (outcome, wait) = call_service(edit accepted)
    learner.report(max(Clock.now(), sent), 1, outcome, wait, sent)
  }

  for survivor in learner.survivors() { Console.print("Still fits: {survivor}") }
}
