// Sends 30 messages through a pretend service, and finds out its limit on the way.
import clock
import ratelearner { Learner, Options, Outcome }

data Interrupted {}

// Its secret is that it takes five calls in any two seconds.
type Service { accepted: List<Moment> = [] }

fn Service.send(edit self) -> Outcome {
  now = Clock.now()
  @accepted.retain(at => now - at < 2s)
  if @accepted.size >= 5 { return :refused }
  @accepted.push(now)
  :accepted
}

fn main() {
  var service = Service {}, delivered = 0
  var learner = Learner.new([1s, 2s, 1m], Options { clock_skew: 50ms })
  start = Clock.now()
  while delivered < 30 {
    plan = learner.next_call(Clock.now())
    if clock.sleep_until(plan.at) is not :woke { fail Interrupted {} }

    // Each max keeps the times in order if the clock is set back.
    sent = max(Clock.now(), plan.at)
    outcome = service.send()
    learner.report(max(Clock.now(), sent), 1, outcome, sent: sent)
    if outcome is :accepted { delivered += 1 }

    elapsed = (Clock.now() - start).float_seconds().to_fixed(1)
    Console.print("{elapsed}s {if plan.is_probe { "probe" } else { "safe " }} {outcome}")
  }

  for survivor in learner.survivors() { Console.print("Still fits: {survivor}") }
}
