# ratelearner
A Stet package for calling a service that refuses excess calls without saying what its limit is.
You list plausible window lengths, and report how each call went. For each length, as a fixed and as
a sliding window, the learner keeps bounds on the quota and drops the candidates that the evidence
contradicts. It tells you when to make the next call, probes now and then, and starts over when
nothing fits. It never reads the clock, sleeps or makes a call itself.

Add it with `stet add PATH_TO_THIS_FOLDER local/ratelearner`, and then:

```stet
import clock
import local/ratelearner { Learner, Options, Outcome }

data Interrupted {}

// Make your own call here, and return its outcome and any wait that the service asked for. After an
// unrelated error, return a wait of your own, or the next call may come at once.
fn call_service() -> (Outcome, Duration) { (:accepted, 0s) }

fn main() {
  var learner = Learner.new([1s, 1m, 1h], Options { clock_skew: 50ms })
  for _ in 0..100 {
    plan = learner.next_call(Clock.now(), cost: 1)
    if clock.sleep_until(plan.at) is not :woke { fail Interrupted {} }
    (outcome, wait) = call_service()

    // The max keeps the reports in order if the clock is set back.
    learner.report(max(Clock.now(), plan.at), 1, outcome, wait)
  }

  for survivor in learner.survivors() { Console.print("{survivor}") }
}
```

demo/main.stet is a whole program, which finds a pretend service's limit in about 11 seconds.

| Call | What it does |
|-|-|
| `Learner.new(lengths, options)` | Starts with no evidence. It fails if there's no length, or a length or an option is out of range. |
| `next_call(now, cost)` | Returns the earliest sensible time `at`, and `is_probe` if the call isn't known to be safe. |
| `next_safe_call(now, cost)` | Returns the earliest safe time, for a call that mustn't be a probe, or none if there isn't one. |
| `report(at, cost, outcome, wait)` | Takes `:accepted`, `:refused` or `:unrelated_error`, with the time of the answer and any Retry-After. It fails on an acceptance or a refusal that's earlier than the last one, or if the total cost would overflow an Int. |
| `survivors()` | Lists the candidates that still fit, each with its `window`, `lower` and `upper`. |
| `restarts`, `wait_until` | How often it has started over, and when the service's waits end. |

| Option | Default | What it sets |
|-|-|-|
| `fixed_offsets` | `[0s]` | Where fixed windows may begin. `0s` is on the UTC minute, hour or day, and `8h` would suit a day that begins at 08:00 UTC. |
| `clock_skew` | `0s` | How far the service's clock may be from yours. Calls are paced as if a fixed window might end that much sooner or later. |
| `shortest_pause`, `longest_pause` | `1s`, `10m` | How long probes stop after a refusal. |

## Probes
Until the first refusal nothing is held back, and each call that goes beyond what has been seen is a
probe. After a refusal, safe calls carry on, but probes pause. The pause doubles with each refusal,
and is reset when a risky call is accepted or the learner starts over. The next probe then comes as
soon as some survivor might accept it. If none might, it comes anyway after four pauses (at most
`longest_pause`), which is how a raised quota is noticed. So a caller who always wants more than the
quota settles down to one refusal every ten minutes.

## Limits
- Use one learner for each quota, make one call at a time, and report them all. It knows nothing of
  calls that are still in flight, or of other clients.
- A candidate is one limit. If the service has two at once, or a length or an offset that you didn't
  list, the learner keeps starting over. It still paces, with more refusals and fewer calls.
- Evidence is taken exactly as reported. Network delay or clock skew near the edge of a window can
  contradict the real limit, and that costs a restart.
- Memory is in proportion to the calls in your longest window. With a million of them, a whole
  program took 33 MB, and 2 µs to plan and report each call.

## What's proved
A *retained* call is an acceptance or a refusal since the learner last started over.
- There's always a survivor. Its bounds hold exactly the quotas that would have given every retained
  call its result, and no listed window is dropped while some quota would.
- A call that isn't marked as a probe is within every survivor's lower bound, even if it's made late,
  so long as no other is made first.
- If a listed window and some quota explain every report, that limit is never ruled out, and it
  accepts every call that isn't a probe.
- No call is planned before the end of any wait that was reported, even by a report that failed.
- An unrelated error changes nothing but the wait.
- The learner starts over exactly when nothing fits, and still counts the earlier calls.
- A probe is at least `shortest_pause` after the last refusal. No call is held for more than
  `longest_pause` after it, except for a wait or a clock that's behind the reports.
- With no `clock_skew`, no safe time is passed over, and no safe call is marked as a probe.

## What's only tested
Exactly when probes come and how far `clock_skew` delays a call are tested against a slow model.
That the learner finds a limit, uses all of it, is seldom refused and follows a change is tested
against simulated services. Memory and speed were measured with test/large.stet.
