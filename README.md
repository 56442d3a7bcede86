# ratelearner
A Stet package for calling a service that refuses excess calls without saying what its limit is.
You list plausible window lengths, and report how each call went. For each length, as a fixed and as
a sliding window, the learner keeps bounds on the quota and drops the candidates that the evidence
contradicts. It tells you when to make the next call, probes now and then, and starts over when
nothing fits. It never reads the clock, sleeps or makes a call itself.

Add it with `stet add PATH_TO_THIS_FOLDER local/ratelearner`, and then:

```stet
import clock
import local/ratelearner { Learner, Options, Outcome }

data Interrupted {}

// Make your own call here, and return its outcome and any wait that the service asked for. After an
// unrelated error, return a wait of your own, or the next call may come at once.
fn call_service() -> (Outcome, Duration) { (:accepted, 0s) }

fn main() {
  var learner = Learner.new([1s, 1m, 1h], Options { clock_skew: 50ms })
  for _ in 0..100 {
    plan = learner.next_call(Clock.now(), cost: 1)
    if clock.sleep_until(plan.at) is not :woke { fail Interrupted {} }

    // Each max keeps the times in order if the clock is set back.
    sent = max(Clock.now(), plan.at)
    (outcome, wait) = call_service()
    learner.report(max(Clock.now(), sent), 1, outcome, wait, sent)
  }

  for survivor in learner.survivors() { Console.print("{survivor}") }
}
```

demo/main.stet is a whole program, which finds a pretend service's limit in about 11 seconds.

| Call | What it does |
|-|-|
| `Learner.new(lengths, options)` | Starts with no evidence. It fails if there's no length, or a length or an option is out of range. |
| `next_call(now, cost)` | Returns the earliest sensible time `at`, and `is_probe` if the call isn't known to be safe. |
| `next_safe_call(now, cost)` | Returns the earliest safe time, for a call that mustn't be a probe, or none if there isn't one. |
| `report(at, cost, outcome, wait, sent)` | Takes `:accepted`, `:refused` or `:unrelated_error`, with the time of the answer, any Retry-After, and the time of sending, which is otherwise taken to be `at`. It fails on an acceptance or a refusal that was sent after its own answer or before the last one's, or if its cost and that of every call ever accepted would overflow an Int. |
| `survivors()` | Lists the candidates that still fit, each with its `window`, `lower` and `upper`. |
| `restarts`, `wait_until` | How often it has started over, and when the service's waits end. |

| Option | Default | What it sets |
|-|-|-|
| `fixed_offsets` | `[0s]` | Where fixed windows may begin. `0s` is on the UTC minute, hour or day, and `8h` would suit a day that begins at 08:00 UTC. |
| `clock_skew` | `0s` | How far the service's clock may be from yours. Both learning and pacing allow for a fixed window that ends that much sooner or later. |
| `shortest_pause`, `longest_pause` | `1s`, `10m` | How long probes stop after a refusal. |

## Probes
Until the first refusal nothing is held back, and each call that goes beyond what has been seen is a
probe. After a refusal, safe calls carry on, but probes pause. The pause doubles, up to
`longest_pause`, with each refusal that comes after it's over. It's reset when the learner starts
over, or an acceptance raises some survivor's lower bound. After the pause, the next probe comes as
soon as some survivor might accept it, however the skew falls. If none might, it comes anyway after
four pauses (at most `longest_pause`), which is how a raised quota is noticed. So a caller who
always wants more than the quota settles down to one refusal every ten minutes, as long as the
learner doesn't start over.

A call within `clock_skew` of the end of a fixed window can't raise that window's lower bound. So if
the wait of one pause or of four would end there, and the window survives and is longer than twice
the skew, the wait lasts until one skew after that end. With several such ends it takes the latest,
and it's moved only once. That may outlast `longest_pause`, and doesn't affect the doubling.

## Delay and skew
The service may have judged a call at any moment from its sending to its answer, and for a fixed
window, up to `clock_skew` sooner or later still. A quota is kept if some such timing explains each
result. So if you report both times, delay and skew can slow you down, but don't rule out the real
limit.

This is the first hour against a simulated limit of 5 calls a second, with the lengths 1s, 10s, 1m
and 1h, and answers that took 20 to 260 ms. Each range is over 40 runs. The learner never started
over, and only probes were refused.

| `clock_skew` | Sliding: quota used | Refusals | Fixed: quota used | Refusals |
|-|-|-|-|-|
| `0s` | 86 to 87% | 13 to 14 | over 99% | 13 to 14 |
| `50ms` | 86 to 87% | 13 to 14 | 99% | 13 to 15 |
| `300ms`, with the clocks up to 200 ms apart | 81 to 87% | 13 to 22 | 66 to 73% | 13 to 26 |
| `500ms` | 36% | 13 | 22 to 27% | 13 to 15 |
| `1s` | 33% | 13 to 14 | 14 to 18% | 13 to 15 |

- Delay costs a sliding window about one answer's time in each length, since a call is paced from
  the answers to the earlier ones.
- Keep `clock_skew` well under half of your shortest length, and don't raise it to cover slow
  answers. At half or more, no two calls are ever known to have shared that fixed window, so its
  lower bound stays at the cost of one call. While it survives, it holds safe calls to that pace,
  even if the real window slides. It gets worse as probes get rarer: over ten hours with `500ms`,
  11 to 13% of the quota was used. Limits of 100 and 300 a minute lost under 1% to a skew of `1s`.
- Without sending times, slow answers rule out the real limit again and again. With no skew, those
  runs started over up to 126 times and had up to 297 refusals, and some weren't probes.

## Limits
- Use one learner for each quota, make one call at a time, and report them all. It knows nothing of
  calls that are still in flight, or of other clients.
- A candidate is one limit. If the service has two at once, a token bucket, or a length or an offset
  that you didn't list, the learner may keep starting over, or settle on a limit that isn't the real
  one. It still paces, with more refusals and fewer calls.
- If your clock is set back, no call is planned until it reaches the latest report's time again,
  however long that takes. To go on sooner, make a new learner, once `wait_until` has passed.
- Memory is in proportion to the calls in your longest window. With a million of them, a whole
  program took 46 MB, and 2 to 4 µs to plan and report each call.
- Time is in proportion to the candidates. With four lengths and every minute of the day as an
  offset, each call took up to 1 ms.

## What's proved
A *retained* call is an acceptance or a refusal since the learner last started over. A quota
*explains* it if some timing of that call and the earlier ones gives its result. A call is *safe* if
it's within every survivor's lower bound, even when each fixed window may end up to `clock_skew`
sooner or later.

**Learning**
- There's always a survivor. Each is one of the windows that you listed, and appears once.
- A survivor's bounds hold exactly the quotas that explain every retained call, and no listed window
  is dropped while some quota would.
- If a service's limit is listed, its clock is within `clock_skew` of yours, and it judged each call
  between the two times that you reported, that limit is never ruled out, and the learner never
  starts over.
- An unrelated error, or a report that fails, changes nothing but the wait.
- The learner starts over exactly when nothing fits, and still counts the earlier calls.

**Pacing**
- No call is planned before the end of any wait that was reported, even by a report that failed.
- A call that isn't marked as a probe is safe, even if it's made late, so long as no other is made
  first. So is one that's made at or after the time from `next_safe_call`.
- A service accepts such a call if its limit is listed and explains the retained calls, and its
  clock is within `clock_skew` of yours, however long this call and the earlier ones take.
- No safe time is passed over, except for a wait or a clock that's behind the reports, and no safe
  call is marked as a probe. So `clock_skew` holds a call no longer than it has to: at any other
  time that's passed over, a service with some survivor's window and lower bound, and a clock within
  the skew, could have refused it.
- A probe comes just when it's due, and the pause doubles and is reset as [Probes](#probes) says.
- A probe is at least `shortest_pause` after the last refusal. `next_call` holds no call for more
  than `longest_pause` and twice the skew after it, except for a wait or a clock that's behind the
  reports.

## Where the proofs stop
- They're about the calls as you reported them. If you give no sending time, they assume that the
  call was judged just as it was answered.
- With a fixed window, the service's clock may be off by a different amount at each call. With a
  sliding one it has to be off by the same amount.
- They take `Window.counts` in src/window.stet as the meaning of a fixed and a sliding window.
- A wait or a pause that would outlast the last `Moment`, in the year 20237, ends there, and so
  does the service's clock.
- Every index and sum is proved to be in range, except that overflow of `restarts` is checked at run
  time. So is a cost of less than 1, unless your own code rules it out.

## What's only tested
- That the learner finds a limit, uses all of it, is seldom refused and follows a change is tested
  against simulated services. They and a slow model have their own definitions of the windows.
  The figures in [Delay and skew](#delay-and-skew) were only measured.
- The defaults, the order of the survivors, which error a failure gives, and all the messages.
- Memory and speed. It's proved that each recorded call either halves the list of calls or finds its
  newer half still recent, but what that costs was only measured, with the scripts in test/.
