# ratelearner
This Stet package is for programs that call a service which refuses excess calls without saying what
its limit is. It works out the limit from the calls that are accepted and refused, and tells you
when to make each call, so that you use nearly all of the quota and are seldom refused.

You list the window lengths that seem plausible, such as a second, a minute and an hour. The learner
tries each one as a *sliding* window, which always ends at the present, and as a *fixed* one, which
starts afresh at set times. For each of those candidates it keeps a lower and an upper bound on the
quota, and it drops any that your results contradict. The rest are the *survivors*. If none is left,
it starts over.

A call that's within every survivor's lower bound is *safe*. Any other call is a *probe*, which may
be refused, and is how the learner finds out more. It can also [size a batch](#sizing-a-batch), and
learn [several limits](#several-limits) at once. It never reads the clock, sleeps or makes a call
itself.

## Finding a limit
In your own project, run `stet add PATH_TO_THIS_FOLDER local/ratelearner`. Then save this as
src/main.stet, and run `stet run src/main.stet`. For each call, it asks the learner for a time,
sleeps until then, and reports what happened.

```stet
import clock
import local/ratelearner { Learner, Options, Outcome }

data Interrupted {}

// This pretend service takes five calls in any two seconds. Make your own call here instead, and
// return its outcome and any wait that the service asked for.
fn call_service(edit accepted: List<Moment>) -> (Outcome, Duration) {
  now = Clock.now()
  accepted.retain(at => now - at < 2s)
  if accepted.size >= 5 { return (:refused, 0s) }
  accepted.push(now)
  (:accepted, 0s)
}

fn main() {
  var learner = Learner.new([1s, 2s, 1m], Options { clock_skew: 50ms })
  var accepted = List<Moment>()
  for _ in 0..30 {
    plan = learner.next_call(Clock.now(), cost: 1)
    if clock.sleep_until(plan.at) is not :woke { fail Interrupted {} }

    // Each max keeps the times in order if the clock is set back.
    sent = max(Clock.now(), plan.at)
    (outcome, wait) = call_service(edit accepted)
    learner.report(max(Clock.now(), sent), 1, outcome, wait, sent)
  }

  for survivor in learner.survivors() { Console.print("Still fits: {survivor}") }
}
```

After about 11 seconds, it prints the one candidate that's left:

```
Still fits: 5 per sliding 2s
```

Report a call as `:accepted` if the service charged for it, even if the answer was an error such as
a 404. Report it as `:refused` if it was over the quota, as with a 429. Anything else, such as a
lost connection, is an `:unrelated_error`. Give a wait of your own with one of those, or the next
call may come at once.

## Running the demo, the tests and the proofs
Run these commands in this folder.

| Command | What it does |
|-|-|
| `stet run demo/first.stet` | Runs the example above. |
| `stet run demo/main.stet` | Runs the demo, which finds the same limit and prints each call on the way. |
| `stet test` | Runs the tests in every .tests file. |
| `stet test --thorough --scripts` | Runs them on more inputs, and also runs the scripts in test/. |
| `stet prove --thorough` | Proves the claims. This takes a minute or two. |

A change has to pass the last two.

**tests/** holds ordinary tests, which see only what a user can and never wait in real time. They're
worked examples, callers of simulated services, and a comparison with a slow model. The top of each
file says what belongs there. Other tests are beside the code that they cover, as ratelearner.tests
is. **test/** holds scripts, which are whole programs that run the package at full size and check
that it stays fast. They only run with `--scripts`.

## What's proved and what's only tested
These are proved for every input. [The proofs in detail](#the-proofs-in-detail) has the full list.
- A survivor's bounds hold exactly the quotas that explain your results since the learner last
  started over, and it starts over only when nothing that you listed explains them.
- A call that isn't marked as a probe is safe, and a safe call is held back only by a wait that the
  service asked for, or while your clock is behind your own reports.
- If the service has one limit that doesn't change, and you listed its window, that limit is never
  ruled out and no safe call is refused. That rests on the three assumptions below.
- No call is planned before the end of a wait that you reported, and an unrelated error teaches
  nothing about the quota.
- Probes come at just the times that [Probes](#probes) gives.

These are only tested:
- The learner finds a service's limits, uses nearly all of its quota, is seldom refused and notices
  a raise within an hour. That's tested against simulated services. They and the slow model have
  their own definitions of the windows.
- `most_limits` changes no answer while one limit is enough.
- The loop in [Sizing a batch](#sizing-a-batch) sends ten minutes' worth of items within fifteen,
  with quotas from 1 to millions.
- The defaults, the order of the survivors, the error that each failure gives and all the messages
  are as they should be.
- The learner stays fast at full size, and a settled one's stored refusals don't pile up. It's
  proved that old calls are dropped.

The figures in this file, including those for memory, were only measured.

### What the proofs assume
They assume three things about a real service. If one is false, the real limit may be ruled out, and
safe calls may be refused.
1. **Its quota is used by just the calls that this learner has recorded as accepted.** That's false
   if another client or an earlier run of your program has used some. It's also false if a call was
   charged, but you reported it as an unrelated error, as after a timeout, or its report failed.
2. **It judged each call between the two times that you reported.** If you give no sending time,
   that means just as it was answered.
3. **Its clock is within `clock_skew` of yours.** With a fixed window, it may be off by a different
   amount at each call. With a sliding one it has to be off by the same amount.

## Calls and options
| Call | What it does |
|-|-|
| `Learner.new(lengths, options)` | Starts with no evidence. It fails if there's no length, if a length or an option is out of range, or else if there are [too many combinations](#the-cap). |
| `next_call(now, cost)` | Returns the earliest sensible time `at`, and `is_probe` if the call isn't known to be safe. |
| `next_safe_call(now, cost)` | Returns the earliest safe time, for a call that mustn't be a probe, or none if there isn't one. |
| `room(now)` | Returns the most that a call made at `now` can cost and still be safe, or 0 if none can be made safely then. |
| `report(at, cost, outcome, wait, sent)` | Takes `:accepted`, `:refused` or `:unrelated_error`, with the time of the answer, any Retry-After, and the time of sending, which is otherwise taken to be `at`. It fails on an acceptance or a refusal that was sent after its own answer or before the last one's, or if its cost and that of every call ever accepted would overflow an Int. |
| `combinations()` | Lists the surviving combinations, each with its `limits`, shortest first. While one limit explains everything, each has just one. |
| `survivors()` | Lists each window that's in a surviving combination, with its `window`, and the `lower` and `upper` bounds of the quotas that it can have in any of them. |
| `restarts`, `wait_until` | How often it has started over, and when the service's waits end. |

| Option | Default | What it sets |
|-|-|-|
| `fixed_offsets` | `[0s]` | Where fixed windows may begin. `0s` is on the UTC minute, hour or day, and `8h` would suit a day that begins at 08:00 UTC. |
| `clock_skew` | `0s` | How far the service's clock may be from yours. Both learning and pacing allow for a fixed window that ends that much sooner or later. |
| `shortest_pause`, `longest_pause` | `1s`, `10m` | How long probes stop after a refusal. |
| `most_limits` | `1` | The most limits that the service may have at once: 1, 2 or 3. Its type allows no other number, so check one from outside with `LimitCount.of(n)`. |

## Limits
- Use one learner for each quota, make one call at a time, and report them all. It knows nothing of
  calls that are still in flight, or of other clients.
- If the service has more limits than `most_limits`, two of the same length, a token bucket, or a
  length or an offset that you didn't list, the learner may keep starting over, or settle on limits
  that aren't the real ones. It still paces, with more refusals and fewer calls.
- If your clock is set back, no call is planned until it reaches the latest report's time again,
  however long that takes. To go on sooner, make a new learner, once `wait_until` has passed.
- Some services give a reset time, in seconds since 1970. If you pass that as a wait, every call is
  held for decades, and only a new learner clears it.
- A call that's larger than the whole quota is planned as a probe, and holds up those that you've
  queued behind it. With one such call in 200, 22% of the quota was used.
- A service that charges for refusals can lock you out, since the probes keep its window full.
  Against 5 per sliding hour, 5 calls of a possible 240 were accepted in two days.
- A clock that drifts makes the learner start over against a long sliding window. `clock_skew`
  doesn't help, since it only allows for the ends of fixed windows.
- Memory is in proportion to the calls in your longest window. With a million of them, a whole
  program took 46 MB, and 2 to 4 µs to plan and report each call.
- Time is in proportion to the candidates. With four lengths and every minute of the day as an
  offset, each call took up to 1 ms.
- Once one limit isn't enough, time and memory can grow as the square of the candidates, or with
  three limits as the cube, up to [the cap](#the-cap). List only the lengths and offsets that you
  need.

## Sizing a batch
If your service charges for each item, ask for the *room*, and send that many at once, with some
extra to learn from. Here `send_batch` is your own call, like `call_service` in the first example.

```stet
fn send_all(edit learner: Learner, items: Int, send_batch: fn(Int) -> (Outcome, Duration)) {
  var items_left = items, extra = 1
  while items_left > 0 {
    plan = learner.next_call(Clock.now(), cost: 1)
    if clock.sleep_until(plan.at) is not :woke { fail Interrupted {} }
    sent = max(Clock.now(), plan.at)

    // Add as much extra as can go without waiting. The plan leaves at least one item in all.
    room = learner.room(sent)
    while extra > 0 and learner.next_call(sent, room + extra).at > sent { extra /= 2 }
    size = min(room + extra, items_left)

    (outcome, wait) = send_batch(size)
    learner.report(max(Clock.now(), sent), size, outcome, wait, sent)
    if outcome is :accepted { items_left -= size }
    extra = max(1, if outcome is :accepted { extra * 2 } else { extra / 2 })
  }
}
```

**A caller who never goes beyond the room never probes,** so its lower bounds stay at 0, and so does
its room. This loop's extra doubles with each acceptance and halves otherwise, so its batches grow
toward the quota. Against 10,000 items a minute it sent 1,000 items in 10 calls, and 100,000 within
ten minutes. Those took 199 calls if the minute was sliding, and 60 if it was fixed. Against 1 a
minute it sends them one by one. If your service also has a largest batch, add that to the `min`.
The loop is in demo/batches.stet.

The room is the least that any survivor's lower bound has left, after the accepted calls that may
still count against it, allowing for `clock_skew`. It's 0 before any acceptance, during a wait that
the service asked for, and at a time before the answer of the last acceptance or refusal. The pause
after a refusal doesn't lower it. Asking can't fail and reserves nothing, so ask again after each
report. It takes about as long as `next_safe_call`: with four lengths and one offset, 0.1 µs with
ten recent calls and 0.6 µs with a million.

## Several limits
For a service that may allow, say, 5 calls a second and also 100 a minute:

```stet
var learner = Learner.new([1s, 10s, 1m, 1h], Options { clock_skew: 50ms, most_limits: 2 })

// Plan and report the calls as in the first example, and then:
for combination in learner.combinations() {
  Console.print("{combination}")  // 5 per sliding 1s and 100 per sliding 60s
}
```

A *combination* is up to `most_limits` listed windows, all of different lengths, each with its own
quota. It *fits* if some quotas explain every result since the learner last started over: all of
them for an acceptance, and at least one for a refusal. Those that fit with the fewest windows
*survive*, so while one limit explains everything, the option changes nothing. Moving on to more
windows keeps all the evidence. The learner starts over, with single limits again, only when no
allowed combination fits. A call that was planned as safe may be refused once for each limit beyond
the first, since nothing shows that a limit is there until it refuses a call.

These figures are from simulated services, with the lengths and the skew above, and answers that
took 20 to 80 ms.

**Time.** This is the mean time to plan and report a call over the first six hours, with every hour
of the day as an offset, in five runs. Those 24 offsets all give the same windows, which makes for
the most combinations. With one offset, a call took about 1 µs.

| The service's limits | `most_limits` | Combinations left | Mean | Slowest call |
|-|-|-|-|-|
| 100 a minute, sliding | 1 or 3 | 1 | 6 to 8 µs | 2 ms |
| 5 a second and 100 a minute, sliding | 2 | 1 | 8 to 9 µs | 1 ms |
| The same, fixed | 2 | 576 | 11 to 12 µs | 2 ms |
| Those and 2,000 an hour, sliding | 3 | 1 | 7 µs | 1 ms |
| The same, fixed | 3 | 13,824 | 27 to 30 µs | 2 ms |

Refusals that add nothing aren't kept. Over four months and 17,000 refusals, the last of those took
13 µs a call in each month, and the program's peak stayed at 2.3 MB.

**A limit that isn't listed.** The option doesn't find it. The learner goes on starting over, and
may show a combination for a service that has one limit. It used about as much of the quota or a
little less, with more refusals or fewer, depending on the service. Each range is over 20 runs of
two hours, with the default offset.

| The service's limit | `most_limits` | Quota used | Refusals | Not probes | Restarts |
|-|-|-|-|-|-|
| 100 per sliding 30s | 1 | 54 to 57% | 122 to 200 | 4 to 10 | 15 to 26 |
| | 2 or 3 | 54 to 57% | 146 to 236 | 5 to 10 | 16 to 32 |
| 100 per fixed 30s | 1 | over 99% | 61 to 406 | 3 to 36 | 8 to 83 |
| | 2 or 3 | 90 to 98% | 270 to 577 | 25 to 60 | 42 to 104 |
| 5 per sliding 2s | 1 | 69 to 78% | 538 to 1,641 | 197 to 680 | 260 to 895 |
| | 2 | 63 to 73% | 473 to 1,061 | 162 to 346 | 129 to 289 |
| | 3 | 61 to 67% | 344 to 1,006 | 86 to 268 | 70 to 205 |

## The cap
With `most_limits` above 1, `Learner.new` fails with `:too_many_combinations` if there are more than
**4,000,000** allowed combinations, of all sizes together. Each length has one sliding window, and a
fixed one for each offset. A length or an offset that's listed twice counts once. If you meet the
cap, list fewer offsets or lengths, or allow fewer limits.

These setups are just under it. Each figure is the worst from runs of a minute or so, against
services that leave the most combinations, or that make the learner search again and again. The
memory is the whole program's peak.

| Lengths | Offsets | Limits | Slowest `report` | Slowest `next_call` | Memory |
|-|-|-|-|-|-|
| 1 | 3,999,999 | 3 | 1.3 s | 0.5 s | 660 MB |
| 2 | 1,998 | 2 or 3 | 0.3 s | 0.4 s | 450 MB |
| 3 | 156 | 3 | 0.5 s | 0.7 s | 430 MB |
| 4 | 96 | 3 | 0.2 s | 0.3 s | 190 MB |
| 288 | 0 | 3 | 1.8 s | under 1 ms | under 15 MB |
| 2,827 | 0 | 2 | 0.9 s | under 1 ms | under 15 MB |

So the worst call took 1.8 s. The worst memory was **780 MB**, when `combinations()` listed the
third row's 3.8 million. With one limit there's no cap.

## Probes
Until the first refusal nothing is held back, and each call that goes beyond what has been seen is a
probe. After a refusal, safe calls carry on, but probes pause. The pause doubles, up to
`longest_pause`, with each refusal that comes after it's over. It's reset when the learner starts
over or moves on to more windows, or an acceptance raises some survivor's lower bound. After the
pause, the next probe comes as soon as it's within all the upper bounds of some one surviving
combination, however the skew falls. If it's within none, it comes anyway after four pauses (at most
`longest_pause`), which is how a raised quota is noticed. So a caller who always wants more than the
quota settles down to one refusal every 10 to 20 minutes, as long as the learner doesn't start over.

**Trials.** A probe that's within all the *lower* bounds of some one surviving combination is a
*trial*. Either it's accepted, or it rules that combination out. So once the pause is more than four
times `shortest_pause`, a trial waits only for `shortest_pause`, and a wrong survivor doesn't set
your pace. But if the refused call was itself within a surviving combination's lower bounds, trials
wait for one whole pause.

**Turns.** Each refusal passes the turn to the next longer surviving length, or from the longest
back to the shortest. Once four pauses reach `longest_pause`, a probe that isn't a trial is put off
until it's safe under the survivors of all the other lengths, so that one limit doesn't hide a raise
of another. It's only put off if that time comes within twice `longest_pause` of the last refusal.

**Ends of windows.** A call within `clock_skew` of the end of a fixed window can't raise that
window's lower bound. So if the shortest pause, one pause or four would end there, and the window
survives and is longer than twice the skew, the wait lasts until one skew after that end. With
several such ends it takes the latest, and it's moved only once. That doesn't affect the doubling.

**The longest hold.** No call is held beyond twice `longest_pause` after the last refusal, which is
20 minutes by default, or `longest_pause` plus twice the skew if that's more. Only a wait that the
service asked for, or a clock that's behind the reports, holds one for longer.

With the default pauses and 5 calls a second, a raise of 100 a minute to 200 was noticed within 29
minutes in each of 1,000 runs, fixed or sliding, with or without Retry-After.

### What probes can't do
- **Tell survivors apart that always run out together.** If your calls only just fill a sliding
  minute, it may never be full after a quiet second, so "1 per sliding 1s" may survive for good.
  `next_call` still uses about 98% of the quota, but marks most calls as probes, and `room` and
  `next_safe_call` keep to the slower pace.
- **Learn more than the timing shows.** If answers are slow or the skew is large beside the *real*
  window, its lower bound stays under its quota. See [Delay and skew](#delay-and-skew).
- **Notice a raise of a limit that isn't holding you back.** A probe only tests a limit that you've
  filled at some time in its turn. A raised hourly quota took up to an hour. A raised shorter limit,
  while a longer sliding one set the pace, could take hours, and with three sliding limits it was
  often still unnoticed after ten.
- **Notice anything during a wait** that the service asked for, or while you make no calls.

## Delay and skew
The service may have judged a call at any moment from its sending to its answer, and for a fixed
window, up to `clock_skew` sooner or later still. A quota is kept if some such timing explains each
result. So if you report both times, delay and skew can slow you down, but don't rule out the real
limit.

This is the first hour against a simulated limit of 5 calls a second, with the lengths 1s, 10s, 1m
and 1h, and answers that took 20 to 260 ms. Each range is over 40 runs. The learner never started
over, and only probes were refused.

| `clock_skew` | Sliding: quota used | Refusals | Fixed: quota used | Refusals |
|-|-|-|-|-|
| `0s` | 86% | 13 | over 99% | 13 to 14 |
| `50ms` | 86% | 13 to 14 | 99% | 13 to 14 |
| `300ms`, with the clocks up to 200 ms apart | 86% | 13 to 20 | 66 to 73% | 13 to 23 |
| `500ms` | 86% | 13 | 24 to 26% | 13 to 15 |
| `1s` | 86% | 13 | 16 to 19% | 13 to 17 |

- Delay costs a sliding window about one answer's time in each length, since a call is paced from
  the answers to the earlier ones.
- Keep `clock_skew` well under half of your shortest length, and don't raise it to cover slow
  answers. At half or more, no two calls are ever known to have shared that fixed window, so its
  lower bound stays at the cost of one call. While it survives, it holds safe calls to that pace,
  and if it's the real window, trials don't help. That gets worse as probes get rarer: over ten
  hours with `500ms`, 12% of a fixed quota was used. Limits of 100 and 300 a minute lost under 1% to
  a skew of `1s`.
- Without sending times, slow answers rule out the real limit again and again. With no skew, those
  runs started over up to 145 times and had up to 333 refusals, and some weren't probes.

## The proofs in detail
The claims are on the functions in ratelearner.stet, and proved.stet has the laws that tie several
calls together. They use these terms:
- A quota *explains* an acceptance or a refusal if some timing of that call and the earlier ones
  gives that result. One timing needn't serve all the results.
- A combination is *allowed* if it has up to `most_limits` listed windows, all of different lengths.
  It *fits* if some quotas explain every result since the learner last started over.
- A call is *safe* if its cost, added to the accepted calls that may still count, is within every
  survivor's lower bound. That allows for each fixed window ending up to `clock_skew` sooner or
  later. In the claims this is `is_safe_despite_skew`. The one named `is_safe` leaves out the skew,
  and so says less.

What's said here about a real service rests on [three assumptions](#what-the-proofs-assume).

**Learning**
- `Learner.new` fails just when there's no length, a length or an option is out of range, or it's
  over the cap. That goes by a formula for the number of combinations, which is only tested.
- There's always a surviving combination. The list has just the allowed ones that fit with the
  fewest windows, each once. Each limit's bounds hold exactly the quotas that it can have in that
  combination, even though the learner doesn't store every call.
- The survivors are the windows of those combinations, each once, and each is one that you listed. A
  survivor's bounds hold exactly the quotas that it can have in any of them.
- If a service's limits are an allowed combination and don't change, the learner never starts over.
  That combination survives, unless one with fewer windows fits. So if the service has just one
  limit, that's never ruled out.
- An unrelated error, or a report that fails, changes nothing but the wait.
- The learner starts over exactly when no allowed combination fits. It then goes back to single
  limits, and still counts the earlier calls.

**Pacing**
- No call is planned before the end of any wait that was reported, even by a report that failed.
- A call that isn't marked as a probe is safe, even if it's made late, so long as no other is made
  first. So is one that's made at or after the time from `next_safe_call`.
- A service accepts a safe call if its limits are a surviving combination, with quotas within the
  bounds, however long this call and the earlier ones take.
- If its limits are any allowed combination and don't change, at most one safe call is refused for
  each limit beyond the first.
- A safe call is never marked as a probe, and is held back only by a wait, or while your clock is
  behind the reports. At any other time when a call is held, some survivor could have refused it.
  That allows for a service's clock that jumps about within the skew, so if it's steady, you may
  wait longer than you need to.
- A probe comes just when it's due, the pause doubles, is moved and is reset, and the turn passes
  on, as [Probes](#probes) says.
- A probe is at least `shortest_pause` after the last refusal, and `next_call` holds no call beyond
  the longest hold that's given there.
- A call that's within the lower bounds of any one surviving combination isn't held beyond four
  times `shortest_pause` plus twice the skew after a refusal, unless the refused call was within
  some such bounds too. A wait, or a clock that's behind the reports, still holds it.

**The room**
- It's just what [Sizing a batch](#sizing-a-batch) defines it to be, and it's 0 in the three cases
  that are listed there.
- A cost is within the room just if `next_call` would plan it for that very time, and not as a
  probe. So a call that costs from 1 up to the room is safe, even if it's made late, so long as no
  other is made first. A service accepts it on the same terms as any other safe call.

**Where they stop**
- The proofs take `Window.counts` in src/window.stet as the meaning of a fixed and a sliding window.
- A wait or a pause that would outlast the last `Moment`, in the year 20237, ends there.
- Every index and sum is proved to be in range, except that overflow of `restarts` is checked at run
  time. Passing a cost of less than 1, such as a room of 0, is a panic. So is a `most_limits` other
  than 1, 2 or 3.
