# Reviews

## 2027-01-06, at 55ce5e1
I found two bugs. Neither is a wrong answer from the learner.

### What I tried
All of it was from a separate project that imports the package.
- 60,000 drawn reports against a brute-force model of my own, with ties, skew, slow and out-of-order
  answers, waits, repeated lengths, negative times and offsets, and one to three limits. Every
  combination, survivor, restart, plan, safe time and room agreed.
- 261 eight-hour runs against services with known limits. Some had a quota that was raised, cut or
  partly spent, a stray refusal, or 20 minutes of refusals. In its last three hours, every run used
  at least 80% of the quota.
- The largest and smallest times, lengths, offsets, skews and waits, with huge costs. None panicked.
- Up to 86,400 offsets, and a million recent calls. With those calls `room` took about 0.5 µs,
  whatever the quota. `next_safe_call` took 0.07 µs there, for a call that was safe at once.
- README.md's batch loop, and the gaps that README.md and NOTES.md name.

### Bugs
**1. README.md's batch loop sends one item at a time, and may never learn the quota.**
- *Input:* the loop under "Sizing a batch", with the first example's learner (`[1s, 1m, 1h]`, a skew
  of 50ms). The service allows 10,000 items a minute, sliding or fixed, and answers in 100 ms.
- *Right answer:* batches that grow toward the quota. The ticket asks README.md to show a batch being
  sized, and README.md says that this loop plans the larger calls that learn the quota. This quota
  allows 100,000 items in about ten minutes.
- *What it did:* its 1,000 items took 1,000 calls of one item each. With 100,000 items it made
  100,000 calls in 2 h 47 min, which is 6% of the quota. It was never refused, and ended with "at
  least 599 per sliding 60s". Against 100 per sliding minute it did find the quota, but still never
  sent two items together.

**2. With three limits allowed and many offsets, one report takes seven minutes.**
- *Input:* `Learner.new([1s, 1m, 1h, 24h], …)` with every minute of the day as an offset (1,440) and
  `most_limits: 3`. Report a refusal, and then an acceptance 4 s later, each of cost 1. That's what
  a program sees if it starts while its quota is spent.
- *Right answer:* start over promptly. There are only two calls, and no combination fits, so there's
  no long list to make. README.md warns that time can grow as the cube of the offsets, but its
  figures are 1 ms a call for these offsets, and 1.8 ms for three real limits with 96. Here the
  service needn't even have a second limit.
- *What it did:* the second `report` took 416 s, and then rightly started over. It took 0.4 ms with
  `most_limits: 1`, 0.26 s with 2, and 3.7 s with 3 and 288 offsets. Against an unlisted 100 per
  fixed 30s, with a skew of 50ms, the 103rd report stalled too, and I stopped it after 90 s.

### Known gaps that could hurt a user, for the owner to decide
1. **Several real limits with many offsets can use up memory.** I gave bug 2's learner a skew of
   50ms, and fixed limits of 5 a second, 100 a minute and 1,000 a day. It passed 4 GB during one
   report, and I stopped it. Two limits, 60 a minute and 1,000 a day, took 430 MB and up to 1.1 s a
   call. Should there be a cap?
2. **A lost answer to a call that was charged rules out the real limit.** A caller can't tell whether
   a call that timed out was charged. With 100 per sliding minute, and 1% of the answers reported as
   unrelated errors, two hours had 97 restarts and 450 refusals, 55 of them not probes. With none
   lost, there were 23 refusals, all probes. Should there be an outcome for "may have been charged"?
3. **A call that overlaps another isn't counted.** With a sliding 10s and a lower bound of 5, calls
   that cost 2 and 3 were sent together and accepted. The second report failed, and the room was
   then 3, though all 5 were spent.
4. **One bad time holds every call.** A reset time that was passed as a wait held calls for 57 years,
   and one report dated a year ahead held them for a year. Only a new learner clears either.
5. **Unrelated errors get no pause.** After 1,000 with no wait, the next call is still planned at
   once, so a service that's down is hammered unless the caller gives a wait.
6. **A cost of 0 panics.** That's easier to reach now, as in `next_call(now, learner.room(now))`. So
   does an unchecked `most_limits` of 4 from outside.
7. **A large skew wastes the quota without warning.** With 5 per sliding second, a skew of 1s used
   36% of the first hour's quota, and 50ms used 95%.
8. **Once the total cost would overflow, reports fail but room is still offered.** That took 93 calls
   that cost 10^17 each, so it's unlikely to matter.

On the open question in NOTES.md: the room is 0 during a wait, and comes back just as the wait ends.
I read SPEC.md the same way.

## 2027-01-06, at c53add3
I found two more bugs. In each, the learner paces at half the quota or less for a day or more,
without warning, though the real limits are listed and every call is reported properly. Neither
breaks a claim, since no claim says that probing ever learns anything. The two bugs above are still
open.

### What I tried
The last review checked the learner's answers, so I looked at what a caller gets from them over time.
It was from a separate project, with simulated services and a caller who always has more to send.
- 84 four-day runs with one to three limits, windows of up to a day and mixed costs, with and without
  Retry-After. None started over, and none had more safe calls refused than README.md allows.
- 1,500 four-hour runs with drawn quotas and answers of 4 ms to 4 s, each against a learner that was
  given only the right length. All but five sent at least 97% as much. The worst led to bug 1.
- 960 six-hour runs with one to three limits, after a cut, a raise, a stray refusal or 30 idle hours.
  All but two sent at least 90% as much as a new learner. Those two led to bug 2.
- Three months of three limits, 24 offsets and costs of 1 to 20,000. It got no slower.
- Token buckets, windows that begin at the first call, and two clients on one quota. Each used at
  least 99% of the quota, though a bucket refused up to 27% of the calls.
- The demo, and `stet prove deps` in the user's project. Both work.

### Bugs
**1. With half-second answers and Retry-After, it settles at 44% of the quota.**
- *Input:* README.md's first learner (`[1s, 1m, 1h]`, a skew of 50ms), planning and reporting as its
  loop does. The service allows 100 per sliding minute and answers in 550 ms. Each refusal has a true
  Retry-After, rounded up to a second, which is passed as the wait.
- *Right answer:* about 142,700 calls a day. README.md says that delay costs a sliding window about
  one answer's time in each length, which is 1% here. The same caller gets that many if it ignores
  Retry-After, or doesn't list `1s`. The waits themselves come to under three minutes a day.
- *What it did:* 64,929 calls were accepted on the first day, and 63,777 on the tenth. It never
  started over, and "1 per sliding 1s" still survived beside "100 per sliding 60s". SPEC.md does
  ask for pacing under every survivor, but ten days of probes never told those two apart.
- *Nearby,* in ten runs of ten hours each: answers of 500 to 600 ms used 46%, with or without the
  skew, and 150 a minute with answers of 340 to 400 ms used 63%. Answers of 400 to 700 ms, or a fixed
  minute, used at least 98%. Fast answers do it too, with a skew of 1s and `10s` also listed: against
  1,000 per sliding minute, seven runs used 12%, and against 100, one used 28%. README.md says that
  100 a minute lost under 1% to that skew, as it did in every run without Retry-After.

**2. With two fixed limits, a raised quota can go unnoticed for more than a day.**
- *Input:* the learner under "Several limits" (`[1s, 10s, 1m, 1h]`, a skew of 50ms, `most_limits: 2`).
  The service allows 5 per fixed second and 100 per fixed minute. It judges each call 25 ms after
  it's sent, and answers at 50 ms, with no waits. Start at `Moment.from_seconds(1_800_000_000)`,
  and 24 hours later raise the 100 to 200.
- *Right answer:* it's noticed within a probe or a few. README.md says that the probe every ten
  minutes "is how a raised quota is noticed". The same raise at 72 hours took 9 minutes, and with only
  the minute's limit, each of 120 raises took at most 10.
- *What it did:* it kept to 100 a minute for 26 h 39 min, while 159 probes in a row were refused.
- *Nearby:* with answers of 20 to 80 ms, I tried the raise on each of 30 days. On ten of them it took
  over nine hours, and at worst 37. With Retry-After the worst was 43 hours. With two sliding limits
  the worst was 21 minutes, or 4.5 hours with Retry-After.

### Known gaps that could hurt a user, for the owner to decide
1. **A call that's larger than the whole quota holds up the rest.** It's planned as a probe, up to
   ten minutes away, and its `Plan` looks like any other probe's. Against 1,000 per sliding minute,
   I sent calls of cost 10 in order, but every 200th cost 2,000 and was dropped once refused. That
   used 21% of the quota, and with every 20th, 2%. Should a plan say that no survivor allows the call?
2. **A service that counts refused calls can lock the caller out for good.** NOTES.md assumes that
   it doesn't. Against 5 per sliding hour, the six probes an hour kept the window full, and 5 calls
   of a possible 240 were accepted in two days. Against 100 a minute it used 70%, with 1,400 restarts.
3. **A clock that drifts rules out a long sliding window.** Against 1,000 per sliding hour, with the
   caller's clock 20 parts in a million fast, four days had 94 restarts and 47 refused safe calls. It
   still used 96% of the quota. No option allows for this, since the skew is only for fixed windows.
4. **Many lengths are slow with three limits,** though README.md only warns of offsets there. With
   1 to 60 seconds, 1 to 60 minutes and one offset, against a token bucket, a call took up to 29 ms
   on average and 0.54 s at worst. With one limit the average was 18 µs.
