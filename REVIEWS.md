# Reviews

## 2027-01-06, at 55ce5e1
I found two bugs. Neither is a wrong answer from the learner.

### What I tried
All of it was from a separate project that imports the package.
- 60,000 drawn reports against a brute-force model of my own, with ties, skew, slow and out-of-order
  answers, waits, repeated lengths, negative times and offsets, and one to three limits. Every
  combination, survivor, restart, plan, safe time and room agreed.
- 261 eight-hour runs against services with known limits. Some had a quota that was raised, cut or
  partly spent, a stray refusal, or 20 minutes of refusals. In its last three hours, every run used
  at least 80% of the quota.
- The largest and smallest times, lengths, offsets, skews and waits, with huge costs. None panicked.
- Up to 86,400 offsets, and a million recent calls. With those calls `room` took about 0.5 µs,
  whatever the quota. `next_safe_call` took 0.07 µs there, for a call that was safe at once.
- README.md's batch loop, and the gaps that README.md and NOTES.md name.

### Bugs
**1. README.md's batch loop sends one item at a time, and may never learn the quota.**
- *Input:* the loop under "Sizing a batch", with the first example's learner (`[1s, 1m, 1h]`, a skew
  of 50ms). The service allows 10,000 items a minute, sliding or fixed, and answers in 100 ms.
- *Right answer:* batches that grow toward the quota. The ticket asks README.md to show a batch being
  sized, and README.md says that this loop plans the larger calls that learn the quota. This quota
  allows 100,000 items in about ten minutes.
- *What it did:* its 1,000 items took 1,000 calls of one item each. With 100,000 items it made
  100,000 calls in 2 h 47 min, which is 6% of the quota. It was never refused, and ended with "at
  least 599 per sliding 60s". Against 100 per sliding minute it did find the quota, but still never
  sent two items together.

**2. With three limits allowed and many offsets, one report takes seven minutes.**
- *Input:* `Learner.new([1s, 1m, 1h, 24h], …)` with every minute of the day as an offset (1,440) and
  `most_limits: 3`. Report a refusal, and then an acceptance 4 s later, each of cost 1. That's what
  a program sees if it starts while its quota is spent.
- *Right answer:* start over promptly. There are only two calls, and no combination fits, so there's
  no long list to make. README.md warns that time can grow as the cube of the offsets, but its
  figures are 1 ms a call for these offsets, and 1.8 ms for three real limits with 96. Here the
  service needn't even have a second limit.
- *What it did:* the second `report` took 416 s, and then rightly started over. It took 0.4 ms with
  `most_limits: 1`, 0.26 s with 2, and 3.7 s with 3 and 288 offsets. Against an unlisted 100 per
  fixed 30s, with a skew of 50ms, the 103rd report stalled too, and I stopped it after 90 s.

### Known gaps that could hurt a user, for the owner to decide
1. **Several real limits with many offsets can use up memory.** I gave bug 2's learner a skew of
   50ms, and fixed limits of 5 a second, 100 a minute and 1,000 a day. It passed 4 GB during one
   report, and I stopped it. Two limits, 60 a minute and 1,000 a day, took 430 MB and up to 1.1 s a
   call. Should there be a cap?
2. **A lost answer to a call that was charged rules out the real limit.** A caller can't tell whether
   a call that timed out was charged. With 100 per sliding minute, and 1% of the answers reported as
   unrelated errors, two hours had 97 restarts and 450 refusals, 55 of them not probes. With none
   lost, there were 23 refusals, all probes. Should there be an outcome for "may have been charged"?
3. **A call that overlaps another isn't counted.** With a sliding 10s and a lower bound of 5, calls
   that cost 2 and 3 were sent together and accepted. The second report failed, and the room was
   then 3, though all 5 were spent.
4. **One bad time holds every call.** A reset time that was passed as a wait held calls for 57 years,
   and one report dated a year ahead held them for a year. Only a new learner clears either.
5. **Unrelated errors get no pause.** After 1,000 with no wait, the next call is still planned at
   once, so a service that's down is hammered unless the caller gives a wait.
6. **A cost of 0 panics.** That's easier to reach now, as in `next_call(now, learner.room(now))`. So
   does an unchecked `most_limits` of 4 from outside.
7. **A large skew wastes the quota without warning.** With 5 per sliding second, a skew of 1s used
   36% of the first hour's quota, and 50ms used 95%.
8. **Once the total cost would overflow, reports fail but room is still offered.** That took 93 calls
   that cost 10^17 each, so it's unlikely to matter.

On the open question in NOTES.md: the room is 0 during a wait, and comes back just as the wait ends.
I read SPEC.md the same way.
