# Notes

## Open questions about the spec
None.

## Rules that must always hold
1. The surviving combinations are exactly those that fit with the fewest windows, and the survivors
   are their windows. Each is made of what I listed, and appears once. A combination's bounds hold
   exactly the quotas that explain every retained acceptance and refusal, which is what "exactly"
   means in SPEC.md. A survivor's bounds hold exactly the quotas that it can have in any of them.
2. A call is safe under every survivor if it isn't marked as a probe, or if it costs from 1 up to
   the room and is made at that time. That's so even if each fixed window ends as much as my clock
   skew sooner or later.
3. I'm never told to call before a wait that the service asked for is over, by a plan or by the
   room.
4. An unrelated error teaches nothing about the quota.
5. If my service's limits are an allowed combination, its clock is within my skew (by a steady
   amount, for a sliding window), and I report when each call was sent and answered, those limits
   always fit and the learner never starts over, however long the answers take. Apart from probes,
   at most one call is ever refused for each limit beyond the first.
6. The learner starts over exactly when no allowed combination fits, and doesn't forget my recent
   calls or the service's wait when it does.
7. Calls are held long enough to spare the service, and never for good. No probe comes within the
   shortest pause of a refusal, and a settled learner is refused only about once in each longest
   pause. Apart from a wait or a clock that's behind:
   - A safe call isn't held, and my skew delays one no longer than it needs to.
   - A trial waits for at most four of the shortest pauses and twice the skew, unless the last
     refusal was of a trial or a safe call. So a wrong survivor doesn't set my pace for good.
   - No call is held beyond twice the longest pause after the last refusal, or the longest pause
     plus twice the skew if that's more.
8. While one limit explains everything, `most_limits` changes none of a learner's answers.
9. A learner that has settled gets no slower or larger as its refusals pile up.
10. Asking for the room can't fail, and changes no other answer. It takes about as long as asking
    for the next safe call, however large the quota is.
11. With more than one limit allowed, I can't make a learner that has more than 4,000,000 allowed
    combinations. That failure is prompt, and the other setup errors come first.

## Other rules
**Setup**
- If several things are wrong, the error is for the first of these: no lengths, the first length
  that isn't positive, the skew, and the pauses.
- Offsets whose windows coincide, as a minute's do at `0s` and `8h`, stay separate candidates.

**Reports**
- Calls with the same time are taken in the order that they're reported.
- `out_of_order` holds the last answer's time if the call was sent before that, and otherwise the
  call's own sending time. It comes before `total_cost_too_large`.
- Once the total cost is too large for reports to succeed, calls are still planned as safe.
- An unrelated error may be reported out of order, and its sending time is ignored.
- A wait has no upper limit, and isn't evidence about the window. One that's zero or negative is no
  wait, and a short one doesn't cancel a longer one.
- Pacing, waits and pauses go by the times of the answers.

**Learning**
- The retained evidence includes the call that made the learner start over.
- A quota may be 0, which explains a service that refuses everything.
- A call stops counting in a sliding window exactly one length after it was judged.

**Probes**
- It's the refusals that are spaced out, not the probes, which follow one another until one is
  refused. A probe that meets an unrelated error is still due.
- A refusal that comes during a pause starts the pause again.
- An acceptance that raises a survivor's lower bound resets the pause, even if it takes that bound
  past the upper one.
- A combination's upper bounds needn't all be possible at once, but probes are timed as if they
  were.
- Only the windows that survive at the time of asking can move the end of a probe's wait.
- Every refusal passes the turn on, among the lengths that survive it, even one that comes during a
  pause or makes the learner start over. The first gives it to the shortest.
