# Notes

## Open questions about the spec
None.

## Rules that must always hold
1. The surviving combinations are exactly those that fit with the fewest windows. Their bounds hold
   exactly the quotas that explain every retained acceptance and refusal, which is what "exactly"
   means in SPEC.md. A survivor's bounds hold exactly the quotas that it can have in any of them.
2. A call that isn't marked as a probe is safe under every surviving candidate.
3. I'm never told to call before a wait that the service asked for is over, by a plan or by the room.
4. An unrelated error teaches nothing about the quota.
5. If my service's limits are an allowed combination, its clock is within my skew (by a steady
   amount, for a sliding window), and I report when each call was sent and answered, those limits
   always fit and the learner never starts over, however long the answers take. Apart from probes,
   at most one call is ever refused for each limit beyond the first.
6. The learner starts over exactly when no allowed combination fits, and doesn't forget my recent
   calls or the service's wait when it does.
7. I'm never held back from a safe call (except for the clock skew that I asked for), or held back
   for good, and probes don't hammer a service that has just refused me.
8. With a clock skew, my calls are paced as if each fixed window might end that much sooner or
   later, and are held no longer than that needs.
9. Each survivor is a window that I listed, and appears once. So does each surviving combination.
10. While one limit explains everything, `most_limits` changes none of a learner's answers.
11. A learner that has settled gets no slower or larger as its refusals pile up.
12. A call that costs from 1 up to the room, made at that time, is safe under every survivor.
13. Asking for the room can't fail, and changes no other answer. It takes about as long as asking for
    the next safe call, however large the quota is.
14. Probes stay rare: none comes within the shortest pause of a refusal, and a settled learner is
    refused only about once in each longest pause.
15. A wrong survivor doesn't set my pace for good. A call that some surviving combination is sure to
    accept waits for at most four of the shortest pauses, and the skew, unless the last refusal was
    of such a call too.
16. Apart from a wait or a clock that's behind, no call is held beyond twice the longest pause after
    the last refusal, or the longest pause plus twice the skew if that's more.
17. With more than one limit allowed, I can't make a learner that has more than 4,000,000 allowed
    combinations. That failure is prompt, and the other setup errors come first.

## Other rules
- A combination is from one to `most_limits` listed windows, all of different lengths. Its quotas
  explain an acceptance if they all do, and a refusal if at least one does.
- `most_limits` is 1, 2 or 3 by its type, so there's no `SetupError` for another number.
- A limit's bounds in a combination are the quotas that it can have with some quotas for the others.
  The upper bounds needn't all be possible at once, but probes are timed as if they were.
- Moving on to more windows keeps the evidence and the count of restarts. Starting over goes back to
  single limits.
- If a probe's wait after a refusal ends within `clock_skew` of the end of a surviving fixed
  window that's longer than twice the skew, it lasts until one skew after the latest such end. It's
  moved only once, by the survivors at the time of asking, and may outlast `longest_pause`.
- The service judged each call at some moment from its sending to its answer, both included. For a
  fixed window, that moment may be up to `clock_skew` sooner or later still.
- A quota explains a result if some such timing, of that call and the earlier ones, gives that
  result. Each result is judged by itself, so one timing needn't serve them all.
- Pacing, waits and pauses go by the times of the answers.
- The service's clock may jump about within `clock_skew`, as far as a fixed window is concerned.
- If the caller's clock is set back, calls are held until it catches up, however long that takes.
- The total cost has to fit in an Int over a learner's whole life. Beyond that, reports fail and
  teach nothing, though calls are still planned as safe.
- Fixed windows begin only at the listed offsets. Offsets whose windows coincide, as a minute's do
  at `0s` and `8h`, stay separate candidates.
- A refused or failed call uses no quota. One that got past the limiter and was charged, such as one
  answered with a 404, should be reported as accepted.
- The retained evidence is every acceptance and refusal since the learner last started over,
  including the one that made it start over.
- It's the refusals that are spaced out, not the probes, which follow one another until one is
  refused.
- A call costs at least 1. A quota may be 0, which explains a service that refuses everything.
- A call stops counting in a sliding window exactly one length after it was judged.
- A report with no sending time is of a call that was sent at the time of its answer.
- An acceptance or a refusal fails as `out_of_order` if it was sent after its own answer, or before
  the answer of the last acceptance or refusal. An unrelated error's sending time is ignored.
- Calls with the same time are taken in the order that they're reported.
- A length or an offset that's listed twice counts once. With no offsets, all candidates slide.
- A wait is counted from its answer, has no upper limit, and isn't evidence about the window.
  One that's zero or negative is no wait, and a short one doesn't cancel a longer one.
- An unrelated error may be reported out of order. A probe that meets one is still due.
- A refusal that comes during a pause starts the pause again, but doesn't double it. That goes by
  the pause as it was before it was moved.
- The pause is reset only by starting over, by moving on to more windows, or by an acceptance that
  raises some survivor's lower bound. That includes raising it past the upper one.
- Every refusal passes the turn on, among the lengths that survive it, even one that comes during a
  pause or makes the learner start over. The first gives it to the shortest.
- A call that costs more than every upper bound isn't rejected. It's planned as a probe.
- The room at a time is the least that any survivor's lower bound has left, after the accepted calls
  that may still count against it, allowing for the skew as pacing does. It's never less than 0.
- The room is 0 before any acceptance, during a wait, and at a time before the answer of the last
  acceptance or refusal. The pause after a refusal doesn't lower it.
