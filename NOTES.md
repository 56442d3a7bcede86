# Notes

## Open questions about the spec
- **Should learning allow for delay and skew?** The spec says that a survivor explains the calls
  "exactly", so they're judged by their reported times. When answers take a varying time, that rules
  out the real limit again and again, and `clock_skew` can make it worse (see Limits in README.md).
  The alternative is to report when each call was sent and answered, and to keep a candidate if any
  time between those explains it. That changes `report`, and loosens the bounds.

## Rules that must always hold
1. Every surviving candidate explains all the retained acceptances and refusals exactly, and none
   is discarded while some quota would explain them.
2. A call that isn't marked as a probe is safe under every surviving candidate.
3. I'm never told to call before a wait that the service asked for is over.
4. An unrelated error teaches nothing about the quota.
5. If the service's real limit is on my list, and I report every call as the service saw it, the
   learner never rules that limit out, and only probes are ever refused.
6. The learner starts over exactly when nothing fits, and doesn't forget my recent calls or the
   service's wait when it does.
7. I'm never held back from a safe call (except for the clock skew that I asked for), or held back
   for good, and probes don't hammer a service that has just refused me.
8. With a clock skew, my calls are paced as if each fixed window might end that much sooner or
   later, and are held no longer than that needs.
9. Each survivor is a window that I listed, and appears once.

## Other rules
- The service's clock may jump about within `clock_skew`, as far as a fixed window is concerned.
- If the caller's clock is set back, calls are held until it catches up, however long that takes.
- The total cost has to fit in an Int over a learner's whole life. Beyond that, reports fail and
  teach nothing, though calls are still planned as safe.
- Fixed windows begin only at the listed offsets. Offsets whose windows coincide, as a minute's do
  at `0s` and `8h`, stay separate candidates.
- A refused or failed call uses no quota. One that got past the limiter and was charged, such as one
  answered with a 404, should be reported as accepted.
- The retained evidence is every acceptance and refusal since the learner last started over,
  including the one that made it start over.
- It's the refusals that are spaced out, not the probes, which follow one another until one is
  refused.
- A call costs at least 1. A quota may be 0, which explains a service that refuses everything.
- A call stops counting in a sliding window exactly one length after it was made.
- A report with no sending time is of a call that was sent at the time of its answer.
- An acceptance or a refusal fails as `out_of_order` if it was sent after its own answer, or before
  the answer of the last acceptance or refusal. An unrelated error's sending time is ignored.
- Calls with the same time are taken in the order that they're reported.
- A length or an offset that's listed twice counts once. With no offsets, all candidates slide.
- A wait is counted from its answer, has no upper limit, and isn't evidence about the window.
  One that's zero or negative is no wait, and a short one doesn't cancel a longer one.
- An unrelated error may be reported out of order. A probe that meets one is still due.
- A refusal that comes during a pause starts the pause again, but doesn't double it.
- If a call is a probe only because of the skew, its acceptance doesn't reset the pause.
- A call that costs more than every upper bound isn't rejected. It's planned as a probe.
