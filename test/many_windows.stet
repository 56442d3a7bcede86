// Finds the second at which a service's day begins, by listing every second as an offset. A learner
// that compared each window with all the others would take about a minute just to start.
import ratelearner { Learner, LimitCount, Options }

const quota = 2

// The service's days begin at 07:41:13 UTC.
const day_begins = Moment.epoch() + 7h + 41m + 13s

fn finds_offset(lengths: [Duration], most_limits: LimitCount) -> Bool {
  began = Clock.monotonic()
  fixed_offsets = List.filled_by(86_400, second => second * 1s)
  var learner = Learner.new(lengths, Options { fixed_offsets, most_limits })

  for _ in 0..quota { learner.report(day_begins - 2h, 1, :accepted) }
  learner.report(day_begins - 1s, 1, :refused)
  learner.report(day_begins, 1, :accepted)
  survivors = learner.survivors().map(survivor => "{survivor}")
  room = learner.room(day_begins)
  elapsed = Clock.monotonic() - began
  Console.print("{survivors} in {elapsed}")

  // It takes well under a second, so the limit leaves room for a slow machine.
  survivors == ["2 per fixed 86400s offset by 27673s"] and room == 1 and elapsed < 10s
}

// With three limits allowed, the learner also stores the refusal for each window, and that has to
// be prompt too. The cap leaves this many offsets just one length, so there's nothing to combine.
// crowded.stet is what times the search for combinations.
fn main() -> u8 {
  if finds_offset([1s, 1m, 1h, 24h], 1) and finds_offset([24h], 3) { 0 } else { 1 }
}
