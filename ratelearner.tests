// Worked examples of setup, reports, safe calls, waits, delay and skew. Those of probes, several
// limits, the room and the cap each have a file in tests/.
import random
import ./tests/helpers { after, after_a_burst, safe_at, see, sliding, survivors }

// Setup

test "each length gets a sliding candidate and a fixed one for each offset" {
  expect survivors(Learner.new([1s, 1s])) == "at least 0 per sliding 1s, at least 0 per fixed 1s"
  expect survivors(Learner.new([1m], Options { fixed_offsets: [] })) == "at least 0 per sliding 60s"
  expect Learner.new([1m], Options { fixed_offsets: [0s, 30s] }).survivors().size == 3
}

test "a length or an offset that's listed twice counts once, wherever it comes" {
  learner = Learner.new([1m, 1s, 60s], Options { fixed_offsets: [5s, 0s, 5s] })
  expect learner.survivors().map(survivor => "{survivor.window}").join(", ")
    == "sliding 60s, fixed 60s offset by 5s, fixed 60s, sliding 1s, fixed 1s offset by 5s, fixed 1s"
}

test "offsets that differ are kept apart, even if their windows coincide" {
  expect Learner.new([1m], Options { fixed_offsets: [0s, 8h] }).survivors().size == 3
}

test "the lengths are checked" {
  expect Learner.new([]) fails :no_lengths
  expect Learner.new([1s, 0s]) fails :length_not_positive(0s)
}

test "the pauses are checked" {
  expect Learner.new([1s], Options { shortest_pause: each(0s, -1s, 11m) }) fails :invalid_pauses
}

test "the lengths are checked before the skew, and the skew before the pauses" {
  options = Options { clock_skew: -1s, shortest_pause: 0s }
  expect Learner.new([], options) fails :no_lengths
  expect Learner.new([1s, -2s, 0s], options) fails :length_not_positive(-2s)
  expect Learner.new([1s], options) fails :negative_skew
}

test "a failure's message says what was wrong" {
  expect "{SetupError.no_lengths}" == "at least one window length is needed"
  expect "{SetupError.length_not_positive(-1s)}" == "a window can't be -1s long"
  expect "{SetupError.negative_skew}".contains("clock_skew")
  expect "{SetupError.invalid_pauses}".contains("shortest_pause")
  expect "{ReportError.out_of_order(after(50s))}".contains("2027-01-15T08:00:50")
  expect "{ReportError.out_of_order(after(50s))}".contains("answered before it was sent")
  expect "{ReportError.total_cost_too_large}".contains("total cost")
}

// Reports

fn Learner.learned(self) -> (List<Candidate>, Int, Moment?) {
  (@survivors(), @evidence.ledger.spent, @evidence.ledger.latest)
}

test "reports narrow the candidates down, until nothing fits" {
  var learner = after_a_burst()
  expect learner.survivors().all(survivor => survivor.lower == 2 and survivor.upper == 2)
  see(edit learner, :refused, 51s)
  expect survivors(learner) == "2 per sliding 60s, 2 per fixed 60s"
  see(edit learner, :refused, 60s)
  expect survivors(learner) == "2 per sliding 60s" and learner.restarts == 0
  see(edit learner, :accepted, 61s)
  expect learner.survivors().size == 4 and learner.restarts == 1
}

test "an unrelated error changes nothing, whenever it comes" {
  var learner = after_a_burst()
  see(edit learner, :unrelated_error, each(0s, 50s, 1000h), cost: each(1, Int.max_value()))
  expect learner.learned() == after_a_burst().learned()
}

test "a report that's late or too large fails, and changes nothing" {
  var learner = after_a_burst()
  outcome = each(Outcome.accepted, :refused)
  expect see(edit learner, outcome, 49s) fails :out_of_order(after(50s))
  expect see(edit learner, outcome, 50s, cost: Int.max_value() - 1) fails :total_cost_too_large
  expect learner.learned() == after_a_burst().learned()
}

test "a call that's sent after its own answer, or before the last one, teaches nothing" {
  var learner = sliding([1s])
  see(edit learner, :accepted, 1s, sent: 0s)
  expect see(edit learner, :refused, 2s, wait: 5s, sent: 3s) fails :out_of_order(after(3s))
  expect see(edit learner, :accepted, 2s, sent: 500ms) fails :out_of_order(after(1s))
  see(edit learner, :unrelated_error, 2s, sent: 3s)
  expect survivors(learner) == "at least 1 per sliding 1s"
  expect learner.next_call(after(2s)) == safe_at(7s)
}

test "a report is checked against the last answer, then its own, and then for its cost" {
  var learner = sliding([10s])
  see(edit learner, :accepted, 10s)
  cost = Int.max_value()
  expect see(edit learner, :accepted, 5s, cost, sent: 8s) fails :out_of_order(after(10s))
  expect see(edit learner, :accepted, 11s, cost, sent: 12s) fails :out_of_order(after(12s))
}

test "a call may be sent just as the last one is answered" {
  outcome = each(Outcome.accepted, :refused)
  var learner = sliding([1s])
  see(edit learner, outcome, 1s, sent: 0s)
  expect see(edit learner, outcome, 2s, sent: 1s - 1us) fails :out_of_order(after(1s))
  expect see(edit learner, outcome, 2s, sent: 1s) succeeds
}

// The costs and the times vary, so that hardly any two refusals are alike in all the windows.
test "the refusals that it keeps don't pile up" {
  most_limits = each(1, 2, 3)
  fixed_offsets = List.filled_by(6, n => n * 1700ms)
  var learner = Learner.new([1s, 10s, 1m], Options { fixed_offsets, most_limits })
  var rng = random.new(1), now = 0s, accepted = List<(Duration, Int)>(), refused = 0
  var settled = List<List<Cost>>()
  while refused < 3000 {
    now += rng.between(1, 400) * 1ms
    cost = rng.between(1, 6)
    accepted.retain(((at, _)) => now - at < 10s)
    is_accepted = [(1s, 10), (10s, 50)].all(((length, quota)) => {
      accepted.sum(((at, charge)) => if now - at < length { charge } else { 0 }) + cost <= quota
    })

    if is_accepted { accepted.push((now, cost)) } else { refused += 1 }
    see(edit learner, if is_accepted { :accepted } else { :refused }, now, cost)
    kept = learner.evidence.combiner.refusals
    if refused <= 1000 { settled = kept }
    expect kept == settled and kept.size <= if most_limits == 1 { 0 } else { 10 }
  }

  if most_limits > 1 {
    expect survivors(learner) == "10 per sliding 1s, 50 per sliding 10s"
  }
}

// Safe calls and waits

test "a safe call waits for the slowest survivor" {
  var learner = after_a_burst()
  expect learner.next_safe_call(after(50s)) == after(110s)
  expect learner.next_safe_call(after(200s), 2) == after(200s)

  // This rules out the sliding minute.
  see(edit learner, :refused, 51s)
  see(edit learner, :accepted, 60s)
  expect learner.next_safe_call(after(60s)) == after(60s)
  expect learner.next_safe_call(after(60s), 2) == after(120s)
}

test "no call is safe if it costs more than has ever been accepted" {
  expect Learner.new([1s]).next_safe_call(after(0s)) is none
  expect after_a_burst().next_safe_call(after(1000h), 3) is none
}

test "a wait is honored whatever the outcome, and a shorter one doesn't cancel it" {
  var learner = after_a_burst()
  see(edit learner, each(Outcome.all), 50s, wait: 1h)
  see(edit learner, :unrelated_error, 50s, wait: each(-1h, 0s, 1s))
  expect learner.next_safe_call(after(50s)) == after(1h + 50s)
}

test "a wait is honored even if its report fails" {
  var learner = after_a_burst()
  expect see(edit learner, :refused, 0s, wait: 1h) fails :out_of_order(_)
  expect learner.next_safe_call(after(50s)) == after(1h)
}

test "a refusal that overflows the total cost leaves only its wait" {
  var learner = sliding([10s])
  see(edit learner, :accepted, 0s, cost: Int.max_value())
  expect see(edit learner, :refused, 10s, wait: 5s) fails :total_cost_too_large
  expect learner.next_call(after(10s)) == safe_at(15s)
  expect learner.room(after(10s)) == 0 and learner.room(after(15s)) == Int.max_value()
  expect learner.restarts == 0
}

test "a wait outlasts starting over" {
  var learner = after_a_burst()
  see(edit learner, :unrelated_error, 50s, wait: 1h)
  see(edit learner, :accepted, 50s)
  expect learner.restarts == 1 and learner.next_call(after(50s)) == safe_at(1h + 50s)
}

test "a clock that has gone back is waited for" {
  var learner = after_a_burst()
  see(edit learner, :accepted, 200s)
  expect learner.next_safe_call(after(0s)) == after(200s)
}

test "no call is safe if its window outlasts the last Moment" {
  var learner = Learner.new([1h])
  last = after(Duration.from_seconds(Int.max_value()))
  learner.report(last - 1s, 1, :accepted)
  expect learner.next_safe_call(last) is none
}

// Delay and skew

test "skew keeps calls clear of the end of a fixed window" {
  expect Learner.new([1m], Options { clock_skew: -1s }) fails :negative_skew

  // The first three calls rule out the sliding minute. The service may count one that's made at 179
  // seconds in the next minute.
  (called, next) = each((178s, 181s), (179s, 241s))
  var learner = Learner.new([1m], Options { clock_skew: 1s })
  see(edit learner, :accepted, 50s)
  see(edit learner, :refused, 50s)
  see(edit learner, :accepted, 70s)
  see(edit learner, :accepted, called)
  expect survivors(learner) == "1 per fixed 60s"
  expect learner.next_safe_call(after(called)) == after(next)
}

// The first two calls show that a fixed window has room for two. The service may count the one at
// 9s in the window from 10s to 20s, which may last until 21s.
test "a call isn't forgotten while skew could keep it in a window" {
  var learner = Learner.new([10s], Options { clock_skew: 1s })
  for elapsed in [2s, 3s, 9s, 20s] { see(edit learner, :accepted, elapsed) }
  expect learner.next_safe_call(after(20s)) == after(21s)
}

test "a call is kept even if the length and the skew add up to more than a Duration holds" {
  longest = Duration.from_seconds(Int.max_value())
  (first, last) = (after(-longest), after(longest))
  options = Options { fixed_offsets: [first - Moment.epoch()], clock_skew: 1s }
  var learner = Learner.new([longest], options)
  for at in [first, first, last] { learner.report(at, 1, :accepted) }
  expect learner.next_safe_call(last) is none
}

// The first call may have been judged at 0s and the third at 1.2s, a whole window later.
test "a slow answer doesn't rule out the real limit" {
  var learner = sliding([1s])
  see(edit learner, :accepted, 400ms, sent: 0s)
  see(edit learner, :refused, 600ms, sent: 500ms)
  see(edit learner, :accepted, 1200ms, sent: 1100ms)
  expect survivors(learner) == "1 per sliding 1s" and learner.restarts == 0
  expect learner.next_call(after(1200ms)) == safe_at(2200ms)
}

test "a refusal that's answered in the next window may have come in this one" {
  var learner = Learner.new([1s])
  see(edit learner, :accepted, 200ms, sent: 100ms)
  see(edit learner, :refused, 1250ms, sent: 900ms)
  expect survivors(learner) == "1 per sliding 1s, 1 per fixed 1s" and learner.restarts == 0
  expect learner.next_call(after(1250ms)) == safe_at(1250ms)
}

test "an acceptance raises a lower bound only by the calls that must still have counted" {
  (answered, lower) = each((1s, 1), (999ms, 2))
  var learner = sliding([1s])
  see(edit learner, :accepted, 100ms, sent: 0s)
  see(edit learner, :accepted, answered, sent: 900ms)
  expect survivors(learner) == "at least {lower} per sliding 1s"
}

test "a refusal's upper bound allows for every call that may still have counted" {
  (sent, quota, restarts) = each((1099ms, 1, 0), (1100ms, 0, 1))
  var learner = sliding([1s])
  see(edit learner, :accepted, 100ms, sent: 0s)
  see(edit learner, :refused, 1500ms, sent: sent)
  expect survivors(learner) == "{quota} per sliding 1s" and learner.restarts == restarts
}

// A call was accepted at 30s, one refused at 31s, and another accepted at `last`.
fn after_a_skewed_minute(last: Duration) -> Learner {
  var learner = Learner.new([1m], Options { clock_skew: 1s })
  see(edit learner, :accepted, 30s)
  see(edit learner, :refused, 31s)
  see(edit learner, :accepted, last)
  learner
}

test "skew can explain an acceptance just before a fixed window ends" {
  learner = after_a_skewed_minute(59s)
  expect survivors(learner) == "1 per fixed 60s" and learner.restarts == 0
  expect learner.next_safe_call(after(59s)) == after(121s)
}

test "skew can't explain one that's any earlier" {
  learner = after_a_skewed_minute(58s + 999ms)
  expect survivors(learner) == "at least 2 per sliding 60s, at least 2 per fixed 60s"
  expect learner.restarts == 1
}

test "under a skew of half its length, no two calls are known to share a fixed window" {
  (clock_skew, lower) = each((500ms - 1us, 3), (500ms, 1))
  var learner = Learner.new([1s], Options { clock_skew })
  for _ in 0..3 { see(edit learner, :accepted, 500ms) }
  expect survivors(learner) == "at least 3 per sliding 1s, at least {lower} per fixed 1s"
}
