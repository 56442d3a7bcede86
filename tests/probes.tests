// Worked examples of when probes come, in the order of "Probes" in README.md.
import ratelearner { Learner, Options, Outcome, Plan }
import ./helpers {
  after, after_a_burst, after_two_refusals, combinations, probe_at, safe_at, see, sliding, start,
  survivors,
}

// Pauses

test "until a call is refused, none is held back" {
  var learner = Learner.new([1s])
  for _ in 0..5 {
    expect learner.next_call(after(0s)) == probe_at(0s)
    see(edit learner, :accepted, 0s)
  }

  expect learner.next_call(after(1s), 5) == safe_at(1s)
  expect learner.next_call(after(1s), 6) == probe_at(1s)
}

test "each probe comes when the next survivor would allow it" {
  var learner = after_a_burst()
  expect learner.next_call(after(50s)) == probe_at(51s)
  see(edit learner, :refused, 51s)
  see(edit learner, :refused, 55s)
  expect learner.next_call(after(55s)) == probe_at(60s)
  for elapsed in [60s, 80s] { see(edit learner, :refused, elapsed) }
  expect learner.next_call(after(80s)) == safe_at(110s)
}

test "a probe comes when a fixed window with a negative offset would allow it" {
  var learner = Learner.new([1m], Options { fixed_offsets: [-5s] })
  see(edit learner, :accepted, 50s)
  see(edit learner, :refused, 54s)
  see(edit learner, :accepted, 55s)
  expect survivors(learner) == "1 per fixed 60s offset by -5s"
  expect learner.next_call(after(55s)) == probe_at(58s)
  expect learner.next_safe_call(after(55s)) == after(115s)
}

test "a long window that's left by a passing fault doesn't stall the caller" {
  var learner = Learner.new([1s, 1h])
  see(edit learner, :accepted, 0s)
  see(edit learner, :refused, 1s)
  expect survivors(learner) == "1 per sliding 3600s, 1 per fixed 3600s"
  expect learner.next_call(after(1s)) == probe_at(5s)
}

test "a probe honors a wait too" {
  var learner = after_a_burst()
  see(edit learner, :refused, 50s, wait: 5s)
  expect learner.next_call(after(50s)) == probe_at(55s)
}

test "a service that refuses everything is tried less and less often" {
  var learner = Learner.new([1s, 1h], Options { longest_pause: 20s })
  var now = after(0s), seconds = List<Int>()
  for _ in 0..8 {
    now = learner.next_call(now).at
    seconds.push((now - start) / 1s)
    learner.report(now, 1, :refused)
  }

  expect seconds == [0, 4, 12, 28, 48, 68, 88, 108]
}

test "by default, it settles down to one try every ten minutes" {
  var learner = Learner.new([1s]), now = after(0s)
  for _ in 0..20 {
    now = learner.next_call(now).at
    learner.report(now, 1, :refused)
  }

  expect learner.next_call(now) == Plan { at: now + 10m, is_probe: true }
}

test "an acceptance that raises no bound doesn't reset the pause" {
  var learner = sliding([10s])
  see(edit learner, :accepted, 1s, sent: 0s)
  for elapsed in [2s, 3s, 5s] { see(edit learner, :refused, elapsed) }
  see(edit learner, :accepted, 10600ms, sent: 10500ms)
  see(edit learner, :refused, 11s)
  expect learner.restarts == 0 and learner.next_call(after(11s)) == safe_at(20600ms)

  // A cost of 2 has no chance, so it waits for four pauses of 8s.
  expect learner.next_call(after(11s), 2) == probe_at(43s)
}

// Trials

// One call an hour is allowed, and the hours may begin at any minute. The pause has grown to 8s.
fn with_an_unknown_offset() -> Learner {
  var learner = Learner.new([1h], Options { fixed_offsets: List.filled_by(60, n => n * 1m) })
  see(edit learner, :accepted, 0s)
  for elapsed in [1s, 2s, 4s, 59500ms] { see(edit learner, :refused, elapsed) }
  learner
}

test "a trial waits only for the shortest pause" {
  expect with_an_unknown_offset().next_call(after(0s)) == probe_at(60500ms)
}

test "a trial waits out a pause of four times the shortest" {
  var learner = Learner.new([1m])
  see(edit learner, :accepted, 30s)
  for elapsed in [31s, 32s, 59s] { see(edit learner, :refused, elapsed) }
  expect learner.next_call(after(59s)) == probe_at(63s)
}

test "a trial waits for a whole pause if one has just been refused" {
  var learner = with_an_unknown_offset()
  see(edit learner, :refused, 119s)
  expect learner.next_call(after(0s)) == probe_at(135s)
}

test "many survivors aren't tried one after another" {
  var learner = with_an_unknown_offset(), refused = 0
  loop {
    plan = learner.next_call(after(0s))
    if not plan.is_probe { break }
    learner.report(plan.at, 1, :refused)
    refused += 1
  }

  expect refused <= 12
}

// The longer limit may be of 10s or of a minute. The pause has grown to 8s.
fn with_two_combinations() -> Learner {
  var learner = after_two_refusals(most_limits: 2)
  for elapsed in [4s, 6s, 10s] { see(edit learner, :refused, elapsed, cost: 9) }
  learner
}

test "a combination gets a trial too, which is still due after an unrelated error" {
  var learner = with_two_combinations()
  expect learner.next_call(after(10s)) == probe_at(11s)
  expect learner.next_safe_call(after(10s)) == after(60s)
  see(edit learner, :unrelated_error, 11s)
  expect learner.next_call(after(11s)) == probe_at(11s)
}

test "either result of a trial tells two combinations apart" {
  (outcome, longer, plan) =
    each((Outcome.accepted, 10s, safe_at(12s)), (Outcome.refused, 60s, probe_at(43s)))

  var learner = with_two_combinations()
  see(edit learner, outcome, 11s)
  expect combinations(learner) == ["1 per sliding 1s and 3 per sliding {longer}"]
  expect learner.next_call(after(11s)) == plan and learner.restarts == 0
}

// Turns

// Both limits are known, and the pause has just been reset. The two refusals gave the turn to the
// second, and then to the ten seconds.
fn taking_turns(longest_pause: Duration) -> Learner {
  var learner = Learner.new([1s, 10s], Options { fixed_offsets: [], longest_pause, most_limits: 2 })
  see(edit learner, :accepted, 0s)
  see(edit learner, :refused, 500ms)
  for elapsed in [1s, 2s] { see(edit learner, :accepted, elapsed) }
  see(edit learner, :refused, 9s)
  expect combinations(learner) == ["1 per sliding 1s and 3 per sliding 10s"]
  learner
}

// Returns the plan for a call that comes straight after one that's accepted at `elapsed`.
fn plan_after(longest_pause: Duration, elapsed: Duration) -> Plan {
  var learner = taking_turns(longest_pause)
  see(edit learner, :accepted, elapsed)
  learner.next_call(after(elapsed))
}

test "a probe that's out of turn is put off, but not beyond two of the longest pauses" {
  expect plan_after(4s, 16s) == safe_at(17s)
  expect plan_after(4s, 16s + 1us) == probe_at(16s + 1us)
}

test "no probe is put off until four pauses reach the longest" {
  expect plan_after(4s + 1us, 16s) == probe_at(16s)
}

test "a probe waits until it tests just one length, and its refusal passes the turn on" {
  var learner = taking_turns(4s)
  for elapsed in [11s, 12s, 13s] { see(edit learner, :accepted, elapsed) }
  expect learner.next_call(after(13s)) == probe_at(14s)

  see(edit learner, :refused, 14s)
  expect learner.next_call(after(14s)) == safe_at(21s)
}

// Ends of windows

// Three calls were accepted and one refused, all on a whole second.
fn after_a_burst_on_the_second(options: Options) -> Learner {
  var learner = Learner.new([1s], options)
  for _ in 0..3 { see(edit learner, :accepted, 0s) }
  see(edit learner, :refused, 0s)
  learner
}

test "a probe's wait keeps clear of the end of a fixed window" {
  learner = after_a_burst_on_the_second(Options { clock_skew: 50ms })
  expect learner.next_call(after(0s), 2) == probe_at(1050ms)
  expect learner.next_call(after(0s), 4) == probe_at(4050ms)

  // It's only the wait that's moved, and not a probe that's asked for later.
  expect learner.next_call(after(1970ms), 2) == probe_at(1970ms)
}

test "a trial's wait keeps clear of it too" {
  (clock_skew, refused, trial, larger) =
    each((50ms, 59s, 60050ms, 67050ms), (0s, 59s, 60s, 67s), (50ms, 58500ms, 59500ms, 66500ms))

  var learner = Learner.new([1s, 1m], Options { clock_skew })
  see(edit learner, :accepted, 10s)
  for elapsed in [11s, 12s, 14s, refused] { see(edit learner, :refused, elapsed, cost: 5) }
  expect learner.next_call(after(refused)) == probe_at(trial)
  expect learner.next_call(after(refused), 2) == probe_at(larger)
  expect learner.next_safe_call(after(refused)) == after(70s)
}

test "a window that's no longer than twice the skew moves no probe" {
  learner = after_a_burst_on_the_second(Options { clock_skew: 500ms })
  expect learner.next_call(after(0s), 2) == probe_at(1s)
  expect learner.next_call(after(0s), 4) == probe_at(4s)
}

test "a wait is moved once, past the latest end, even beyond the longest pause" {
  fixed_offsets: List<Duration> = [0s, 40ms, -30ms, 120ms]
  options = Options { fixed_offsets, clock_skew: 50ms, longest_pause: 1s }
  expect after_a_burst_on_the_second(options).next_call(after(0s), 4) == probe_at(1090ms)
}

test "a window that has been ruled out moves no probe" {
  var learner = Learner.new([10s], Options { clock_skew: 50ms })
  see(edit learner, :accepted, 9s)
  see(edit learner, :refused, 16s)
  expect survivors(learner) == "1 per sliding 10s"
  expect learner.next_call(after(16s), 2) == probe_at(20s)
}

test "the pause doubles once it would have been over, had it not been moved" {
  var learner = after_a_burst_on_the_second(Options { clock_skew: 50ms })
  see(edit learner, :refused, 1s, cost: 4)
  expect learner.next_call(after(1s), 4) == probe_at(9050ms)
}
