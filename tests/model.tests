// Compares the learner with a model that's written from the spec. The model forgets no call, keeps
// no bounds, and tries every quota and every second in turn.
import ratelearner { Learner, Options, Outcome, Plan }

const lengths = [2, 5]
const offsets = [0, 3]
const shortest_pause = 1
const longest_pause = 9

// No generated run spends this much, so it stands for all the larger quotas too.
const unlimited = 100

data Guess { length: Int, offset: Int? }
data Seen { sent: Int, at: Int, cost: Int, is_accepted: Bool }
data Survivor { guess: Guess, quotas: List<Int> }

type Model {
  skew: Int,
  calls: List<Seen> = [],

  // For each call and each guess, the quotas that explain that call's result.
  explanations: List<List<Set<Int>>> = [],
  first_retained: Int = 0,
  restarts: Int = 0,
  wait_ends: List<Int> = [],
  pause: Int = shortest_pause,
}

fn guesses() -> List<Guess> {
  lengths.flat_map(length => {
    var all: List<Guess> = [Guess { length, offset: none }]
    for offset in offsets { all.push(Guess { length, offset }) }
    all
  })
}

// Returns the first second of the window that `now` is in.
fn Guess.start(self, now: Int) -> Int {
  offset = @offset else return now - @length + 1
  var start = now
  while (start - offset) % @length != 0 { start -= 1 }
  start
}

// With skew, the service may think that it's earlier than `now`, and that each call came later.
fn Guess.used(self, calls: [Seen], now: Int, skew: Int) -> Int {
  start = if @offset is none { @start(now) } else { @start(now - skew) - skew }
  calls.sum(call => if call.is_accepted and call.at >= start { call.cost } else { 0 })
}

// Returns each second at which the service may have judged the call.
fn Guess.moments(self, call: Seen, skew: Int) -> List<Int> {
  spread = if @offset is none { 0 } else { skew }
  List.filled_by(call.at - call.sent + 2 * spread + 1, n => call.sent - spread + n)
}

// Returns the quotas that give the call its result, with some timing of it and the earlier ones.
fn Guess.explanations(self, earlier: [Seen], call: Seen, skew: Int) -> Set<Int> {
  var needs = Set<Int>()
  for now in @moments(call, skew) {
    start = @start(now)
    var least = call.cost, most = call.cost
    for other in earlier.filter(each_one => each_one.is_accepted) {
      counts = @moments(other, skew).map(at => start <= at < start + @length)
      if not counts.has(false) { least += other.cost }
      if counts.has(true) { most += other.cost }
    }

    needs.extend([least, most])
  }

  Set.of(all_quotas().filter(quota => needs.any(needed => (needed <= quota) == call.is_accepted)))
}

fn all_quotas() -> List<Int> { List.filled_by(unlimited + 1, quota => quota) }

fn Model.survivors(self) -> List<Survivor> {
  var survivors = List<Survivor>()
  for i, guess in guesses() {
    var quotas = all_quotas()
    for by_guess in @explanations[@first_retained..] {
      quotas.retain(quota => by_guess[i].has(quota))
    }

    if not quotas.is_empty() { survivors.push(Survivor { guess, quotas }) }
  }

  survivors
}

// Returns what each limit that still fits would do with a call.
fn Model.verdicts(self, survivors: [Survivor], at: Int, cost: Int) -> List<Bool> {
  survivors.flat_map(survivor => {
    needed = survivor.guess.used(@calls, at, @skew) + cost
    survivor.quotas.map(quota => needed <= quota)
  })
}

fn Model.last_refusal(self) -> Int? { @calls.last_where(call => not call.is_accepted)?.at }

// Returns false if the report's times are out of order.
fn Model.report(edit self, sent: Int, at: Int, cost: Int, outcome: Outcome, wait: Int) -> Bool {
  if wait > 0 { @wait_ends.push(at + wait) }
  if outcome is :unrelated_error { return true }
  if sent > at or @calls.any(call => call.at > sent) { return false }

  call = Seen { sent, at, cost, is_accepted: outcome is :accepted }
  if call.is_accepted {
    raises_bound = @survivors().any(survivor => {
      not survivor.guess.explanations(@calls, call, @skew).has(survivor.quotas[0])
    })

    if raises_bound { @pause = shortest_pause }
  } else if @last_refusal() is some(last) and at - last >= @pause {
    @pause = min(2 * @pause, longest_pause)
  }

  @explanations.push(guesses().map(guess => guess.explanations(@calls, call, @skew)))
  @calls.push(call)
  if @survivors().is_empty() {
    @first_retained = @calls.size - 1
    @restarts += 1
    @pause = shortest_pause
  }

  true
}

fn Model.check_survivors(self, learner: Learner) {
  expected = @survivors()
  expect learner.survivors().size == expected.size and learner.restarts == @restarts
  for i, survivor in learner.survivors() {
    guess = expected[i].guess
    expect survivor.window.length == guess.length * 1s
    expect survivor.window.kind == if guess.offset is some(n) { :fixed(n * 1s) } else { :sliding }
    expect survivor.lower == expected[i].quotas.min()
    expect (survivor.upper else unlimited) == expected[i].quotas.max()
  }
}

// Returns when a probe's wait ends, if it would otherwise end at `at`.
fn Model.moved(self, survivors: [Survivor], at: Int) -> Int {
  for end in reverse at - @skew..at + @skew + 1 {
    is_an_end = survivors.map(survivor => survivor.guess).any(guess => {
      guess.offset is not none and guess.length > 2 * @skew and guess.start(end) == end
    })

    if is_an_end { return end + @skew }
  }

  at
}

fn Model.check_plan(self, learner: Learner, now: Int, cost: Int) {
  survivors = @survivors()
  start = max(now, (@wait_ends + @calls.map(call => call.at)).max() else now)

  // By the last of these, any pause is over and every call has left its window.
  seconds = List.filled_by(longest_pause + 2 * @skew + 1, n => start + n)
  safe = seconds.filter(at => not @verdicts(survivors, at, cost).has(false))
  expect learner.next_safe_call(Moment.from_seconds(now), cost)?.seconds() == safe.first()

  sensible = seconds.filter(at => {
    last = @last_refusal() else return true
    has_chance = @verdicts(survivors, at, cost).has(true)
    wait = if has_chance { @pause } else { min(4 * @pause, longest_pause) }
    safe.has(at) or at >= @moved(survivors, last + wait)
  })

  expect learner.next_call(Moment.from_seconds(now), cost)
    == Plan { at: Moment.from_seconds(sensible[0]), is_probe: not safe.has(sensible[0]) }
}

type Small = Int where 0 <= it <= 3
type Cost = Int where 1 <= it <= 3

data Step {
  delay: Small,
  took: Small?,
  cost: Cost,
  outcome: Outcome,
  wait: Small?,
  next_cost: Cost,
}

type Steps = List<Step> where it.size <= 30

// A learner and a model that are told the same things.
type Pair { learner: Learner, model: Model }

fn Pair.new(skew: Int) -> Pair {
  learner = Learner.new(lengths.map(n => n * 1s), Options {
    fixed_offsets: offsets.map(n => n * 1s),
    clock_skew: skew * 1s,
    shortest_pause: shortest_pause * 1s,
    longest_pause: longest_pause * 1s,
  })

  Pair { learner, model: Model { skew } }
}

// If it isn't known how long the call `took`, no sending time is reported.
fn Pair.report(edit self, at: Int, cost: Int, outcome: Outcome, wait: Int, took: Int? = none) {
  moment = Moment.from_seconds(at)
  sent = took.map(seconds => moment - seconds * 1s)
  if @model.report(at - (took else 0), at, cost, outcome, wait) {
    @learner.report(moment, cost, outcome, wait * 1s, sent)
  } else {
    expect @learner.report(moment, cost, outcome, wait * 1s, sent) fails :out_of_order(_)
  }

  @model.check_survivors(@learner)
}

// The larger skews are longer than the shortest window.
test "the learner agrees with the model, whatever is reported" (steps: Steps, skew: Small) {
  // It begins before 1970, so that times of both signs are tried.
  var pair = Pair.new(skew), now = -12
  for step in steps {
    now += step.delay + (step.took else 0)
    pair.report(now, step.cost, step.outcome, step.wait else 0, step.took)
    pair.model.check_plan(pair.learner, now, step.next_cost)
  }
}

type Jump = Int where -4 <= it <= 12

data WildStep {
  jump: Jump,
  took: Jump?,
  cost: Cost,
  outcome: Outcome,
  wait: Jump,
  asked_after: Jump,
}

type WildSteps = List<WildStep> where it.size <= 30

test "it agrees when the clock is set back, or the caller goes quiet" (
  steps: WildSteps,
  skew: Small,
) {
  var pair = Pair.new(skew), now = -12
  for step in steps {
    now += step.jump
    pair.report(now, step.cost, step.outcome, step.wait, step.took)
    pair.model.check_plan(pair.learner, now + step.asked_after, step.cost)
  }
}

// Among these, the third call comes just before and just after the ledger may drop the second.
test "it agrees about any three accepted calls, however they're spaced" {
  skew = each(0..=2)
  for first in 0..5 {
    for second in first..first + 6 {
      for third in second..second + 11 {
        var pair = Pair.new(skew)
        for at in [first, second, third] { pair.report(at, 1, :accepted, 0) }
        pair.model.check_plan(pair.learner, third, 1)
      }
    }
  }
}
