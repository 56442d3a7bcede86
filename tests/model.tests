// Compares the learner with a model that's written from the spec. The model forgets no call, keeps
// no bounds, and tries every quota and every second in turn.
import ratelearner { Learner, Options, Outcome }

const lengths = [2, 5]
const offsets = [0, 3]
const shortest_pause = 2
const longest_pause = 9

// No generated run spends this much, so it stands for all the larger quotas too.
const unlimited = 100

data Guess { length: Int, offset: Int? }
data Seen { at: Int, cost: Int, is_accepted: Bool }
data Survivor { guess: Guess, quotas: List<Int> }

type Model {
  calls: List<Seen> = [],
  first_retained: Int = 0,
  restarts: Int = 0,
  wait_ends: List<Int> = [],
}

fn guesses() -> List<Guess> {
  lengths.flat_map(length => {
    var all: List<Guess> = [Guess { length, offset: none }]
    for offset in offsets { all.push(Guess { length, offset }) }
    all
  })
}

// Returns the first second of the window that `now` is in.
fn Guess.start(self, now: Int) -> Int {
  offset = @offset else return now - @length + 1
  var start = now
  while (start - offset) % @length != 0 { start -= 1 }
  start
}

fn Guess.used(self, calls: [Seen], now: Int) -> Int {
  start = @start(now)
  calls.sum(call => if call.is_accepted and call.at >= start { call.cost } else { 0 })
}

fn Model.survivors(self) -> List<Survivor> {
  guesses().filter_map(guess => {
    var quotas = List.filled_by(unlimited + 1, quota => quota)
    for i in @first_retained..@calls.size {
      call = @calls[i]
      needed = guess.used(@calls[..i], call.at) + call.cost
      quotas.retain(quota => (needed <= quota) == call.is_accepted)
    }

    if quotas.is_empty() { none } else { Survivor { guess, quotas } }
  })
}

fn Model.report(edit self, at: Int, cost: Int, outcome: Outcome, wait: Int) {
  @wait_ends.push(at + wait)
  if outcome is :unrelated_error { return }
  @calls.push(Seen { at, cost, is_accepted: outcome is :accepted })
  if @survivors().is_empty() {
    @first_retained = @calls.size - 1
    @restarts += 1
  }
}

fn Model.check_survivors(self, learner: Learner) {
  expected = @survivors()
  expect learner.survivors().size == expected.size and learner.restarts == @restarts
  for i, survivor in learner.survivors() {
    guess = expected[i].guess
    expect survivor.window.length == guess.length * 1s
    expect survivor.window.kind == if guess.offset is some(n) { :fixed(n * 1s) } else { :sliding }
    expect survivor.lower == expected[i].quotas.min()
    expect (survivor.upper else unlimited) == expected[i].quotas.max()
  }
}

fn Model.check_plan(self, learner: Learner, now: Int, cost: Int) {
  survivors = @survivors()
  start = max(now, @wait_ends.max() else now)
  seconds = List.filled_by(longest_pause + 1, n => start + n)
  safe = seconds.filter(at => survivors.all(each_one => {
    each_one.quotas.all(quota => each_one.guess.used(@calls, at) + cost <= quota)
  }))

  possible = seconds.filter(at => survivors.any(each_one => {
    each_one.quotas.any(quota => each_one.guess.used(@calls, at) + cost <= quota)
  }))

  expect learner.next_safe_call(Moment.from_seconds(now), cost)?.seconds() == safe.first()

  plan = learner.next_call(Moment.from_seconds(now), cost)
  at = plan.at.seconds()
  expect plan.at == Moment.from_seconds(at) and at >= start
  expect plan.is_probe == not safe.has(at) and safe.all(other => other >= at)

  refusal = @calls.last_where(call => not call.is_accepted) else {
    expect at == start
    return
  }

  expect at <= max(start, refusal.at + longest_pause)
  if plan.is_probe {
    expect at >= refusal.at + shortest_pause

    // A probe that's expected to fail waits for a whole window.
    expect possible.has(at) or survivors.any(each_one => at >= refusal.at + each_one.guess.length)
  }
}

type Small = Int where 0 <= it <= 3
type Cost = Int where 1 <= it <= 3
data Step { delay: Small, cost: Cost, outcome: Outcome, wait: Small?, next_cost: Cost }
type Steps = List<Step> where it.size <= 30

test "the learner agrees with the model, whatever is reported" (steps: Steps) {
  var learner = Learner.new(lengths.map(n => n * 1s), Options {
    fixed_offsets: offsets.map(n => n * 1s),
    shortest_pause: shortest_pause * 1s,
    longest_pause: longest_pause * 1s,
  })

  // It begins before 1970, so that times of both signs are tried.
  var model = Model {}, now = -12
  for step in steps {
    now += step.delay
    wait = step.wait else 0
    learner.report(Moment.from_seconds(now), step.cost, step.outcome, wait * 1s)
    model.report(now, step.cost, step.outcome, wait)
    model.check_survivors(learner)
    model.check_plan(learner, now, step.next_cost)
  }
}
