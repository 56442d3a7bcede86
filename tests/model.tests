// Compares the learner with a model that's written from the spec. The model forgets no call, keeps
// no bounds, and tries every quota and every second in turn.
import random
import ratelearner { Candidate, Learner, LimitCount, Options, Outcome, Plan }

const offsets = [0, 3]
const shortest_pause = 1
const longest_pause = 9

// No generated run spends this much, so it stands for all the larger quotas too.
const unlimited = 100

data Guess { length: Int, offset: Int? }
data Seen { sent: Int, at: Int, cost: Int, is_accepted: Bool }
data Survivor { guess: Guess, quotas: List<Int> }
type Combination = List<Survivor>

type Model {
  lengths: List<Int>,
  most_limits: Int,
  skew: Int,
  calls: List<Seen> = [],

  // For each call and each guess, the quotas that explain that call's result.
  explanations: List<List<Set<Int>>> = [],
  first_retained: Int = 0,
  restarts: Int = 0,
  wait_ends: List<Int> = [],
  pause: Int = shortest_pause,
  refused_safe_call_or_trial: Bool = false,
  turn: Int = 0,
}

fn Model.guesses(self) -> List<Guess> {
  @lengths.flat_map(length => {
    var all: List<Guess> = [Guess { length, offset: none }]
    for offset in offsets { all.push(Guess { length, offset }) }
    all
  })
}

// Returns the first second of the window that `now` is in.
fn Guess.start(self, now: Int) -> Int {
  offset = @offset else return now - @length + 1
  var start = now
  while (start - offset) % @length != 0 { start -= 1 }
  start
}

// With skew, the service may think that it's earlier than `now`, and that each call came later.
fn Guess.used(self, calls: [Seen], now: Int, skew: Int) -> Int {
  start = if @offset is none { @start(now) } else { @start(now - skew) - skew }
  calls.sum(call => if call.is_accepted and call.at >= start { call.cost } else { 0 })
}

// Returns each second at which the service may have judged the call.
fn Guess.moments(self, call: Seen, skew: Int) -> List<Int> {
  spread = if @offset is none { 0 } else { skew }
  List.filled_by(call.at - call.sent + 2 * spread + 1, n => call.sent - spread + n)
}

// Returns the quotas that give the call its result, with some timing of it and the earlier ones.
fn Guess.explanations(self, earlier: [Seen], call: Seen, skew: Int) -> Set<Int> {
  var needs = Set<Int>()
  for now in @moments(call, skew) {
    start = @start(now)
    var least = call.cost, most = call.cost
    for other in earlier.filter(each_one => each_one.is_accepted) {
      counts = @moments(other, skew).map(at => start <= at < start + @length)
      if not counts.has(false) { least += other.cost }
      if counts.has(true) { most += other.cost }
    }

    needs.extend([least, most])
  }

  Set.of(all_quotas().filter(quota => needs.any(needed => (needed <= quota) == call.is_accepted)))
}

fn all_quotas() -> List<Int> { List.filled_by(unlimited + 1, quota => quota) }

// Returns every list of `size` guesses whose lengths rise, as positions among the guesses.
fn Model.choices(self, size: Int) -> List<List<Int>> {
  if size == 0 { return [[]] }
  guesses = @guesses()
  var choices = List<List<Int>>()
  for shorter in @choices(size - 1) {
    for i, guess in guesses {
      if shorter.all(j => guesses[j].length < guess.length) { choices.push(shorter + [i]) }
    }
  }

  choices
}

// Some quotas of one guess that all explain the same retained calls, so they can be tried together.
data Alike { explains: List<Bool>, quotas: List<Int> }

fn Model.alike_quotas(self, guess: Int) -> List<Alike> {
  retained = @explanations[@first_retained..]
  all_quotas()
    .group_by(quota => retained.map(by_guess => by_guess[guess].has(quota)))
    .map((explains, quotas) => Alike { explains, quotas })
}

// Returns every way to take one item from each list.
fn product(lists: [List<Alike>]) -> List<List<Alike>> {
  last = lists.last() else return [[]]
  product(lists[..lists.size - 1]).flat_map(others => last.map(item => others + [item]))
}

// Returns the combinations that fit with the fewest windows.
fn Model.combinations(self) -> List<Combination> {
  guesses = @guesses()
  calls = @calls[@first_retained..]
  indexes = List.filled_by(calls.size, n => n)

  // Every quota has to explain each acceptance, and at least one has to explain each refusal.
  options = List.filled_by(guesses.size, i => {
    @alike_quotas(i)
      .filter(alike => indexes.all(n => alike.explains[n] or not calls[n].is_accepted))
  })

  var found = List<Combination>()
  for size in 1..=@most_limits {
    for choice in @choices(size) {
      fitting = product(choice.map(i => options[i]))
        .filter(way => indexes.all(n => way.any(alike => alike.explains[n])))
      if fitting.is_empty() { continue }
      found.push(List.filled_by(size, k => {
        Survivor {
          guess: guesses[choice[k]],
          quotas: distinct(fitting.flat_map(way => way[k].quotas)),
        }
      }))
    }

    if not found.is_empty() { break }
  }

  found
}

fn distinct(quotas: [Int]) -> List<Int> { Set.of(quotas).into_list().sorted() }

fn Model.survivors(self, combinations: [Combination]) -> List<Survivor> {
  limits = combinations.flatten()
  @guesses()
    .map(guess => {
      own = limits.filter(limit => limit.guess == guess)
      Survivor { guess, quotas: distinct(own.flat_map(limit => limit.quotas)) }
    })
    .filter(survivor => not survivor.quotas.is_empty())
}

// Returns what each limit that still fits would do with a call.
fn Model.verdicts(self, survivors: [Survivor], at: Int, cost: Int) -> List<Bool> {
  survivors.flat_map(survivor => {
    needed = survivor.guess.used(@calls, at, @skew) + cost
    survivor.quotas.map(quota => needed <= quota)
  })
}

// Whether some combination would accept a call, whatever its quotas are.
fn Model.is_safe_or_trial(self, combinations: [Combination], at: Int, cost: Int) -> Bool {
  combinations.any(limits => not @verdicts(limits, at, cost).has(false))
}

fn Model.last_refusal(self) -> Int? { @calls.last_where(call => not call.is_accepted)?.at }

// Returns false if the report's times are out of order.
fn Model.report(edit self, sent: Int, at: Int, cost: Int, outcome: Outcome, wait: Int) -> Bool {
  if wait > 0 { @wait_ends.push(at + wait) }
  if outcome is :unrelated_error { return true }
  if sent > at or @calls.any(call => call.at > sent) { return false }

  call = Seen { sent, at, cost, is_accepted: outcome is :accepted }
  before = @combinations()
  if call.is_accepted {
    raises_bound = @survivors(before).any(survivor => {
      not survivor.guess.explanations(@calls, call, @skew).has(survivor.quotas[0])
    })

    if raises_bound { @pause = shortest_pause }
  } else {
    @refused_safe_call_or_trial = @is_safe_or_trial(before, sent, cost)
    if @last_refusal() is some(last) and at - last >= @pause {
      @pause = min(2 * @pause, longest_pause)
    }
  }

  @explanations.push(@guesses().map(guess => guess.explanations(@calls, call, @skew)))
  @calls.push(call)
  after = @combinations()
  if after.is_empty() or after[0].size > before[0].size { @pause = shortest_pause }
  if after.is_empty() {
    @first_retained = @calls.size - 1
    @restarts += 1
  }

  if not call.is_accepted {
    lengths = distinct(@combinations().flatten().map(limit => limit.guess.length))
    @turn = lengths.first_where(length => length > @turn) else lengths[0]
  }

  true
}

// Reads one of the learner's candidates in the model's terms.
fn survivor_of(candidate: Candidate) -> Survivor {
  offset: Int? = if candidate.window.kind is :fixed(offset) { offset / 1s } else { none }
  expect (candidate.upper else 0) < unlimited
  Survivor {
    guess: Guess { length: candidate.window.length / 1s, offset },
    quotas: all_quotas().filter(quota => candidate.lower <= quota <= (candidate.upper else quota)),
  }
}

fn Model.check_survivors(self, learner: Learner) {
  combinations = @combinations()
  expect learner.restarts == @restarts
  expect learner.combinations().map(found => found.limits.map(survivor_of)) == combinations
  expect learner.survivors().map(survivor_of) == @survivors(combinations)
}

// Returns when a probe's wait ends, if it would otherwise end at `at`.
fn Model.moved(self, survivors: [Survivor], at: Int) -> Int {
  for end in reverse at - @skew..at + @skew + 1 {
    is_an_end = survivors.map(survivor => survivor.guess).any(guess => {
      guess.offset is not none and guess.length > 2 * @skew and guess.start(end) == end
    })

    if is_an_end { return end + @skew }
  }

  at
}

fn Model.room(self, survivors: [Survivor], at: Int) -> Int {
  if @calls.any(call => at < call.at) or @wait_ends.any(end => at < end) { return 0 }
  left = survivors.map(survivor => survivor.quotas[0] - survivor.guess.used(@calls, at, @skew))
  max(0, left.min() else panic("there's always a survivor"))
}

fn Model.check_plan(self, learner: Learner, now: Int, cost: Int) {
  combinations = @combinations()
  survivors = @survivors(combinations)
  start = max(now, (@wait_ends + @calls.map(call => call.at)).max() else now)

  // By the last of these, any pause is over and every call has left its window.
  seconds = List.filled_by(2 * longest_pause + 2 * @skew + 1, n => start + n)
  safe = seconds.filter(at => not @verdicts(survivors, at, cost).has(false))
  expect learner.next_safe_call(Moment.from_seconds(now), cost)?.seconds() == safe.first()
  for at in [now, start - 1] + seconds {
    expect learner.room(Moment.from_seconds(at)) == @room(survivors, at)
  }

  out_of_turn = survivors.filter(survivor => survivor.guess.length != @turn)
  in_turn = seconds.first_where(at => not @verdicts(out_of_turn, at, cost).has(false))
  sensible = seconds.filter(at => {
    last = @last_refusal() else return true
    has_chance =
      combinations.any(limits => { limits.all(limit => @verdicts([limit], at, cost).has(true)) })

    wait = if has_chance { @pause } else { min(4 * @pause, longest_pause) }
    skips_pause = @pause > 4 * shortest_pause and not @refused_safe_call_or_trial
    trial_wait = if skips_pause { shortest_pause } else { @pause }
    is_trial =
      @is_safe_or_trial(combinations, at, cost) and at >= @moved(survivors, last + trial_wait)
    is_put_off = 4 * @pause >= longest_pause
      and in_turn is some(later)
      and at < later <= last + 2 * longest_pause
    safe.has(at) or is_trial or (at >= @moved(survivors, last + wait) and not is_put_off)
  })

  expect learner.next_call(Moment.from_seconds(now), cost)
    == Plan { at: Moment.from_seconds(sensible[0]), is_probe: not safe.has(sensible[0]) }
}

type Small = Int where 0 <= it <= 3
type Cost = Int where 1 <= it <= 3

data Step {
  delay: Small,
  took: Small?,
  cost: Cost,
  outcome: Outcome,
  wait: Small?,
  next_cost: Cost,
}

type Steps = List<Step> where it.size <= 30

// A learner and a model that are told the same things.
type Pair { learner: Learner, model: Model }

fn Pair.new(skew: Int, most_limits: LimitCount = 1, lengths: [Int] = [2, 5]) -> Pair {
  learner = Learner.new(lengths.map(n => n * 1s), Options {
    fixed_offsets: offsets.map(n => n * 1s),
    clock_skew: skew * 1s,
    shortest_pause: shortest_pause * 1s,
    longest_pause: longest_pause * 1s,
    most_limits,
  })

  Pair { learner, model: Model { lengths, most_limits, skew } }
}

// If it isn't known how long the call `took`, no sending time is reported.
fn Pair.report(edit self, at: Int, cost: Int, outcome: Outcome, wait: Int, took: Int? = none) {
  moment = Moment.from_seconds(at)
  sent = took.map(seconds => moment - seconds * 1s)
  if @model.report(at - (took else 0), at, cost, outcome, wait) {
    @learner.report(moment, cost, outcome, wait * 1s, sent)
  } else {
    expect @learner.report(moment, cost, outcome, wait * 1s, sent) fails :out_of_order(_)
  }

  @model.check_survivors(@learner)
}

// The larger skews are longer than the shortest window.
test "the learner agrees with the model, whatever is reported" (steps: Steps, skew: Small) {
  // It begins before 1970, so that times of both signs are tried.
  var pair = Pair.new(skew), now = -12
  for step in steps {
    now += step.delay + (step.took else 0)
    pair.report(now, step.cost, step.outcome, step.wait else 0, step.took)
    pair.model.check_plan(pair.learner, now, step.next_cost)
  }
}

type Jump = Int where -4 <= it <= 12

data WildStep {
  jump: Jump,
  took: Jump?,
  cost: Cost,
  outcome: Outcome,
  wait: Jump,
  asked_after: Jump,
}

type WildSteps = List<WildStep> where it.size <= 30

test "it agrees when the clock is set back, or the caller goes quiet" (
  steps: WildSteps,
  skew: Small,
) {
  var pair = Pair.new(skew), now = -12
  for step in steps {
    now += step.jump
    pair.report(now, step.cost, step.outcome, step.wait, step.took)
    pair.model.check_plan(pair.learner, now + step.asked_after, step.cost)
  }
}

// Among these, the third call comes just before and just after the ledger may drop the second.
test "it agrees about any three accepted calls, however they're spaced" {
  skew = each(0..=2)
  for first in 0..5 {
    for second in first..first + 6 {
      for third in second..second + 11 {
        var pair = Pair.new(skew)
        for at in [first, second, third] { pair.report(at, 1, :accepted, 0) }
        pair.model.check_plan(pair.learner, third, 1)
      }
    }
  }
}

test "it agrees about several limits, whatever is reported" (
  steps: Steps,
  skew: Small,
  most_limits: LimitCount,
) {
  var pair = Pair.new(skew, most_limits, lengths: [1, 3, 7]), now = -12
  for step in steps {
    now += step.delay + (step.took else 0)
    pair.report(now, step.cost, step.outcome, step.wait else 0, step.took)
    pair.model.check_plan(pair.learner, now, step.next_cost)
  }
}

// Drawn outcomes seldom call for three limits, so these come from a service that has three.
test "it agrees about a service that has three limits" {
  most_limits = each(2, 3)
  var most_seen = 0
  for seed in 0..12 {
    var rng = random.new(u64(seed)), now = -12
    var pair = Pair.new(skew: seed / 9, most_limits, lengths: [1, 3, 7])
    limits = [(1, 3), (3, 5), (7, 8)].map(((length, quota)) => {
      (Guess { length, offset: if rng.below(3) == 0 { 0 } else { none } }, quota)
    })

    for _ in 0..30 {
      now += rng.below(2)
      cost = 1 + rng.below(3)
      is_accepted =
        limits.all(((guess, quota)) => guess.used(pair.model.calls, now, 0) + cost <= quota)
      pair.report(now, cost, if is_accepted { :accepted } else { :refused }, 0)
      pair.model.check_plan(pair.learner, now, 1 + rng.below(3))
      most_seen = max(most_seen, pair.learner.combinations()[0].limits.size)
    }
  }

  expect most_seen == most_limits
}
