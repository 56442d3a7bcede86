// Generated runs against a service that judges each call at a moment that the caller never sees,
// and by a clock of its own. They check what must hold in every run, and not how much gets through.
import ratelearner { Learner, LimitCount, Options, Outcome, Window }

// Times are counted in ticks, which are coarse so that calls often meet the very end of a window.
const tick = 250ms
const lengths = [2, 4, 12]

type Choice = Int where 0 <= it <= 2
type Ticks = Int where 0 <= it <= 5
type Ahead = Int where -3 <= it <= 3
type Quota = Int where 0 <= it <= 6
type Cost = Int where 1 <= it <= 2

data Attempt { cost: Cost, late: Ticks, there: Ticks, back: Ticks, ahead: Ahead }
data Charge { at: Int, cost: Int }

// A sliding window has no offset.
type Service { length: Int, offset: Int?, quota: Quota, charges: List<Charge> = [] }

fn Service.counts(self, earlier: Int, now: Int) -> Bool {
  offset = @offset else return now - earlier < @length
  (now - offset).floor_div(@length) == (earlier - offset).floor_div(@length)
}

fn Service.would_accept(self, now: Int, cost: Int) -> Bool {
  @charges.sum(charge => if @counts(charge.at, now) { charge.cost } else { 0 }) + cost <= @quota
}

fn Service.call(edit self, now: Int, cost: Int) -> Bool {
  if not @would_accept(now, cost) { return false }
  @charges.push(Charge { at: now, cost })
  true
}

fn Service.window(self) -> Window {
  Window {
    length: @length * tick,
    kind: if @offset is some(offset) { :fixed(offset * tick) } else { :sliding },
  }
}

fn moment(ticks: Int) -> Moment { Moment.epoch() + ticks * tick }

test "the real limit survives and only probes are refused, however the calls are timed" (
  length: Choice,
  offset: Choice?,
  quota: Quota,
  skew: Choice,
  steady_ahead: Ahead,
  attempts: List<Attempt>,
) {
  var service = Service { length: lengths[length], offset, quota }, now = -20
  options = Options { fixed_offsets: [0s, tick, 2 * tick], clock_skew: skew * tick }
  var learner = Learner.new(lengths.map(ticks => ticks * tick), options)
  for attempt in attempts {
    plan = learner.next_call(moment(now), attempt.cost)
    sent = (plan.at - moment(0)) / tick + attempt.late
    ahead = (if offset is none { steady_ahead } else { attempt.ahead }).clamp(-skew, skew)
    is_accepted = service.call(sent + attempt.there + ahead, attempt.cost)
    expect is_accepted or plan.is_probe

    now = sent + attempt.there + attempt.back
    outcome = if is_accepted { Outcome.accepted } else { :refused }
    learner.report(moment(now), attempt.cost, outcome, sent: moment(sent))
    expect learner.restarts == 0
    expect learner.survivors()
      .any(survivor => survivor.window == service.window() and survivor.admits(quota))
  }
}

// The quotas grow with the lengths, so that each limit often matters.
data Rule { offset: Choice?, extra: Ticks }

test "several real limits never make it start over, and few safe calls are refused" (
  rules: [Rule; 3],
  count: LimitCount,
  spare: Choice,
  skew: Choice,
  steady_ahead: Ahead,
  attempts: List<Attempt>,
) {
  var limits = List.filled_by(count, i => {
    Service { length: lengths[i], offset: rules[i].offset, quota: 1 + i + rules[i].extra / 2 }
  })

  var learner = Learner.new(lengths.map(ticks => ticks * tick), Options {
    fixed_offsets: [0s, tick, 2 * tick],
    clock_skew: skew * tick,
    most_limits: min(count + spare, 3),
  })

  var now = -20, refused_safe_calls = 0
  for attempt in attempts.repeat(3) {
    plan = learner.next_call(moment(now), attempt.cost)
    sent = (plan.at - moment(0)) / tick + attempt.late / 4
    judged = sent + attempt.there / 2
    sliding_now = judged + steady_ahead.clamp(-skew, skew)
    fixed_now = judged + attempt.ahead.clamp(-skew, skew)
    is_accepted = limits.all(limit => {
      limit.would_accept(if limit.offset is none { sliding_now } else { fixed_now }, attempt.cost)
    })

    if is_accepted {
      for edit limit in limits {
        expect limit.call(if limit.offset is none { sliding_now } else { fixed_now }, attempt.cost)
      }
    } else if not plan.is_probe {
      refused_safe_calls += 1
    }

    now = judged + attempt.back / 2
    outcome = if is_accepted { Outcome.accepted } else { :refused }
    learner.report(moment(now), attempt.cost, outcome, sent: moment(sent))
    expect learner.restarts == 0 and refused_safe_calls < count
    expect learner.combinations().all(found => found.limits.size <= count)
  }
}
