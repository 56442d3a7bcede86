// Lets the learner pace a caller of a service that judges each call at a moment that the caller
// never sees, and by a clock of its own.
import ratelearner { Learner, Options, Outcome, Window }

// Times are counted in ticks, which are coarse so that calls often meet the very end of a window.
const tick = 250ms
const lengths = [2, 4, 12]

type Choice = Int where 0 <= it <= 2
type Ticks = Int where 0 <= it <= 5
type Ahead = Int where -3 <= it <= 3
type Quota = Int where 0 <= it <= 6
type Cost = Int where 1 <= it <= 2

data Attempt { cost: Cost, late: Ticks, there: Ticks, back: Ticks, ahead: Ahead }
data Charge { at: Int, cost: Int }

// A sliding window has no offset.
type Service { length: Int, offset: Int?, quota: Quota, charges: List<Charge> = [] }

fn Service.counts(self, earlier: Int, now: Int) -> Bool {
  offset = @offset else return now - earlier < @length
  (now - offset).floor_div(@length) == (earlier - offset).floor_div(@length)
}

fn Service.call(edit self, now: Int, cost: Int) -> Bool {
  used = @charges.sum(charge => if @counts(charge.at, now) { charge.cost } else { 0 })
  if used + cost > @quota { return false }
  @charges.push(Charge { at: now, cost })
  true
}

fn Service.window(self) -> Window {
  Window {
    length: @length * tick,
    kind: if @offset is some(offset) { :fixed(offset * tick) } else { :sliding },
  }
}

fn moment(ticks: Int) -> Moment { Moment.epoch() + ticks * tick }

test "the real limit survives and only probes are refused, however the calls are timed" (
  length: Choice,
  offset: Choice?,
  quota: Quota,
  skew: Choice,
  steady_ahead: Ahead,
  attempts: List<Attempt>,
) {
  var service = Service { length: lengths[length], offset, quota }, now = -20
  options = Options { fixed_offsets: [0s, tick, 2 * tick], clock_skew: skew * tick }
  var learner = Learner.new(lengths.map(ticks => ticks * tick), options)
  for attempt in attempts {
    plan = learner.next_call(moment(now), attempt.cost)
    sent = (plan.at - moment(0)) / tick + attempt.late
    ahead = (if offset is none { steady_ahead } else { attempt.ahead }).clamp(-skew, skew)
    is_accepted = service.call(sent + attempt.there + ahead, attempt.cost)
    expect is_accepted or plan.is_probe

    now = sent + attempt.there + attempt.back
    outcome = if is_accepted { Outcome.accepted } else { :refused }
    learner.report(moment(now), attempt.cost, outcome, sent: moment(sent))
    expect learner.restarts == 0
    expect learner.survivors()
      .any(survivor => survivor.window == service.window() and survivor.admits(quota))
  }
}
