// Laws that tie several of the Learner's calls together, as a user would make them. This file is
// only here for its proofs, and the package's users can't import it.

import ./ratelearner { Combination, Cost, Learner, Plan, Quota, Window }
import ./src/combination { all_accept }
import ./src/evidence
import ./src/ledger {
  Call, gives_result, is_timing, is_within_skew, load_of, worst_now, worst_view,
}

// Take a service whose limit is listed, and whose clock is within the skew of ours. Whenever it
// judged each call, from its sending to its answer, that limit is never ruled out.
pub proof fn real_limit_survives(
  learner: Learner,
  window: Window,
  quota: Quota,
  seen: [Call],
  ahead: Duration,
) {
  require learner.considers(window)
  require is_timing(learner.history(), seen, window, learner.clock_skew(), ahead)
  require every index in 0..seen.size { gives_result(seen, index, window, quota) }

  claim learner.could_be_real(window, quota)
  claim learner.survivors().any(survivor => survivor.window == window and survivor.admits(quota))

  spec calls = learner.history()
  spec skew = learner.clock_skew()
  prove every index, call in calls {
    call.is_accepted
      == (ledger.kindest_load_of(calls[..index], call, window, skew) + call.cost <= quota)
  } by {
    ledger.kindest_load_is_enough(calls, seen, index, window, quota, skew, ahead)
  }
}

// Take a service whose limits are an allowed combination, and whose clock is within the skew of
// ours. Whenever each limit judged each call, from its sending to its answer, they could all be
// real, which is what `report` needs in order never to start over.
pub proof fn real_limits_fit(
  learner: Learner,
  windows: List<Window>,
  quotas: List<Int>,
  timings: [List<Call>],
  aheads: [Duration],
) {
  spec calls = learner.history()
  spec skew = learner.clock_skew()

  require 1 <= windows.size <= learner.most_limits()
  require quotas.size == windows.size
    and timings.size == windows.size
    and aheads.size == windows.size
  require every k, window in windows {
    learner.considers(window)
      and quotas[k] >= 0
      and is_timing(calls, timings[k], window, skew, aheads[k])
      and every j in 0..k { windows[j].length < window.length }
  }

  // It accepted a call just if every limit allowed it.
  require every index, call in calls {
    call.is_accepted == every k, seen in timings {
      load_of(seen[..index], windows[k], seen[index].at) + call.cost <= quotas[k]
    }
  }

  claim learner.could_all_be_real(windows, quotas)

  prove every index, call in calls {
    call.is_accepted == all_accept(windows, quotas, calls[..index], call, skew)
  } by {
    prove every k, seen in timings {
      if call.is_accepted
          == (load_of(seen[..index], windows[k], seen[index].at) + call.cost <= quotas[k]) {
        call.is_accepted
          == (ledger.kindest_load_of(calls[..index], call, windows[k], skew) + call.cost
            <= quotas[k])
      }
    } by {
      ledger.kindest_load_is_enough(calls, seen, index, windows[k], quotas[k], skew, aheads[k])
    }
  }
}

// Such a service refuses at most one safe call for each limit beyond the first. Its limits always
// fit, and they survive unless fewer would do.
pub proof fn few_safe_calls_are_refused(
  learner: Learner,
  windows: List<Window>,
  quotas: List<Int>,
) {
  require learner.could_all_be_real(windows, quotas)
  claim learner.refused_safe_calls <= windows.size - 1
  claim learner.limit_count() < windows.size
    or learner.combinations().any(found => found.windows() == windows)

  evidence.fit_is_no_smaller(learner.knowledge(), windows, quotas)
}

// A limit that explains the retained calls gives each one its result, with some timing of that call
// and the earlier ones. So no survivor's bounds hold a quota that they shouldn't.
pub proof fn explained_result_has_timing(
  learner: Learner,
  window: Window,
  quota: Quota,
  index: Int,
) {
  spec calls = learner.history()
  spec skew = learner.clock_skew()

  require learner.is_explained_by(window, quota) and learner.first_retained() <= index < calls.size

  spec seen = ledger.kindest_timing(calls[..index], calls[index], window, skew)

  claim is_timing(calls[..index + 1], seen, window, skew, 0s)
  claim gives_result(seen, index, window, quota)

  ledger.kindest_load_can_happen(calls, index, window, skew)
}

// A limit explains the retained calls if each has some timing that gives its result, even if they
// all need different ones. So no quota is dropped that shouldn't be.
pub proof fn any_timings_explain(
  learner: Learner,
  window: Window,
  quota: Quota,
  timings: [List<Call>],
  aheads: [Duration],
) {
  spec calls = learner.history()
  spec skew = learner.clock_skew()

  require timings.size == calls.size and aheads.size == calls.size
  require every index in learner.first_retained()..calls.size {
    is_timing(calls[..index + 1], timings[index], window, skew, aheads[index])
      and gives_result(timings[index], index, window, quota)
  }

  claim learner.is_explained_by(window, quota)

  prove every index in learner.first_retained()..calls.size {
    call = calls[index]
    call.is_accepted
      == (ledger.kindest_load_of(calls[..index], call, window, skew) + call.cost <= quota)
  } by {
    ledger.kindest_load_is_enough(
      calls[..index + 1],
      timings[index],
      index,
      window,
      quota,
      skew,
      aheads[index],
    )
  }
}

// Take any limit of a surviving combination, with any quota that it can have there, and a service
// with that limit whose clock is within the skew of ours. It accepts a call that was planned as
// safe, however late that's judged, and whenever it judged the earlier ones, from their sending to
// their answers. So does a listed limit that explains the retained calls by itself.
pub proof fn safe_call_is_within_each_limit(
  learner: Learner,
  now: Moment,
  cost: Cost,
  made_at: Moment,
  window: Window,
  quota: Quota,
  seen: [Call],
  seen_at: Moment,
) {
  require learner.knowledge().can_survive_with(window, quota)
    or (learner.considers(window) and learner.is_explained_by(window, quota))
  require is_within_skew(learner.history(), made_at, seen, seen_at, window, learner.clock_skew())

  spec plan = learner.next_call(now, cost)
  spec is_accepted = load_of(seen, window, seen_at) + cost <= quota

  claim if not plan.is_probe and made_at >= plan.at { is_accepted }
  claim if learner.next_safe_call(now, cost) is some(first) and made_at >= first { is_accepted }

  prove learner.survivors().any(survivor => survivor.window == window and survivor.lower <= quota)
  if learner.may_call(made_at) {
    ledger.worst_load_is_enough(
      learner.history(),
      made_at,
      seen,
      seen_at,
      window,
      learner.clock_skew(),
    )
  }
}

// The room is the least that any of the listed survivors has left, and is never less than 0.
pub proof fn room_is_least_left(learner: Learner, now: Moment) {
  spec room = learner.room(now)
  spec left = learner.survivors().map(survivor => {
    survivor.lower
      - ledger.worst_load_of(learner.history(), survivor.window, now, learner.clock_skew())
  })

  claim if learner.may_call(now) {
    every amount in left { room <= max(amount, 0) }
      and any amount in left { room == max(amount, 0) }
  } else {
    room == 0
  }
}

// Until a call is accepted, the quota could be 0.
pub proof fn no_room_before_an_acceptance(learner: Learner, now: Moment) {
  require every call in learner.history() { not call.is_accepted }
  claim learner.room(now) == 0

  prove learner.could_be_real(learner.survivors()[0].window, 0)
}

// A call is planned at once, and not as a probe, just if it's within the room.
pub proof fn room_agrees_with_plans(learner: Learner, now: Moment, cost: Cost) {
  spec is_within = cost <= learner.room(now)

  claim is_within == (learner.next_call(now, cost) == Plan { at: now, is_probe: false })
  claim is_within == (learner.next_safe_call(now, cost) == now)
}

// So no limit of a surviving combination refuses a call that's within the room, even if it's made
// late.
pub proof fn call_within_room_is_accepted(
  learner: Learner,
  now: Moment,
  cost: Cost,
  made_at: Moment,
  window: Window,
  quota: Quota,
  seen: [Call],
  seen_at: Moment,
) {
  require learner.knowledge().can_survive_with(window, quota)
  require is_within_skew(learner.history(), made_at, seen, seen_at, window, learner.clock_skew())

  claim if cost <= learner.room(now) and made_at >= now {
    load_of(seen, window, seen_at) + cost <= quota
  }

  safe_call_is_within_each_limit(learner, now, cost, made_at, window, quota, seen, seen_at)
}

// At any time that the learner passes over, some service could refuse the call: one that has a
// survivor's window and lower bound, and a clock that's within the skew of ours.
pub proof fn delay_is_needed(learner: Learner, now: Moment, cost: Cost, sooner: Moment) {
  require sooner >= now and learner.may_call(sooner)

  spec calls = learner.history()
  spec skew = learner.clock_skew()
  spec plan = learner.next_call(now, cost)
  spec could_be_refused = any survivor in learner.survivors() {
    seen = worst_view(calls, sooner, survivor.window, skew)
    seen_at = worst_now(sooner, survivor.window, skew)
    is_within_skew(calls, sooner, seen, seen_at, survivor.window, skew)
      and load_of(seen, survivor.window, seen_at) + cost > survivor.lower
  }

  claim if sooner < plan.at or (sooner == plan.at and plan.is_probe) { could_be_refused }
  claim (learner.next_safe_call(now, cost) is some(first) and sooner >= first) or could_be_refused

  // Some survivor's worst load leaves no room for the call, and that load can really happen.
  prove learner.is_safe_despite_skew(sooner, cost) or any survivor in learner.survivors() {
    ledger.worst_load_of(calls, survivor.window, sooner, skew) + cost > survivor.lower
  }

  prove every survivor in learner.survivors() {
    seen = worst_view(calls, sooner, survivor.window, skew)
    seen_at = worst_now(sooner, survivor.window, skew)
    is_within_skew(calls, sooner, seen, seen_at, survivor.window, skew)
      and load_of(seen, survivor.window, seen_at)
        == ledger.worst_load_of(calls, survivor.window, sooner, skew)
  } by {
    ledger.worst_load_can_happen(calls, sooner, survivor.window, skew)
  }
}

// A wrong survivor doesn't set the pace. Take any surviving combination, such as the real one.
// However long the pause has grown, a call that's within its lower bounds isn't held.
pub proof fn other_survivors_hold_no_call(
  learner: Learner,
  real: Combination,
  now: Moment,
  cost: Cost,
) {
  require learner.combinations().has(real)
  require learner.may_call(now) and learner.is_past_plain_refusal(now)
  require every limit in real.limits {
    ledger.worst_load_of(learner.history(), limit.window, now, learner.clock_skew()) + cost
      <= limit.lower
  }

  claim learner.next_call(now, cost).at == now

  prove learner.is_safe_or_trial(now, cost)
}
