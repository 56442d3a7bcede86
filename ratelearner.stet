// Infers a remote service's unpublished quota and window from the calls that it accepts and
// refuses, and paces calls just under the limits that still fit.
//
// A Learner never reads the clock, sleeps or makes a call. Its user does those, and reports back.

pub module

must only panic explicitly

import ./src/candidate
import ./src/cap { are_too_many, most_combinations }
import ./src/combination { explain_together, is_allowed }
import ./src/cover
import ./src/evidence { Evidence, Knowledge, explains }
import ./src/ledger { Call, kindest_load_of, load_of }
import ./src/probing { Probing }
import ./src/window { is_listed, list_windows }

pub type Candidate = candidate.Candidate
pub type Combination = combination.Combination
pub type LimitCount = cover.LimitCount
pub type Quota = candidate.Quota
pub type Cost = ledger.Cost
pub type Window = window.Window
pub type Kind = window.Kind
pub type Length = window.Length

pub data Options {
  // Where a fixed window might begin, measured from the start of 1970 (UTC). Each length gets a
  // fixed candidate for each offset. With 0s, they begin on the minute, the hour and so on.
  fixed_offsets: List<Duration> = [0s],

  // How far the service's clock may be from ours, either way. Both learning and pacing allow for a
  // fixed window that ends that much sooner or later.
  clock_skew: Duration = 0s,

  // After a refusal, probes stop for a while. The pause doubles with each further refusal, and goes
  // back to the shortest when the learner starts over or moves on to more limits, or an acceptance
  // raises a lower bound. README.md says which probes come sooner or later than that.
  shortest_pause: Duration = 1s,
  longest_pause: Duration = 10m,

  // The most limits that the service may have at once, such as one a second and one a minute. The
  // learner only turns to several when no fewer can explain the calls. With more than one, the
  // lengths and offsets can't allow more than 4,000,000 combinations.
  most_limits: LimitCount = 1,
}

pub type SetupError =
  | no_lengths
  | length_not_positive(Duration)
  | negative_skew
  | invalid_pauses
  | too_many_combinations

SetupError is Shown {
  fn text(self) -> Text {
    match self {
      :no_lengths => "at least one window length is needed"
      :length_not_positive(length) => "a window can't be {length} long"
      :negative_skew => "clock_skew can't be negative"
      :invalid_pauses => "shortest_pause has to be positive, and no longer than longest_pause"
      :too_many_combinations => "there can't be more than {most_combinations.with_commas()} "
        + "combinations of windows, so list fewer offsets or lengths, or allow fewer limits"
    }
  }
}

// - accepted: the call got past the rate limiter and was charged, whatever happened to it next.
// - refused: the call was turned away for being over the quota, as with HTTP 429.
// - unrelated_error: anything else, such as a lost connection.
pub type Outcome = accepted | refused | unrelated_error

// `out_of_order` covers both ways in which a report's times can run backward, since a new case
// would break users' matches. It holds the last call's answer, if this call was sent before that,
// and otherwise this call's sending, which came after its own answer.
pub type ReportError = out_of_order(Moment) | total_cost_too_large

ReportError is Shown {
  fn text(self) -> Text {
    match self {
      :out_of_order(later) => "a later call, at {later}, has already been reported, "
        + "or this one was answered before it was sent"
      :total_cost_too_large => "the total cost of the calls doesn't fit in an Int"
    }
  }
}

pub data Plan {
  at: Moment,

  // Whether some survivor might refuse the call. It's made anyway, to learn more.
  is_probe: Bool,
}

pub type Learner {
  evidence: Evidence,
  probing: Probing,

  // The latest time until which the service has asked us to wait.
  pub readonly wait_until: Moment? = none,

  // How many times nothing fitted, so that the learner started over.
  pub readonly restarts: Int = 0,

  // How many calls have been refused since then, although they were safe when they were sent.
  internal readonly refused_safe_calls: ProofOnly<Int> = proof_only(0),
}
  claim 0 <= @refused_safe_calls < @limit_count()

// Starts with a sliding and a fixed candidate for each of the plausible window lengths.
pub fn Learner.new(lengths: [Duration], options: Options = Options {}) -> Learner fails SetupError {
  claim fails
    == (lengths.is_empty()
      or lengths.any(length => length <= 0s)
      or options.clock_skew < 0s
      or not (0s < options.shortest_pause <= options.longest_pause)
      or (options.most_limits > 1 and count_allowed(lengths, options) > 4_000_000))
  claim if succeeds {
    result.history().is_empty()
      and result.restarts == 0
      and result.refused_safe_calls == 0
      and result.limit_count() == 1
      and result.wait_until is none
      and result.probing.last_refusal is none
      and result.probing.turn == 0s
      and result.probing.pause == options.shortest_pause
  }

  claim if succeeds {
    result.clock_skew() == options.clock_skew
      and result.most_limits() == options.most_limits
      and result.probing.shortest_pause == options.shortest_pause
      and result.probing.longest_pause == options.longest_pause
  }

  claim if succeeds {
    every window: Window {
      result.considers(window) == is_listed(window, lengths, options.fixed_offsets)
    }
  }

  if lengths.is_empty() { fail :no_lengths }
  if lengths.first_where(length => length <= 0s) is some(length) {
    fail :length_not_positive(length)
  }

  if options.clock_skew < 0s { fail :negative_skew }
  if not (0s < options.shortest_pause <= options.longest_pause) { fail :invalid_pauses }

  // This comes before the windows are listed, since there may be billions of those alone.
  if options.most_limits > 1
      and are_too_many(
        Set.of(lengths).size,
        Set.of(options.fixed_offsets).size,
        options.most_limits,
      ) {
    fail :too_many_combinations
  }

  windows = list_windows(lengths, options.fixed_offsets)
  Learner {
    evidence: Evidence.new(windows, options.clock_skew, options.most_limits),
    probing: Probing.new(options.shortest_pause, options.longest_pause),
  }
}

// Returns the combinations that explain the retained calls with the fewest windows. There's always
// at least one.
pub fn Learner.combinations(self) -> List<Combination> {
  claim not result.is_empty() and result.all_distinct(found => found.windows())

  // They're just the smallest that fit.
  claim every found in result {
    @knowledge().is_surviving(found.windows()) and found.limits.size == @limit_count()
  }

  claim every windows: List<Window> {
    if @knowledge().is_surviving(windows) { result.any(found => found.windows() == windows) }
  }

  // Each limit's bounds hold just the quotas that it can have in that combination.
  claim every found in result {
    every k, limit in found.limits {
      every quota: Quota {
        (limit.lower <= quota <= (limit.upper else quota))
          == @knowledge().can_have(found.windows(), k, quota)
      }
    }
  }

  @evidence.combinations()
}

// Returns each window that's in a surviving combination, with bounds that hold the quotas that it
// can have in any of them. There's always at least one.
pub fn Learner.survivors(self) -> List<Candidate> {
  claim not result.is_empty()

  // Each one is a window that the user listed, and none appears twice.
  claim every survivor in result { @considers(survivor.window) }
  claim result.all_distinct(survivor => survivor.window)

  // Each one's bounds hold just the quotas that it can have in some surviving combination.
  claim every survivor in result {
    survivor.lower <= (survivor.upper else survivor.lower) and every quota: Quota {
      (survivor.lower <= quota <= (survivor.upper else quota))
        == @knowledge().can_survive_with(survivor.window, quota)
    }
  }

  // No window of a surviving combination is left out.
  claim every window: Window {
    every quota: Quota {
      if @knowledge().can_survive_with(window, quota) {
        result.any(survivor => survivor.window == window)
      }
    }
  }

  // The rest is about single limits, in terms that users' own proofs can name. One that explains
  // the retained calls by itself, as a service's one real limit does, is never ruled out.
  claim every window: Window {
    every quota: Quota {
      if @considers(window) and @is_explained_by(window, quota) {
        result.any(survivor => survivor.window == window and survivor.admits(quota))
      }
    }
  }

  // While one limit is enough, the bounds hold no other quotas.
  claim if @limit_count() == 1 {
    every survivor in result {
      every quota: Quota {
        survivor.admits(quota) == @is_explained_by(survivor.window, quota)
      }
    }
  }

  @evidence.survivors()
}

// Tells the learner how a call went. `at` is when the answer arrived, and `wait` is how long from
// then the service asked to be left alone, as in a Retry-After header. `sent` is when the call was
// sent, which is otherwise taken to be `at`. Give it if you can, since the service may have judged
// the call at any moment in between, and a slow answer could otherwise rule out the real limit.
//
// Acceptances and refusals have to be reported in order of time, and can't overlap, since each is
// judged by the calls before it. A report that fails teaches nothing, but its wait is still
// honored.
pub fn Learner.report(
  edit self,
  at: Moment,
  cost: Cost,
  outcome: Outcome,
  wait: Duration = 0s,
  sent: Moment? = none,
) fails ReportError {
  spec teaches = outcome is not :unrelated_error
  spec reported = Call { sent: sent else at, at, cost, is_accepted: outcome is :accepted }

  claim fails
    == (teaches
      and (reported.sent > at
        or not old @evidence.ledger.is_current(reported.sent)
        or old @evidence.ledger.spent + cost > Int.max_value()))
  claim if succeeds and teaches {
    @history() == (old self).history() + [reported]
  } else {
    identical(self, Learner { ..old self, wait_until: @wait_until })
  }

  // It starts over just when no allowed combination explains the retained calls and this one.
  claim if (old self).knowledge().can_explain(@history()) {
    @restarts == old @restarts and @first_retained() == (old self).first_retained()
  } else {
    @restarts == old @restarts + 1 and @first_retained() == (old self).history().size
  }

  // So it never does while the service's real limits are an allowed combination.
  claim every windows: List<Window> {
    every quotas: List<Int> {
      if @could_all_be_real(windows, quotas) { @restarts == old @restarts }
    }
  }

  // Each refusal of a safe call is counted, until it starts over.
  claim @refused_safe_calls
    == if @restarts > old @restarts {
      0
    } else if succeeds
        and outcome is :refused
        and (old self).is_safe_despite_skew(reported.sent, cost) {
          old @refused_safe_calls + 1
        } else {
          old @refused_safe_calls
        }

  claim if @restarts > old @restarts {
    @limit_count() == 1
  } else {
    @limit_count() >= (old self).limit_count()
  }

  claim every window: Window { @considers(window) == (old self).considers(window) }
  claim @clock_skew() == (old self).clock_skew() and @most_limits() == (old self).most_limits()

  claim @probing.last_refusal
    == if succeeds and outcome is :refused { some(at) } else { old @probing.last_refusal }
  claim @probing.was_safe_or_trial
    == if succeeds and outcome is :refused {
      (old self).is_safe_or_trial(reported.sent, cost)
    } else {
      old @probing.was_safe_or_trial
    }

  // Each refusal passes the turn on to the next surviving length.
  claim if succeeds and outcome is :refused {
    @evidence.is_next_length(@probing.turn, old @probing.turn)
  } else {
    @probing.turn == old @probing.turn
  }

  claim @probing.shortest_pause == old @probing.shortest_pause
    and @probing.longest_pause == old @probing.longest_pause

  // The pause is reset by starting over, by moving on to more windows, or by an acceptance that
  // raises a survivor's lower bound. Otherwise it's doubled by a refusal that comes once it's over.
  claim if succeeds and teaches {
    pause = old @probing.pause
    is_over = old @probing.last_refusal is some(last) and at >= last + pause
    if @restarts > old @restarts
        or @limit_count() > (old self).limit_count()
        or (outcome is :accepted and (old self).is_outgrown_by(reported)) {
      @probing.pause == @probing.shortest_pause
    } else if outcome is :refused and is_over {
      @probing.pause == min(pause * 2, @probing.longest_pause)
    } else {
      @probing.pause == pause
    }
  }

  // This call's wait is in force, and so are all the earlier ones.
  claim every now: Moment {
    @is_waiting(now) == ((old self).is_waiting(now) or (wait > 0s and now < at + wait))
  }

  if wait > 0s {
    @wait_until = max(at + wait, @wait_until else { at + wait })
  }

  proof evidence.explains_itself(@evidence)
  if outcome is :unrelated_error { return }

  call = Call { sent: sent else at, at, cost, is_accepted: outcome is :accepted }
  if @evidence.ledger.latest is some(latest) and call.sent < latest { fail :out_of_order(latest) }
  if at < call.sent { fail :out_of_order(call.sent) }
  if cost > Int.max_value() - @evidence.ledger.spent { fail :total_cost_too_large }

  raises_bound = call.is_accepted and @evidence.would_raise_bound(at, cost)
  was_safe_or_trial =
    not call.is_accepted and @evidence.first_safe_or_trial(call.sent, cost) == call.sent.micros()
  limit_count = @evidence.limit_count()
  spec before = @evidence
  spec refuses_safe_call = not call.is_accepted and @is_safe_despite_skew(call.sent, cost)
  starts_over = @evidence.add(call)
  proof evidence.real_limits_explain(before, @evidence)
  spec refusals = @refused_safe_calls + if refuses_safe_call { 1 } else { 0 }
  @refused_safe_calls = proof_only(if starts_over { 0 } else { refusals })

  moves_on = @evidence.limit_count() > limit_count
  if starts_over { @restarts += 1 }
  if not call.is_accepted {
    @probing.note_refusal(at, was_safe_or_trial, turn: @evidence.length_after(@probing.turn))
  }

  if raises_bound or starts_over or moves_on { @probing.reset_pause() }
}

// Returns the earliest sensible time for a call: as soon as it's safe, or sooner if a probe is due.
// Nothing is reserved, so ask again after each report.
pub fn Learner.next_call(self, now: Moment, cost: Cost = 1) -> Plan {
  claim result.at >= now and @may_call(result.at)

  // A call that isn't a probe is safe, even if it's made late.
  claim every later: Moment {
    if later >= result.at and not result.is_probe { @is_safe_despite_skew(later, cost) }
  }

  // No time that's safe despite the skew is passed over, and no such call is marked as a probe.
  claim every at: Moment {
    if now <= at <= result.at and @may_call(at) and @is_safe_despite_skew(at, cost) {
      result == Plan { at, is_probe: false }
    }
  }

  // A probe comes just when it's first due.
  claim if result.is_probe { @is_probe_due(result.at, cost) }
  claim every sooner: Moment {
    if now <= sooner < result.at and @may_call(sooner) { not @is_probe_due(sooner, cost) }
  }

  // A probe keeps its distance from the last refusal.
  claim if result.is_probe and @probing.last_refusal is some(last) {
    result.at >= last + @probing.shortest_pause
  }

  // Only a recent refusal can make the learner hold a call back.
  claim every sooner: Moment {
    if now <= sooner < result.at and @may_call(sooner) {
      @probing.last_refusal is some(last)
        and result.at
          <= last + @probing.longest_pause + max(@probing.longest_pause, @clock_skew() * 2)
    }
  }

  start = @first_allowed(now)
  safe = @evidence.first_safe(start, cost)
  at = @probing.first_due(@evidence, start, cost, safe)
  Plan { at, is_probe: at.micros() < safe }
}

// Returns the earliest time from `now` on at which a call is safe under every survivor. Returns
// none if only a probe could show that a call of this cost is ever allowed.
pub fn Learner.next_safe_call(self, now: Moment, cost: Cost = 1) -> Moment? {
  claim if result is some(first) { first >= now and @may_call(first) }
  claim every at: Moment {
    (at >= now and @may_call(at) and @is_safe_despite_skew(at, cost))
      == (result is some(first) and at >= first)
  }

  Moment.checked_from_micros(@evidence.first_safe(@first_allowed(now), cost))
}

// Returns the most that a call made at `now` can cost and still be safe under every survivor. It's
// 0 during a wait that the service asked for, and before the last acceptance or refusal was
// answered. Nothing is reserved, so ask again after each report.
//
// A call within the room is never a probe, so plan a larger one now and then to learn the quota.
pub fn Learner.room(self, now: Moment) -> Int {
  claim result >= 0

  // The costs that are within it are just those that are safe, and only when a call may be made.
  claim every cost: Cost {
    (cost <= result) == (@may_call(now) and @is_safe_despite_skew(now, cost))
  }

  claim if @is_waiting(now) { result == 0 }

  if now < @first_allowed(now) { 0 } else { @evidence.room(now) }
}

// If the clock has gone back, this waits for it to catch up, so that the call can be reported.
fn Learner.first_allowed(self, now: Moment) -> Moment {
  max(now, max(@evidence.ledger.latest else now, @wait_until else now))
}

// The claims above are written in terms of these definitions.

// How many ways there are to choose up to `most_limits` lengths, and one window of each.
spec fn count_allowed(lengths: [Duration], options: Options) -> Int {
  n = Set.of(lengths).size
  kinds = Set.of(options.fixed_offsets).size + 1
  pairs = if options.most_limits >= 2 { n * (n - 1) * kinds * kinds / 2 } else { 0 }
  triples = if options.most_limits == 3 {
    n * (n - 1) * (n - 2) * kinds * kinds * kinds / 6
  } else {
    0
  }

  n * kinds + pairs + triples
}

// Every acceptance and refusal that has been reported.
internal spec fn Learner.history(self) -> [Call] { @evidence.ledger.history }

internal spec fn Learner.clock_skew(self) -> Duration { @evidence.ledger.skew }

pub spec fn Learner.most_limits(self) -> Int { @evidence.combiner.most_limits }

// How many windows each surviving combination has.
pub spec fn Learner.limit_count(self) -> Int {
  claim 1 <= result <= @most_limits()

  @evidence.limit_count()
}

// The retained calls, with the definitions of which combinations fit them and which survive.
internal spec fn Learner.knowledge(self) -> Knowledge { @evidence.knowledge() }

// The index of the call at which the learner last started over, or else 0.
internal spec fn Learner.first_retained(self) -> Int { @evidence.first_retained.index }

// Whether a service with this limit could have given each retained call its result, with some
// timing of that call and the earlier ones.
pub spec fn Learner.is_explained_by(self, window: Window, quota: Int) -> Bool {
  explains(window, quota, @history(), @first_retained(), @clock_skew())
}

// Whether some survivor's lower bound doesn't explain this acceptance.
spec fn Learner.is_outgrown_by(self, call: Call) -> Bool {
  any i, candidate in @evidence.candidates {
    @evidence.survives(i)
      and kindest_load_of(@history(), call, candidate.window, @clock_skew()) + call.cost
        > candidate.lower
  }
}

// Whether this limit is among the candidates, and explains every call that was ever reported.
pub spec fn Learner.could_be_real(self, window: Window, quota: Int) -> Bool {
  claim if quota >= 0 { result == @could_all_be_real([window], [quota]) }
  claim if result { @is_explained_by(window, quota) }

  @considers(window) and explains(window, quota, @history(), 0, @clock_skew())
}

// Whether these limits are an allowed combination, and explain every call that was ever reported.
pub spec fn Learner.could_all_be_real(self, windows: [Window], quotas: [Int]) -> Bool {
  is_allowed(windows, @evidence.candidates, @most_limits())
    and explain_together(windows, quotas, @history(), 0, @clock_skew())
}

// Whether the window is one of the candidates, surviving or not.
pub spec fn Learner.considers(self, window: Window) -> Bool {
  any candidate in @evidence.candidates { candidate.window == window }
}

// Whether a wait that the service asked for is still running.
pub spec fn Learner.is_waiting(self, now: Moment) -> Bool { @wait_until is some(end) and now < end }

pub spec fn Learner.may_call(self, now: Moment) -> Bool {
  not @is_waiting(now) and @evidence.ledger.is_current(now)
}

// Whether a call is within all the lower bounds of some one surviving combination.
internal spec fn Learner.is_safe_or_trial(self, now: Moment, cost: Cost) -> Bool {
  @evidence.is_safe_or_trial(now, cost)
}

// Whether the last refusal was of a call that was neither safe nor a trial, and came at
// least four of the shortest pauses and twice the skew before `now`.
internal spec fn Learner.is_past_plain_refusal(self, now: Moment) -> Bool {
  last = @probing.last_refusal else return false
  not @probing.was_safe_or_trial
    and now >= last + @probing.shortest_pause * 4 + @clock_skew() + @clock_skew()
}

// Whether a call that isn't safe is worth the risk.
pub spec fn Learner.is_probe_due(self, now: Moment, cost: Cost) -> Bool {
  @probing.is_due(@evidence, now, cost)
}

// Whether a call is within every survivor's lower bound, even if each fixed window ends up to
// `clock_skew` sooner or later. This is what "safe" means in README.md and all through the package.
pub spec fn Learner.is_safe_despite_skew(self, now: Moment, cost: Cost) -> Bool {
  claim if result { @is_safe(now, cost) }
  claim if @clock_skew() == 0s { result == @is_safe(now, cost) }

  @evidence.is_safe_despite_skew(now, cost)
}

// Whether it would be if there were no skew. Despite its name, this says less than "safe" does.
pub spec fn Learner.is_safe(self, now: Moment, cost: Cost) -> Bool {
  every i, candidate in @evidence.candidates {
    if @evidence.survives(i) {
      load_of(@history(), candidate.window, now) + cost <= candidate.lower
    }
  }
}
