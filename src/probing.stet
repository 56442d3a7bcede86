// Decides when a call that isn't known to be safe is worth the risk. An accepted probe costs
// nothing, so probes are held back only by refusals. After one, a probe is due at the sooner of two
// times:
//
// 1. As a trial, once it's within all the lower bounds of some surviving combination. Its refusal
//    would rule that combination out, so it may skip a long pause.
// 2. As an ordinary probe, once it has paused, and has then waited for its turn.
//
// pacing.stet says when the survivors' bounds would allow a call, and this adds the waits.

import ./evidence { Evidence }
import ./ledger { Cost }
import ./micros { Micros, end_of_time, moment_of }

// How many pauses an ordinary probe may wait for a time at which it has a chance, which is when
// it's within all the upper bounds of some surviving combination.
const patience = 4

// A pause is short while it's at most this many times the shortest.
const short_pause_ratio = 4

pub type Probing {
  pub readonly shortest_pause: Duration,
  pub readonly longest_pause: Duration,

  // Apart from trials, no probe is made until this long after the last refusal.
  pub readonly pause: Duration,
  pub readonly last_refusal: Moment? = none,

  // Whether the call that was refused then was safe or a trial.
  pub readonly was_safe_or_trial: Bool = false,

  // The length of the windows whose turn it is to be probed. It's 0s until a call is refused.
  pub readonly turn: Duration = 0s,
} where 0s < shortest_pause <= pause <= longest_pause

pub fn Probing.new(shortest_pause: Duration, longest_pause: Duration) -> Probing {
  proved require 0s < shortest_pause <= longest_pause

  Probing { shortest_pause, longest_pause, pause: shortest_pause }
}

pub fn Probing.note_refusal(edit self, at: Moment, was_safe_or_trial: Bool, turn: Duration) {
  // Calls that were refused together count as one, or a single burst would reach the longest pause.
  if @last_refusal is some(last) and at >= last + @pause {
    @pause = min(@pause * 2, @longest_pause)
  }

  @last_refusal = at
  @was_safe_or_trial = was_safe_or_trial
  @turn = turn
}

// Goes back to the shortest pause, because there's more to learn than we thought.
pub fn Probing.reset_pause(edit self) { @pause = @shortest_pause }

// Returns the first time from `start` on at which a probe is due, or `safe` if that's sooner.
pub fn Probing.first_due(
  self,
  evidence: Evidence,
  start: Moment,
  cost: Cost,
  safe: Micros,
) -> Moment {
  proved require evidence.ledger.is_current(start) and safe >= start.micros()
  claim result >= start
  claim every now: Moment {
    if now >= start {
      (now >= result) == (now.micros() >= safe or @is_due(evidence, now, cost))
    }
  }

  if safe == start.micros() { return start }
  refused = @last_refusal else return start
  first = min(safe, @first_trial(evidence, refused, start, cost))

  // No ordinary probe comes before one pause is over, so most calls needn't work out its time.
  if first <= max(start, refused + @pause).micros() { return moment_of(first) }

  paused = @first_paused(evidence, refused, start, cost)
  ordinary = @wait_for_turn(evidence, refused, paused, cost)
  moment_of(min(first, ordinary.micros()))
}

// Returns the first time from `start` on at which a trial is due.
fn Probing.first_trial(
  self,
  evidence: Evidence,
  refused: Moment,
  start: Moment,
  cost: Cost,
) -> Micros {
  proved require evidence.ledger.is_current(start)
  claim result >= start.micros()
  claim every now: Moment {
    if now >= start {
      @is_trial_due(evidence, refused, now, cost) == (now.micros() >= result)
    }
  }

  // If no trial will ever come, there's no need to work out its wait.
  ready = evidence.first_safe_or_trial(start, cost)
  if ready == end_of_time { return ready }

  // After a refused trial, the next waits like any probe, or a thousand survivors could bring a
  // thousand refusals in a row. It waits out a short pause too, since skipping that gains little,
  // and brings more refusals while the learner keeps starting over.
  is_short = @pause <= @shortest_pause * short_pause_ratio
  pause = if @was_safe_or_trial or is_short { @pause } else { @shortest_pause }
  max(ready, evidence.clear_of_ends(refused + pause).micros())
}

// Returns the first time from `start` on at which an ordinary probe has paused for long enough.
fn Probing.first_paused(
  self,
  evidence: Evidence,
  refused: Moment,
  start: Moment,
  cost: Cost,
) -> Moment {
  proved require evidence.ledger.is_current(start)
  claim result >= start
  claim every now: Moment {
    if now >= start { @has_paused(evidence, refused, now, cost) == (now >= result) }
  }

  // A probe that has no chance is the only way to find that every survivor is wrong. It doesn't
  // wait for their windows to drain, or a wrong one of an hour could stall us for that long.
  latest = evidence.clear_of_ends(refused + min(@pause * patience, @longest_pause))
  if latest <= start { return start }

  // There may be thousands of combinations, so they're only asked if their answer matters.
  earliest = max(start, evidence.clear_of_ends(refused + @pause))
  if latest <= earliest { return earliest }
  moment_of(evidence.first_chance(start, cost).clamp(earliest.micros(), latest.micros()))
}

// Puts off a probe that could come at `paused` until it tests just the length whose turn it is.
// Otherwise one limit might refuse every probe, and hide that another has been raised.
fn Probing.wait_for_turn(
  self,
  evidence: Evidence,
  refused: Moment,
  paused: Moment,
  cost: Cost,
) -> Moment {
  proved require evidence.ledger.is_current(paused)
  claim result >= paused
  claim every now: Moment {
    if now >= paused { @is_put_off(evidence, refused, now, cost) == (now < result) }
  }

  // While the waits are still growing, probes come soon and at varied times, so they need no turns.
  if @pause * patience < @longest_pause { return paused }

  in_turn = evidence.first_safe_except(@turn, paused, cost)
  deadline = refused + @longest_pause + @longest_pause
  if in_turn <= deadline.micros() { moment_of(in_turn) } else { paused }
}

// The claims above are written in terms of these definitions, which follow "Probes" in README.md.
// They spell out its numbers, so that a slip in a constant fails a proof.

pub spec fn Probing.is_due(self, evidence: Evidence, now: Moment, cost: Cost) -> Bool {
  refused = @last_refusal else return true
  @is_trial_due(evidence, refused, now, cost)
    or (@has_paused(evidence, refused, now, cost) and not @is_put_off(evidence, refused, now, cost))
}

// A trial waits for one pause. It waits for just the shortest if the pause has grown to more than
// four times that, and the refused call was neither safe nor a trial.
spec fn Probing.is_trial_due(
  self,
  evidence: Evidence,
  refused: Moment,
  now: Moment,
  cost: Cost,
) -> Bool {
  skips_pause = @pause > @shortest_pause * 4 and not @was_safe_or_trial
  wait = if skips_pause { @shortest_pause } else { @pause }
  evidence.is_safe_or_trial(now, cost) and now >= evidence.clear_of_ends(refused + wait)
}

// An ordinary probe waits for one pause if it has a chance, and otherwise for four.
spec fn Probing.has_paused(
  self,
  evidence: Evidence,
  refused: Moment,
  now: Moment,
  cost: Cost,
) -> Bool {
  pauses = if evidence.has_chance(now, cost) { 1 } else { 4 }
  now >= evidence.clear_of_ends(refused + min(@pause * pauses, @longest_pause))
}

// Once four pauses reach the longest, it's also put off while it would test a length out of turn,
// provided that that stops being so within two of the longest pauses.
spec fn Probing.is_put_off(
  self,
  evidence: Evidence,
  refused: Moment,
  now: Moment,
  cost: Cost,
) -> Bool {
  deadline = refused + @longest_pause + @longest_pause
  @pause * 4 >= @longest_pause
    and now < deadline
    and not evidence.is_safe_except(@turn, now, cost)
    and evidence.is_safe_except(@turn, deadline, cost)
}
