// Decides when a call that isn't known to be safe is worth the risk. An accepted probe costs
// nothing, so probes are held back only by refusals.
//
// A trial is a probe that's within all the lower bounds of some surviving combination. Its refusal
// would rule that combination out, so it needn't wait as long as other probes.

// How many pauses a probe may wait for a time at which it has a chance.
const patience = 4

// A pause is short while it's at most this many times the shortest.
const short_pause_ratio = 4

pub type Probing {
  pub readonly shortest_pause: Duration,
  pub readonly longest_pause: Duration,

  // Apart from trials, no probe is made until this long after the last refusal.
  pub readonly pause: Duration,
  pub readonly last_refusal: Moment? = none,

  // Whether the call that was refused then was safe or a trial.
  pub readonly was_safe_or_trial: Bool = false,

  // The length of the windows whose turn it is to be probed. It's 0s until a call is refused.
  pub readonly turn: Duration = 0s,
} where 0s < shortest_pause <= pause <= longest_pause

pub fn Probing.new(shortest_pause: Duration, longest_pause: Duration) -> Probing {
  proved require 0s < shortest_pause <= longest_pause

  Probing { shortest_pause, longest_pause, pause: shortest_pause }
}

pub fn Probing.note_refusal(edit self, at: Moment, was_safe_or_trial: Bool, turn: Duration) {
  // Calls that were refused together count as one, or a single burst would reach the longest pause.
  if @last_refusal is some(last) and at >= last + @pause {
    @pause = min(@pause * 2, @longest_pause)
  }

  @last_refusal = at
  @was_safe_or_trial = was_safe_or_trial
  @turn = turn
}

// Goes back to the shortest pause, because there's more to learn than we thought.
pub fn Probing.reset_pause(edit self) { @pause = @shortest_pause }

// How long trials wait after the last refusal. If that was a trial's, they wait like other probes,
// or a thousand survivors could bring a thousand refusals in a row. They wait out a short pause
// too, since skipping it gains little, and brings more refusals while the learner keeps starting
// over.
pub fn Probing.trial_pause(self) -> Duration {
  is_short = @pause <= @shortest_pause * short_pause_ratio
  if @was_safe_or_trial or is_short { @pause } else { @shortest_pause }
}

// Returns the latest time to which a probe may be put off, so that it tests just the length whose
// turn it is. None is put off while the waits are still growing, since those probes come soon and
// at varied times.
pub fn Probing.turn_end(self) -> Moment? {
  last = try @last_refusal
  if @pause * patience < @longest_pause { return none }
  last + @longest_pause + @longest_pause
}

// Returns a time from `start` on before which the only probes are trials, whatever the survivors
// are.
pub fn Probing.earliest(self, start: Moment) -> Moment {
  if @last_refusal is some(last) { max(start, last + @pause) } else { start }
}

// Returns the time for a probe, from `start` on. `moved` gives the time at which a wait really
// ends. `possible` gives the first time at which some surviving combination might accept the probe,
// and is only asked if that matters, since there may be thousands of them.
pub inline fn Probing.next_probe(
  self,
  start: Moment,
  moved: fn(Moment) -> Moment,
  possible: fn() -> Moment?,
) -> Moment {
  last = @last_refusal else return start

  // A probe that every survivor would refuse is the only way to find that they're all wrong. It
  // doesn't wait for their windows to drain, or a wrong one of an hour could stall us for that
  // long.
  recheck = moved(last + min(@pause * patience, @longest_pause))
  if recheck <= start { return start }

  rested = max(start, moved(last + @pause))
  if recheck <= rested { return rested }
  max(rested, min(possible() else recheck, recheck))
}
