// Works out when the survivors' bounds would allow a call, however the skew falls.
//
// Most of this comes in pairs. A spec function says whether something holds of a call at one time,
// and a `first_` function finds the first time from `start` on at which it does. With no more calls
// the loads only fall, so it then holds for good.

part of evidence

// Whether a call is within one bound on a window's quota. It is if there's no such bound.
pub spec fn Evidence.is_within(
  self,
  window: Window,
  bound: Quota?,
  now: Moment,
  cost: Cost,
) -> Bool {
  needed = worst_load_of(@ledger.history, window, now, @ledger.skew) + cost
  needed <= (bound else needed)
}

fn Evidence.first_within(self, window: Window, bound: Quota?, start: Moment, cost: Cost) -> Micros {
  proved require @ledger.is_current(start) and window.length <= @ledger.horizon
  claim result >= start.micros()
  claim every now: Moment {
    if now >= start {
      @is_within(window, bound, now, cost) == (now.micros() >= result)
    }
  }

  quota = bound else return start.micros()
  if cost > quota { return end_of_time }
  @ledger.drains_to(window, quota - cost, start)
}

pub spec fn Evidence.is_within_lower(self, position: Int, now: Moment, cost: Cost) -> Bool {
  @candidates.get(position) is some(candidate)
    and @is_within(candidate.window, candidate.lower, now, cost)
}

pub spec fn Evidence.is_within_upper(self, limit: Candidate, now: Moment, cost: Cost) -> Bool {
  @is_within(limit.window, limit.upper, now, cost)
}

// Whether a call is safe, which is to say within every survivor's lower bound.
pub spec fn Evidence.is_safe_despite_skew(self, now: Moment, cost: Cost) -> Bool {
  every i, candidate in @candidates {
    if @survives(i) {
      worst_load_of(@ledger.history, candidate.window, now, @ledger.skew) + cost <= candidate.lower
    }
  }
}

pub fn Evidence.first_safe(self, start: Moment, cost: Cost) -> Micros {
  proved require @ledger.is_current(start)
  claim result >= start.micros()
  claim every now: Moment {
    if now >= start { @is_safe_despite_skew(now, cost) == (now.micros() >= result) }
  }

  @first_safe_except(none, start, cost)
}

// Whether a call is safe under all the survivors but those of this length.
pub spec fn Evidence.is_safe_except(self, length: Duration?, now: Moment, cost: Cost) -> Bool {
  every i, candidate in @candidates {
    if @survives(i) and candidate.window.length != length { @is_within_lower(i, now, cost) }
  }
}

pub fn Evidence.first_safe_except(self, length: Duration?, start: Moment, cost: Cost) -> Micros {
  proved require @ledger.is_current(start)
  claim result >= start.micros()
  claim every now: Moment {
    if now >= start {
      @is_safe_except(length, now, cost) == (now.micros() >= result)
    }
  }

  var first = start.micros()
  for i, candidate in @candidates {
    if not @survives(i) or candidate.window.length == length { continue }
    first = max(first, @first_within(candidate.window, candidate.lower, start, cost))
    if first == end_of_time { return first }
  }

  first
}

// Whether a call is within all the lower bounds of some one surviving combination.
pub spec fn Evidence.is_safe_or_trial(self, now: Moment, cost: Cost) -> Bool {
  any i, candidate in @candidates { candidate.fits() and @is_within_lower(i, now, cost) }
    or any picks in @combiner.covers {
      every i in picks { @is_within_lower(i, now, cost) }
    }
}

pub fn Evidence.first_safe_or_trial(self, start: Moment, cost: Cost) -> Micros {
  proved require @ledger.is_current(start)
  claim result >= start.micros()
  claim every now: Moment {
    if now >= start { @is_safe_or_trial(now, cost) == (now.micros() >= result) }
  }

  ready = List.filled_by(@candidates.size, i => {
    candidate = @candidates[i]
    if @survives(i) {
      @first_within(candidate.window, candidate.lower, start, cost)
    } else {
      end_of_time
    }
  })

  var first = @combiner.first_ready(ready)
  for i, candidate in @candidates {
    invariant first >= start.micros()
    invariant every now: Moment {
      if now >= start {
        (now.micros() >= first)
          == (any j in 0..i { @candidates[j].fits() and @is_within_lower(j, now, cost) }
            or any picks in @combiner.covers {
              every j in picks { @is_within_lower(j, now, cost) }
            })
      }
    }

    if candidate.fits() { first = min(first, ready[i]) }
  }

  first
}

// Whether a call is within all the upper bounds of some one surviving combination.
pub spec fn Evidence.has_chance(self, now: Moment, cost: Cost) -> Bool {
  @candidates.any(candidate => candidate.fits() and @is_within_upper(candidate, now, cost))
    or any picks in @combiner.covers { @cover_has_chance(picks, now, cost) }
}

pub fn Evidence.first_chance(self, start: Moment, cost: Cost) -> Micros {
  proved require @ledger.is_current(start)
  claim every now: Moment {
    if now >= start { @has_chance(now, cost) == (now.micros() >= result) }
  }

  var first = end_of_time
  for candidate in @candidates {
    if not candidate.fits() { continue }
    if candidate.upper is none { return start.micros() }
    first = min(first, @first_within(candidate.window, candidate.upper, start, cost))
  }

  for picks in @combiner.covers { first = @first_cover_chance(picks, start, cost, first) }

  first
}

// Whether a call is within all of one cover's upper bounds.
pub spec fn Evidence.cover_has_chance(self, picks: Picks, now: Moment, cost: Cost) -> Bool {
  @combiner.covers.has(picks)
    and every i in picks { @is_within_upper(@bounds(picks, i), now, cost) }
}

// Returns `best` if that's sooner, so most covers can be given up at their first window.
fn Evidence.first_cover_chance(
  self,
  picks: Picks,
  start: Moment,
  cost: Cost,
  best: Micros,
) -> Micros {
  proved require @ledger.is_current(start)
    and @combiner.covers.has(picks)
    and best >= start.micros()
  claim start.micros() <= result <= best
  claim every now: Moment {
    if now >= start {
      (now.micros() >= result) == (now.micros() >= best or @cover_has_chance(picks, now, cost))
    }
  }

  var ready = start.micros()
  for done, own in picks {
    invariant every now: Moment {
      if now >= start {
        (now.micros() >= ready)
          == every i in picks[..done] { @is_within_upper(@bounds(picks, i), now, cost) }
      }
    }

    limit = @bounds(picks, own)
    ready = max(ready, @first_within(limit.window, limit.upper, start, cost))
    if ready >= best { return best }
  }

  ready
}

// Returns the most that a call can cost and be safe at `now`, or 0 if none would be.
pub fn Evidence.room(self, now: Moment) -> Int {
  proved require @ledger.is_current(now)
  claim result >= 0
  claim every cost: Cost { (cost <= result) == @is_safe_despite_skew(now, cost) }

  var room = Int.max_value()
  for i, candidate in @candidates {
    if not @survives(i) { continue }
    room = min(room, candidate.lower - @ledger.worst_load(candidate.window, now))
    if room <= 0 { return 0 }
  }

  room
}

// Returns the survivors' next length above this one, or else their shortest.
pub fn Evidence.length_after(self, length: Duration) -> Duration {
  claim @is_next_length(result, length)

  var lengths = List<Duration>()
  for i, candidate in @candidates {
    invariant every other: Duration {
      lengths.has(other) == any j in 0..i { @survives(j) and @candidates[j].window.length == other }
    }

    if @survives(i) { lengths.push(candidate.window.length) }
  }

  lengths.filter(other => other > length).min()
    else lengths.min()
    else panic("there's always a survivor")
}

// Whether `next` is a survivor's length, and none is skipped on the way round to it from `length`.
pub spec fn Evidence.is_next_length(self, next: Duration, length: Duration) -> Bool {
  any i, candidate in @candidates { @survives(i) and candidate.window.length == next }
    and every i, candidate in @candidates {
      other = candidate.window.length
      if @survives(i) {
        if next > length { not (length < other < next) } else { next <= other <= length }
      }
    }
}

// Returns when a probe's wait really ends, if it would otherwise end at `at`. It's moved just once,
// past the latest end of a surviving fixed window that's within the skew of `at`.
pub fn Evidence.clear_of_ends(self, at: Moment) -> Moment {
  claim at <= result <= at + @ledger.skew + @ledger.skew
  claim every i, candidate in @candidates {
    if @survives(i) { result >= candidate.window.clear_of_end(at, @ledger.skew) }
  }

  claim result == at or any i, candidate in @candidates {
    @survives(i) and result == candidate.window.clear_of_end(at, @ledger.skew)
  }

  if @ledger.skew == 0s { return at }
  var clear = at
  for i, candidate in @candidates {
    if @survives(i) {
      clear = max(clear, candidate.window.clear_of_end(at, @ledger.skew))
    }
  }

  clear
}
