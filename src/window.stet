// The ways in which a service may group calls when it counts them against its quota.

pub type Length = Duration where it > 0s
pub type Skew = Duration where it >= 0s

// A sliding window always ends at the present. Fixed windows lie end to end, and one of them begins
// at the given offset from the start of 1970 (UTC).
pub type Kind = sliding | fixed(Duration)

pub data Window { length: Length, kind: Kind }

Window is Shown {
  fn text(self) -> Text {
    match @kind {
      :sliding => "sliding {@length}"
      :fixed(offset) if offset == 0s => "fixed {@length}"
      :fixed(offset) => "fixed {@length} offset by {offset}"
    }
  }
}

// Whether a call that was accepted at `earlier` still counts against the quota at `now`.
pub spec fn Window.counts(self, earlier: Moment, now: Moment) -> Bool {
  match @kind {
    :sliding => now.micros() - earlier.micros() < @length.micros()
    :fixed(offset) => (now.micros() - offset.micros()).floor_div(@length.micros())
      == (earlier.micros() - offset.micros()).floor_div(@length.micros())
  }
}

// Whether the call might still count, if each fixed window can end up to `skew` sooner or later. A
// sliding window only goes by the time between calls, which is the same on either clock.
internal spec fn Window.may_count(self, earlier: Moment, now: Moment, skew: Skew) -> Bool {
  claim if @counts(earlier, now) { result }
  claim if skew == 0s { result == @counts(earlier, now) }

  :fixed(offset) = @kind else return @counts(earlier, now)
  number_at(now.micros() - skew.micros(), @length, offset)
      <= number_at(earlier.micros() + skew.micros(), @length, offset)
    and number_at(earlier.micros() - skew.micros(), @length, offset)
      <= number_at(now.micros() + skew.micros(), @length, offset)
}

// Whether a call that was sent at `sent` has to count against one that's answered at `now`. It does
// if it would with the two as far apart as they can have been.
internal spec fn Window.must_count(self, sent: Moment, now: Moment, skew: Skew) -> Bool {
  @counts(sent - @leeway(skew), now + @leeway(skew))
}

// How much sooner or later the skew can make a call fall in this window.
internal fn Window.leeway(self, skew: Skew) -> Skew {
  if @kind is :sliding { 0s } else { skew }
}

// Numbers the fixed windows in order, and returns the one that a time falls in.
internal spec fn number_at(micros: Int, length: Length, offset: Duration) -> Int {
  (micros - offset.micros()).floor_div(length.micros())
}

// Returns the earliest time at which a call could have been accepted and still count at `now`. It's
// in microseconds, since it may lie before the first Moment.
internal fn Window.start(self, now: Moment) -> Int {
  claim every earlier: Moment {
    if earlier <= now { @counts(earlier, now) == (earlier.micros() >= result) }
  }

  match @kind {
    :sliding => now.micros() - @length.micros() + 1
    :fixed(_) => @expiry(now) - @length.micros()
  }
}

// Returns the earliest that the start could be, if the service's clock is up to `skew` ahead of
// ours or behind it.
internal fn Window.earliest_start(self, now: Moment, skew: Skew) -> Int {
  claim every earlier: Moment {
    if earlier <= now {
      @may_count(earlier, now, skew) == (earlier.micros() >= result)
    }
  }

  :fixed(offset) = @kind else return @start(now)
  behind = now.micros() - skew.micros()
  behind - (behind - offset.micros()).floor_mod(@length.micros()) - skew.micros()
}

// Returns the time at which a call that was accepted at `at` stops counting. It's in microseconds,
// since it may lie beyond the last Moment.
internal fn Window.expiry(self, at: Moment) -> Int {
  claim at.micros() < result <= at.micros() + @length.micros()
  claim every now: Moment {
    if now >= at { @counts(at, now) == (now.micros() < result) }
  }

  elapsed = match @kind {
    :sliding => 0
    :fixed(offset) => (at.micros() - offset.micros()).floor_mod(@length.micros())
  }

  at.micros() - elapsed + @length.micros()
}

// Returns the latest that the expiry could be, if the service's clock is up to `skew` ahead of ours
// or behind it. A call just before a fixed window ends may then be counted in the next one.
internal fn Window.latest_expiry(self, at: Moment, skew: Skew) -> Int {
  claim result >= @expiry(at)
  claim if skew == 0s { result == @expiry(at) }
  claim result <= at.micros() + @length.micros() + 2 * skew.micros()
  claim every now: Moment {
    if now >= at { @may_count(at, now, skew) == (now.micros() < result) }
  }

  match @kind {
    :sliding => @expiry(at)
    :fixed(_) => @expiry(at + skew) + skew.micros()
  }
}

// Whether one of these windows ends at this time, which is in microseconds.
internal spec fn Window.ends_at(self, micros: Int) -> Bool {
  @kind is :fixed(offset) and (micros - offset.micros()).floor_mod(@length.micros()) == 0
}

// Whether a probe that's due at `at` should wait for the end of a window at `end` to pass. A call
// within the skew of that end isn't known to be in either window, so it can't raise the lower
// bound. Waiting wouldn't help a window that has no time clear of both its ends.
internal spec fn Window.is_in_the_way(self, end: Int, at: Moment, skew: Skew) -> Bool {
  @ends_at(end)
    and @length.micros() > 2 * skew.micros()
    and end - skew.micros() <= at.micros() <= end + skew.micros()
}

// Returns the time one skew after the end that's in the way at `at`, or `at` if none is.
internal fn Window.clear_of_end(self, at: Moment, skew: Skew) -> Moment {
  claim at <= result <= at + skew + skew
  claim every end: Int {
    if @is_in_the_way(end, at, skew) { result == at + (end + skew.micros() - at.micros()) * 1us }
  }

  claim result == at or any end: Int { @is_in_the_way(end, at, skew) }

  :fixed(offset) = @kind else return at
  width = 2 * skew.micros()
  if @length.micros() <= width { return at }
  elapsed = (at.micros() + skew.micros() - offset.micros()).floor_mod(@length.micros())
  if elapsed > width { return at }
  prove @is_in_the_way(at.micros() + skew.micros() - elapsed, at, skew)
  at + (width - elapsed) * 1us
}

pub spec fn is_listed(window: Window, lengths: [Duration], offsets: [Duration]) -> Bool {
  lengths.has(window.length)
    and if window.kind is :fixed(offset) { offsets.has(offset) } else { true }
}

// Returns a sliding window for each length, and a fixed one for each length and offset.
pub fn list_windows(lengths: [Duration], offsets: [Duration]) -> List<Window> {
  proved require lengths.all(length => length > 0s)
  claim result.is_empty() == lengths.is_empty()
  claim result.all_distinct(window => window)
  claim every window: Window { result.has(window) == is_listed(window, lengths, offsets) }

  var windows = Set<Window>()
  for i, length in lengths {
    invariant every window: Window {
      windows.has(window) == is_listed(window, lengths[..i], offsets)
    }

    windows.add(Window { length, kind: :sliding })
    spec before = windows
    for j, offset in offsets {
      invariant every window: Window {
        windows.has(window)
          == (before.has(window)
            or (window.length == length and window.kind is :fixed(done) and offsets[..j].has(done)))
      }

      windows.add(Window { length, kind: :fixed(offset) })
    }
  }

  windows.into_list()
}
