// Lists the surviving combinations and their windows, with the bounds that users see.

part of evidence

pub fn Evidence.combinations(self) -> List<Combination> {
  claim not result.is_empty() and result.all_distinct(found => found.windows())
  claim every found in result {
    found.limits.size == @limit_count() and @knowledge().describes(found)
  }

  claim every windows: List<Window> {
    if @knowledge().is_surviving(windows) { result.any(found => found.windows() == windows) }
  }

  // Each is a candidate that fits by itself, or has the windows and lower bounds of a cover.
  claim every found in result {
    any candidate in @candidates { candidate.fits() and found.limits == [candidate] }
      or any picks in @combiner.covers { @has_lower_bounds(found, picks) }
  }

  if @combiner.covers.is_empty() {
    fitting = @candidates.filter(candidate => candidate.fits())
    singles = fitting.map(candidate => Combination { limits: [candidate] })
    proof list_singles(@knowledge(), fitting, singles)
    return singles
  }

  several = @combiner.covers.map(picks => @combination(picks))
  proof list_covers(@knowledge(), several)
  several
}

pub spec fn Evidence.has_lower_bounds(self, found: Combination, picks: Picks) -> Bool {
  found.limits.size == picks.size and every k, i in picks {
    @candidates.get(i) is some(candidate)
      and found.limits[k].window == candidate.window
      and found.limits[k].lower == candidate.lower
  }
}

fn Evidence.combination(self, picks: Picks) -> Combination {
  proved require @combiner.covers.has(picks)
  claim @has_lower_bounds(result, picks)
  claim result.windows() == windows_at(picks, @candidates) and @knowledge().describes(result)

  proof cover_is_choice(@knowledge(), picks)
  proof cover_survives(@knowledge(), picks)
  combination = Combination { limits: picks.map(i => @bounds(picks, i)) }
  prove combination.windows() == windows_at(picks, @candidates)
  combination
}

// Returns each window that's in a surviving combination, with the widest bounds that it has in any.
pub fn Evidence.survivors(self) -> List<Candidate> {
  claim not result.is_empty() and result.all_distinct(survivor => survivor.window)
  claim if @limit_count() == 1 { result == @candidates.filter(candidate => candidate.fits()) }
  claim every survivor in result {
    survivor.fits() and any i, candidate in @candidates {
      @survives(i) and survivor.window == candidate.window and survivor.lower == candidate.lower
    }
  }

  claim every i, candidate in @candidates {
    if @survives(i) {
      result.any(
        survivor => survivor.window == candidate.window and survivor.lower == candidate.lower
      )
    }
  }

  claim every survivor in result {
    every quota: Quota {
      survivor.admits(quota) == @knowledge().can_survive_with(survivor.window, quota)
    }
  }

  claim every window: Window {
    every quota: Quota {
      if @knowledge().can_survive_with(window, quota) {
        result.any(survivor => survivor.window == window)
      }
    }
  }

  proof count_is_one(@knowledge())
  if @combiner.covers.is_empty() {
    proof widest_is_exact(@knowledge(), @candidates)
    return @candidates.filter(candidate => candidate.fits())
  }

  widest = @widest_bounds()
  proof widest_is_exact(@knowledge(), widest)
  widest.filter(candidate => candidate.fits())
}

// Returns the candidates, with the widest bounds that any cover gives each. The rest still don't
// fit.
fn Evidence.widest_bounds(self) -> List<Candidate> {
  claim @knowledge().are_widest(result, @combiner.covers)

  var widest = @candidates
  for picks in @combiner.covers {
    spec before = widest
    for k, own in picks {
      invariant every i, bounds in widest {
        bounds.window == before[i].window
          and bounds.lower == before[i].lower
          and every quota: Quota {
            bounds.admits(quota)
              == (before[i].admits(quota)
                or (picks[..k].has(i)
                  and is_possible(quota, i, picks, @candidates, @combiner.refusals)))
          }
      }

      widest[own] = widest[own].wider(@bounds(picks, own))
    }
  }

  widest
}
