// Why the lists of combinations and of survivors have all that they should, once each.

part of evidence

proof fn count_is_one(known: Knowledge) {
  require known.is_true()
  claim (known.limit_count() == 1) == known.combiner.covers.is_empty()

  if known.combiner.covers.first() is some(picks) and picks.size == 1 {
    prove known.candidates[picks[0]].fits() by {
      cover_can_have(known, picks, 0, known.candidates[picks[0]].lower)
      single_can_have(known, known.candidates[picks[0]], known.candidates[picks[0]].lower)
    }
  }
}

proof fn list_singles(known: Knowledge, fitting: [Candidate], list: [Combination]) {
  require known.is_true() and known.has_survivor() and known.combiner.covers.is_empty()
  require fitting == known.candidates.filter(candidate => candidate.fits())
  require list.size == fitting.size and every i, found in list { found.limits == [fitting[i]] }
  claim not list.is_empty() and list.all_distinct(found => found.windows())
  claim every found in list { known.describes(found) }
  claim every windows: List<Window> {
    if known.is_surviving(windows) { list.any(found => found.windows() == windows) }
  }

  prove every i, found in list { known.describes(found) } by { single_survives(known, fitting[i]) }
  prove every windows: List<Window> {
    if known.is_surviving(windows) {
      any candidate in fitting { windows == [candidate.window] }
    }
  } by {
    survivor_is_listed(known, windows)
  }
}

proof fn list_covers(known: Knowledge, list: [Combination]) {
  spec covers = known.combiner.covers

  require known.is_true() and not covers.is_empty() and list.size == covers.size
  require every i, picks in covers { list[i].windows() == windows_at(picks, known.candidates) }

  claim list.all_distinct(found => found.windows())
  claim every found in list { found.limits.size == known.limit_count() }
  claim every windows: List<Window> {
    if known.is_surviving(windows) { list.any(found => found.windows() == windows) }
  }

  prove every i, picks in covers {
    picks_of(list[i].windows(), known.candidates) == picks and picks.size == known.limit_count()
  }

  prove every windows: List<Window> {
    if known.is_surviving(windows) {
      any picks in covers { windows_at(picks, known.candidates) == windows }
    }
  } by {
    survivor_is_listed(known, windows)
  }
}

// Whether each candidate has been widened by the quotas that it can have in these covers.
spec fn Knowledge.are_widest(self, widest: [Candidate], covers: [Picks]) -> Bool {
  widest.size == @candidates.size and every i, bounds in widest {
    bounds.window == @candidates[i].window
      and bounds.lower == @candidates[i].lower
      and every quota: Quota {
        bounds.admits(quota)
          == (@candidates[i].admits(quota) or any picks in covers {
            picks.has(i) and is_possible(quota, i, picks, @candidates, @combiner.refusals)
          })
      }
  }
}

proof fn widest_is_exact(known: Knowledge, widest: [Candidate]) {
  require known.is_true()
    and known.has_survivor()
    and known.are_widest(widest, known.combiner.covers)
  claim widest.all_distinct(bounds => bounds.window) and widest.any(bounds => bounds.fits())
  claim every i, bounds in widest {
    bounds.fits() == (known.candidates[i].fits() or known.combiner.is_picked(i))
  }

  claim every bounds in widest {
    every quota: Quota {
      bounds.admits(quota) == known.can_survive_with(bounds.window, quota)
    }
  }

  claim every window: Window {
    every quota: Quota {
      if known.can_survive_with(window, quota) {
        widest.any(bounds => bounds.window == window and bounds.fits())
      }
    }
  }

  prove every picks in known.combiner.covers {
    not picks.is_empty() and every i in picks { 0 <= i < widest.size and widest[i].fits() }
  } by {
    cover_is_choice(known, picks)
  }

  prove every i, bounds in widest {
    every quota: Quota {
      bounds.admits(quota) == known.can_survive_with(bounds.window, quota)
    }
  } by {
    quota_survives(known, i, quota)
  }
}

pub proof fn fit_is_no_smaller(known: Knowledge, windows: List<Window>, quotas: List<Int>) {
  require known.is_true() and known.is_explained_by(windows, quotas)
  require every quota in quotas { quota <= Int.max_value() }
  claim known.limit_count() < windows.size
    or (known.limit_count() == windows.size and known.is_surviving(windows))

  fit_is_found(known, windows, quotas)
  surviving_has_count(known, windows)
}
