// Why the covers are just the smallest combinations that fit, and why their bounds are exact.

part of evidence

spec fn position_of(window: Window, candidates: [Candidate]) -> Int {
  claim if any candidate in candidates { candidate.window == window } {
    0 <= result < candidates.size and candidates[result].window == window
  }

  candidates.find_where(candidate => candidate.window == window) else 0
}

spec fn picks_of(windows: [Window], candidates: [Candidate]) -> [Int] {
  windows.map(window => position_of(window, candidates))
}

proof fn one_window(windows: [Window], quotas: [Int], calls: [Call], first: Int, skew: Skew) {
  require windows.size == 1 and quotas.size == 1 and quotas[0] >= 0
  claim explain_together(windows, quotas, calls, first, skew)
    == explains(windows[0], quotas[0], calls, first, skew)
}

// A combination that fits has at least as many windows as the surviving ones. If it has no more,
// it's one of them, and its quotas are within their bounds.
proof fn fit_is_found(known: Knowledge, windows: List<Window>, quotas: List<Int>) {
  spec picks = picks_of(windows, known.candidates)
  spec covers = known.combiner.covers

  require known.is_true() and known.is_explained_by(windows, quotas)
  require every quota in quotas { quota <= Int.max_value() }

  claim known.has_survivor() and known.limit_count() <= windows.size
  claim is_choice(picks, known.candidates, known.combiner.most_limits)
  claim windows_at(picks, known.candidates) == windows
  claim if windows.size == known.limit_count() {
    every k, i in picks {
      quotas[k] >= known.candidates[i].lower
        and (known.candidates[i].fits() or known.combiner.is_picked(i))
    }
  }

  claim if windows.size == 1 {
    covers.is_empty() and known.candidates[picks[0]].admits(quotas[0])
  }

  claim if windows.size == known.limit_count() and not covers.is_empty() {
    covers.has(picks) and every k, i in picks {
      is_possible(quotas[k], i, picks, known.candidates, known.combiner.refusals)
    }
  }

  // Each pick is the position of one of the windows.
  prove every k, i in picks {
    0 <= i < known.candidates.size and known.candidates[i].window == windows[k]
  }

  prove is_choice(picks, known.candidates, known.combiner.most_limits)
  prove windows_at(picks, known.candidates) == windows
  if windows.size == 1 {
    // A combination of one window explains just what that window does.
    one_window(windows, quotas, known.calls, known.first, known.skew)

    // A single limit's own bounds are exact.
    prove known.candidates[picks[0]].admits(quotas[0])
  } else if not known.candidates.any(candidate => candidate.fits()) {
    // The lower bounds and the kept refusals sum up the calls.
    prove are_enough(quotas, picks, known.candidates)
      and refuse_all(quotas, picks, known.combiner.refusals)
    fit_is_cover(picks, quotas, known.candidates, known.combiner.refusals, known.combiner.reaches)

    // So the search found this cover, unless it found a smaller one.
    prove not covers.is_empty() and (covers[0].size < picks.size or covers.has(picks))
  }
}

// Lowering quotas to their lower bounds explains at least the same refusals.
proof fn fit_is_cover(
  picks: [Int],
  quotas: [Int],
  candidates: [Candidate],
  refusals: [Refusal],
  reaches: [Reach],
) {
  require is_choice(picks, candidates, 3)
    and are_sized(refusals, candidates)
    and are_reaches(reaches, candidates, refusals)
  require are_enough(quotas, picks, candidates) and refuse_all(quotas, picks, refusals)
  claim is_cover(picks, reaches, refusals.size)
  claim every k, i in picks { is_possible(quotas[k], i, picks, candidates, refusals) }
}

// A cover is an allowed combination, and each of its windows can have its lower bound.
proof fn cover_is_choice(known: Knowledge, picks: Picks) {
  spec refusals = known.combiner.refusals

  require known.is_true() and known.combiner.covers.has(picks)

  claim known.combiner.most_limits > 1 and picks.size == known.limit_count()
  claim every candidate in known.candidates { not candidate.fits() }
  claim is_choice(picks, known.candidates, known.combiner.most_limits)
  claim every i in picks {
    is_possible(known.candidates[i].lower, i, picks, known.candidates, refusals)
  }

  prove is_cover(picks, known.combiner.reaches, refusals.size)
  prove every j, needs in refusals {
    any i in picks { known.candidates[i].lower < needs[i] }
  } by {
    prove is_reached(j, picks, known.combiner.reaches)
  }
}

// Any quota within a window's bounds explains the calls, with the lower bounds for the others.
proof fn cover_can_have(known: Knowledge, picks: Picks, k: Int, quota: Quota) {
  spec windows = windows_at(picks, known.candidates)

  require known.is_true() and known.combiner.covers.has(picks) and 0 <= k < picks.size
  require is_possible(quota, picks[k], picks, known.candidates, known.combiner.refusals)

  claim known.can_have(windows, k, quota) and known.fits(windows)

  cover_is_choice(known, picks)
  spec quotas =
    picks.map(i => if i == picks[k] { quota } else { known.candidates.get(i)?.lower else 0 })

  prove every needs in known.combiner.refusals { refuse(quotas, picks, needs) }
  prove explain_together(windows, quotas, known.calls, known.first, known.skew)
}

// A window can have the same quotas as a combination of one that it can as a single limit.
proof fn single_can_have(known: Knowledge, candidate: Candidate, quota: Quota) {
  require known.is_true() and known.candidates.has(candidate)
  claim known.can_have([candidate.window], 0, quota) == candidate.admits(quota)
  claim if candidate.admits(quota) { known.fits([candidate.window]) }

  one_window([candidate.window], [quota], known.calls, known.first, known.skew)
}

proof fn something_fits(known: Knowledge) {
  require known.is_true() and known.has_survivor()
  claim any windows: List<Window> { known.fits(windows) and windows.size == known.limit_count() }

  if known.combiner.covers.first() is some(picks) {
    cover_is_choice(known, picks)
    cover_can_have(known, picks, 0, known.candidates[picks[0]].lower)
  } else if known.candidates.first_where(candidate => candidate.fits()) is some(candidate) {
    single_can_have(known, candidate, candidate.lower)
  }
}

proof fn surviving_has_count(known: Knowledge, windows: List<Window>) {
  require known.is_true() and known.has_survivor()
  claim known.is_surviving(windows) == (known.fits(windows) and windows.size == known.limit_count())

  something_fits(known)
  prove every others: List<Window> {
    every quotas: List<Int> {
      if known.is_explained_by(others, quotas) { known.limit_count() <= others.size }
    }
  } by {
    fit_is_found(known, others, quotas)
  }
}

// Each cover survives, with just the quotas that `is_possible` says.
proof fn cover_survives(known: Knowledge, picks: Picks) {
  spec windows = windows_at(picks, known.candidates)

  require known.is_true() and known.combiner.covers.has(picks)

  claim known.is_surviving(windows) and picks_of(windows, known.candidates) == picks
  claim every k, i in picks {
    every quota: Quota {
      known.can_have(windows, k, quota)
        == is_possible(quota, i, picks, known.candidates, known.combiner.refusals)
    }
  }

  cover_is_choice(known, picks)
  cover_can_have(known, picks, 0, known.candidates[picks[0]].lower)
  surviving_has_count(known, windows)
  prove picks_of(windows, known.candidates) == picks

  prove every quotas: List<Int> {
    if known.is_explained_by(windows, quotas) {
      every k, i in picks {
        is_possible(quotas[k], i, picks, known.candidates, known.combiner.refusals)
      }
    }
  } by {
    fit_is_found(known, windows, quotas)
  }
}

proof fn single_survives(known: Knowledge, candidate: Candidate) {
  require known.is_true() and known.candidates.has(candidate) and candidate.fits()
  claim known.is_surviving([candidate.window])
  claim every quota: Quota {
    known.can_have([candidate.window], 0, quota) == candidate.admits(quota)
  }

  prove every quota: Quota {
    known.can_have([candidate.window], 0, quota) == candidate.admits(quota)
  } by {
    single_can_have(known, candidate, quota)
  }
}

// Each surviving combination is a single limit that fits, or else a cover.
proof fn survivor_is_listed(known: Knowledge, windows: List<Window>) {
  spec picks = picks_of(windows, known.candidates)
  spec is_listed = windows_at(picks, known.candidates) == windows
    and if known.combiner.covers.is_empty() {
      any candidate in known.candidates { candidate.fits() and windows == [candidate.window] }
    } else {
      known.combiner.covers.has(picks)
    }

  require known.is_true() and known.has_survivor() and known.is_surviving(windows)

  claim is_listed

  surviving_has_count(known, windows)
  prove every quotas: List<Int> {
    if known.is_explained_by(windows, quotas) { is_listed }
  } by {
    fit_is_found(known, windows, quotas)
  }
}

// The quotas that a window can have in any surviving combination.
proof fn quota_survives(known: Knowledge, i: Int, quota: Quota) {
  require known.is_true() and known.has_survivor() and 0 <= i < known.candidates.size

  spec candidate = known.candidates[i]
  spec is_within_bounds = candidate.admits(quota) or any picks in known.combiner.covers {
    picks.has(i) and is_possible(quota, i, picks, known.candidates, known.combiner.refusals)
  }

  claim known.can_survive_with(candidate.window, quota) == is_within_bounds

  if candidate.admits(quota) { single_survives(known, candidate) }

  prove every picks in known.combiner.covers {
    every k, own in picks {
      if own == i and is_possible(quota, i, picks, known.candidates, known.combiner.refusals) {
        known.can_survive_with(candidate.window, quota)
      }
    }
  } by {
    cover_survives(known, picks)
    survival_witness(known, windows_at(picks, known.candidates), k, quota)
  }

  prove every windows: List<Window> {
    every k, own in windows {
      if known.is_surviving(windows)
          and own == candidate.window
          and known.can_have(windows, k, quota) {
        is_within_bounds
      }
    }
  } by {
    survivor_is_listed(known, windows)
    if known.combiner.covers.is_empty() {
      // A single limit can have just the quotas that its candidate admits.
      single_can_have(known, candidate, quota)
    } else {
      spec picks = picks_of(windows, known.candidates)
      cover_survives(known, picks)
    }
  }
}

proof fn survival_witness(known: Knowledge, windows: List<Window>, k: Int, quota: Int) {
  require known.is_surviving(windows)
    and 0 <= k < windows.size
    and known.can_have(windows, k, quota)
  claim known.can_survive_with(windows[k], quota)
}
