// What the evidence means, for the claims. None of this is built.

part of evidence

// The candidates and the combiner, and the calls that they sum up.
pub spec data Knowledge {
  candidates: List<Candidate>,
  combiner: Combiner,
  calls: List<Call>,
  first: Int,
  skew: Skew,
}

pub spec fn Evidence.knowledge(self) -> Knowledge {
  knowledge_of(@candidates, @combiner, @ledger, @first_retained.index)
}

pub spec fn knowledge_of(
  candidates: [Candidate],
  combiner: Combiner,
  ledger: Ledger,
  first: Int,
) -> Knowledge {
  Knowledge { candidates, combiner, calls: ledger.history, first, skew: ledger.skew }
}

// Whether the windows are an allowed combination, and these quotas explain the retained calls.
pub spec fn Knowledge.is_explained_by(self, windows: [Window], quotas: [Int]) -> Bool {
  is_allowed(windows, @candidates, @combiner.most_limits)
    and explain_together(windows, quotas, @calls, @first, @skew)
}

pub spec fn Knowledge.fits(self, windows: [Window]) -> Bool {
  any quotas: List<Int> { @is_explained_by(windows, quotas) }
}

// Whether the combination fits, and none does that has fewer windows.
pub spec fn Knowledge.is_surviving(self, windows: [Window]) -> Bool {
  opaque

  @fits(windows) and every others: List<Window> {
    if @fits(others) { windows.size <= others.size }
  }
}

// Whether the combination's window at `k` can have this quota, with some quotas for the others.
pub spec fn Knowledge.can_have(self, windows: [Window], k: Int, quota: Int) -> Bool {
  opaque

  any quotas: List<Int> {
    @is_explained_by(windows, quotas) and 0 <= k < quotas.size and quotas[k] == quota
  }
}

// Whether the window can have this quota in some surviving combination.
pub spec fn Knowledge.can_survive_with(self, window: Window, quota: Int) -> Bool {
  opaque

  any windows: List<Window> {
    @is_surviving(windows)
      and any k, own in windows { own == window and @can_have(windows, k, quota) }
  }
}

// Whether the combination survives, and each limit's bounds hold just the quotas that it can have.
pub spec fn Knowledge.describes(self, found: Combination) -> Bool {
  @is_surviving(found.windows()) and every k, limit in found.limits {
    every quota: Quota { limit.admits(quota) == @can_have(found.windows(), k, quota) }
  }
}

// Whether some allowed combination would explain a longer history, without starting over.
pub spec fn Knowledge.can_explain(self, calls: [Call]) -> Bool {
  opaque

  any windows: List<Window> {
    any quotas: List<Int> {
      is_allowed(windows, @candidates, @combiner.most_limits)
        and explain_together(windows, quotas, calls, @first, @skew)
    }
  }
}

pub spec fn Knowledge.limit_count(self) -> Int { @combiner.covers.first()?.size else 1 }

spec fn Knowledge.has_survivor(self) -> Bool {
  not @combiner.covers.is_empty() or any candidate in @candidates { candidate.fits() }
}

// Whether the bounds and the refusals that were kept say just what the retained calls do.
spec fn Knowledge.is_true(self) -> Bool {
  0 <= @first <= @calls.size
    and @candidates.size <= Int.max_value()
    and @candidates.all_distinct(candidate => candidate.window)
    and every candidate in @candidates { is_exact(candidate, @calls, @first, @skew) }
    and @combiner.suits(@candidates)
    and (@combiner.most_limits == 1 or @sums_up())
}

spec fn Knowledge.sums_up(self) -> Bool {
  opaque

  every picks: Picks {
    every quotas: List<Int> {
      if is_choice(picks, @candidates, @combiner.most_limits) {
        explain_together(windows_at(picks, @candidates), quotas, @calls, @first, @skew)
          == (are_enough(quotas, picks, @candidates)
            and refuse_all(quotas, picks, @combiner.refusals))
      }
    }
  }
}
