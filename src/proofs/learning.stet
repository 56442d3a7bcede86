// Why the lower bounds and the kept refusals go on summing up the calls, as each one is added.

part of evidence

// With no retained calls, any quotas will do.
proof fn blank_sums_up(blank: Knowledge) {
  require blank.first == blank.calls.size and blank.combiner.refusals.is_empty()
  require every candidate in blank.candidates { candidate.lower == 0 }
  claim blank.sums_up()
}

spec fn have_same_windows(before: [Candidate], after: [Candidate]) -> Bool {
  after.size == before.size and every i, candidate in before { after[i].window == candidate.window }
}

// Whether `after` is `before` with one more call retained.
spec fn follows(before: Knowledge, after: Knowledge, call: Call) -> Bool {
  after.calls == before.calls + [call]
    and after.first == before.first
    and after.skew == before.skew
    and after.combiner.most_limits == before.combiner.most_limits
    and have_same_windows(before.candidates, after.candidates)
}

proof fn explain_one_more(
  windows: [Window],
  quotas: [Int],
  calls: [Call],
  call: Call,
  first: Int,
  skew: Skew,
) {
  require first <= calls.size
  claim explain_together(windows, quotas, calls + [call], first, skew)
    == (explain_together(windows, quotas, calls, first, skew)
      and call.is_accepted == all_accept(windows, quotas, calls, call, skew))
}

proof fn still_sums_up(before: Knowledge, after: Knowledge, call: Call) {
  spec most = before.combiner.most_limits

  require follows(before, after, call) and before.first <= before.calls.size and before.sums_up()
  require every i, candidate in before.candidates {
    needed = kindest_load_of(before.calls, call, candidate.window, before.skew) + call.cost
    after.candidates[i].lower
      == if call.is_accepted { max(candidate.lower, needed) } else { candidate.lower }
  }

  require after.combiner.has_noted(
    before.combiner.refusals, after.candidates, before.calls, call, before.skew,
  )

  claim after.sums_up()

  prove every picks: Picks {
    every quotas: List<Int> {
      if is_choice(picks, after.candidates, most) {
        explain_together(
          windows_at(picks, after.candidates),
          quotas,
          after.calls,
          after.first,
          after.skew,
        )
          == (are_enough(quotas, picks, after.candidates)
            and refuse_all(quotas, picks, after.combiner.refusals))
      }
    }
  } by {
    spec windows = windows_at(picks, after.candidates)
    prove is_choice(picks, before.candidates, most)
    prove windows == windows_at(picks, before.candidates)
    explain_one_more(windows, quotas, before.calls, call, before.first, before.skew)
    prove are_enough(quotas, picks, after.candidates)
      == (are_enough(quotas, picks, before.candidates)
        and (not call.is_accepted or all_accept(windows, quotas, before.calls, call, before.skew)))
  }
}

// It starts over just when nothing allowed explains the longer history.
proof fn survivor_explains(before: Knowledge, after: Knowledge, call: Call) {
  require follows(before, after, call) and after.is_true()
  claim after.has_survivor() == before.can_explain(after.calls)

  prove every windows: List<Window> {
    every quotas: List<Int> {
      if after.is_explained_by(windows, quotas) { after.has_survivor() }
    }
  } by {
    fit_is_found(after, windows, quotas)
  }

  if after.has_survivor() { something_fits(after) }
}

// Whatever fits after a call fitted before it, so the number of windows never falls. If a safe call
// was refused, no surviving combination can explain that, so the number has to rise.
proof fn count_rises(before: Knowledge, after: Knowledge, call: Call) {
  require follows(before, after, call)
    and before.is_true()
    and after.is_true()
    and after.has_survivor()

  spec refuses_safe_call = not call.is_accepted and every i, candidate in before.candidates {
    if candidate.fits() or before.combiner.is_picked(i) {
      worst_load_of(before.calls, candidate.window, call.sent, before.skew) + call.cost
        <= candidate.lower
    }
  }

  claim after.limit_count() >= before.limit_count()
  claim if refuses_safe_call { after.limit_count() > before.limit_count() }

  something_fits(after)
  prove every windows: List<Window> {
    every quotas: List<Int> {
      if after.is_explained_by(windows, quotas) {
        windows.size >= before.limit_count() + if refuses_safe_call { 1 } else { 0 }
      }
    }
  } by {
    explain_one_more(windows, quotas, before.calls, call, before.first, before.skew)
    fit_is_found(before, windows, quotas)
  }
}

// So a report that adds no call gives no cause to start over.
pub proof fn explains_itself(evidence: Evidence) {
  claim evidence.knowledge().can_explain(evidence.ledger.history)

  something_fits(evidence.knowledge())
}

// Limits that explain every call ever reported explain the retained ones.
pub proof fn real_limits_explain(before: Evidence, after: Evidence) {
  spec calls = after.ledger.history
  spec skew = before.ledger.skew
  spec can_explain = before.knowledge().can_explain(calls)

  require have_same_windows(before.candidates, after.candidates)

  claim every windows: List<Window> {
    every quotas: List<Int> {
      if is_allowed(windows, after.candidates, before.combiner.most_limits)
          and explain_together(windows, quotas, calls, 0, skew) {
        can_explain
      }
    }
  }
}
