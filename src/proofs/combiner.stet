// Why a refused call's needs say just which quotas explain it.

part of combiner

proof fn note_refusal(
  combiner: Combiner,
  before: [Refusal],
  needs: Refusal,
  candidates: [Candidate],
  earlier: [Call],
  call: Call,
  skew: Skew,
) {
  require not call.is_accepted and needs.size == candidates.size
  require every i, candidate in candidates {
    needs[i] == worst_load_of(earlier, candidate.window, call.sent, skew) + call.cost
  }

  require are_alike(combiner.refusals, before + [needs], candidates, combiner.most_limits)
  claim combiner.has_noted(before, candidates, earlier, call, skew)
}
