// Finds the combinations that survive, once no single limit explains the calls.
//
// Every window has to explain every acceptance, so its lower bound is the same in any combination,
// and is the one that its candidate has. A combination then fits just if each refusal is explained
// by one of those lower bounds.

part proofs/combiner

import ./candidate { Candidate }
import ./combination { all_accept }
import ./cover { LimitCount, Picks, Reach, are_smallest, first_reached, smallest_covers }
import ./ledger { Call, Ledger, worst_load_of }
import ./micros { Micros, end_of_time }
import ./refusals {
  Refusal, add_refusal, are_alike, are_enough, are_reaches, are_sized, is_choice, list_reaches,
  refuse, refuse_all,
}
import ./window { Skew, Window }

pub type Combiner {
  pub readonly most_limits: LimitCount,
  pub readonly refusals: List<Refusal> = [],

  // The surviving combinations. There are none here while a single limit fits.
  pub readonly covers: List<Picks> = [],

  // What the covers were found from, so that the search is only repeated when that changes.
  pub readonly reaches: List<Reach> = [],

  // Whether each window is in some cover.
  picked: List<Bool> = [],
}
  claim if @reaches.first() is some(reach) {
    are_smallest(@covers, @reaches, reach.explains.size, @most_limits)
  } else {
    @covers.is_empty()
  }

  claim every position: Int {
    (@picked.get(position) == true) == any picks in @covers { picks.has(position) }
  }

pub fn Combiner.new(most_limits: LimitCount) -> Combiner { Combiner { most_limits } }

// Whether the window at this position is in some cover.
pub fn Combiner.is_picked(self, position: Int) -> Bool {
  claim result == any picks in @covers { picks.has(position) }

  @picked.get(position) == true
}

// Given the time from which each window is ready, returns the first at which all of some cover's
// are. With no covers, that never comes.
pub fn Combiner.first_ready(self, ready: [Micros]) -> Micros {
  proved require @covers.is_empty() or ready.size == @reaches.size
  claim every time: Micros {
    if time < end_of_time {
      (time >= result) == any picks in @covers {
        every i in picks { time >= ready[i] }
      }
    }
  }

  if @covers.is_empty() { return end_of_time }

  // There may be millions of covers, but where they're alike, the first is as good as any.
  soonest = first_reached(@reaches, ready)
  var first = end_of_time
  for picks in @covers {
    last = last_ready(picks, ready)
    if last <= soonest { return last }
    first = min(first, last)
  }

  first
}

fn last_ready(picks: Picks, ready: [Micros]) -> Micros {
  proved require not picks.is_empty() and every i in picks { 0 <= i < ready.size }
  claim every i in picks { ready[i] <= result } and any i in picks { ready[i] == result }

  var last = ready[picks[0]]
  for i in picks { last = max(last, ready[i]) }
  last
}

// Whether the covers are the right ones for these candidates.
pub spec fn Combiner.suits(self, candidates: [Candidate]) -> Bool {
  are_sized(@refusals, candidates)
    and if @most_limits == 1 or candidates.any(candidate => candidate.fits()) {
      @covers.is_empty()
    } else {
      are_reaches(@reaches, candidates, @refusals)
        and are_smallest(@covers, @reaches, @refusals.size, @most_limits)
    }
}

pub spec fn windows_at(picks: [Int], candidates: [Candidate]) -> [Window] {
  claim result.size == picks.size
  claim every k, i in picks {
    if 0 <= i < candidates.size { result[k] == candidates[i].window }
  }

  picks.map(i => candidates.get(i)?.window else Window { length: 1s, kind: :sliding })
}

// Whether the refusals say what they did `before`, and also what the call showed if it was refused.
pub spec fn Combiner.has_noted(
  self,
  before: [Refusal],
  candidates: [Candidate],
  earlier: [Call],
  call: Call,
  skew: Skew,
) -> Bool {
  every picks: Picks {
    every quotas: List<Int> {
      if is_choice(picks, candidates, @most_limits) and are_enough(quotas, picks, candidates) {
        refuse_all(quotas, picks, @refusals)
          == (refuse_all(quotas, picks, before)
            and (call.is_accepted
              or not all_accept(windows_at(picks, candidates), quotas, earlier, call, skew)))
      }
    }
  }
}

// Learns from a call that has narrowed the candidates, but isn't yet in the ledger.
pub fn Combiner.add(edit self, candidates: [Candidate], ledger: Ledger, call: Call) {
  proved require ledger.can_record(call) and not candidates.is_empty()
  proved require every candidate in candidates { candidate.window.length <= ledger.horizon }
  proved require are_sized(@refusals, candidates)
  proved require @covers.is_empty()
    or (@most_limits > 1 and not candidates.any(candidate => candidate.fits()))
  claim @most_limits == old @most_limits and @suits(candidates)
  claim @most_limits == 1
    or @has_noted(old @refusals, candidates, ledger.history, call, ledger.skew)

  if @most_limits == 1 { return }
  if not call.is_accepted {
    needs: Refusal =
      candidates.map(candidate => ledger.worst_load(candidate.window, call.sent) + call.cost)
    spec refusal = needs
    add_refusal(edit @refusals, needs, candidates, @most_limits)
    proof note_refusal(self, old @refusals, refusal, candidates, ledger.history, call, ledger.skew)
  }

  if candidates.any(candidate => candidate.fits()) { return }
  reaches = list_reaches(candidates, @refusals)
  if reaches == @reaches { return }

  @covers = smallest_covers(reaches, @refusals.size, @most_limits)
  @picked = mark_picked(@covers, candidates.size)
  @reaches = reaches
}

fn mark_picked(covers: [Picks], windows: Size) -> List<Bool> {
  proved require every picks in covers {
    every position in picks { 0 <= position < windows }
  }

  claim every position: Int {
    (result.get(position) == true) == any picks in covers { picks.has(position) }
  }

  var picked = List.filled(windows, false)
  for picks in covers {
    spec before = picked
    for k, position in picks {
      invariant every other in 0..windows {
        picked[other] == (before[other] or picks[..k].has(other))
      }

      picked[position] = true
    }
  }

  picked
}
