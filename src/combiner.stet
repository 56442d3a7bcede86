// Finds the combinations that survive, once no single limit explains the calls.
//
// Every window has to explain every acceptance, so its lower bound is the same in any combination,
// and is the one that its candidate has. A combination then fits just if each refusal is explained
// by one of those lower bounds.

import ./candidate { Candidate }
import ./cover { LimitCount, Picks, Reach, smallest_covers }
import ./ledger { Call, Ledger }
import ./refusals { Refusal, add_refusal, list_reaches }

pub type Combiner {
  pub readonly most_limits: LimitCount,
  pub readonly refusals: List<Refusal> = [],

  // The surviving combinations. There are none here while a single limit fits.
  pub readonly covers: List<Picks> = [],

  // What the covers were found from, so that the search is only repeated when that changes.
  reaches: List<Reach> = [],

  // Whether each window is in some cover.
  picked: List<Bool> = [],
}

pub fn Combiner.new(most_limits: LimitCount) -> Combiner { Combiner { most_limits } }

// Whether the window at this position is in some cover.
pub fn Combiner.is_picked(self, position: Int) -> Bool { @picked.get(position) == true }

// Learns from a call that has narrowed the candidates, but isn't yet in the ledger.
pub fn Combiner.add(edit self, candidates: [Candidate], ledger: Ledger, call: Call) {
  if @most_limits == 1 { return }
  if not call.is_accepted {
    needs: Refusal =
      candidates.map(candidate => ledger.worst_load(candidate.window, call.sent) + call.cost)
    add_refusal(edit @refusals, needs, candidates, @most_limits)
  }

  if candidates.any(candidate => candidate.fits()) { return }
  reaches = list_reaches(candidates, @refusals)
  if reaches == @reaches { return }

  @covers = smallest_covers(reaches, @refusals.size, @most_limits)
  @picked = mark_picked(@covers, candidates.size)
  @reaches = reaches
}

fn mark_picked(covers: [Picks], windows: Size) -> List<Bool> {
  var picked = List.filled(windows, false)
  for picks in covers {
    for position in picks { picked[position] = true }
  }

  picked
}
