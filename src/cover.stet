// Finds the smallest sets of windows, all of different lengths, that between them can explain every
// refusal. It knows nothing of times or quotas.

import ./micros { Micros, end_of_time }
import ./window { Length }

// How many limits a service has at once.
pub type LimitCount = Int where 1 <= it <= 3

// A window's length, and whether it can explain each refusal.
pub data Reach { length: Length, explains: List<Bool> }

// Some windows, shortest first, given by their positions in the list of them all.
pub type Picks = List<Int>

// Whether the picks are windows of rising length that between them can explain every refusal.
pub spec fn is_cover(picks: [Int], reaches: [Reach], refusals: Int) -> Bool {
  is_rising(picks, reaches, 0s)
    and every refusal in 0..refusals { is_reached(refusal, picks, reaches) }
}

pub spec fn is_rising(picks: [Int], reaches: [Reach], floor: Duration) -> Bool {
  every i in picks { 0 <= i < reaches.size and reaches[i].length > floor }
    and every k in 0..picks.size {
      every j in 0..k { reaches[picks[j]].length < reaches[picks[k]].length }
    }
}

pub spec fn is_reached(refusal: Int, picks: [Int], reaches: [Reach]) -> Bool {
  any i in picks {
    0 <= i < reaches.size and reaches[i].explains.get(refusal) == true
  }
}

// Whether `found` has just the covers with the fewest windows, of those with no more than `most`.
pub spec fn are_smallest(found: [Picks], reaches: [Reach], refusals: Int, most: Int) -> Bool {
  found.all_distinct(picks => picks)
    and every picks in found {
      1 <= picks.size <= most and picks.size == found[0].size and is_cover(picks, reaches, refusals)
    }
    and every picks: Picks {
      if 1 <= picks.size <= most and is_cover(picks, reaches, refusals) {
        not found.is_empty() and (found[0].size < picks.size or found.has(picks))
      }
    }
}

// Given the time from which each window is ready, returns the first at which every refusal can be
// explained by one that is. No cover is ready before that.
pub fn first_reached(reaches: [Reach], ready: [Micros]) -> Micros {
  proved require not reaches.is_empty() and ready.size == reaches.size
  claim every picks: Picks {
    if not picks.is_empty() and is_cover(picks, reaches, reaches[0].explains.size) {
      any i in picks { ready[i] >= result }
    }
  }

  var last = Int.min_value()
  for refusal in 0..reaches[0].explains.size {
    var first = end_of_time
    for i, reach in reaches {
      invariant every j in 0..i {
        if reaches[j].explains.get(refusal) == true { first <= ready[j] }
      }

      if reach.explains.get(refusal) == true { first = min(first, ready[i]) }
    }

    last = max(last, first)
  }

  last
}

// Returns every cover that has the fewest windows, or none at all if that's more than `most`.
pub fn smallest_covers(reaches: [Reach], refusals: Size, most: LimitCount) -> List<Picks> {
  proved require every reach in reaches { reach.explains.size == refusals }
  claim are_smallest(result, reaches, refusals, most)

  open = List.filled_by(refusals, refusal => refusal)

  // To cover the refusals is to close them all, from no floor.
  prove every picks: Picks {
    is_cover(picks, reaches, refusals) == closes(picks, reaches, open, 0s)
  }

  for count in 1..min(most, count_lengths(reaches)) + 1 {
    found = covers(reaches, open, 0s, count)
    if not found.is_empty() { return found }
  }

  []
}

// Returns how many different lengths there are, from one up to three. A search for more windows
// than that would find nothing, and could take far longer than trying every allowed combination.
fn count_lengths(reaches: [Reach]) -> LimitCount {
  claim every picks: Picks {
    if picks.size <= 3 and is_rising(picks, reaches, 0s) { picks.size <= result }
  }

  first = reaches.first() else return 1
  second = reaches.first_where(reach => reach.length != first.length) else return 1
  if reaches.all(reach => reach.length == first.length or reach.length == second.length) {
    2
  } else {
    3
  }
}

// Returns every way to explain the `open` refusals with `count` windows, all longer than `floor`.
fn covers(reaches: [Reach], open: [Int], floor: Duration, count: LimitCount) -> List<Picks> {
  // This and `covers_from` call each other, and `count` only falls on the way back here. So each
  // count has two steps, and this is the higher one.
  decreases 2 * count + 1
  proved require every reach in reaches {
    every refusal in open { 0 <= refusal < reach.explains.size }
  }

  claim result.all_distinct(picks => picks)
  claim every picks in result { picks.size == count and closes(picks, reaches, open, floor) }
  claim every picks: Picks {
    if picks.size == count and closes(picks, reaches, open, floor) { result.has(picks) }
  }

  var found = List<Picks>()
  for first in 0..reaches.size {
    invariant every picks in found {
      picks.size == count and picks[0] < first and closes(picks, reaches, open, floor)
    }

    invariant every picks: Picks {
      if picks.size == count and picks[0] < first and closes(picks, reaches, open, floor) {
        found.has(picks)
      }
    }

    found.append(covers_from(first, reaches, open, floor, count))
  }

  found
}

// Returns those that begin with the window at `first`.
fn covers_from(
  first: Int,
  reaches: [Reach],
  open: [Int],
  floor: Duration,
  count: LimitCount,
) -> List<Picks> {
  decreases 2 * count
  proved require 0 <= first < reaches.size
  proved require every reach in reaches {
    every refusal in open { 0 <= refusal < reach.explains.size }
  }

  claim result.all_distinct(picks => picks)
  claim every picks in result {
    picks.size == count and picks[0] == first and closes(picks, reaches, open, floor)
  }

  claim every picks: Picks {
    if picks.size == count and picks[0] == first and closes(picks, reaches, open, floor) {
      result.has(picks)
    }
  }

  reach = reaches[first]
  if reach.length <= floor { return [] }
  if count == 1 {
    return if open.all(refusal => reach.explains[refusal]) { [[first]] } else { [] }
  }

  left = open.filter(refusal => not reach.explains[refusal])
  rests = covers(reaches, left, reach.length, count - 1)

  prove every picks: Picks {
    if picks.size == count and picks[0] == first and closes(picks, reaches, open, floor) {
      rests.has(picks[1..]) and picks == [first] + picks[1..]
    }
  }

  rests.map(rest => [first] + rest)
}

// Whether the picks rise in length from above `floor`, and can explain all the `open` refusals.
spec fn closes(picks: [Int], reaches: [Reach], open: [Int], floor: Duration) -> Bool {
  is_rising(picks, reaches, floor) and every refusal in open { is_reached(refusal, picks, reaches) }
}
