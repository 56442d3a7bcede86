// Limits the number of allowed combinations, since one report may have to try them all, and keep
// most of them.

import ./cover { LimitCount }

pub const most_combinations = 4_000_000

// Whether more combinations than that are allowed, with this many different lengths and offsets.
pub fn are_too_many(lengths: Size, offsets: Size, most: LimitCount) -> Bool {
  proved require lengths >= 1 and most >= 2

  // Each count is tested as soon as it's known, or the next product could overflow.
  per_length = offsets + 1
  singles = lengths.checked_mul(per_length) else return true
  if singles > most_combinations { return true }

  // Each further window is one of a length that hasn't been used. Choosing them in turn counts a
  // pair in both of its orders, and a triple in all six.
  ordered_pairs = singles * (singles - per_length)
  pairs = ordered_pairs / 2
  if pairs > most_combinations { return true }

  ordered_triples = if most == 3 { ordered_pairs * (singles - 2 * per_length) } else { 0 }
  triples = ordered_triples / 6
  singles + pairs + triples > most_combinations
}
