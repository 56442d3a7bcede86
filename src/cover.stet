// Finds the smallest sets of windows, all of different lengths, that between them can explain every
// refusal. It knows nothing of times or quotas.

import ./window { Length }

// How many limits a service has at once.
pub type LimitCount = Int where 1 <= it <= 3

// A window's length, and whether it can explain each refusal.
pub data Reach { length: Length, explains: List<Bool> }

// Some windows, shortest first, given by their positions in the list of them all.
pub type Picks = List<Int>

// Returns every cover that has the fewest windows, or none at all if that's more than `most`.
pub fn smallest_covers(reaches: [Reach], refusals: Size, most: LimitCount) -> List<Picks> {
  open = List.filled_by(refusals, refusal => refusal)
  for count in 1..most + 1 {
    found = covers(reaches, open, 0s, count)
    if not found.is_empty() { return found }
  }

  []
}

// Returns every way to explain the `open` refusals with `count` windows, all longer than `floor`.
fn covers(reaches: [Reach], open: [Int], floor: Duration, count: LimitCount) -> List<Picks> {
  decreases count

  var found = List<Picks>()
  for first, reach in reaches {
    if reach.length <= floor { continue }
    if count == 1 {
      if open.all(refusal => reach.explains[refusal]) { found.push([first]) }
      continue
    }

    left = open.filter(refusal => not reach.explains[refusal])
    for rest in covers(reaches, left, reach.length, count - 1) { found.push([first] + rest) }
  }

  found
}
