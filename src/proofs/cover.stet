// Why choosing the shortest window first, and then the rest, finds every cover.

part of cover

// Whether the picks rise in length from above `floor`, and can explain all the `open` refusals.
spec fn closes(picks: [Int], reaches: [Reach], open: [Int], floor: Duration) -> Bool {
  is_rising(picks, reaches, floor) and every refusal in open { is_reached(refusal, picks, reaches) }
}

// The rest of the windows have to be longer than the first, and to explain what it leaves.
proof fn split_first(
  first: Int,
  rest: [Int],
  reaches: [Reach],
  open: [Int],
  left: [Int],
  floor: Duration,
) {
  require 0 <= first < reaches.size and reaches[first].length > floor
  require every refusal in left {
    open.has(refusal) and reaches[first].explains.get(refusal) != true
  }

  require every refusal in open {
    left.has(refusal) or reaches[first].explains.get(refusal) == true
  }

  claim closes([first] + rest, reaches, open, floor)
    == closes(rest, reaches, left, reaches[first].length)
}
