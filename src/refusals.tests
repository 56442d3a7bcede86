import ./window { Window }

// The three windows all have a lower bound of 2.
fn candidates() -> List<Candidate> {
  [1s, 10s, 1m].map(length => Candidate { window: Window { length, kind: :sliding }, lower: 2 })
}

fn kept(most: LimitCount, reported: [Refusal]) -> List<Refusal> {
  var refusals = List<Refusal>()
  for refusal in reported { add_refusal(edit refusals, refusal, candidates(), most) }
  refusals.sorted()
}

test "a refusal is dropped if another needed less, whichever came first" {
  expect kept(3, [[3, 4, 5], [3, 4, 6], [3, 4, 5]]) == [[3, 4, 5]]
  expect kept(3, [[3, 4, 6], [3, 4, 5]]) == [[3, 4, 5]]
}

test "what it needed doesn't matter in a window that can't explain it" {
  expect kept(3, [[3, 2, 1], [3, 1, 2]]) == [[3, 2, 1]]
}

test "refusals are kept if different windows may have caused them" {
  expect kept(2, [[3, 1, 1], [1, 3, 1]]) == [[1, 3, 1], [3, 1, 1]]
}

// The first two refusals take the first two windows to explain. The last one then only matters to a
// combination that has the third window as well.
test "a refusal is dropped if it only rules out combinations that are too large" {
  reported: List<Refusal> = [[4, 1, 1], [1, 4, 1], [3, 3, 9], [3, 3, 5]]
  expect kept(2, reported) == [[1, 4, 1], [3, 3, 9], [4, 1, 1]]
  expect kept(3, reported) == [[1, 4, 1], [3, 3, 5], [4, 1, 1]]
}

test "a window's upper bound comes from the refusals that only it can explain" {
  refusals: List<Refusal> = [[6, 2, 9], [3, 3, 1], [1, 8, 1]]
  expect "{bounds_in(candidates(), refusals, [0, 1], 0)}" == "2 to 5 per sliding 1s"
  expect "{bounds_in(candidates(), refusals, [0, 1], 1)}" == "2 to 7 per sliding 10s"
}
