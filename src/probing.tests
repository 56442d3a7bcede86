fn second(n: Int) -> Moment { Moment.from_seconds(n) }

fn refused_at(seconds: [Int]) -> Probing {
  var probing = Probing.new(1s, 10s)
  for n in seconds { probing.note_refusal(second(n)) }
  probing
}

// Returns the second of the next probe, when it's asked for at 0.
fn probe(refusals: [Int], possible: Int?, shortest_window: Duration) -> Int {
  refused_at(refusals).next_probe(second(0), possible.map(second), shortest_window).seconds()
}

test probe {
  [], none, 5s                => 0
  [0], 0, 5s                  => 1
  [0], 3, 5s                  => 3
  [0], 7, 5s                  => 5
  [0], none, 5s               => 5
  [0], none, 1h               => 10
  [0], none, 1ms              => 1
  [-99], 7, 5s                => 0
  [0, 0, 0], 0, 5s            => 1
  [0, 1], 0, 5s               => 3
  [0, 1, 3], 0, 5s            => 7
  [0, 1, 3, 7, 15, 25], 0, 5s => 35
}

test "a surprise goes back to the shortest pause" {
  var probing = refused_at([0, 1, 3])
  probing.note_surprise()
  expect probing.next_probe(second(3), second(3), 5s) == second(4)
}
