fn second(n: Int) -> Moment { Moment.from_seconds(n) }

fn refused_at(seconds: [Int]) -> Probing {
  var probing = Probing.new(1s, 10s)
  for n in seconds {
    probing.note_refusal(second(n), was_safe_or_trial: false, turn: 1s)
  }

  probing
}

// Returns the second of the next probe, when it's asked for at 0.
fn probe(refusals: [Int], possible: Int?) -> Int {
  refused_at(refusals).next_probe(second(0), at => at, () => possible.map(second)).seconds()
}

test probe {
  [], none                => 0
  [0], 0                  => 1
  [0], 3                  => 3
  [0], 3600               => 4
  [0], none               => 4
  [0, 1], none            => 9
  [0, 1, 3], none         => 13
  [-99], 7                => 0
  [0, 0, 0], 0            => 1
  [0, 1], 0               => 3
  [0, 1, 3], 0            => 7
  [0, 1, 3, 7, 15, 25], 0 => 35
}

test "a reset goes back to the shortest pause" {
  var probing = refused_at([0, 1, 3])
  probing.reset_pause()
  expect probing.next_probe(second(3), at => at, () => second(3)) == second(4)
}
