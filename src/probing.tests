import ./ledger { Call }
import ./window { Window }

fn second(n: Int) -> Moment { Moment.from_seconds(n) }

fn refused_at(seconds: [Int]) -> Probing {
  var probing = Probing.new(1s, 10s)
  for n in seconds {
    probing.note_refusal(second(n), was_safe_or_trial: false, turn: 2h)
  }

  probing
}

// Returns evidence under which a call that costs 2 first has a chance at this second, or never
// does. It's never safe or a trial, since the lower bound is 1.
fn with_chance_at(chance: Int?) -> Evidence {
  var evidence = Evidence.new([Window { length: 2h, kind: :sliding }])
  at = second(chance else 0) - 2h
  refused_cost = if chance is none { 1 } else { 2 }
  expect not evidence.add(Call { sent: at, at, cost: 1, is_accepted: true })
  expect not evidence.add(Call { sent: at, at, cost: refused_cost, is_accepted: false })
  evidence
}

// Returns the second of the next probe that costs 2, when it's asked for at 0.
fn probe(refusals: [Int], chance: Int?) -> Int {
  refused_at(refusals).first_due(with_chance_at(chance), second(0), 2, safe: end_of_time).seconds()
}

test probe {
  [], none                => 0
  [0], 0                  => 1
  [0], 3                  => 3
  [0], 3600               => 4
  [0], none               => 4
  [0, 1], none            => 9
  [0, 1, 3], none         => 13
  [-99], 7                => 0
  [0, 0, 0], 0            => 1
  [0, 1], 0               => 3
  [0, 1, 3], 0            => 7
  [0, 1, 3, 7, 15, 25], 0 => 35
}

test "a reset goes back to the shortest pause" {
  var probing = refused_at([0, 1, 3])
  probing.reset_pause()
  expect probing.first_due(with_chance_at(3), second(3), 2, safe: end_of_time) == second(4)
}
