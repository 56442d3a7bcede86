// Lists more and more offsets, until the learner can't be made. Each one that can gets two reports
// that no combination explains, so it has to try them all, and mustn't stall.
import ratelearner { Learner, LimitCount, Options }

fn stays_prompt(length_count: Size, most_limits: LimitCount) -> Bool {
  lengths = List.filled_by(length_count, n => (n + 1) * 1m)
  var offset_count = 0
  while offset_count < 200_000 {
    began = Clock.monotonic()
    fixed_offsets = List.filled_by(offset_count, n => n * 1s)
    var learner = Learner.new(lengths, Options { fixed_offsets, most_limits }) catch _ { break }
    learner.report(Moment.from_seconds(0), 1, :refused)
    learner.report(Moment.from_seconds(4), 1, :accepted)

    // It takes well under a second, so the limit leaves room for a slow machine.
    elapsed = Clock.monotonic() - began
    if elapsed > 10s or learner.restarts != 1 {
      Console.print(
        "{length_count} lengths, {offset_count} offsets, {most_limits} limits: {elapsed}"
      )
      return false
    }

    offset_count += 1 + offset_count / 3
  }

  true
}

fn main() -> u8 {
  for length_count in [4, 3, 2, 1, 10, 280, 2800] {
    if not (stays_prompt(length_count, 3) and stays_prompt(length_count, 2)) { return 1 }
  }

  0
}
