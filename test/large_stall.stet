// A stall tests each request against each scenario, which at this size is too slow for a test.
import scenarios { Runner }

fn main() -> u8 {
  var runner = Runner<Int>.new()
  for number in 1..=100_000 { runner.join("clock {number}", number) }
  outcome = runner.step(
    _ => [0],
    (_, _) => false,
    (number, _) => number == 100_000,
    (number, _) => number,
    scenarios.first,
  )

  if outcome is :stalled(:all_blocked([blocked]))
      and blocked.requesters.size == 100_000
      and blocked.blockers == ["clock 100000"] {
    return 0
  }

  Log.line("expected a stall with every clock as a requester, and the last as its only blocker")
  1
}
