// 1,000 sends past 10,000 scenarios have to take under ten seconds in a built program.
import scenarios { Runner }

type Scenario = wants(Text) | counts_knocks(Int)

fn main() -> u8 {
  var runner = Runner<Scenario>.new()
  for number in 1..=10_000 { runner.join("caller {number}", :wants("call {number}")) }
  runner.join("porter", :counts_knocks(0))
  names = runner.names()

  started = Clock.monotonic()
  for _ in 0..1_000 {
    _ = runner.send(
      "visitor",
      "knock",
      scenario => if scenario is :wants(event) { [event] } else { [] },
      (scenario, event) => scenario is :counts_knocks(_) and event == "knock",
      (_, _) => false,
      (scenario, _) => if scenario is :counts_knocks(count) {
        :counts_knocks(count + 1)
      } else {
        none
      },
    )
  }

  elapsed = Clock.monotonic() - started
  Log.line("the sends took {elapsed}")
  if runner.state("porter") != :counts_knocks(1_000) or runner.names() != names or elapsed >= 10s {
    Log.line("expected a count of 1,000 and the same scenarios in the same order, within 10s")
    return 1
  }

  for number in 1..=10_000 {
    if runner.state("caller {number}") != :wants("call {number}") {
      Log.line("expected caller {number} to be as it was")
      return 1
    }
  }

  0
}
