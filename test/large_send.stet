// 1,000 sends past 10,000 scenarios have to take under ten seconds in a built program.
import scenarios { Runner }

type Scenario = wants(Text) | counts_knocks(Int)

// A caller that's advanced finishes, and so does a porter whose count is full.
fn advance(scenario: Scenario, _event: Text) -> Scenario? {
  :counts_knocks(count) = scenario else return none
  :counts_knocks(try count.checked_add(1))
}

fn main() -> u8 {
  var runner = Runner<Scenario>.new()
  for number in 1..=10_000 { runner.join("caller {number}", :wants("call {number}")) }
  runner.join("porter", :counts_knocks(0))
  names = runner.names()

  started = Clock.monotonic()
  for _ in 0..1_000 {
    _ = runner.send(
      "visitor",
      "knock",
      scenario => if scenario is :wants(event) { [event] } else { [] },
      (scenario, event) => scenario is :counts_knocks(_) and event == "knock",
      (_, _) => false,
      advance,
    )
  }

  elapsed = Clock.monotonic() - started
  Log.line("the sends took {elapsed}")
  if runner.state("porter") != :counts_knocks(1_000) or runner.names() != names or elapsed >= 10s {
    Log.line("expected a count of 1,000 and the same scenarios in the same order, within 10s")
    return 1
  }

  for number in 1..=10_000 {
    if runner.state("caller {number}") != :wants("call {number}") {
      Log.line("expected caller {number} to be as it was")
      return 1
    }
  }

  0
}
