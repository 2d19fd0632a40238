// The search, on small systems whose answers are known.
import scenarios { Answer, BadLimit, Coverage, Runner }

type Scenario =
  // Requests its events one after another, and then finishes.
  | sequence(List<Text>)
  // Requests "tick" for ever, and counts each one.
  | counter(Int)

fn requests(scenario: Scenario) -> List<Text> {
  match scenario {
    :sequence(events) => events.first_items(1)
    :counter(_) => ["tick"]
  }
}

fn awaits(_scenario: Scenario, _event: Text) -> Bool { false }
fn blocks(_scenario: Scenario, _event: Text) -> Bool { false }

fn advance(scenario: Scenario, _event: Text) -> Scenario? {
  match scenario {
    :sequence(events) => if events.size > 1 { :sequence(events[1..]) } else { none }
    :counter(count) => :counter(count + 1)
  }
}

fn runner_of(cast: [(Str, Scenario)]) -> Runner<Scenario> {
  var runner = Runner<Scenario>.new()
  for (name, scenario) in cast { runner.join(name, scenario) }
  runner
}

fn search(runner: Runner<Scenario>, limit: Int = 1_000) -> Answer<Scenario, Text> {
  search_for(runner, _ => false, limit)
}

fn search_for(
  runner: Runner<Scenario>,
  is_bad: pure fn(Runner<Scenario>) -> Bool,
  limit: Int = 1_000,
) -> Answer<Scenario, Text> {
  runner.search(requests, awaits, blocks, advance, limit, is_bad)
}

// Each is a sequence of one event, which is its name in lower case.
fn letters(names: [Str]) -> Runner<Scenario> {
  runner_of(names.map(name => (name, Scenario.sequence([name.lower_ascii()]))))
}

test "a runner with no scenarios is all clear, with one situation" {
  expect search(runner_of([])) is :all_clear(1)
}

test "a situation that several runs reach counts once" {
  expect search(letters(["A", "B", "C"]), each(8, 9, Int.max_value())) is :all_clear(8)
}

test "a limit below 1 is refused" {
  limit = each(0, -1, Int.min_value())
  expect search(letters(["A"]), limit) fails BadLimit { limit }
}

expect "{BadLimit { limit: 0 }}" == "a search's limit has to be at least 1, but was 0"

test "of equally short runs, the one whose events are offered first is reported" {
  expect search_for(letters(["A", "B", "C"]), now => now.names() == ["A"]) is :bad(run)
    and run.events == ["b", "c"]
    and run.positions == [1, 1]
    and run.situation.state("A") == :sequence(["a"])
  expect search_for(letters(["C", "B", "A"]), now => now.names() == ["A"]) is :bad(run)
    and run.events == ["c", "b"]
}

test "the start can be bad" {
  expect search_for(letters(["A", "B", "C"]), now => now.state("A") is not none, each(1, 1_000))
      is :bad(run)
    and run.events.is_empty()
    and run.situation.names() == ["A", "B", "C"]
}

test "the last situation within the limit is looked at, and the next isn't" {
  runner = runner_of([("counter", :counter(0))])
  expect search_for(runner, now => now.state("counter") == :counter(999)) is :bad(run)
    and run.events == List<Text>.filled(999, "tick")
  expect search_for(runner, now => now.state("counter") == :counter(1_000))
    is :gave_up(Coverage { situations: 1_000, run_length: 999 })
}

test "a length of run is only covered once all its situations have been looked at" {
  (limit, run_length) = each((1, 0), (3, 0), (4, 1), (6, 1), (7, 2))
  expect search(letters(["A", "B", "C"]), limit) is :gave_up(coverage)
    and coverage == Coverage { situations: limit, run_length }
}

test "a search that has met more situations than its limit still looks at those within it" {
  expect search_for(letters(["A", "B", "C"]), now => now.state("B") is none, 3) is :bad(run)
    and run.events == ["b"]
}
