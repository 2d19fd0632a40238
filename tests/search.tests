// The search, on small systems whose answers are known.
import ./cast {
  Scenario, advance, awaits, blocks, is_sequence, letters, new_bath, requests, runner_of, search,
  send, step,
}
import scenarios { BadLimit, BlockedRequest, Choice, Coverage, Runner }

test "a runner with no scenarios is all clear, with one situation" {
  expect search(Runner.new()) is :all_clear(1)
}

test "a situation that several runs reach counts once" {
  expect search(letters(["A", "B", "C"]), each(8, 9, Int.max_value())) is :all_clear(8)
}

test "a limit below 1 is refused" {
  limit = each(0, -1, Int.min_value())
  expect search(letters(["A"]), limit) fails BadLimit { limit }
}

expect "{BadLimit { limit: 0 }}" == "a search's limit has to be at least 1, but was 0"

test "of equally short runs, the one whose events are offered first is reported" {
  expect search(letters(["A", "B", "C"]), is_bad: now => now.names() == ["A"]) is :bad(run)
    and run.events == ["b", "c"]
    and run.positions == [1, 1]
    and run.situation.state("A") == :sequence(["a"])
  expect search(letters(["C", "B", "A"]), is_bad: now => now.names() == ["A"]) is :bad(run)
    and run.events == ["c", "b"]
}

test "a scenario that leaves and joins again has its events tried last" {
  var runner = letters(["A", "B", "C"])
  expect runner.leave("A")
  runner.join("A", :sequence(["a"]))
  expect search(runner, is_bad: now => now.names().is_empty()) is :bad(run)
    and run.events == ["b", "c", "a"]
    and run.positions == [0, 0, 0]
}

test "the start can be bad" {
  expect search(letters(["A", "B", "C"]), each(1, 1_000), is_bad: now => now.state("A") is not none)
      is :bad(run)
    and run.events.is_empty()
    and run.situation.names() == ["A", "B", "C"]
}

test "the last situation within the limit is looked at, and the next isn't" {
  runner = runner_of<Scenario>([("counter", :counter(0))])
  expect search(runner, is_bad: now => now.state("counter") == :counter(999)) is :bad(run)
    and run.events == List<Text>.filled(999, "tick")
  expect search(runner, is_bad: now => now.state("counter") == :counter(1_000))
    is :gave_up(Coverage { situations: 1_000, run_length: 999 })
}

test "a length of run is only covered once all its situations have been looked at" {
  (limit, run_length) = each((1, 0), (3, 0), (4, 1), (6, 1), (7, 2))
  expect search(letters(["A", "B", "C"]), limit) is :gave_up(coverage)
    and coverage == Coverage { situations: limit, run_length }
}

test "a search that has met more situations than its limit still looks at those within it" {
  expect search(letters(["A", "B", "C"]), 3, is_bad: now => now.state("B") is none) is :bad(run)
    and run.events == ["b"]
}

test "the bath stalls with hot water still owed, and the runner is left as it was" {
  runner = new_bath(colds: 2)
  :stalled(jam) = search(runner) else panic("it didn't stall")
  expect jam.run.events == ["cold", "hot", "cold", "hot"] and jam.owing == ["hot tap"]
  expect jam.stall == :all_blocked([
    BlockedRequest { event: "hot", requesters: ["hot tap"], blockers: ["alternate"] },
  ])

  expect runner.names() == ["hot tap", "cold tap", "alternate"]
  expect runner.state("hot tap") == :sequence(["hot", "hot", "hot"])
    and runner.state("cold tap") == :sequence(["cold", "cold"])
    and runner.state("alternate") == :hold_back("hot")
}

test "with enough cold water the bath is all clear, if the limit lets the search see that" {
  expect search(new_bath(colds: 3), 7) is :all_clear(7)
  expect search(new_bath(colds: 3), 6) is :gave_up(Coverage { situations: 6, run_length: 5 })
  expect search(new_bath(colds: 3), 0) fails BadLimit { limit: 0 }
}

test "a stall in the last situation within the limit is reported" {
  expect search(new_bath(colds: 2), 5) is :stalled(_)
  expect search(new_bath(colds: 2), 4) is :gave_up(Coverage { situations: 4, run_length: 3 })
}

test "a search starts from where a send has left the runner" {
  var bath = new_bath()
  _ = send(edit bath, "guest", "cold")
  expect "{search(bath)}" == """
    hot
    cold
    hot
    stalled: hot tap owes work
    hot is requested by hot tap but blocked by alternate
    """
}

test "a reported situation can be sent to and searched, without changing the runner" {
  var bath = new_bath()
  :stalled(jam) = search(bath) else panic("it didn't stall")
  var stalled = copy jam.run.situation
  expect send(edit stalled, "guest", "cold")
    == Choice { event: "cold", advanced: ["alternate", "guest"], finished: ["guest"] }
  expect "{search(stalled)}" == "all clear: 2 situations"
  expect step(edit bath)
    == :chose(Choice { event: "cold", advanced: ["cold tap", "alternate"], finished: [] })
}

fn recipe(name: Str, outer: Str, inner: Str) -> Scenario {
  :sequence([
    "{name} takes {outer}",
    "{name} takes {inner}",
    "{name} frees {inner}",
    "{name} frees {outer}",
  ])
}

// Syrup takes the tank and then the pump. Brine takes `outer` and then `inner`.
fn plant(outer: Str, inner: Str) -> Runner<Scenario> {
  runner_of([
    ("syrup", recipe("syrup", "tank", "pump")),
    ("brine", recipe("brine", outer, inner)),
    ("tank lock", :lock("tank", false)),
    ("pump lock", :lock("pump", false)),
  ])
}

const crossed_requests: List<BlockedRequest<Text>> = [
  BlockedRequest { event: "syrup takes pump", requesters: ["syrup"], blockers: ["pump lock"] },
  BlockedRequest { event: "brine takes tank", requesters: ["brine"], blockers: ["tank lock"] },
]

test "the search finds a deadlock that always picking the first event misses" {
  var runner = plant("pump", "tank")
  :stalled(jam) = search(runner) else panic("it didn't stall")
  expect jam.run.events == ["syrup takes tank", "brine takes pump"]
  expect jam.owing == ["syrup", "brine"] and jam.stall == :all_blocked(crossed_requests)

  while step(edit runner) is :chose(_) {}
  expect runner.names() == ["tank lock", "pump lock"]
}

test "the caller can take steps from the situation that's reported" {
  :stalled(jam) = search(plant("pump", "tank")) else panic("it didn't stall")
  var runner = copy jam.run.situation
  expect step(edit runner) == :stalled(jam.stall)
  expect runner.leave("pump lock")
  expect step(edit runner) is :chose(choice) and choice.event == "syrup takes pump"
}

test "recipes that take their locks in the same order are all clear" {
  expect search(plant("tank", "pump")) is :all_clear(16)
}

fn door() -> Runner<Scenario> {
  runner_of([("bell", :sequence(["ring"])), ("porter", :porter)])
}

test "a stall is only a problem if some scenario owes work" {
  expect search(door()) is :all_clear(2)
  expect search(door(), owes_work: _ => true) is :stalled(jam)
    and jam.run.events == ["ring"]
    and jam.owing == ["porter"]
    and jam.stall == :no_requests
}

test "a situation that's both bad and stalled is bad" {
  expect search(door(), is_bad: now => now.state("bell") is none, owes_work: _ => true) is :bad(run)
    and run.events == ["ring"]
}

fn with_clock(take runner: Runner<Scenario>) -> Runner<Scenario> {
  runner.join("clock", :clock)
  runner
}

test "a deadlock that a clock ticks through is starvation" {
  :starved(found) = search(with_clock(plant("pump", "tank"))) else panic("nobody starved")
  expect found.run.events == ["syrup takes tank", "brine takes pump"]
  expect found.starved == ["syrup", "brine"] and found.blocked == crossed_requests
}

test "starvation isn't looked for until every situation has been seen" {
  expect search(with_clock(plant("pump", "tank")), 10)
    is :gave_up(Coverage { situations: 10, run_length: 3 })
  expect search(with_clock(plant("pump", "tank")), is_bad: now => now.state("syrup") is none)
    is :bad(_)
}

test "a scenario that a selector could put off for ever isn't starved" {
  expect search(with_clock(plant("tank", "pump"))) is :all_clear(16)
}

test "a scenario that requests nothing can starve, and one that advances unchanged doesn't" {
  expect search(with_clock(door()), owes_work: _ => true) is :starved(found)
    and found.run.events.is_empty()
    and found.starved == ["porter"]
    and found.blocked.is_empty()
}

test "a scenario that's only ever advanced by what it awaits isn't starved" {
  runner = with_clock(runner_of([("porter", :porter), ("guest", :sequence(["wait", "knock"]))]))
  expect search(runner, owes_work: _ => true) is :all_clear(3)
}

test "a jammed recipe that also awaits a clock's tick isn't reported" {
  runner = with_clock(runner_of([("tap", :sequence(["hot"])), ("guard", :hold_back("hot"))]))
  awaits_tick = each(false, true)
  answer = runner.search(
    requests,
    (scenario, event) => awaits_tick and is_sequence(scenario) and event == "tick",
    blocks,
    (scenario, event) => if event == "tick" { scenario } else { advance(scenario, event) },
    1_000,
    _ => false,
    is_sequence,
  )

  expect if awaits_tick { answer is :all_clear(1) } else { answer is :starved(_) }
}

test "a scenario that blocks its own request stalls alone, and starves beside a clock" {
  runner = runner_of<Scenario>([("torn", :torn("hot"))])
  expect "{search(runner, owes_work: scenario => scenario is :torn(_))}" == """
    stalled: torn owes work
    hot is requested by torn but blocked by torn
    """
  expect "{search(with_clock(runner), owes_work: scenario => scenario is :torn(_))}" == """
    starved: torn owes work but can never advance
    hot is requested by torn but blocked by torn
    """
}

test "a scenario that can still advance once isn't starved until it has" {
  var runner = runner_of<Scenario>([
    ("syrup", :sequence(["stir", "heat"])),
    ("brine", :sequence(["heat"])),
    ("lock", :ban("heat")),
    ("clock", :clock),
  ])

  expect "{search(runner)}" == """
    starved: brine owes work but can never advance
    heat is requested by brine but blocked by lock
    """
  expect runner.leave("brine")
  expect "{search(runner)}" == """
    stir
    starved: syrup owes work but can never advance
    heat is requested by syrup but blocked by lock
    """
}

data Wish { event: Text, owes_work: Bool }

test "starved scenarios' events are listed in a stall's order, with requesters that owe nothing" {
  var runner = Runner<Wish>.new()
  runner.join("idler", Wish { event: "stir", owes_work: false })
  runner.join("syrup", Wish { event: "heat", owes_work: true })
  runner.join("brine", Wish { event: "stir", owes_work: true })
  runner.join("cleaner", Wish { event: "drain", owes_work: false })
  runner.join("clock", Wish { event: "tick", owes_work: true })
  answer = runner.search(
    wish => [wish.event],
    (_, _) => false,
    (wish, event) => wish.event == "tick" and event != "tick",
    (wish, _) => wish,
    1,
    _ => false,
    wish => wish.owes_work,
  )

  expect answer is :starved(found)
    and found.starved == ["syrup", "brine"]
    and found.blocked == [
      BlockedRequest { event: "stir", requesters: ["idler", "brine"], blockers: ["clock"] },
      BlockedRequest { event: "heat", requesters: ["syrup"], blockers: ["clock"] },
    ]
}

test "a problem prints its events one to a line, and then what's wrong" {
  expect "{search(letters(["A", "B", "C"]), is_bad: now => now.names() == ["A"])}" == """
    b
    c
    bad: this situation must never be reached
    """
  expect "{search(new_bath(colds: 2))}" == """
    cold
    hot
    cold
    hot
    stalled: hot tap owes work
    hot is requested by hot tap but blocked by alternate
    """
  expect "{search(with_clock(plant("pump", "tank")))}" == """
    syrup takes tank
    brine takes pump
    starved: syrup, brine owe work but can never advance
    syrup takes pump is requested by syrup but blocked by pump lock
    brine takes tank is requested by brine but blocked by tank lock
    """
}

test "a problem with no events or no requests prints no empty line" {
  expect "{search(door(), is_bad: _ => true)}" == "bad: this situation must never be reached"
  expect "{search(door(), owes_work: _ => true)}"
    == "ring\nstalled: porter owes work\nthere are no requests"
  expect "{search(with_clock(door()), owes_work: _ => true)}"
    == "starved: porter owes work but can never advance"
}

test "the other answers print their numbers" {
  expect "{search(new_bath(colds: 3))}" == "all clear: 7 situations"
  expect "{search(Runner.new())}" == "all clear: 1 situation"
  expect "{search(new_bath(colds: 3), 6)}"
    == "gave up after 6 situations: no run of up to 5 events is bad or stalled, and starvation wasn't checked"
}

// The recipe is starved from the start, whatever the clock does.
fn locked_recipe(clock: Scenario) -> Runner<Scenario> {
  runner_of([("recipe", :sequence(["heat"])), ("lock", :ban("heat")), ("clock", clock)])
}

test "a search that gives up on an endless clock says that it didn't check for starvation" {
  expect "{search(locked_recipe(:counter(0)), 1_000)}"
    == "gave up after 1,000 situations: no run of up to 999 events is bad or stalled, and starvation wasn't checked"
  expect "{search(locked_recipe(:counter(0)), 1)}"
    == "gave up after 1 situation: no run of up to 0 events is bad or stalled, and starvation wasn't checked"
}

test "with a clock that wraps, starvation is reported once the limit takes in every situation" {
  expect "{search(locked_recipe(:dial(0)), 2)}"
    == "gave up after 2 situations: no run of up to 1 event is bad or stalled, and starvation wasn't checked"
  expect "{search(locked_recipe(:dial(0)), 3)}" == """
    starved: recipe owes work but can never advance
    heat is requested by recipe but blocked by lock
    """
}

test "events may be floats, and a run's positions tell one NaN from another" {
  var runner = Runner<Int>.new()
  runner.join("a", 0)
  runner.join("b", 0)
  answer = runner.search(
    _ => [0.0 / 0.0],
    (_, _) => false,
    (_, _) => false,
    (_, _) => none,
    1_000,
    now => now.names() == ["a"],
    _ => true,
  )

  expect answer is :bad(run) and run.events[0].is_nan() and run.positions == [1]
}

test "of equal events, a search takes just the one that a step would offer" {
  var runner = Runner<Int>.new()
  runner.join("gauge", 0)
  is_minus_blocked = each(false, true)
  answer = runner.search(
    _ => [-0.0, 0.0],
    (_, _) => false,
    (_, event) => is_minus_blocked and event.bits() != 0,
    (_, event) => if event.bits() == 0 { 1 } else { 0 },
    1_000,
    now => now.state("gauge") == 1,
    _ => true,
  )

  if is_minus_blocked {
    expect answer is :bad(run) and run.events.map(event => event.bits()) == [0]
  } else {
    expect answer is :all_clear(1)
  }
}
