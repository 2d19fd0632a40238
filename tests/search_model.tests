// Compares the search with a plain model of the README's rules, on generated systems. The model
// only takes ordinary steps, and orders its runs by sorting them.
import random
import scenarios { Answer, BlockedRequest, Run, Runner, SendBlocked }

// A scenario's state is its position in a table of these, which may loop. Events are small numbers,
// and `next` has the state after each one.
data Phase {
  requests: List<Int>,
  awaits: List<Int>,
  blocks: List<Int>,
  next: List<Int?>,
  owes_work: Bool,
}

fn requests(phases: List<Phase>, state: Int) -> List<Int> { phases[state].requests }
fn awaits(phases: List<Phase>, state: Int, event: Int) -> Bool { phases[state].awaits.has(event) }
fn blocks(phases: List<Phase>, state: Int, event: Int) -> Bool { phases[state].blocks.has(event) }
fn advance(phases: List<Phase>, state: Int, event: Int) -> Int? { phases[state].next[event] }

// A situation is bad if its states, in order, are one of the lists in `bad`. The four functions
// read `phases`, and are stored so that each call of the package can pass them by name.
data System {
  phases: List<Phase>,
  start: List<Int>,
  bad: List<List<Int>>,
  requests: fn(Int) -> List<Int>,
  awaits: fn(Int, Int) -> Bool,
  blocks: fn(Int, Int) -> Bool,
  advance: fn(Int, Int) -> Int?,
}

fn System.new(phases: List<Phase>, start: List<Int>, bad: List<List<Int>>) -> System {
  System {
    phases,
    start,
    bad,
    requests: requests(phases, _),
    awaits: awaits(phases, _, _),
    blocks: blocks(phases, _, _),
    advance: advance(phases, _, _),
  }
}

type Situation = List<(Text, Int)>

fn situation_of(runner: Runner<Int>) -> Situation {
  runner.names().map(name => (name, runner.state(name) else panic("a listed name is running")))
}

fn System.runner(self) -> Runner<Int> {
  var runner = Runner<Int>.new()

  // These names don't sort in the order that they join.
  for at, state in @start { runner.join("s{9 - at}", state) }
  runner
}

fn System.is_bad(self, runner: Runner<Int>) -> Bool {
  @bad.has(situation_of(runner).map(((_, state)) => state))
}

fn System.search(self, limit: Int) -> Answer<Int, Int> {
  @runner().search(
    @requests,
    @awaits,
    @blocks,
    @advance,
    limit,
    runner => @is_bad(runner),
    state => @phases[state].owes_work,
  )
}

// A run, where it ends, and the scenarios that its last event advanced.
data Path { positions: List<Int>, events: List<Int>, end: Runner<Int>, advanced: List<Text> }

// Returns each run that's one event longer.
fn System.extensions(self, path: Path) -> List<Path> {
  var paths = List<Path>()
  loop {
    var end = copy path.end
    outcome = end.step(@requests, @awaits, @blocks, @advance, _ => paths.size) catch _ {
      return paths
    }

    :chose(choice) = outcome else return paths
    paths.push(Path {
      positions: path.positions + [paths.size],
      events: path.events + [choice.event],
      end,
      advanced: choice.advanced,
    })
  }
}

// Returns the first run to each situation, in order.
fn System.first_runs(self, start: Runner<Int>) -> List<Path> {
  var firsts = List<Path>(), seen = Set<Situation>()
  var waiting: List<Path> = [Path { positions: [], events: [], end: start, advanced: [] }]
  while waiting.find_min_by(path => (path.positions.size, path.positions[..])) is some(at) {
    path = waiting.swap_remove(at)
    if seen.add(situation_of(path.end)) {
      waiting.append(@extensions(path))
      firsts.push(path)
    }
  }

  firsts
}

fn names_where(situation: Situation, is_wanted: fn(Int) -> Bool) -> List<Text> {
  situation.filter(((_, state)) => is_wanted(state)).map(((name, _)) => name)
}

fn System.listing(self, situation: Situation) -> List<BlockedRequest<Int>> {
  events = Set.of(situation.flat_map(((_, state)) => @phases[state].requests)).keys()
  events.map(event => BlockedRequest {
    event,
    requesters: names_where(situation, state => @phases[state].requests.has(event)),
    blockers: names_where(situation, state => @phases[state].blocks.has(event)),
  })
}

fn is_same_run(run: Run<Int, Int>, path: Path) -> Bool {
  run.events == path.events
    and run.positions == path.positions
    and situation_of(run.situation) == situation_of(path.end)
}

fn System.expect_answer(self, answer: Answer<Int, Int>, limit: Int) {
  paths = @first_runs(@runner())
  for path in paths.first_items(limit) {
    if @is_bad(path.end) {
      expect answer is :bad(run) and is_same_run(run, path)
      return
    }

    owing = names_where(situation_of(path.end), state => @phases[state].owes_work)
    if @extensions(path).is_empty() and not owing.is_empty() {
      listing = @listing(situation_of(path.end))
      expect answer is :stalled(jam)
        and is_same_run(jam.run, path)
        and jam.owing == owing
        and jam.stall == if listing.is_empty() { :no_requests } else { :all_blocked(listing) }
      return
    }
  }

  if paths.size > limit {
    var run_length = 0
    while paths[limit..].all(path => path.events.size > run_length + 1) { run_length += 1 }
    expect answer is :gave_up(coverage)
      and coverage.situations == limit
      and coverage.run_length == run_length
    return
  }

  for path in paths {
    situation = situation_of(path.end)
    steps = @first_runs(path.end).flat_map(later => @extensions(later))
    starved = names_where(situation, state => @phases[state].owes_work)
      .filter(name => not steps.any(step => step.advanced.has(name)))
    if not starved.is_empty() {
      wanted = situation
        .filter(((name, _)) => starved.has(name))
        .flat_map(((_, state)) => @phases[state].requests)
      expect answer is :starved(found)
        and is_same_run(found.run, path)
        and found.starved == starved
        and found.blocked == @listing(situation).filter(request => wanted.has(request.event))
      return
    }
  }

  expect answer is :all_clear(count) and count == paths.size
}

fn some_events(edit rng: random.Rng, events: Int, most: Int) -> List<Int> {
  List.filled_by(rng.below(most + 1), _ => rng.below(events))
}

// The later states block more, so that trouble often takes several events to reach.
fn random_system(edit rng: random.Rng) -> System {
  states = 2 + rng.below(7)
  events = 2 + rng.below(5)
  var phases = List.filled_by(states, state => Phase {
    requests: some_events(edit rng, events, 3),
    awaits: some_events(edit rng, events, 1),
    blocks: some_events(edit rng, events, state / 2),
    next: List.filled_by(events, _ => {
      next = if rng.chance(0.7) { state + 1 } else { rng.below(states + 1) }
      if next < states { next } else { none }
    }),
    owes_work: rng.chance(0.6),
  })

  var start = List.filled_by(2 + rng.below(3), _ => rng.below(states / 2))

  // A clock, which has an event of its own, turns what would be a stall into starvation.
  if rng.chance(0.4) {
    next = List<Int?>.filled(events + 1, states)
    phases.push(Phase { requests: [events], awaits: [], blocks: [], next, owes_work: true })
    start.push(states)
  }

  bad = List.filled_by(rng.below(4), _ => List.filled_by(1 + rng.below(3), _ => rng.below(states)))
  System.new(phases, start, bad)
}

test "a search agrees with the model, whatever its limit" (seed: Int) {
  var rng = random.new(seed)
  system = random_system(edit rng)
  for limit in [1 + rng.below(12), 10_000] { system.expect_answer(system.search(limit), limit) }
}

test "it agrees on 2,000 systems, which give every answer after runs of several events" {
  var rng = random.new(1), kinds = Map<Text, Int>()
  for _ in 0..2_000 {
    system = random_system(edit rng)
    limit = 1 + rng.below(40)
    answer = system.search(limit)
    system.expect_answer(answer, limit)
    (kind, length) = match answer {
      :bad(run) => ("bad", run.events.size)
      :stalled(jam) => ("stalled", jam.run.events.size)
      :starved(found) => ("starved", found.run.events.size)
      :all_clear(count) => ("all clear", count)
      :gave_up(coverage) => ("gave up", coverage.run_length)
    }

    if length >= 3 { kinds.increment(kind) }
  }

  expect kinds.size == 5 and kinds.all((_, count) => count >= 5)
}

test "a search that gives up doesn't seem to rule out trouble that a longer one finds" {
  var rng = random.new(1), hidden_starvations = 0
  for _ in 0..2_000 {
    system = random_system(edit rng)
    answer = system.search(1 + rng.below(6))
    :gave_up(coverage) = answer else continue
    match system.search(10_000) {
      :bad(run) => expect run.events.size > coverage.run_length
      :stalled(jam) => expect jam.run.events.size > coverage.run_length
      :starved(_) => {
        expect "{answer}".contains("starvation wasn't checked")
        hidden_starvations += 1
      }
      :all_clear(_) | :gave_up(_) => {}
    }
  }

  expect hidden_starvations >= 5
}

// Returns every situation that steps and real sends of the event can reach.
fn System.situations_with_sends(self, sent: Int) -> Set<Situation> {
  var seen = Set<Situation>(), waiting: List<Runner<Int>> = [@runner()]
  while waiting.pop() is some(runner) {
    if not seen.add(situation_of(runner)) { continue }
    steps = @extensions(Path { positions: [], events: [], end: runner, advanced: [] })
    waiting.append(steps.map(step => step.end))

    var next = copy runner
    _ = next.send("guest", sent, @requests, @awaits, @blocks, @advance) catch SendBlocked(_) {
      continue
    }

    waiting.push(next)
  }

  seen
}

// Whether a search reaches a wanted situation, once a stand-in has joined as the README advises.
fn System.finds_with_stand_in(self, sent: Int, is_wanted: pure fn(Situation) -> Bool) -> Bool {
  stand_in = @phases.size
  var runner = @runner()
  runner.join("guest", stand_in)
  answer = runner.search(
    state => if state == stand_in { [sent] } else { @requests(state) },
    (state, event) => state != stand_in and @awaits(state, event),
    (state, event) => state != stand_in and @blocks(state, event),
    (state, event) => if state == stand_in { state } else { @advance(state, event) },
    limit: 100_000,
    is_bad: now => is_wanted(situation_of(now).filter(((name, _)) => name != "guest")),
    owes_work: _ => false,
  )

  answer is :bad(_)
}

test "on 300 systems, a search with a stand-in reaches just what steps and sends can" {
  var rng = random.new(1)
  for _ in 0..300 {
    system = random_system(edit rng)
    sent = rng.below(2)
    reachable = system.situations_with_sends(sent)
    expect not system.finds_with_stand_in(sent, situation => not reachable.has(situation))
    for wanted in reachable {
      expect system.finds_with_stand_in(sent, situation => situation == wanted)
    }
  }
}
