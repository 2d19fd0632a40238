// The terms and lemmas that tie an Atlas's edges to real runs. No public claim mentions them.
part of scenarios

// A move that was added to an Atlas, between the situations with these numbers.
data Edge<Event: Owned> { source: Int, event: Event, advanced: List<Text>, target: Int }

// The names and states in the situation with this number.
spec fn Atlas.entries<State: Owned + Key + Copy, Event: Owned>(
  self,
  at: Int,
) -> [MapEntry<Text, State>] {
  if 0 <= at < @situations.size { @situations.key_at(at) } else { [] }
}

// Whether the situation is in the scenario's list.
spec fn SituationsByScenario.lists(self, name: Str, at: Int) -> Bool {
  @names.position(name) is some(position) and @numbers[position].has(at)
}

spec fn is_rising(numbers: [Int]) -> Bool {
  every i in 0..numbers.size {
    every j in 0..i { numbers[j] < numbers[i] }
  }
}

// Whether each edge is what a step could do.
spec fn Atlas.has_real_edges<State: Owned + Key + Copy, Event: Owned + Equal + Copy>(
  self,
  requests: pure fn(State) -> List<Event>,
  awaits: pure fn(State, Event) -> Bool,
  blocks: pure fn(State, Event) -> Bool,
  advance: pure fn(State, Event) -> State?,
) -> Bool {
  every edge in @edges {
    permits(@entries(edge.source), edge.event, requests, blocks)
      and identical(
        after_event(@entries(edge.source), edge.event, requests, awaits, advance),
        @entries(edge.target),
      )
      and every name: Text {
        edge.advanced.has(name)
          == is_advanced(@entries(edge.source), name, edge.event, requests, awaits)
      }
  }
}

// The events of the first run that reaches the situation.
spec fn Atlas.events_to(self, at: Int) -> [Event] {
  decreases at

  if 0 <= at < @arrivals.size and @arrivals[at] is some(arrival) {
    @events_to(arrival.source) + [arrival.event]
  } else {
    []
  }
}

// Following the arrivals back from a situation gives a run that leads to it.
proof fn Atlas.route_is_real<State: Owned + Key + Copy, Event: Owned + Equal + Copy>(
  self,
  at: Int,
  requests: pure fn(State) -> List<Event>,
  awaits: pure fn(State, Event) -> Bool,
  blocks: pure fn(State, Event) -> Bool,
  advance: pure fn(State, Event) -> State?,
) {
  require 0 <= at < @size()
  decreases at

  claim if @has_real_edges(requests, awaits, blocks, advance) {
    after_run(@entries(0), @events_to(at), requests, awaits, blocks, advance) is some(end)
      and identical(end, @entries(at))
  }

  if @arrivals[at] is some(arrival) {
    @route_is_real(arrival.source, requests, awaits, blocks, advance)
  }
}

spec fn Atlas.has_edge(self, source: Int, event: Event) -> Bool {
  any edge in @edges { edge.source == source and identical(edge.event, event) }
}

// Whether the first `count` situations each have an edge for every event that they permit.
spec fn Atlas.is_explored<State: Owned + Key + Copy, Event: Owned + Equal + Copy>(
  self,
  count: Int,
  requests: pure fn(State) -> List<Event>,
  blocks: pure fn(State, Event) -> Bool,
) -> Bool {
  every at in 0..count {
    every event: Event {
      if permits(@entries(at), event, requests, blocks) { @has_edge(at, event) }
    }
  }
}

// No run leads out of an Atlas that's been explored in full.
proof fn Atlas.has_every_run<State: Owned + Key + Copy, Event: Owned + Equal + Copy>(
  self,
  events: [Event],
  requests: pure fn(State) -> List<Event>,
  awaits: pure fn(State, Event) -> Bool,
  blocks: pure fn(State, Event) -> Bool,
  advance: pure fn(State, Event) -> State?,
) {
  require @has_real_edges(requests, awaits, blocks, advance),
    @is_explored(@size(), requests, blocks)
  decreases events.size

  claim if after_run(@entries(0), events, requests, awaits, blocks, advance) is some(end) {
    any at in 0..@size() { identical(@entries(at), end) }
  }

  if events.size > 0 {
    @has_every_run(events[..events.size - 1], requests, awaits, blocks, advance)
  }
}

// Whether a path of up to `steps` edges from the situation advances the scenario.
spec fn Atlas.reaches(self, at: Int, name: Str, steps: Int) -> Bool {
  decreases steps

  claim if result { @advances.names.has(name) }

  steps > 0 and any edge in @edges {
    edge.source == at and (edge.advanced.has(name) or @reaches(edge.target, name, steps - 1))
  }
}

// This is `is_starved`, by the Atlas's edges.
spec fn Atlas.starves<State: Owned + Key + Copy, Event: Owned>(
  self,
  at: Int,
  name: Str,
  owes_work: pure fn(State) -> Bool,
) -> Bool {
  (any entry in @entries(at) { entry.key == name and owes_work(entry.value) })
    and every steps: Int { not @reaches(at, name, steps) }
}

// If no edge leads into `found` from outside, or advances the scenario there, then no path does.
proof fn Atlas.reaches_only_from(self, found: Set<Int>, at: Int, name: Str, steps: Int) {
  require every edge in @edges {
    if edge.advanced.has(name) or (any other in found { other == edge.target }) {
      any other in found { other == edge.source }
    }
  }

  decreases steps

  claim if @reaches(at, name, steps) {
    any other in found { other == at }
  }

  if steps > 0 {
    prove every edge in @edges {
      if @reaches(edge.target, name, steps - 1) {
        any other in found { other == edge.target }
      }
    } by {
      @reaches_only_from(found, edge.target, name, steps - 1)
    }
  }
}

// Once an Atlas is explored in full, its paths are just the runs.
proof fn Atlas.reaches_truly<State: Owned + Key + Copy, Event: Owned + Equal + Copy>(
  self,
  at: Int,
  name: Str,
  steps: Int,
  requests: pure fn(State) -> List<Event>,
  awaits: pure fn(State, Event) -> Bool,
  blocks: pure fn(State, Event) -> Bool,
  advance: pure fn(State, Event) -> State?,
) {
  require 0 <= at < @size(),
    @has_real_edges(requests, awaits, blocks, advance),
    @is_explored(@size(), requests, blocks)
  decreases steps

  claim @reaches(at, name, steps)
    == can_advance_within(@entries(at), name, steps, requests, awaits, blocks, advance)

  if steps > 0 {
    prove every edge in @edges {
      @reaches(edge.target, name, steps - 1) == can_advance_within(
        @entries(edge.target),
        name,
        steps - 1,
        requests,
        awaits,
        blocks,
        advance,
      )
    } by {
      @reaches_truly(edge.target, name, steps - 1, requests, awaits, blocks, advance)
    }
  }
}

// So a scenario starves by the Atlas's edges just if it really does.
proof fn Atlas.starves_truly<State: Owned + Key + Copy, Event: Owned + Equal + Copy>(
  self,
  requests: pure fn(State) -> List<Event>,
  awaits: pure fn(State, Event) -> Bool,
  blocks: pure fn(State, Event) -> Bool,
  advance: pure fn(State, Event) -> State?,
  owes_work: pure fn(State) -> Bool,
) {
  require @has_real_edges(requests, awaits, blocks, advance),
    @is_explored(@size(), requests, blocks)

  claim every at in 0..@size() {
    every name: Text {
      @starves(at, name, owes_work)
        == is_starved(@entries(at), name, requests, awaits, blocks, advance, owes_work)
    }
  }

  prove every at: Int, name: Text, steps: Int {
    if 0 <= at < @size() {
      @reaches(at, name, steps)
        == can_advance_within(@entries(at), name, steps, requests, awaits, blocks, advance)
    }
  } by {
    @reaches_truly(at, name, steps, requests, awaits, blocks, advance)
  }
}

// Allowing one more step loses no path.
proof fn Atlas.reaches_further(self, at: Int, name: Str, steps: Int) {
  decreases steps

  claim if @reaches(at, name, steps) { @reaches(at, name, steps + 1) }

  if steps > 0 {
    prove every edge in @edges {
      if @reaches(edge.target, name, steps - 1) { @reaches(edge.target, name, steps) }
    } by {
      @reaches_further(edge.target, name, steps - 1)
    }
  }
}

// Every run ends in the Atlas, so it's enough that none of its situations has a problem.
proof fn Atlas.shows_clear<State: Owned + Key + Copy, Event: Owned + Equal + Copy>(
  self,
  start: Runner<State>,
  requests: pure fn(State) -> List<Event>,
  awaits: pure fn(State, Event) -> Bool,
  blocks: pure fn(State, Event) -> Bool,
  advance: pure fn(State, Event) -> State?,
  is_bad: pure fn(Runner<State>) -> Bool,
  owes_work: pure fn(State) -> Bool,
) {
  require @has_real_edges(requests, awaits, blocks, advance),
    @is_explored(@size(), requests, blocks)
  require identical(@entries(0), start.entries())
  require every at in 0..@size() { is_safe(@entries(at), requests, blocks, is_bad, owes_work) }

  claim if every at in 0..@size() {
    every name: Text { not @starves(at, name, owes_work) }
  } {
    start.is_clear(requests, awaits, blocks, advance, is_bad, owes_work)
  }

  @starves_truly(requests, awaits, blocks, advance, owes_work)
  prove every events: List<Event> {
    if after_run(@entries(0), events, requests, awaits, blocks, advance) is some(end) {
      any at in 0..@size() { identical(@entries(at), end) }
    }
  } by {
    @has_every_run(events, requests, awaits, blocks, advance)
  }
}
