// The terms and lemmas that the proofs of `search` use. No public claim mentions them.
part of scenarios

// A move that was added to an Atlas, between the situations with these numbers.
spec data Edge<Event: Owned> { source: Int, event: Event, advanced: List<Text>, target: Int }

spec fn Atlas.entries<State: Owned + Key + Copy, Event: Owned>(
  self,
  at: Int,
) -> [MapEntry<Text, State>] {
  if 0 <= at < @arrivals.size { @arrivals.key_at(at) } else { [] }
}

// Whether each edge is what a step could do.
spec fn Atlas.has_real_edges<State: Owned + Key + Copy, Event: Owned + Equal + Copy>(
  self,
  requests: pure fn(State) -> List<Event>,
  awaits: pure fn(State, Event) -> Bool,
  blocks: pure fn(State, Event) -> Bool,
  advance: pure fn(State, Event) -> State?,
) -> Bool {
  every edge in @edges {
    permits(@entries(edge.source), edge.event, requests, blocks)
      and identical(
        after_event(@entries(edge.source), edge.event, requests, awaits, advance),
        @entries(edge.target),
      )
  }
}

spec fn Atlas.events_to(self, at: Int) -> [Event] {
  decreases at

  if 0 <= at < @arrivals.size and @arrivals.value_at(at) is some(arrival) {
    @events_to(arrival.source) + [arrival.event]
  } else {
    []
  }
}

// Following the arrivals back from a situation gives a run that leads to it.
proof fn Atlas.route_is_real<State: Owned + Key + Copy, Event: Owned + Equal + Copy>(
  self,
  at: Int,
  requests: pure fn(State) -> List<Event>,
  awaits: pure fn(State, Event) -> Bool,
  blocks: pure fn(State, Event) -> Bool,
  advance: pure fn(State, Event) -> State?,
) {
  require 0 <= at < @size()
  decreases at

  claim if @has_real_edges(requests, awaits, blocks, advance) {
    after_run(@entries(0), @events_to(at), requests, awaits, blocks, advance) is some(end)
      and identical(end, @entries(at))
  }

  if @arrivals.value_at(at) is some(arrival) {
    @route_is_real(arrival.source, requests, awaits, blocks, advance)
  }
}

// What a step claims about each name, and about their order, settles the whole list.
pub proof fn Runner.move_is_step<State: Owned + Copy, Event: Owned + Equal>(
  self,
  next: Runner<State>,
  event: Event,
  requests: pure fn(State) -> List<Event>,
  awaits: pure fn(State, Event) -> Bool,
  advance: pure fn(State, Event) -> State?,
) {
  require every name, state in @states {
    identical(next.state(name), state_after(state, event, requests, awaits, advance))
  }

  require next.names() == @names().filter(name => next.state(name) is not none)

  claim identical(next.entries(), after_event(@entries(), event, requests, awaits, advance))

  @prefix_is_step(next, @states.size, event, requests, awaits, advance)
}

proof fn Runner.prefix_is_step<State: Owned + Copy, Event: Owned + Equal>(
  self,
  next: Runner<State>,
  count: Int,
  event: Event,
  requests: pure fn(State) -> List<Event>,
  awaits: pure fn(State, Event) -> Bool,
  advance: pure fn(State, Event) -> State?,
) {
  require 0 <= count <= @states.size
  require every name, state in @states {
    identical(next.state(name), state_after(state, event, requests, awaits, advance))
  }

  decreases count

  spec expected = after_event(@entries()[..count], event, requests, awaits, advance)

  claim expected.map(entry => entry.key)
    == @names()[..count].filter(name => next.state(name) is not none)
  claim every entry in expected { identical(next.state(entry.key), some(entry.value)) }

  if count > 0 {
    @prefix_is_step(next, count - 1, event, requests, awaits, advance)
  }
}
