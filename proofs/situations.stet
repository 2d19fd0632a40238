// The lemmas that tie a Runner to the search's terms, in which a situation is a list of entries.
// proved.stet calls the two that are `pub`, as an importer's proofs may.
part of scenarios

// What a step claims about each name, and about their order, settles the whole list. This is
// `pub` so that a caller can show that its own steps make a run.
pub proof fn Runner.move_is_step<State: Owned + Copy, Event: Owned + Equal>(
  self,
  next: Runner<State>,
  event: Event,
  requests: pure fn(State) -> List<Event>,
  awaits: pure fn(State, Event) -> Bool,
  advance: pure fn(State, Event) -> State?,
) {
  require every name, state in @states {
    identical(next.state(name), state_after(state, event, requests, awaits, advance))
  }

  require next.names() == @names().filter(name => next.state(name) is not none)

  claim identical(next.entries(), after_event(@entries(), event, requests, awaits, advance))

  @prefix_is_step(next, @states.size, event, requests, awaits, advance)
}

// This is the induction for `move_is_step`, over the first `count` scenarios.
proof fn Runner.prefix_is_step<State: Owned + Copy, Event: Owned + Equal>(
  self,
  next: Runner<State>,
  count: Int,
  event: Event,
  requests: pure fn(State) -> List<Event>,
  awaits: pure fn(State, Event) -> Bool,
  advance: pure fn(State, Event) -> State?,
) {
  require 0 <= count <= @states.size
  require every name, state in @states {
    identical(next.state(name), state_after(state, event, requests, awaits, advance))
  }

  decreases count

  spec expected = after_event(@entries()[..count], event, requests, awaits, advance)

  claim expected.map(entry => entry.key)
    == @names()[..count].filter(name => next.state(name) is not none)
  claim every entry in expected { identical(next.state(entry.key), some(entry.value)) }

  if count > 0 {
    @prefix_is_step(next, count - 1, event, requests, awaits, advance)
  }
}

// A request that isn't blocked rules out a jam.
proof fn Runner.can_go_on<State: Owned + Key + Copy, Event: Owned + Equal + Copy>(
  self,
  event: Event,
  requests: pure fn(State) -> List<Event>,
  blocks: pure fn(State, Event) -> Bool,
  owes_work: pure fn(State) -> Bool,
) {
  require @is_requested(event, requests), not @is_blocked(event, blocks)

  claim not is_jammed(@entries(), requests, blocks, owes_work)
}

// `is_bad` can't tell apart two runners that have the same names and states. This is `pub` so
// that a caller can get from `is_safe` to its own runner.
pub proof fn Runner.safe_is_not_bad<State: Owned + Key + Copy, Event: Owned + Equal + Copy>(
  self,
  requests: pure fn(State) -> List<Event>,
  blocks: pure fn(State, Event) -> Bool,
  is_bad: pure fn(Runner<State>) -> Bool,
  owes_work: pure fn(State) -> Bool,
) {
  require is_safe(@entries(), requests, blocks, is_bad, owes_work)

  claim not is_bad(self)

  prove every other: Runner<State> {
    if identical(other.entries(), @entries()) { identical(other, self) }
  } by {
    @goes_by_entries(other)
  }
}

proof fn Runner.goes_by_entries<State: Owned + Copy>(self, other: Runner<State>) {
  require identical(other.entries(), @entries())

  claim identical(other, self)

  maps_go_by_entries()
}
