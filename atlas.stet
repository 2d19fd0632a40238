// A search's record of the situations that it has reached, and the moves between them.
part of scenarios

// The situations that a search has reached, numbered from 0 in the order that it reached them.
//
// A Map can't be a key, so each situation is kept as a list of its entries. Nobody joins during a
// search, so the same scenarios always come in the same order.
//
// All that an index or a loop relies on is in the `where`, since an importer's release may not be
// able to prove the claims. So the numbers are kept in Lists, whose items a `where` can follow.
type Atlas<State: Owned + Key, Event: Owned> {
  // Unlike a Set, a Map can add a key and return its position with one lookup.
  situations: Map<List<MapEntry<Text, State>>, ()>,
  // For each situation, the step that first reached it. The start has none.
  arrivals: List<Arrival<Event>?>,
  // For each situation, those from which one step leads to it.
  sources: List<List<Int>>,
  // For each scenario, the situations in which one step can advance it.
  advances: SituationsByScenario,
  // Each move that was added, which only the proofs keep.
  edges: ProofOnly<List<Edge<Event>>>,
}
  where arrivals.size == situations.size
    and sources.size == situations.size
    and sources.all(listed => listed.all(at => 0 <= at < sources.size))
    and advances.numbers.all(listed => listed.all(at => 0 <= at < sources.size))
    and every at in 0..arrivals.size {
      if arrivals[at] is some(arrival) { 0 <= arrival.source < at } else { at == 0 }
    }
  // The start is always there.
  claim @situations.size > 0
  // No situation has a name twice, so each can be turned back into a Runner.
  claim every at in 0..@situations.size { @situations.key_at(at).all_distinct(entry => entry.key) }
  // Each edge joins two of the situations.
  claim every edge in @edges {
    0 <= edge.source < @situations.size and 0 <= edge.target < @situations.size
  }
  // Each arrival is an edge, so following them back gives a run.
  claim every at in 0..@arrivals.size {
    if @arrivals[at] is some(arrival) {
      any edge in @edges {
        edge.source == arrival.source and edge.target == at and identical(edge.event, arrival.event)
      }
    }
  }
  // Each edge is in `sources` and `advances`, so the starvation check misses no way to advance.
  claim every edge in @edges {
    @sources[edge.target].has(edge.source)
      and every name in edge.advanced { @advances.lists(name, edge.source) }
  }
  // All that's in `sources` comes from an edge, so that check follows no step that can't be taken.
  claim every target, listed in @sources {
    every source in listed {
      any edge in @edges { edge.source == source and edge.target == target }
    }
  }
  // All that's in `advances` comes from an edge too.
  claim every name: Text, source: Int {
    if @advances.lists(name, source) {
      any edge in @edges { edge.source == source and edge.advanced.has(name) }
    }
  }

data Arrival<Event: Owned> { source: Int, position: Int, event: Event }

fn Atlas.new<State: Owned + Key + Copy, Event: Owned>(start: Runner<State>) -> Atlas<State, Event> {
  claim result.size() == 1
    and identical(result.entries(0), start.entries())
    and result.edges.is_empty()

  var situations = Map<List<MapEntry<Text, State>>, ()>()
  situations[start.states.entry_list()] = ()
  advances = SituationsByScenario { names: Map(), numbers: [] }
  Atlas { situations, arrivals: [none], sources: [[]], advances, edges: proof_only([]) }
}

fn Atlas.size(self) -> Int { @situations.size }

fn Atlas.situation<State: Owned + Key + Copy, Event: Owned>(self, at: Int) -> Runner<State> {
  require 0 <= at < @size()

  claim identical(result.entries(), @entries(at))

  Runner { states: Map.of(@situations.key_at(at), entry => (entry.key, entry.value)) }
}

// Records the move that's offered at `position` in the situation numbered `source`. The situations'
// moves are added in the order of their numbers.
fn Atlas.add<State: Owned + Key + Copy, Event: Owned + Copy>(
  edit self,
  source: Int,
  position: Int,
  move: Move<State, Event>,
) {
  require 0 <= source < @size()
  proved require every edge in @edges { edge.source <= source }

  claim @size() >= (old self).size()
  claim every at in 0..(old self).size() { identical(@entries(at), (old self).entries(at)) }
  claim @edges.size == (old @edges).size + 1
  claim every at, edge in old @edges { identical(@edges[at], edge) }
  claim @edges.last() is some(edge)
    and edge.source == source
    and identical(edge.event, move.choice.event)
    and identical(edge.advanced, move.choice.advanced)
    and identical(@entries(edge.target), move.situation.entries())

  target = @situations.position_or_insert(move.situation.states.entry_list(), ())
  if @situations.size > @arrivals.size {
    @arrivals.push(Arrival { source, position, event: move.choice.event })
    @sources.push([])
  }

  @sources[target].push(source)
  @edges = proof_only(
    @edges + [Edge { source, event: move.choice.event, advanced: move.choice.advanced, target }]
  )
  @advances.add(move.choice.advanced, source)
}

// For each scenario, the numbers of some situations, from lowest to highest.
//
// This would be a Map of Sets, but an importer's release has to see from the Atlas's `where` that
// each number is in range, and a `where` can only follow the items of Lists. So a scenario's list
// is at the same position in `numbers` as its name is in `names`.
type SituationsByScenario { names: Map<Text, ()>, numbers: List<List<Int>> }
  where numbers.size == names.size
  claim every listed in @numbers { is_rising(listed) }

fn SituationsByScenario.has(self, name: Str, at: Int) -> Bool {
  claim result == @lists(name, at)

  listed = @numbers[@names.position(name) else return false]
  listed.get(listed.partition_point(other => other < at)) == at
}

// Lists situation `at` under each of these scenarios. This is inline so that a release can see that
// it keeps the Atlas's `where`.
inline fn SituationsByScenario.add(edit self, scenarios: [Text], at: Int) {
  proved require every name: Text, other: Int { not @lists(name, other) or other <= at }

  claim every name: Text, other: Int {
    @lists(name, other) == ((old self).lists(name, other) or (scenarios.has(name) and other == at))
  }

  for done, each_name in scenarios {
    invariant every name: Text, other: Int {
      @lists(name, other)
        == ((old self).lists(name, other) or (scenarios[..done].has(name) and other == at))
    }

    position = @names.position_or_insert(each_name, ())
    if @names.size > @numbers.size { @numbers.push([]) }

    // No number is higher than this one, so if it's already listed, it's the last.
    if @numbers[position].last() != at { @numbers[position].push(at) }
  }
}

// Returns the first run that reaches a situation.
fn Atlas.run_to<State: Owned + Key + Copy, Event: Owned + Copy>(
  self,
  end: Int,
) -> Run<State, Event> {
  require 0 <= end < @size()

  claim identical(result.events, @events_to(end))

  // The proof of `search` needs both of these. The first says that this is the very Runner that it
  // gave to `is_bad`. That only helps where it has called `situation` itself, which it hasn't for a
  // starved one, so there it uses the second.
  claim identical(result.situation, @situation(end))
  claim identical(result.situation.entries(), @entries(end))

  var events = List<Event>(), positions = List<Int>(), at = end
  while @arrivals[at] is some(arrival) {
    decreases at
    invariant identical(@events_to(end), @events_to(at) + events.reversed())

    events.push(arrival.event)
    positions.push(arrival.position)
    at = arrival.source
  }

  Run { events: events.reversed(), positions: positions.reversed(), situation: @situation(end) }
}
