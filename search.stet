// Searches every run of a system for trouble, by trying each permitted event at each step.
part of scenarios

// What a search found. A situation is the running scenarios' names and states.
pub type Answer<State: Owned, Event: Owned> =
  | bad(Run<State, Event>)
  | stalled(Jam<State, Event>)
  | starved(Starvation<State, Event>)
  // Every situation was seen, and there are this many.
  | all_clear(Int)
  | gave_up(Coverage)

// Some events in order, and the situation that they lead to. `positions` has what a selector
// returns to take each one, since `==` can't find an event that holds a NaN.
pub data Run<State: Owned, Event: Owned> {
  events: List<Event>,
  positions: List<Int>,
  situation: Runner<State>,
}

// A run that ends in a stall, and the scenarios that owe work there, in the order that they joined.
pub data Jam<State: Owned, Event: Owned> {
  run: Run<State, Event>,
  owing: List<Text>,
  stall: Stall<Event>,
}

// A run after which the `starved` scenarios owe work and can never advance, though other events go
// on. `blocked` has each event that they request, as a stall would list it.
pub data Starvation<State: Owned, Event: Owned> {
  run: Run<State, Event>,
  starved: List<Text>,
  blocked: List<BlockedRequest<Event>>,
}

// How many situations were looked at. No run of up to `run_length` events is bad, or stalls while a
// scenario owes work. Starvation wasn't checked, even at the start.
pub data Coverage { situations: Int, run_length: Int }

Answer<State: Owned, Event: Owned + Shown> is Shown {
  fn text(self) -> Text {
    match self {
      :bad(run) => "{one_to_a_line(run.events)}bad: this situation must never be reached"
      :stalled(jam) => "{one_to_a_line(jam.run.events)}stalled: {debt(jam.owing)}\n{jam.stall}"
      :starved(found) => {
        problem = "starved: {debt(found.starved)} but can never advance"
        requests = found.blocked.map(request => "\n{request}").join("")
        "{one_to_a_line(found.run.events)}{problem}{requests}"
      }
      :all_clear(count) => "all clear: {count.with_noun("situation", "situations")}"
      :gave_up(coverage) => {
        seen = coverage.situations.with_noun("situation", "situations")
        length = coverage.run_length.with_noun("event", "events")
        checked = "no run of up to {length} is bad or stalled"
        "gave up after {seen}: {checked}, and starvation wasn't checked"
      }
    }
  }
}

fn one_to_a_line<Event: Shown>(events: [Event]) -> Text {
  events.map(event => "{event}\n").join("")
}

fn debt(names: [Text]) -> Text {
  "{names.join(", ")} {if names.size == 1 { "owes" } else { "owe" }} work"
}

pub data BadLimit { limit: Int }

BadLimit is Shown {
  fn text(self) -> Text { "a search's limit has to be at least 1, but was {@limit}" }
}

// Looks at up to `limit` of the situations that steps can reach from this one, and reports the
// first that has a problem. Shorter runs come first, and then those whose first differing event is
// offered earlier.
pub fn Runner.search<State: Owned + Key + Copy, Event: Owned + Equal + Copy>(
  self,
  requests: pure fn(State) -> List<Event>,
  awaits: pure fn(State, Event) -> Bool,
  blocks: pure fn(State, Event) -> Bool,
  advance: pure fn(State, Event) -> State?,
  limit: Int,
  is_bad: pure fn(Runner<State>) -> Bool,
  owes_work: pure fn(State) -> Bool,
) -> Answer<State, Event> fails BadLimit {
  claim fails == (limit < 1)

  // A reported run is real, and ends in a situation that has the problem.
  claim if succeeds and result is :bad(run) {
    @is_real(run, requests, awaits, blocks, advance) and is_bad(run.situation)
  }

  claim if succeeds and result is :stalled(jam) {
    @is_real(jam.run, requests, awaits, blocks, advance)
      and not is_bad(jam.run.situation)
      and is_jammed(jam.run.situation.entries(), requests, blocks, owes_work)
      and jam.run.situation.has_owing(jam.owing, owes_work)
      and jam.run.situation.is_explained_by(jam.stall, requests, blocks)
  }

  claim if succeeds and result is :starved(found) {
    @is_real(found.run, requests, awaits, blocks, advance)
      and found.run.situation.has_requests_of(found.blocked, found.starved, requests, blocks)
  }

  claim if is_plain<Event>() and succeeds and result is :starved(found) {
    found.starved.size > 0
      and not is_jammed(found.run.situation.entries(), requests, blocks, owes_work)
      and found.run.situation.is_in_order(found.starved)
      and every name: Text {
        found.starved.has(name) == is_starved(
          found.run.situation.entries(),
          name,
          requests,
          awaits,
          blocks,
          advance,
          owes_work,
        )
      }
  }

  // No run meets any of the three problems.
  claim if is_plain<Event>() and succeeds and result is :all_clear(_) {
    @is_clear(requests, awaits, blocks, advance, is_bad, owes_work)
  }

  if limit < 1 { fail BadLimit { limit } }

  var atlas = Atlas<State, Event>.new(self), at = 0
  while at < atlas.size() {
    decreases limit - at
    invariant 0 <= at <= atlas.size() and at <= limit and identical(atlas.entries(0), @entries())
    invariant every done in 0..at {
      is_safe(atlas.entries(done), requests, blocks, is_bad, owes_work)
    }

    invariant if is_plain<Event>() { atlas.has_real_edges(requests, awaits, blocks, advance) }
    invariant if is_plain<Event>() and atlas.size() <= limit {
      atlas.is_explored(at, requests, blocks)
    }

    proof atlas.route_is_real(at, requests, awaits, blocks, advance)
    if at == limit {
      // This is the shortest run that ends in a situation which wasn't looked at.
      run_length = atlas.run_to(at).events.size - 1
      return :gave_up(Coverage { situations: limit, run_length })
    }

    situation = atlas.situation(at)
    if is_bad(situation) { return :bad(atlas.run_to(at)) }

    offered = situation.permitted(requests, blocks)
    if offered.is_empty() {
      owing = situation.owing(owes_work)
      if not owing.is_empty() {
        stall = situation.explain(requests, blocks)
        return :stalled(Jam { run: atlas.run_to(at), owing, stall })
      }
    }

    proof if offered.first() is some(request) {
      situation.can_go_on(request.event, requests, blocks, owes_work)
    }

    prove not is_jammed(atlas.entries(at), requests, blocks, owes_work)
    prove is_safe(atlas.entries(at), requests, blocks, is_bad, owes_work)
    for position, chosen in offered {
      invariant at < atlas.size() and identical(atlas.entries(0), @entries())
      invariant identical(atlas.entries(at), situation.entries())
      invariant every done in 0..at + 1 {
        is_safe(atlas.entries(done), requests, blocks, is_bad, owes_work)
      }

      invariant if is_plain<Event>() { atlas.has_real_edges(requests, awaits, blocks, advance) }
      invariant if is_plain<Event>() and atlas.size() <= limit {
        atlas.is_explored(at, requests, blocks)
      }

      invariant every taken in offered[..position] { atlas.has_edge(at, taken.event) }

      // One situation beyond the limit is enough to show that there are more.
      if atlas.size() > limit { break }
      move = situation.after(chosen, awaits, advance)
      proof if is_plain<Event>() {
        situation.move_is_step(move.situation, move.choice.event, requests, awaits, advance)
      }

      atlas.add(at, position, move)
    }

    at += 1
  }

  proof if is_plain<Event>() {
    atlas.starves_truly(requests, awaits, blocks, advance, owes_work)
    atlas.shows_clear(self, requests, awaits, blocks, advance, is_bad, owes_work)
  }

  (end, starved) = atlas.first_starved(owes_work) else return :all_clear(atlas.size())
  proof atlas.route_is_real(end, requests, awaits, blocks, advance)
  run = atlas.run_to(end)
  prove @is_real(run, requests, awaits, blocks, advance)
  blocked = run.situation.requests_of(starved, requests, blocks)
  :starved(Starvation { run, starved, blocked })
}

fn Runner.owing(self, owes_work: pure fn(State) -> Bool) -> List<Text> {
  claim @has_owing(result, owes_work)
  claim result.is_empty() == every entry in @states.entry_list() { not owes_work(entry.value) }

  var names = List<Text>()
  for name, state in @states {
    if owes_work(state) { names.push(name) }
  }

  names
}

// Returns what a stall would say about the events that any of these scenarios request.
fn Runner.requests_of<State: Owned, Event: Owned + Equal + Copy>(
  self,
  names: [Text],
  requests: pure fn(State) -> List<Event>,
  blocks: pure fn(State, Event) -> Bool,
) -> List<BlockedRequest<Event>> {
  claim @has_requests_of(result, names, requests, blocks)

  :all_blocked(listed) = @explain(requests, blocks) else return []
  wanted = Set.of(names)
  kept = listed.filter(request => request.requesters.any(name => wanted.has(name)))
  prove every name in names {
    if @state(name) is some(state) {
      every event in requests(state) {
        is_like_nan(event)
          or any request in listed { request.event == event and request.requesters.has(name) }
      }
    }
  }

  kept
}

// What a step would do, and the situation that it would leave.
data Move<State: Owned, Event: Owned> { choice: Choice<Event>, situation: Runner<State> }

fn Runner.after<State: Owned + Copy, Event: Owned + Equal + Copy>(
  self,
  chosen: Request<Event>,
  awaits: pure fn(State, Event) -> Bool,
  advance: pure fn(State, Event) -> State?,
) -> Move<State, Event> {
  var situation = copy self
  choice = situation.deliver(chosen, awaits, advance)
  Move { choice, situation }
}

// The situations that a search has reached, numbered from 0 in the order that it reached them.
//
// A Map can't be a key, so each situation is kept as a list of its entries. Nobody joins during a
// search, so the same scenarios always come in the same order.
//
// All that an index or a loop relies on is in the `where`, since an importer's release may not be
// able to prove the claims. So the numbers are kept in Lists, whose items a `where` can follow.
type Atlas<State: Owned + Key, Event: Owned> {
  // Unlike a Set, a Map can add a key and return its position with one lookup.
  situations: Map<List<MapEntry<Text, State>>, ()>,
  // For each situation, the step that first reached it. The start has none.
  arrivals: List<Arrival<Event>?>,
  // For each situation, those from which one step leads to it.
  sources: List<List<Int>>,
  advances: Advances,
  // Each move that was added, which only the proofs keep.
  edges: ProofOnly<List<Edge<Event>>>,
}
  where arrivals.size == situations.size
    and sources.size == situations.size
    and sources.all(listed => listed.all(at => 0 <= at < sources.size))
    and advances.situations.all(listed => listed.all(at => 0 <= at < sources.size))
    and every at in 0..arrivals.size {
      if arrivals[at] is some(arrival) { 0 <= arrival.source < at } else { at == 0 }
    }
  claim every at in 0..@situations.size { @situations.key_at(at).all_distinct(entry => entry.key) }
  claim every edge in @edges {
    0 <= edge.source < @situations.size and 0 <= edge.target < @situations.size
  }
  claim every at in 0..@arrivals.size {
    if @arrivals[at] is some(arrival) {
      any edge in @edges {
        edge.source == arrival.source and edge.target == at and identical(edge.event, arrival.event)
      }
    }
  }
  claim every edge in @edges {
    0 <= edge.target < @sources.size
      and @sources[edge.target].has(edge.source)
      and every name in edge.advanced { @advances.has(name, edge.source) }
  }
  claim every target, listed in @sources {
    every source in listed {
      any edge in @edges { edge.source == source and edge.target == target }
    }
  }
  claim every name: Text, source: Int {
    if @advances.has(name, source) {
      any edge in @edges { edge.source == source and edge.advanced.has(name) }
    }
  }
  claim @situations.size > 0

data Arrival<Event: Owned> { source: Int, position: Int, event: Event }

fn Atlas.new<State: Owned + Key + Copy, Event: Owned>(start: Runner<State>) -> Atlas<State, Event> {
  claim result.size() == 1
    and identical(result.entries(0), start.entries())
    and result.edges.is_empty()

  var situations = Map<List<MapEntry<Text, State>>, ()>()
  situations[start.states.entry_list()] = ()
  advances = Advances { names: Map(), situations: [] }
  Atlas { situations, arrivals: [none], sources: [[]], advances, edges: proof_only([]) }
}

fn Atlas.size(self) -> Int { @situations.size }

fn Atlas.situation<State: Owned + Key + Copy, Event: Owned>(self, at: Int) -> Runner<State> {
  require 0 <= at < @size()

  claim identical(result.entries(), @entries(at))

  Runner { states: Map.of(@situations.key_at(at), entry => (entry.key, entry.value)) }
}

// Records the move that's offered at `position` in the situation numbered `source`.
fn Atlas.add<State: Owned + Key + Copy, Event: Owned + Copy>(
  edit self,
  source: Int,
  position: Int,
  move: Move<State, Event>,
) {
  require 0 <= source < @size()

  claim @size() >= (old self).size()
  claim every at in 0..(old self).size() { identical(@entries(at), (old self).entries(at)) }
  claim @edges.size == (old @edges).size + 1
  claim every at, edge in old @edges { identical(@edges[at], edge) }
  claim @edges.last() is some(edge)
    and edge.source == source
    and identical(edge.event, move.choice.event)
    and identical(edge.advanced, move.choice.advanced)
    and identical(@entries(edge.target), move.situation.entries())

  target = @situations.position_or_insert(move.situation.states.entry_list(), ())
  if @situations.size > @arrivals.size {
    @arrivals.push(Arrival { source, position, event: move.choice.event })
    @sources.push([])
  }

  @sources[target].push(source)
  @edges = proof_only(
    @edges + [Edge { source, event: move.choice.event, advanced: move.choice.advanced, target }]
  )
  @advances.add(move.choice.advanced, source, @sources.size)
}

// For each scenario, the situations in which some step advances it. Its list is at the same
// position as its name.
type Advances { names: Map<Text, ()>, situations: List<List<Int>> }
  where situations.size == names.size

// Lists situation `at`, which is one of `count`, under each of these scenarios.
fn Advances.add(edit self, advanced: [Text], at: Int, count: Int) {
  require 0 <= at < count, @situations.all(listed => listed.all(other => 0 <= other < count))

  claim @situations.all(listed => listed.all(other => 0 <= other < count))
  claim every name: Text, other: Int {
    @has(name, other) == ((old self).has(name, other) or (advanced.has(name) and other == at))
  }

  for done, each_name in advanced {
    invariant every name: Text, other: Int {
      @has(name, other)
        == ((old self).has(name, other) or (advanced[..done].has(name) and other == at))
    }

    position = @names.position_or_insert(each_name, ())
    if @names.size > @situations.size { @situations.push([]) }

    // A situation's moves are added together, so if it's already listed, it's the last.
    if @situations[position].last() != at { @situations[position].push(at) }
  }
}

// Returns the first run that reaches a situation.
fn Atlas.run_to<State: Owned + Key + Copy, Event: Owned + Copy>(
  self,
  end: Int,
) -> Run<State, Event> {
  require 0 <= end < @size()

  claim identical(result.situation, @situation(end)) and identical(result.events, @events_to(end))

  claim identical(result.situation.entries(), @entries(end))

  var events = List<Event>(), positions = List<Int>(), at = end
  while @arrivals[at] is some(arrival) {
    decreases at
    invariant identical(@events_to(end), @events_to(at) + events.reversed())

    events.push(arrival.event)
    positions.push(arrival.position)
    at = arrival.source
  }

  Run { events: events.reversed(), positions: positions.reversed(), situation: @situation(end) }
}

// Returns the first situation with scenarios that owe work and that no run advances, and their
// names. It's only right once every move from every situation has been added.
fn Atlas.first_starved<State: Owned + Key + Copy, Event: Owned>(
  self,
  owes_work: pure fn(State) -> Bool,
) -> (Int, List<Text>)? {
  // This stands alone so that an importer's release can use it, to prove a guard in `search`.
  claim if result is some((at, _)) { 0 <= at < @size() }

  claim if result is some((at, names)) {
    names.size > 0
      and @situation(at).is_in_order(names)
      and every name: Text { names.has(name) == @starves(at, name, owes_work) }
  }

  claim if result is none {
    every at in 0..@size() {
      every name: Text { not @starves(at, name, owes_work) }
    }
  }

  var can_advance = Map<Text, Set<Int>>()
  for name, _ in @advances.names {
    invariant every other, _ in @advances.names { _rest.has(other) or can_advance.has(other) }
    invariant every other, found in can_advance {
      every at in 0..@size() {
        found.has(at) == any steps: Int { @reaches(at, other, steps) }
      }
    }

    can_advance[name] = @can_advance(name)
  }

  prove every name: Text, at: Int {
    if 0 <= at < @size() {
      is_listed(can_advance, name, at) == any steps: Int { @reaches(at, name, steps) }
    }
  }

  for at in 0..@size() {
    invariant every earlier in 0..at {
      every name: Text { not @starves(earlier, name, owes_work) }
    }

    owing = @situation(at).owing(owes_work)
    starved = owing.filter(name => not is_listed(can_advance, name, at))
    prove every name: Text { starved.has(name) == @starves(at, name, owes_work) }
    if not starved.is_empty() { return (at, starved) }
  }

  none
}

fn is_listed(situations: Map<Text, Set<Int>>, name: Str, at: Int) -> Bool {
  situations.get(name) is some(listed) and listed.has(at)
}

// Returns the situations from which some run advances the scenario, by working backward from those
// in which one step does.
fn Atlas.can_advance(self, name: Str) -> Set<Int> {
  claim every at in 0..@size() {
    result.has(at) == any steps: Int { @reaches(at, name, steps) }
  }

  position = @advances.names.position(name) else return Set()
  var found = Set<Int>(), queue = List<Int>()
  enqueue(edit found, edit queue, @advances.situations[position], @size())

  // No situation is queued twice, so this reaches the end of the queue.
  for done in 0..@size() {
    invariant queue.all(at => 0 <= at < @size())
    invariant queue == found.keys() and done <= queue.size
    invariant every at in found { @reaches(at, name, done + 1) }
    invariant every at in @advances.situations[position] { found.has(at) }
    invariant every i in 0..done {
      every source in @sources[queue[i]] { found.has(source) }
    }

    target = queue.get(done) else break
    prove every at in found { @reaches(at, name, done + 2) } by {
      @reaches_further(at, name, done + 1)
    }

    prove @reaches(target, name, done + 1)
    prove every source in @sources[target] { @reaches(source, name, done + 2) }
    enqueue(edit found, edit queue, @sources[target], @size())
  }

  proof pigeonhole_in_range(found.keys(), at => at, 0, @size())
  prove every at: Int, steps: Int {
    if @reaches(at, name, steps) { found.has(at) }
  } by {
    @reaches_only_from(found, at, name, steps)
  }

  found
}

// Adds to the queue those of these situations, out of `count`, that haven't been found before.
fn enqueue(edit found: Set<Int>, edit queue: List<Int>, situations: [Int], count: Int) {
  require queue.all(at => 0 <= at < count), situations.all(at => 0 <= at < count)

  claim queue.all(at => 0 <= at < count)
  claim if (old queue) == (old found).keys() { queue == found.keys() }
  claim queue.size >= (old queue).size and every i, at in old queue { queue[i] == at }
  claim every at: Int { found.has(at) == ((old found).has(at) or situations.has(at)) }

  for situation in situations {
    if found.add(situation) { queue.push(situation) }
  }
}
