// Searches every run of a system for trouble, by trying each permitted event at each step.
part of scenarios

// Looks at up to `limit` of the situations that steps can reach from this one, and reports the
// first that has a problem. Shorter runs come first, and then those whose first differing event is
// offered earlier.
pub fn Runner.search<State: Owned + Key + Copy, Event: Owned + Equal + Copy>(
  self,
  requests: pure fn(State) -> List<Event>,
  awaits: pure fn(State, Event) -> Bool,
  blocks: pure fn(State, Event) -> Bool,
  advance: pure fn(State, Event) -> State?,
  limit: Int,
  is_bad: pure fn(Runner<State>) -> Bool,
  owes_work: pure fn(State) -> Bool,
) -> Answer<State, Event> fails BadLimit {
  claim fails == (limit < 1)

  // A reported run is real, and ends in a situation that has the problem.
  claim if succeeds and result is :bad(run) {
    @is_real(run, requests, awaits, blocks, advance) and is_bad(run.situation)
  }

  claim if succeeds and result is :stalled(jam) {
    @is_real(jam.run, requests, awaits, blocks, advance)
      and not is_bad(jam.run.situation)
      and is_jammed(jam.run.situation.entries(), requests, blocks, owes_work)
      and jam.run.situation.has_owing(jam.owing, owes_work)
      and jam.run.situation.is_explained_by(jam.stall, requests, blocks)
  }

  claim if succeeds and result is :starved(found) {
    @is_real(found.run, requests, awaits, blocks, advance)
      and found.run.situation.has_requests_of(found.blocked, found.starved, requests, blocks)
  }

  claim if is_plain<Event>() and succeeds and result is :starved(found) {
    found.starved.size > 0
      and not is_jammed(found.run.situation.entries(), requests, blocks, owes_work)
      and found.run.situation.is_in_order(found.starved)
      and every name: Text {
        found.starved.has(name) == is_starved(
          found.run.situation.entries(),
          name,
          requests,
          awaits,
          blocks,
          advance,
          owes_work,
        )
      }
  }

  // No run meets any of the three problems.
  claim if is_plain<Event>() and succeeds and result is :all_clear(_) {
    @is_clear(requests, awaits, blocks, advance, is_bad, owes_work)
  }

  if limit < 1 { fail BadLimit { limit } }

  var atlas = Atlas<State, Event>.new(self), at = 0
  while at < atlas.size() {
    decreases limit - at
    invariant 0 <= at <= atlas.size() and at <= limit and identical(atlas.entries(0), @entries())
    invariant every done in 0..at {
      is_safe(atlas.entries(done), requests, blocks, is_bad, owes_work)
    }

    invariant every edge in atlas.edges { edge.source <= at }
    invariant if is_plain<Event>() { atlas.has_real_edges(requests, awaits, blocks, advance) }
    invariant if is_plain<Event>() and atlas.size() <= limit {
      atlas.is_explored(at, requests, blocks)
    }

    proof atlas.route_is_real(at, requests, awaits, blocks, advance)
    if at == limit {
      // This is the shortest run that ends in a situation which wasn't looked at.
      run_length = atlas.run_to(at).events.size - 1
      return :gave_up(Coverage { situations: limit, run_length })
    }

    situation = atlas.situation(at)
    if is_bad(situation) { return :bad(atlas.run_to(at)) }

    offered = situation.permitted(requests, blocks)
    if offered.is_empty() {
      owing = situation.owing(owes_work)
      if not owing.is_empty() {
        stall = situation.explain(requests, blocks)
        return :stalled(Jam { run: atlas.run_to(at), owing, stall })
      }
    }

    proof if offered.first() is some(request) {
      situation.can_go_on(request.event, requests, blocks, owes_work)
    }

    prove not is_jammed(atlas.entries(at), requests, blocks, owes_work)
    prove is_safe(atlas.entries(at), requests, blocks, is_bad, owes_work)
    for position, chosen in offered {
      invariant at < atlas.size() and identical(atlas.entries(0), @entries())
      invariant identical(atlas.entries(at), situation.entries())
      invariant every done in 0..at + 1 {
        is_safe(atlas.entries(done), requests, blocks, is_bad, owes_work)
      }

      invariant every edge in atlas.edges { edge.source <= at }
      invariant if is_plain<Event>() { atlas.has_real_edges(requests, awaits, blocks, advance) }
      invariant if is_plain<Event>() and atlas.size() <= limit {
        atlas.is_explored(at, requests, blocks)
      }

      invariant every taken in offered[..position] { atlas.has_edge(at, taken.event) }

      // One situation beyond the limit is enough to show that there are more.
      if atlas.size() > limit { break }
      move = situation.after(chosen, awaits, advance)
      proof if is_plain<Event>() {
        situation.move_is_step(move.situation, move.choice.event, requests, awaits, advance)
      }

      atlas.add(at, position, move)
    }

    at += 1
  }

  proof if is_plain<Event>() {
    atlas.starves_truly(requests, awaits, blocks, advance, owes_work)
    atlas.shows_clear(self, requests, awaits, blocks, advance, is_bad, owes_work)
  }

  (end, starved) = atlas.first_starved(owes_work) else return :all_clear(atlas.size())
  proof atlas.route_is_real(end, requests, awaits, blocks, advance)
  run = atlas.run_to(end)
  prove @is_real(run, requests, awaits, blocks, advance)
  blocked = run.situation.requests_of(starved, requests, blocks)
  :starved(Starvation { run, starved, blocked })
}

fn Runner.owing(self, owes_work: pure fn(State) -> Bool) -> List<Text> {
  claim @has_owing(result, owes_work)
  claim result.is_empty() == every entry in @states.entry_list() { not owes_work(entry.value) }

  var names = List<Text>()
  for name, state in @states {
    if owes_work(state) { names.push(name) }
  }

  names
}

// Returns the events that these starved scenarios request, as a stall would list them. Each is
// blocked, or a step could advance its requesters.
fn Runner.requests_of<State: Owned, Event: Owned + Equal + Copy>(
  self,
  starved: [Text],
  requests: pure fn(State) -> List<Event>,
  blocks: pure fn(State, Event) -> Bool,
) -> List<BlockedRequest<Event>> {
  claim @has_requests_of(result, starved, requests, blocks)

  grouped = @grouped_requests(requests)
  prove every name in starved {
    if @state(name) is some(state) {
      every event in requests(state) {
        is_like_nan(event)
          or any request in grouped { request.event == event and request.requesters.has(name) }
      }
    }
  }

  names = Set.of(starved)
  blocked = grouped.into_filtered(request => request.requesters.any(name => names.has(name)))
  @with_blockers(blocked, requests, blocks)
}

// What a step would do, and the situation that it would leave.
data Move<State: Owned, Event: Owned> { choice: Choice<Event>, situation: Runner<State> }

fn Runner.after<State: Owned + Copy, Event: Owned + Equal + Copy>(
  self,
  chosen: Request<Event>,
  awaits: pure fn(State, Event) -> Bool,
  advance: pure fn(State, Event) -> State?,
) -> Move<State, Event> {
  var situation = copy self
  choice = situation.deliver(chosen, awaits, advance)
  Move { choice, situation }
}
