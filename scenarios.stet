// Behavioural programming. Each rule of a system is a small scenario that requests, awaits or
// blocks events, and a Runner runs them together, one event at a time.

pub module

// The calls, and what they return.
part selectors, stall, send, search, answers

// What a search keeps, and how it finds starvation there.
part atlas, starvation

// The terms that the public claims use.
part step_terms, search_terms

// The terms and lemmas that only the proofs use.
part proofs/candidates, proofs/situations, proofs/atlas

must not panic

// The scenarios that are running, each with its name and its state, in the order that they joined.
pub type Runner<State: Owned> { states: Map<Text, State> }

pub data NameTaken { name: Text }

NameTaken is Shown {
  fn text(self) -> Text { "a scenario called \"{@name}\" is already running" }
}

pub fn Runner.new() -> Runner<State> {
  claim result.names().is_empty()

  Runner { states: Map() }
}

// Adds a scenario, which takes part from the next step on. Its name identifies it until it finishes
// or leaves, and can then be used again.
pub fn Runner.join(edit self, name: Str, take state: State) fails NameTaken {
  claim fails == ((old self).state(name) is not none)
  claim if fails { identical(self, old self) } else { identical(@state(name), some(old state)) }
  claim every other: Text {
    other == name or identical(@state(other), (old self).state(other))
  }

  claim if succeeds { @names() == (old self).names() + [name] }

  if @states.has(name) { fail NameTaken { name } }
  @states[name] = state
}

// Removes a scenario, and with it all that it requests and blocks. Returns false if no scenario of
// that name was running.
pub fn Runner.leave(edit self, name: Str) -> Bool {
  claim result == ((old self).state(name) is not none)
  claim @state(name) is none
  claim every other: Text {
    other == name or identical(@state(other), (old self).state(other))
  }

  claim @names() == (old self).names().filter(other => other != name)

  if not @states.has(name) { return false }

  // Unlike swap_remove, this keeps the others in order, which selectors use to break ties.
  @states.retain((other, _) => other != name)
  true
}

// Returns a scenario's state, or none if it isn't running.
pub fn Runner.state(self, name: Str) -> read State? { @states.get(name) }

// Returns the names of the running scenarios, in the order that they joined.
pub fn Runner.names(self) -> List<Text> {
  claim every name: Text { result.has(name) == (@state(name) is not none) }
  claim result.all_distinct(name => name)
  claim every at, name in result { @rank(name) == at }

  @states.keys()
}

// An event and the scenarios that request it, in the order that they joined.
pub data Request<Event: Owned> { event: Event, requesters: List<Text> }

// Returns the events that are requested and not blocked, such as a game's legal moves. Each is
// listed once, in the order that the scenarios joined, and then in the order of their requests.
pub fn Runner.permitted<State: Owned, Event: Owned + Equal + Copy>(
  self,
  requests: pure fn(State) -> List<Event>,
  blocks: pure fn(State, Event) -> Bool,
) -> List<Request<Event>> {
  claim every request in result { @has_requesters(request.event, request.requesters, requests) }
  claim every request in result { not @is_blocked(request.event, blocks) }
  claim every _, state in @states {
    every event in requests(state) {
      @is_blocked(event, blocks) or any request in result { stands_for(request.event, event) }
    }
  }

  claim every i in 0..result.size {
    every j in 0..i { @precedes(result[j].event, result[i].event, requests) }
  }

  var offered = List<Request<Event>>()
  candidates = @candidates(requests, blocks)
  spec all = candidates
  for at, candidate in take candidates {
    invariant every done in all[..at] {
      done.blocker is not none or any request in offered { identical(request, done.request) }
    }

    if candidate.blocker is none { offered.push(candidate.request) }
  }

  offered
}

// A requested event, and a scenario that blocks it, if any does.
data Candidate<State, Event: Owned> { request: Request<Event>, blocker: read State? }

fn Runner.candidates<State: Owned, Event: Owned + Equal + Copy>(
  self,
  requests: pure fn(State) -> List<Event>,
  blocks: pure fn(State, Event) -> Bool,
) -> List<Candidate<State, Event>> {
  claim every candidate in result {
    @has_requesters(candidate.request.event, candidate.request.requesters, requests)
  }

  claim @has_right_blockers(result, blocks) and @is_sorted(result, requests)
  claim every _, state in @states {
    every event in requests(state) { @covers(result, event, blocks) }
  }

  var found = List<Candidate<State, Event>>()
  for position in 0..@states.size {
    invariant is_grouped(found)
      and @has_right_blockers(found, blocks)
      and @are_requested(found, requests)
    invariant @has_names_up_to(found, position - 1)

    // The candidates are just the events requested so far, in the order of their first requests.
    invariant @is_sorted(found, requests) and every wanted: Event {
      has_candidate_for(found, wanted) == @is_requested_before(wanted, position, 0, requests)
    }

    // No request that's permitted is hidden behind an equal one that's blocked.
    invariant every earlier in 0..position {
      every event in requests(@states.value_at(earlier)) { @covers(found, event, blocks) }
    }

    invariant every other: Text, wanted: Event {
      has_requester(found, other, wanted)
        == (@states.position(other) is some(earlier)
          and earlier < position
          and @is_requester(other, wanted, requests))
    }

    name = @states.key_at(position)
    events = requests(@states.value_at(position))
    spec before = found
    for at, event in events {
      invariant is_grouped(found)
        and @has_right_blockers(found, blocks)
        and @are_requested(found, requests)
      invariant @has_names_up_to(found, position)  // So this name belongs last in any list.
      invariant @is_sorted(found, requests)
      invariant every wanted: Event {
        has_candidate_for(found, wanted) == @is_requested_before(wanted, position, at, requests)
      }

      invariant every other: Text, wanted: Event {
        has_requester(found, other, wanted)
          == (has_requester(before, other, wanted) or (other == name and events[..at].has(wanted)))
      }

      // An event that's new belongs after all the others, since they've been requested by now.
      spec earlier = found
      prove every candidate in earlier {
        has_candidate_for(earlier, event) or @precedes(candidate.request.event, event, requests)
      } by {
        other = candidate.request.event
        prove is_like_nan(other) or has_candidate_for(earlier, other)  // It's its own candidate.

        // So it came first.
        prove is_like_nan(other) or @is_requested_before(other, position, at, requests)
        prove not @is_requested_before(event, position, at, requests)  // This one has no candidate.
      }

      @add_request(edit found, name, event, blocks)

      // An event may have been replaced, but only by an equal one, which has the same place.
      prove every i in 0..found.size {
        every j in 0..i {
          @precedes(found[j].request.event, found[i].request.event, requests)
        }
      } by {
        // The last candidate may be the new one.
        @precedes_alike(
          earlier[j].request.event,
          if i < earlier.size { earlier[i].request.event } else { event },
          found[j].request.event,
          found[i].request.event,
          requests,
        )
      }
    }
  }

  found
}

// This searches a list because a Map would rule out events that can't be keys, such as those that
// hold a float.
fn Runner.add_request<State: Owned, Event: Owned + Equal + Copy>(
  self,
  edit found: List<Candidate<State, Event>>,
  name: Str,
  event: Event,
  blocks: pure fn(State, Event) -> Bool,
) {
  from self
  proved require is_grouped(found), @has_right_blockers(found, blocks)
  proved require @rank(name) >= 0, @has_names_up_to(found, @rank(name))

  claim is_grouped(found)
    and @has_right_blockers(found, blocks)
    and @has_names_up_to(found, @rank(name))
  claim every other: Text, wanted: Event {
    has_requester(found, other, wanted)
      == (has_requester(old found, other, wanted) or (other == name and wanted == event))
  }

  claim found.size == (old found).size + if has_candidate_for(old found, event) { 0 } else { 1 }
  claim every i, candidate in found {
    if i < (old found).size {
      identical(candidate.request.event, (old found)[i].request.event)
        or (identical(candidate.request.event, event) and (old found)[i].request.event == event)
    } else {
      identical(candidate.request.event, event)
    }
  }

  claim @covers(found, event, blocks)
  claim every wanted: Event {
    if @covers(old found, wanted, blocks) { @covers(found, wanted, blocks) }
  }

  at = found.find_where(candidate => candidate.request.event == event) else {
    request = Request { event, requesters: [name] }
    found.push(Candidate { request, blocker: @first_blocker(event, blocks) })
    return
  }

  // A scenario's requests are added together, so if it repeats one, its name is the last.
  edit candidate = found[at]
  if candidate.request.requesters.last() != name { candidate.request.requesters.push(name) }

  // `blocks` may tell equal events apart, as it can 0.0 and -0.0, so this one may be permitted
  // though the earlier ones aren't. Their blocker nearly always blocks it too, and asking that one
  // first saves testing each request against every scenario.
  if candidate.blocker is some(blocker)
      and not blocks(blocker, event)
      and @first_blocker(event, blocks) is none {
    candidate.request.event = event
    candidate.blocker = none
  }
}

fn Runner.first_blocker<State: Owned, Event>(
  self,
  event: Event,
  blocks: pure fn(State, Event) -> Bool,
) -> read State? {
  from self
  claim @is_right_blocker(result, event, blocks)

  for _, state in @states {
    if blocks(state, event) { return state }
  }

  none
}

pub type Outcome<Event: Owned> = chose(Choice<Event>) | stalled(Stall<Event>)

// What a step or a send did. The names are in the order that their scenarios joined, and those that
// finished are among those that advanced.
pub data Choice<Event: Owned> { event: Event, advanced: List<Text>, finished: List<Text> }

// The selector was offered `count` events, and returned a position outside 0..count.
pub data BadSelection { position: Int, count: Int }

BadSelection is Shown {
  fn text(self) -> Text {
    "the selector picked position {@position}, but was offered {@count.with_noun("event", "events")}"
  }
}

// Chooses one permitted event, and advances the scenarios that requested or awaited it.
//
// `advance` returns a scenario's next state, or none to finish it. `select` is given what
// `permitted` returns, unless that's empty, and returns a position in it. If the step stalls or
// fails, nothing changes.
pub fn Runner.step<State: Owned, Event: Owned + Equal + Copy, E>(
  edit self,
  requests: pure fn(State) -> List<Event>,
  awaits: pure fn(State, Event) -> Bool,
  blocks: pure fn(State, Event) -> Bool,
  advance: pure fn(State, Event) -> State?,
  select: fn([Request<Event>]) -> Int fails E,
) -> Outcome<Event> fails BadSelection | E {
  // The chosen event was requested by some scenario, and blocked by none.
  claim if succeeds and result is :chose(choice) {
    (old self).is_requested(choice.event, requests)
      and not (old self).is_blocked(choice.event, blocks)
  }

  // Exactly those that requested or awaited it advance, and the result says which.
  claim if succeeds and result is :chose(choice) and not is_like_nan(choice.event) {
    every name: Text {
      if (old self).state(name) is some(state)
          and (requests(state).has(choice.event) or awaits(state, choice.event)) {
        choice.advanced.has(name)
          and if advance(state, choice.event) returns next { identical(@state(name), next) }
      } else {
        identical(@state(name), (old self).state(name)) and not choice.advanced.has(name)
      }
    }
  }

  claim if succeeds and result is :chose(choice) {
    every name: Text {
      choice.finished.has(name) == ((old self).state(name) is not none and @state(name) is none)
    }
  }

  claim if succeeds and result is :chose(choice) {
    (old self).is_in_order(choice.advanced) and (old self).is_in_order(choice.finished)
  }

  // Those that remain keep their order.
  claim if succeeds and result is :chose(choice) {
    @names() == (old self).names().filter(name => not choice.finished.has(name))
  }

  // It stalls exactly when every request is blocked.
  claim (succeeds and result is :stalled(_)) == every _, state in old @states {
    every event in requests(state) { (old self).is_blocked(event, blocks) }
  }

  claim if fails or result is :stalled(_) { identical(self, old self) }

  // A stall names each request with all its requesters and blockers.
  claim if succeeds and result is :stalled(stall) {
    (old self).is_explained_by(stall, requests, blocks)
  }

  offered = @permitted(requests, blocks)
  if offered.is_empty() { return :stalled(@explain(requests, blocks)) }

  position = select(offered)
  chosen = offered.get(position) else fail BadSelection { position, count: offered.size }
  :chose(@deliver(chosen, awaits, advance))
}

fn Runner.deliver<State: Owned, Event: Owned + Equal + Copy>(
  edit self,
  chosen: Request<Event>,
  awaits: pure fn(State, Event) -> Bool,
  advance: pure fn(State, Event) -> State?,
) -> Choice<Event> {
  claim identical(result.event, chosen.event)
  claim every name: Text {
    if (old self).state(name) is some(state)
        and (chosen.requesters.has(name) or awaits(state, chosen.event)) {
      result.advanced.has(name)
        and if advance(state, chosen.event) returns next { identical(@state(name), next) }
    } else {
      identical(@state(name), (old self).state(name)) and not result.advanced.has(name)
    }
  }

  claim every name: Text {
    result.finished.has(name) == ((old self).state(name) is not none and @state(name) is none)
  }

  claim (old self).is_in_order(result.advanced) and (old self).is_in_order(result.finished)
  claim @names() == (old self).names().filter(name => not result.finished.has(name))

  requesters = Set.of(chosen.requesters)
  var advanced = List<Text>(), finished = Set<Text>()
  for name, edit state in @states {
    invariant every other: Text { @states.has(other) == (old @states).has(other) }
    invariant @states.keys() == (old @states).keys()
    invariant (old self).is_in_order(advanced) and (old self).is_in_order(finished.keys())
    invariant every done in advanced {
      every later, _ in _rest { (old self).rank(done) < (old self).rank(later) }
    }

    invariant every other: Text {
      if (old self).state(other) is some(before)
          and not _rest.has(other)
          and (chosen.requesters.has(other) or awaits(before, chosen.event)) {
        advanced.has(other)
          and if advance(before, chosen.event) returns next {
            if next is none {
              finished.has(other)
            } else {
              not finished.has(other) and identical(@state(other), next)
            }
          }
      } else {
        identical(@state(other), (old self).state(other))
          and not advanced.has(other)
          and not finished.has(other)
      }
    }

    if not requesters.has(name) and not awaits(state, chosen.event) { continue }
    advanced.push(name)
    if advance(state, chosen.event) is some(next) { state = next } else { finished.add(name) }
  }

  prove identical(@names(), (old self).names())
  @remove_all(finished)
  proof filter_same(
    (old self).names(),
    name => not finished.has(name),
    name => not finished.keys().has(name),
  )
  Choice { event: chosen.event, advanced, finished: finished.keys() }
}

fn Runner.remove_all(edit self, gone: Set<Text>) {
  claim @names() == (old self).names().filter(name => not gone.has(name))
  claim every name: Text {
    if gone.has(name) {
      @state(name) is none
    } else {
      identical(@state(name), (old self).state(name))
    }
  }

  if not gone.is_empty() { @states.retain((name, _) => not gone.has(name)) }
}
