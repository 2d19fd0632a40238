// Explains why a step could choose nothing.
part of scenarios

// Why nothing could be chosen. The requests are ordered as `permitted` would order them.
pub type Stall<Event: Owned> = no_requests | all_blocked(List<BlockedRequest<Event>>)

// The blockers are the scenarios that block any of the requests that are equal to `event`. The
// names are in the order that their scenarios joined.
pub data BlockedRequest<Event: Owned> { event: Event, requesters: List<Text>, blockers: List<Text> }

Stall<Event: Owned + Shown> is Shown {
  fn text(self) -> Text {
    match self {
      :no_requests => "there are no requests"
      :all_blocked(blocked) => blocked.map(request => "{request}").join("\n")
    }
  }
}

BlockedRequest<Event: Owned + Shown> is Shown {
  fn text(self) -> Text {
    "{@event} is requested by {@requesters.join(", ")} but blocked by {@blockers.join(", ")}"
  }
}

// Explains the stall in a situation where nothing is permitted.
fn Runner.explain<State: Owned, Event: Owned + Equal + Copy>(
  self,
  requests: pure fn(State) -> List<Event>,
  blocks: pure fn(State, Event) -> Bool,
) -> Stall<Event> {
  claim @is_explained_by(result, requests, blocks)

  grouped = @grouped_requests(requests)
  if grouped.is_empty() { return :no_requests }
  :all_blocked(@with_blockers(grouped, requests, blocks))
}

// Returns each requested event with its requesters, whether or not it's blocked. Of equal requests,
// the first stands for them all.
fn Runner.grouped_requests<State: Owned, Event: Owned + Equal + Copy>(
  self,
  requests: pure fn(State) -> List<Event>,
) -> List<Request<Event>> {
  claim every request in result { @has_requesters(request.event, request.requesters, requests) }
  claim every _, state in @states {
    every event in requests(state) {
      any request in result { stands_for(request.event, event) }
    }
  }

  claim every i in 0..result.size {
    every j in 0..i { @precedes(result[j].event, result[i].event, requests) }
  }

  // Blocks don't matter here. If every scenario is taken to block every event, the search for a
  // blocker ends at the first scenario, and no request replaces an equal one.
  candidates = @candidates(requests, (_, _) => true)
  var grouped = List<Request<Event>>()
  spec all = candidates
  for at, candidate in take candidates {
    invariant grouped.size == at
      and every i, done in all[..at] { identical(grouped[i], done.request) }

    grouped.push(candidate.request)
  }

  grouped
}

// Names all the blockers of each of these blocked requests. That may take testing each request
// against each scenario, so `permitted` doesn't do it, and stops at an event's first blocker.
fn Runner.with_blockers<State: Owned, Event: Owned + Equal + Copy>(
  self,
  take blocked: List<Request<Event>>,
  requests: pure fn(State) -> List<Event>,
  blocks: pure fn(State, Event) -> Bool,
) -> List<BlockedRequest<Event>> {
  claim result.size == (old blocked).size and every i, request in old blocked {
    identical(result[i].event, request.event) and result[i].requesters == request.requesters
  }

  claim every request in result {
    if @is_requested(request.event, requests) {
      @has_blockers(request.event, request.blockers, requests, blocks)
    }
  }

  requested = @all_requests(requests)
  var listed = List<BlockedRequest<Event>>()
  for at, request in take blocked {
    invariant listed.size == at and every i, done in (old blocked)[..at] {
      identical(listed[i].event, done.event) and listed[i].requesters == done.requesters
    }

    blockers = @blockers_of_equals(request.event, requested, blocks)
    listed.push(BlockedRequest { event: request.event, requesters: request.requesters, blockers })
  }

  listed
}

// Returns every request of every scenario, including repeats.
fn Runner.all_requests<State: Owned, Event: Owned>(
  self,
  requests: pure fn(State) -> List<Event>,
) -> List<Event> {
  claim every event in result { @is_requested(event, requests) }
  claim every _, state in @states {
    every wanted in requests(state) {
      any event in result { identical(event, wanted) }
    }
  }

  var requested = List<Event>()
  for _, state in @states { requested.append(requests(state)) }
  requested
}

// Returns the scenarios that block the event, which is one of those in `requested`, or that block
// an equal one there.
fn Runner.blockers_of_equals<State: Owned, Event: Owned + Equal + Copy>(
  self,
  event: Event,
  requested: [Event],
  blocks: pure fn(State, Event) -> Bool,
) -> List<Text> {
  claim @is_in_order(result)
  claim if any other in requested { identical(other, event) } {
    every name: Text {
      result.has(name)
        == (@state(name) is some(state)
          and (blocks(state, event)
            or any other in requested { other == event and blocks(state, other) }))
    }
  }

  // None of these can be skipped as a repeat, since `blocks` may tell apart what `==` can't. A NaN
  // doesn't even equal itself, so it has to be added.
  var versions = requested.filter(other => other == event)
  if versions.is_empty() { versions.push(event) }
  var names = List<Text>()
  for name, state in @states {
    if versions.any(version => blocks(state, version)) { names.push(name) }
  }

  names
}
