// Explains why a step could choose nothing.
part of scenarios

// Why nothing could be chosen. The requests are ordered as `permitted` would order them.
pub type Stall<Event: Owned> = no_requests | all_blocked(List<BlockedRequest<Event>>)

// The blockers are the scenarios that block any of the requests that are equal to `event`. The
// names are in the order that their scenarios joined.
pub data BlockedRequest<Event: Owned> { event: Event, requesters: List<Text>, blockers: List<Text> }

Stall<Event: Owned + Shown> is Shown {
  fn text(self) -> Text {
    match self {
      :no_requests => "there are no requests"
      :all_blocked(blocked) => blocked.map(request => "{request}").join("\n")
    }
  }
}

BlockedRequest<Event: Owned + Shown> is Shown {
  fn text(self) -> Text {
    "{@event} is requested by {@requesters.join(", ")} but blocked by {@blockers.join(", ")}"
  }
}

// Only a stall pays for listing every blocker, which may take testing each request against each
// scenario. `permitted` stops at an event's first.
fn Runner.explain<State: Owned, Event: Owned + Equal + Copy>(
  self,
  requests: pure fn(State) -> List<Event>,
  blocks: pure fn(State, Event) -> Bool,
) -> Stall<Event> {
  claim @is_explained_by(result, requests, blocks)

  // In a stall every request is blocked, so there's no need to search for a first blocker again.
  candidates = @candidates(requests, (_, _) => true)
  if candidates.is_empty() { return :no_requests }

  requested = @all_requests(requests)
  :all_blocked(candidates.map(candidate => BlockedRequest {
    event: candidate.request.event,
    requesters: candidate.request.requesters,
    blockers: @blockers(candidate.request.event, requested, blocks),
  }))
}

fn Runner.all_requests<State: Owned, Event: Owned>(
  self,
  requests: pure fn(State) -> List<Event>,
) -> List<Event> {
  claim every event in result { @is_requested(event, requests) }
  claim every _, state in @states {
    every wanted in requests(state) {
      any event in result { identical(event, wanted) }
    }
  }

  var requested = List<Event>()
  for _, state in @states { requested.append(requests(state)) }
  requested
}

// Returns the scenarios that block the event, or one of those in `requested` that's equal to it.
fn Runner.blockers<State: Owned, Event: Owned + Equal + Copy>(
  self,
  event: Event,
  requested: [Event],
  blocks: pure fn(State, Event) -> Bool,
) -> List<Text> {
  claim @is_in_order(result)
  claim every name: Text {
    result.has(name)
      == (@state(name) is some(state)
        and (blocks(state, event)
          or any other in requested { other == event and blocks(state, other) }))
  }

  // None of these can be skipped as a repeat, since `blocks` may tell apart what `==` can't. A NaN
  // has none, which is why the event itself is tested too.
  versions = requested.filter(other => other == event)
  var names = List<Text>()
  for name, state in @states {
    if blocks(state, event) or versions.any(version => blocks(state, version)) { names.push(name) }
  }

  names
}
