// The terms that the proofs of `candidates` and `add_request` use. No public claim mentions them.
part of scenarios

// Whether the scenario is among the requesters of the event's candidate.
spec fn has_requester<State, Event: Owned + Equal>(
  found: [Candidate<State, Event>],
  name: Str,
  event: Event,
) -> Bool {
  any candidate in found {
    candidate.request.event == event and candidate.request.requesters.has(name)
  }
}

// Whether each candidate has a requester, and no two are for equal events.
spec fn is_grouped<State, Event: Owned + Equal>(found: [Candidate<State, Event>]) -> Bool {
  (every candidate in found { candidate.request.requesters.size > 0 })
    and every i in 0..found.size {
      every j in 0..i { found[i].request.event != found[j].request.event }
    }
}

// Whether `blocker` is a scenario that blocks the event, or is none and none does.
spec fn Runner.is_right_blocker<State: Owned, Event>(
  self,
  blocker: read State?,
  event: Event,
  blocks: pure fn(State, Event) -> Bool,
) -> Bool {
  if blocker is some(state) {
    blocks(state, event) and any _, running in @states { identical(running, state) }
  } else {
    not @is_blocked(event, blocks)
  }
}

// Whether each candidate has a blocker just if its event is blocked, and that one does block it.
spec fn Runner.has_right_blockers<State: Owned, Event: Owned>(
  self,
  found: [Candidate<State, Event>],
  blocks: pure fn(State, Event) -> Bool,
) -> Bool {
  every candidate in found {
    @is_right_blocker(candidate.blocker, candidate.request.event, blocks)
  }
}

// Whether a candidate stands for the event, and only has a blocker if this very event has one.
spec fn Runner.covers<State: Owned, Event: Owned + Equal>(
  self,
  found: [Candidate<State, Event>],
  event: Event,
  blocks: pure fn(State, Event) -> Bool,
) -> Bool {
  any candidate in found {
    stands_for(candidate.request.event, event)
      and (candidate.blocker is none or @is_blocked(event, blocks))
  }
}

// Whether each candidate's requesters are in order, and none has a rank above `last`.
spec fn Runner.has_names_up_to<State: Owned, Event: Owned>(
  self,
  found: [Candidate<State, Event>],
  last: Int,
) -> Bool {
  every candidate in found {
    @is_in_order(candidate.request.requesters)
      and every name in candidate.request.requesters { 0 <= @rank(name) <= last }
  }
}

// Whether some candidate is for an equal event.
spec fn has_candidate_for<State, Event: Owned + Equal>(
  found: [Candidate<State, Event>],
  event: Event,
) -> Bool {
  any candidate in found { candidate.request.event == event }
}

// Whether the candidates are in the order that their events were first requested.
spec fn Runner.is_sorted<State: Owned, Event: Owned + Equal>(
  self,
  found: [Candidate<State, Event>],
  requests: pure fn(State) -> List<Event>,
) -> Bool {
  every i in 0..found.size {
    every j in 0..i {
      @precedes(found[j].request.event, found[i].request.event, requests)
    }
  }
}

spec fn Runner.are_requested<State: Owned, Event: Owned>(
  self,
  found: [Candidate<State, Event>],
  requests: pure fn(State) -> List<Event>,
) -> Bool {
  every candidate in found { @is_requested(candidate.request.event, requests) }
}

// The order of two events doesn't depend on which of their equals stand for them.
proof fn Runner.precedes_alike<State: Owned, Event: Owned + Equal>(
  self,
  a: Event,
  b: Event,
  like_a: Event,
  like_b: Event,
  requests: pure fn(State) -> List<Event>,
) {
  require stands_for(a, like_a), stands_for(b, like_b), @precedes(a, b, requests)

  claim @precedes(like_a, like_b, requests)
}
