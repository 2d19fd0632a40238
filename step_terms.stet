// The claims of `permitted`, `step` and `send` are written in terms of these definitions, which are
// never compiled.
part of scenarios

// A scenario's position in `names()`, or -1 if it isn't running.
pub spec fn Runner.rank(self, name: Str) -> Int { @states.position(name) else -1 }

// Whether the names are in the order that their scenarios joined, with none twice.
pub spec fn Runner.is_in_order(self, names: [Text]) -> Bool {
  every i in 0..names.size {
    every j in 0..i { @rank(names[j]) < @rank(names[i]) }
  }
}

// Whether the names end with the sender's, and the rest are other scenarios', in order.
pub spec fn Runner.is_in_order_before(self, names: [Text], sender: Str) -> Bool {
  names.last() == sender
    and @is_in_order(names[..names.size - 1])
    and not names[..names.size - 1].has(sender)
}

// Whether the event isn't equal to itself, so that `==` can't say who requested it.
pub spec fn is_like_nan<Event: Equal>(event: Event) -> Bool { event != event }

// This is `==`, except that it's also true of two NaNs.
pub spec fn stands_for<Event: Equal>(listed: Event, requested: Event) -> Bool {
  listed == requested or identical(listed, requested)
}

// Whether some scenario requests this very event, and not just one that's equal to it.
pub spec fn Runner.is_requested<State: Owned, Event: Owned>(
  self,
  event: Event,
  requests: pure fn(State) -> List<Event>,
) -> Bool {
  any _, state in @states {
    any wanted in requests(state) { identical(wanted, event) }
  }
}

pub spec fn Runner.is_blocked<State: Owned, Event>(
  self,
  event: Event,
  blocks: pure fn(State, Event) -> Bool,
) -> Bool {
  any _, state in @states { blocks(state, event) }
}

// Whether some scenario requests the event, and `names` has exactly those that do, in order. For a
// NaN, it only says that there are some names, in order.
pub spec fn Runner.has_requesters<State: Owned, Event: Owned + Equal>(
  self,
  event: Event,
  names: [Text],
  requests: pure fn(State) -> List<Event>,
) -> Bool {
  is_exact = every name: Text { names.has(name) == @is_requester(name, event, requests) }
  @is_requested(event, requests)
    and names.size > 0
    and @is_in_order(names)
    and (is_exact or is_like_nan(event))
}

pub spec fn Runner.is_requester<State: Owned, Event: Owned + Equal>(
  self,
  name: Str,
  event: Event,
  requests: pure fn(State) -> List<Event>,
) -> Bool {
  @state(name) is some(state) and requests(state).has(event)
}

// Whether `names` has exactly the scenarios that block some request for the event, in order.
pub spec fn Runner.has_blockers<State: Owned, Event: Owned + Equal>(
  self,
  event: Event,
  names: [Text],
  requests: pure fn(State) -> List<Event>,
  blocks: pure fn(State, Event) -> Bool,
) -> Bool {
  @is_in_order(names) and every name: Text {
    names.has(name)
      == (@state(name) is some(state) and any _, requester in @states {
        any wanted in requests(requester) { stands_for(event, wanted) and blocks(state, wanted) }
      })
  }
}

// Whether the events differ, and there's a point at which `a` has been requested but `b` hasn't.
// It says nothing about what follows a NaN.
pub spec fn Runner.precedes<State: Owned, Event: Owned + Equal>(
  self,
  a: Event,
  b: Event,
  requests: pure fn(State) -> List<Event>,
) -> Bool {
  if is_like_nan(a) { return true }
  a != b and any rank in 0..@states.size {
    any count in 0..requests(@states.value_at(rank)).size {
      @is_requested_before(a, rank, count, requests)
        and not @is_requested_before(b, rank, count, requests)
    }
  }
}

// Whether the event is requested by a scenario before the one at `rank`, or is among that one's
// first `count` requests.
pub spec fn Runner.is_requested_before<State: Owned, Event: Owned + Equal>(
  self,
  event: Event,
  rank: Int,
  count: Int,
  requests: pure fn(State) -> List<Event>,
) -> Bool {
  any at in 0..@states.size {
    any i, wanted in requests(@states.value_at(at)) {
      wanted == event and (at < rank or (at == rank and i < count))
    }
  }
}

pub spec fn Runner.is_explained_by<State: Owned, Event: Owned + Equal>(
  self,
  stall: Stall<Event>,
  requests: pure fn(State) -> List<Event>,
  blocks: pure fn(State, Event) -> Bool,
) -> Bool {
  match stall {
    :no_requests => every _, state in @states { requests(state).is_empty() }
    :all_blocked(blocked) => {
      names_every_request = every _, state in @states {
        every event in requests(state) {
          any request in blocked { stands_for(request.event, event) }
        }
      }

      is_ordered = every i in 0..blocked.size {
        every j in 0..i { @precedes(blocked[j].event, blocked[i].event, requests) }
      }

      blocked.size > 0 and names_every_request and is_ordered and every request in blocked {
        @has_requesters(request.event, request.requesters, requests)
          and @has_blockers(request.event, request.blockers, requests, blocks)
      }
    }
  }
}
