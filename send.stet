// Makes an event from outside the system happen at once.
part of scenarios

// A send was refused. The blockers are the scenarios that block the very value that was sent, in
// the order that they joined.
pub data SendBlocked { sender: Text, blockers: List<Text> }

SendBlocked is Shown {
  fn text(self) -> Text {
    "the event sent by {@sender} is blocked by {@blockers.join(", ")}"
  }
}

// Makes an outside event happen now, ahead of anything that's requested, unless a scenario blocks
// it. The sender counts as a scenario that joins last, requests the event once and finishes on it,
// so its name mustn't be in use. If the send fails, nothing changes.
pub fn Runner.send<State: Owned, Event: Owned + Equal + Copy>(
  edit self,
  sender: Str,
  event: Event,
  requests: pure fn(State) -> List<Event>,
  awaits: pure fn(State, Event) -> Bool,
  blocks: pure fn(State, Event) -> Bool,
  advance: pure fn(State, Event) -> State?,
) -> Choice<Event> fails NameTaken | SendBlocked {
  spec is_taken = (old self).state(sender) is not none

  // It's refused exactly when the name is in use or the event is blocked, and then changes nothing.
  claim (fails NameTaken) == is_taken
  claim fails == (is_taken or (old self).is_blocked(event, blocks))
  claim if fails { identical(self, old self) }

  claim if succeeds { identical(result.event, event) }

  // Exactly those that request or await it advance, and the result says which.
  claim if succeeds {
    every name: Text {
      if (old self).state(name) is some(state)
          and (requests(state).has(event) or awaits(state, event)) {
        result.advanced.has(name)
          and if advance(state, event) returns next { identical(@state(name), next) }
      } else {
        identical(@state(name), (old self).state(name))
          and result.advanced.has(name) == (name == sender)
      }
    }
  }

  claim if succeeds {
    every name: Text {
      result.finished.has(name)
        == (name == sender or ((old self).state(name) is not none and @state(name) is none))
    }
  }

  claim if succeeds {
    (old self).is_in_order_before(result.advanced, sender)
      and (old self).is_in_order_before(result.finished, sender)
  }

  // Those that remain keep their order.
  claim if succeeds {
    @names() == (old self).names().filter(name => not result.finished.has(name))
  }

  if @states.has(sender) { fail NameTaken { name: sender } }

  // Only this value would happen, so a block on an equal request doesn't count against it.
  blockers = @blockers(event, blocks)
  if not blockers.is_empty() { fail SendBlocked { sender, blockers } }

  var choice =
    @deliver(Request { event, requesters: @requesters(event, requests) }, awaits, advance)
  spec finished = choice.finished
  choice.advanced.push(sender)
  choice.finished.push(sender)

  // The sender was never among the names, so listing it as finished removes nobody.
  proof filter_same(
    (old self).names(),
    name => not finished.has(name),
    name => not choice.finished.has(name),
  )
  choice
}

// Returns the scenarios that block this very value.
fn Runner.blockers<State: Owned, Event>(
  self,
  event: Event,
  blocks: pure fn(State, Event) -> Bool,
) -> List<Text> {
  claim @is_in_order(result)
  claim every name: Text {
    result.has(name) == (@state(name) is some(state) and blocks(state, event))
  }

  var names = List<Text>()
  for name, state in @states {
    if blocks(state, event) { names.push(name) }
  }

  names
}

// Returns the scenarios that request an equal event.
fn Runner.requesters<State: Owned, Event: Owned + Equal>(
  self,
  event: Event,
  requests: pure fn(State) -> List<Event>,
) -> List<Text> {
  claim every name: Text { result.has(name) == @is_requester(name, event, requests) }

  var names = List<Text>()
  for name, state in @states {
    if requests(state).has(event) { names.push(name) }
  }

  names
}
