// The search's claims are written in terms of these definitions, which are never compiled. They say
// afresh what a step does, to a situation that's just a list of names and states.
part of scenarios

pub spec fn Runner.entries<State: Owned + Copy>(self) -> [MapEntry<Text, State>] {
  @states.entry_list()
}

// Whether each event equals itself, and nothing that can be told apart from it.
pub spec fn is_plain<Event: Equal>() -> Bool {
  every a: Event, b: Event { (a == b) == identical(a, b) }
}

pub spec fn permits<State: Owned, Event: Owned + Equal>(
  situation: [MapEntry<Text, State>],
  event: Event,
  requests: pure fn(State) -> List<Event>,
  blocks: pure fn(State, Event) -> Bool,
) -> Bool {
  (any entry in situation { requests(entry.value).has(event) })
    and every entry in situation { not blocks(entry.value, event) }
}

// The situation once the event has happened.
pub spec fn after_event<State: Owned + Copy, Event: Owned + Equal>(
  situation: [MapEntry<Text, State>],
  event: Event,
  requests: pure fn(State) -> List<Event>,
  awaits: pure fn(State, Event) -> Bool,
  advance: pure fn(State, Event) -> State?,
) -> [MapEntry<Text, State>] {
  last = situation.last() else return []
  others = after_event(situation[..situation.size - 1], event, requests, awaits, advance)
  next = state_after(last.value, event, requests, awaits, advance) else return others
  others + [MapEntry { key: last.key, value: next }]
}

// A scenario's state once the event has happened, or none if it finishes.
pub spec fn state_after<State: Owned + Copy, Event: Owned + Equal>(
  state: State,
  event: Event,
  requests: pure fn(State) -> List<Event>,
  awaits: pure fn(State, Event) -> Bool,
  advance: pure fn(State, Event) -> State?,
) -> State? {
  if requests(state).has(event) or awaits(state, event) { advance(state, event) } else { state }
}

// The situation once the events have happened in turn, or none if one isn't permitted.
pub spec fn after_run<State: Owned + Key + Copy, Event: Owned + Equal + Copy>(
  start: [MapEntry<Text, State>],
  events: [Event],
  requests: pure fn(State) -> List<Event>,
  awaits: pure fn(State, Event) -> Bool,
  blocks: pure fn(State, Event) -> Bool,
  advance: pure fn(State, Event) -> State?,
) -> [MapEntry<Text, State>]? {
  last = events.last() else return start
  before = try after_run(start, events[..events.size - 1], requests, awaits, blocks, advance)
  if not permits(before, last, requests, blocks) { return none }
  after_event(before, last, requests, awaits, advance)
}

// Whether the run's events are permitted in turn, and end in its situation. It says nothing unless
// the events are plain.
pub spec fn Runner.is_real<State: Owned + Key + Copy, Event: Owned + Equal + Copy>(
  self,
  run: Run<State, Event>,
  requests: pure fn(State) -> List<Event>,
  awaits: pure fn(State, Event) -> Bool,
  blocks: pure fn(State, Event) -> Bool,
  advance: pure fn(State, Event) -> State?,
) -> Bool {
  if is_plain<Event>() {
    after_run(@entries(), run.events, requests, awaits, blocks, advance) is some(end)
      and identical(end, run.situation.entries())
  }
}

// Whether every request is blocked while some scenario owes work.
pub spec fn is_jammed<State: Owned, Event: Owned>(
  situation: [MapEntry<Text, State>],
  requests: pure fn(State) -> List<Event>,
  blocks: pure fn(State, Event) -> Bool,
  owes_work: pure fn(State) -> Bool,
) -> Bool {
  (any entry in situation { owes_work(entry.value) }) and every entry in situation {
    every event in requests(entry.value) {
      any other in situation { blocks(other.value, event) }
    }
  }
}

// Whether `names` has exactly the scenarios that owe work, in order.
pub spec fn Runner.has_owing(self, names: [Text], owes_work: pure fn(State) -> Bool) -> Bool {
  @is_in_order(names) and every name: Text {
    names.has(name) == (@state(name) is some(state) and owes_work(state))
  }
}

// Whether the event would advance the scenario of that name.
pub spec fn is_advanced<State: Owned, Event: Owned + Equal>(
  situation: [MapEntry<Text, State>],
  name: Str,
  event: Event,
  requests: pure fn(State) -> List<Event>,
  awaits: pure fn(State, Event) -> Bool,
) -> Bool {
  any entry in situation {
    entry.key == name and (requests(entry.value).has(event) or awaits(entry.value, event))
  }
}

// Whether some run of up to `steps` events advances the scenario.
pub spec fn can_advance_within<State: Owned + Key + Copy, Event: Owned + Equal + Copy>(
  situation: [MapEntry<Text, State>],
  name: Str,
  steps: Int,
  requests: pure fn(State) -> List<Event>,
  awaits: pure fn(State, Event) -> Bool,
  blocks: pure fn(State, Event) -> Bool,
  advance: pure fn(State, Event) -> State?,
) -> Bool {
  decreases steps

  steps > 0 and any event: Event {
    permits(situation, event, requests, blocks)
      and (is_advanced(situation, name, event, requests, awaits)
        or can_advance_within(
          after_event(situation, event, requests, awaits, advance),
          name,
          steps - 1,
          requests,
          awaits,
          blocks,
          advance,
        ))
  }
}

// Whether the scenario owes work, and no run ever advances it.
pub spec fn is_starved<State: Owned + Key + Copy, Event: Owned + Equal + Copy>(
  situation: [MapEntry<Text, State>],
  name: Str,
  requests: pure fn(State) -> List<Event>,
  awaits: pure fn(State, Event) -> Bool,
  blocks: pure fn(State, Event) -> Bool,
  advance: pure fn(State, Event) -> State?,
  owes_work: pure fn(State) -> Bool,
) -> Bool {
  (any entry in situation { entry.key == name and owes_work(entry.value) }) and every steps: Int {
    not can_advance_within(situation, name, steps, requests, awaits, blocks, advance)
  }
}

// Whether `listed` has the events that these scenarios request and no others, each with all its
// requesters and blockers.
pub spec fn Runner.has_requests_of<State: Owned, Event: Owned + Equal>(
  self,
  listed: [BlockedRequest<Event>],
  names: [Text],
  requests: pure fn(State) -> List<Event>,
  blocks: pure fn(State, Event) -> Bool,
) -> Bool {
  is_complete = every name in names {
    if @state(name) is some(state) {
      every event in requests(state) {
        is_like_nan(event) or any request in listed { request.event == event }
      }
    }
  }

  is_complete and every request in listed {
    @has_requesters(request.event, request.requesters, requests)
      and @has_blockers(request.event, request.blockers, requests, blocks)
      and any name in request.requesters { names.has(name) }
  }
}

// Whether the situation is neither bad nor jammed. Any runner that has these names and states will
// do for `is_bad`, which can't tell them apart.
pub spec fn is_safe<State: Owned + Key + Copy, Event: Owned + Equal + Copy>(
  situation: [MapEntry<Text, State>],
  requests: pure fn(State) -> List<Event>,
  blocks: pure fn(State, Event) -> Bool,
  is_bad: pure fn(Runner<State>) -> Bool,
  owes_work: pure fn(State) -> Bool,
) -> Bool {
  opaque

  (any runner: Runner<State> {
    identical(runner.entries(), situation) and not is_bad(runner)
  }) and not is_jammed(situation, requests, blocks, owes_work)
}

// Whether no run ends in any of the three problems.
pub spec fn Runner.is_clear<State: Owned + Key + Copy, Event: Owned + Equal + Copy>(
  self,
  requests: pure fn(State) -> List<Event>,
  awaits: pure fn(State, Event) -> Bool,
  blocks: pure fn(State, Event) -> Bool,
  advance: pure fn(State, Event) -> State?,
  is_bad: pure fn(Runner<State>) -> Bool,
  owes_work: pure fn(State) -> Bool,
) -> Bool {
  opaque

  every events: List<Event> {
    if after_run(@entries(), events, requests, awaits, blocks, advance) is some(end) {
      is_safe(end, requests, blocks, is_bad, owes_work) and every name: Text {
        not is_starved(end, name, requests, awaits, blocks, advance, owes_work)
      }
    }
  }
}
