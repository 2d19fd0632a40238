// What a search can find, and how each answer prints.
part of scenarios

// What a search found. A situation is the running scenarios' names and states.
pub type Answer<State: Owned, Event: Owned> =
  | bad(Run<State, Event>)
  | stalled(Jam<State, Event>)
  | starved(Starvation<State, Event>)
  // Every situation was seen, and there are this many.
  | all_clear(Int)
  | gave_up(Coverage)

// Some events in order, and the situation that they lead to. `positions` has what a selector
// returns to take each one, since `==` can't find an event that holds a NaN.
pub data Run<State: Owned, Event: Owned> {
  events: List<Event>,
  positions: List<Int>,
  situation: Runner<State>,
}

// A run that ends in a stall, and the scenarios that owe work there, in the order that they joined.
pub data Jam<State: Owned, Event: Owned> {
  run: Run<State, Event>,
  owing: List<Text>,
  stall: Stall<Event>,
}

// A run after which the `starved` scenarios owe work and can never advance, though other events go
// on. `blocked` has each event that they request, as a stall would list it.
pub data Starvation<State: Owned, Event: Owned> {
  run: Run<State, Event>,
  starved: List<Text>,
  blocked: List<BlockedRequest<Event>>,
}

// How many situations were looked at. No run of up to `run_length` events is bad, or stalls while a
// scenario owes work. Starvation wasn't checked, even at the start.
pub data Coverage { situations: Int, run_length: Int }

Answer<State: Owned, Event: Owned + Shown> is Shown {
  fn text(self) -> Text {
    match self {
      :bad(run) => "{one_to_a_line(run.events)}bad: this situation must never be reached"
      :stalled(jam) => "{one_to_a_line(jam.run.events)}stalled: {debt(jam.owing)}\n{jam.stall}"
      :starved(found) => {
        problem = "starved: {debt(found.starved)} but can never advance"
        requests = found.blocked.map(request => "\n{request}").join("")
        "{one_to_a_line(found.run.events)}{problem}{requests}"
      }
      :all_clear(count) => "all clear: {count.with_noun("situation", "situations")}"
      :gave_up(coverage) => {
        seen = coverage.situations.with_noun("situation", "situations")
        length = coverage.run_length.with_noun("event", "events")
        checked = "no run of up to {length} is bad or stalled"
        "gave up after {seen}: {checked}, and starvation wasn't checked"
      }
    }
  }
}

fn one_to_a_line<Event: Shown>(events: [Event]) -> Text {
  events.map(event => "{event}\n").join("")
}

fn debt(names: [Text]) -> Text {
  "{names.join(", ")} {if names.size == 1 { "owes" } else { "owe" }} work"
}

pub data BadLimit { limit: Int }

BadLimit is Shown {
  fn text(self) -> Text { "a search's limit has to be at least 1, but was {@limit}" }
}
