// The scenarios and helpers that the tests of small, known systems share. Their events are Texts.
import scenarios { Answer, Choice, Outcome, Runner }

pub fn runner_of<State: Owned + Copy>(cast: [(Str, State)]) -> Runner<State> {
  var runner = Runner<State>.new()
  for (name, state) in cast { runner.join(name, state) }
  runner
}

// Each scenario is named by its position.
pub fn numbered<State: Owned + Copy>(states: [State]) -> Runner<State> {
  names = List.filled_by(states.size, at => "{at}")
  runner_of(List.filled_by(states.size, at => (names[at][..], states[at])))
}

pub type Scenario =
  // Requests its events one after another, and then finishes.
  | sequence(List<Text>)
  // Blocks one of "hot" and "cold" until the other has happened, and then swaps them.
  | hold_back(Text)
  // Blocks taking its item while that's held.
  | lock(Text, Bool)
  // Blocks its event for ever.
  | ban(Text)
  // Requests its event, and blocks it too.
  | torn(Text)
  // Only awaits "knock", and finishes on it.
  | porter
  // Requests "tick" for ever, and never changes.
  | clock
  // Requests "tick" for ever, and counts each one.
  | counter(Int)
  // A counter that goes 0, 1, 2, and then starts again.
  | dial(Int)

pub fn requests(scenario: Scenario) -> List<Text> {
  match scenario {
    :sequence(events) => events.first_items(1)
    :torn(event) => [event]
    :clock | :counter(_) | :dial(_) => ["tick"]
    :hold_back(_) | :lock(_, _) | :ban(_) | :porter => []
  }
}

pub fn awaits(scenario: Scenario, event: Text) -> Bool {
  match scenario {
    :hold_back(_) => true
    :lock(item, _) => event.ends_with(item)
    :porter => event == "knock"
    else => false
  }
}

pub fn blocks(scenario: Scenario, event: Text) -> Bool {
  match scenario {
    :hold_back(held) | :ban(held) | :torn(held) => event == held
    :lock(item, is_held) => is_held and event.ends_with("takes {item}")
    else => false
  }
}

pub fn advance(scenario: Scenario, event: Text) -> Scenario? {
  match scenario {
    :sequence(events) => if events.size > 1 { :sequence(events[1..]) } else { none }
    :hold_back(_) => :hold_back(event)
    :lock(item, _) => :lock(item, event.contains("takes"))
    :porter => none
    :ban(_) | :torn(_) | :clock => scenario
    :counter(count) => :counter(count + 1)
    :dial(count) => :dial((count + 1) % 3)
  }
}

pub fn is_sequence(scenario: Scenario) -> Bool { scenario is :sequence(_) }

pub fn step(edit runner: Runner<Scenario>) -> Outcome<Text> {
  runner.step(requests, awaits, blocks, advance, scenarios.first)
}

pub fn send(edit runner: Runner<Scenario>, sender: Str, event: Text) -> Choice<Text> {
  runner.send(sender, event, requests, awaits, blocks, advance)
}

pub fn is_never_bad(_situation: Runner<Scenario>) -> Bool { false }

pub fn search(
  runner: Runner<Scenario>,
  limit: Int = 1_000,
  is_bad: pure fn(Runner<Scenario>) -> Bool = is_never_bad,
  owes_work: pure fn(Scenario) -> Bool = is_sequence,
) -> Answer<Scenario, Text> {
  runner.search(requests, awaits, blocks, advance, limit, is_bad, owes_work)
}

// Each is a sequence of one event, which is its name in lower case.
pub fn letters(names: [Str]) -> Runner<Scenario> {
  runner_of(names.map(name => (name, Scenario.sequence([name.lower_ascii()]))))
}

// The README's bath, which has two of cold.
pub fn new_bath(colds: Size = 2) -> Runner<Scenario> {
  runner_of([
    ("hot tap", :sequence(["hot", "hot", "hot"])),
    ("cold tap", :sequence(List<Text>.filled(colds, "cold"))),
    ("alternate", :hold_back("hot")),
  ])
}
