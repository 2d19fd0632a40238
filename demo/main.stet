// A mixing plant. Its recipes know nothing about safety, and its interlocks know nothing about the
// recipes.
import scenarios { Choice, Runner }

type Event = add(Text) | stir | heat | drain | close_lid | open_lid

type Scenario =
  // Requests each of its events in turn, and then finishes.
  | sequence(List<Event>)
  // Nothing is stirred or heated while the lid is open, and nothing is added while it's closed.
  | lid_interlock(Lid)
  // An empty tank is never heated.
  | dry_interlock(Tank)
  // The lid isn't closed until the sugar is in.
  | sugar_interlock

type Lid = open | closed
type Tank = empty | wet

fn requests(scenario: Scenario) -> List<Event> {
  if scenario is :sequence(events) { events.first_items(1) } else { [] }
}

table awaits(scenario: Scenario, event: Event) -> Bool {
  :lid_interlock(_) | :close_lid or :open_lid => true
  :dry_interlock(_) | :add(_) or :drain       => true
  :sugar_interlock  | :add("sugar")           => true
  _                 | _                       => false
}

table blocks(scenario: Scenario, event: Event) -> Bool {
  :lid_interlock(:open)   | :stir or :heat => true
  :lid_interlock(:closed) | :add(_)        => true
  :dry_interlock(:empty)  | :heat          => true
  :sugar_interlock        | :close_lid     => true
  _                       | _              => false
}

fn advance(scenario: Scenario, event: Event) -> Scenario? {
  match scenario {
    :sequence(events) => if events.size > 1 { :sequence(events[1..]) } else { none }
    :lid_interlock(_) => :lid_interlock(if event is :close_lid { :closed } else { :open })
    :dry_interlock(_) => :dry_interlock(if event is :drain { :empty } else { :wet })
    :sugar_interlock => none
  }
}

fn show(choice: Choice<Event>) {
  Console.print("{choice.event}, which advances {choice.advanced.join(", ")}")
}

fn run_until_stalled(edit plant: Runner<Scenario>) {
  loop {
    match plant.step(requests, awaits, blocks, advance, scenarios.first) {
      :chose(choice) => show(choice)
      :stalled(stall) => {
        Console.print("Stalled: {stall}")
        return
      }
    }
  }
}

// A recipe has to finish, but an interlock may wait for ever.
fn owes_work(scenario: Scenario) -> Bool { scenario is :sequence(_) }

// The tank mustn't be left full once the syrup is done.
fn is_bad(plant: Runner<Scenario>) -> Bool {
  plant.state("syrup") is none and plant.state("dry interlock") == :dry_interlock(:wet)
}

fn search(plant: Runner<Scenario>) {
  Console.print("{plant.search(requests, awaits, blocks, advance, 1_000, is_bad, owes_work)}")
}

fn syrup_plant() -> Runner<Scenario> {
  var plant = Runner<Scenario>.new()
  plant.join("lid interlock", :lid_interlock(:open))
  plant.join("dry interlock", :dry_interlock(:empty))
  plant.join("syrup", :sequence([:add("water"), :add("sugar"), :heat, :stir, :drain]))
  plant
}

fn main() {
  var plant = syrup_plant()
  run_until_stalled(edit plant)

  // An event from outside is sent, and that would fail if an interlock blocked it.
  Console.print("\nThe operator closes the lid.")
  show(plant.send("operator", :close_lid, requests, awaits, blocks, advance))
  run_until_stalled(edit plant)

  Console.print("\nTwo more recipes start, and both are careless.")
  plant.join("caramel", :sequence([:heat, :add("sugar")]))
  plant.join("brine", :sequence([:add("salt"), :stir]))
  run_until_stalled(edit plant)

  // Picking the first event would finish the syrup, but a search tries every order. It doesn't know
  // what may be sent, so here the operator joins as a scenario. One request is only enough because
  // the operator closes the lid once and nobody else requests that. See "Covering a send" in
  // README.md.
  Console.print("\nWhat if the operator may close the lid at any time?")
  var trial = syrup_plant()
  trial.join("operator", :sequence([:close_lid]))
  search(trial)

  Console.print("\nAnd with an interlock that keeps the lid open until the sugar is in?")
  trial.join("sugar interlock", :sugar_interlock)
  search(trial)
}
