// A mixing plant. Its recipes know nothing about safety, and its interlocks know nothing about the
// recipes.
import scenarios { Runner }

type Event = add(Text) | stir | heat | drain | close_lid | open_lid

type Scenario =
  // Requests each of its events in turn, and then finishes.
  | sequence(List<Event>)
  // Nothing is stirred or heated while the lid is open, and nothing is added while it's closed.
  | lid_interlock(Lid)
  // An empty tank is never heated.
  | dry_interlock(Tank)

type Lid = open | closed
type Tank = empty | wet

fn requests(scenario: Scenario) -> List<Event> {
  if scenario is :sequence(events) { events.first_items(1) } else { [] }
}

table awaits(scenario: Scenario, event: Event) -> Bool {
  :lid_interlock(_) | :close_lid or :open_lid => true
  :dry_interlock(_) | :add(_) or :drain       => true
  _                 | _                       => false
}

table blocks(scenario: Scenario, event: Event) -> Bool {
  :lid_interlock(:open)   | :stir or :heat => true
  :lid_interlock(:closed) | :add(_)        => true
  :dry_interlock(:empty)  | :heat          => true
  _                       | _              => false
}

fn advance(scenario: Scenario, event: Event) -> Scenario? {
  match scenario {
    :sequence(events) => if events.size > 1 { :sequence(events[1..]) } else { none }
    :lid_interlock(_) => :lid_interlock(if event is :close_lid { :closed } else { :open })
    :dry_interlock(_) => :dry_interlock(if event is :drain { :empty } else { :wet })
  }
}

fn run_until_stalled(edit plant: Runner<Scenario>) {
  loop {
    match plant.step(requests, awaits, blocks, advance, scenarios.first) {
      :chose(choice) => Console.print("{choice.event}, which advances {choice.advanced.join(", ")}")
      :stalled(stall) => {
        Console.print("Stalled: {stall}")
        return
      }
    }
  }
}

fn main() {
  var plant = Runner<Scenario>.new()
  plant.join("lid interlock", :lid_interlock(:open))
  plant.join("dry interlock", :dry_interlock(:empty))
  plant.join("syrup", :sequence([:add("water"), :add("sugar"), :heat, :stir, :drain]))
  run_until_stalled(edit plant)

  // An event from outside comes in as a scenario that requests it, so the interlocks cover it too.
  Console.print("\nThe operator closes the lid.")
  plant.join("operator", :sequence([:close_lid]))
  run_until_stalled(edit plant)

  Console.print("\nTwo more recipes start, and both are careless.")
  plant.join("caramel", :sequence([:heat, :add("sugar")]))
  plant.join("brine", :sequence([:add("salt"), :stir]))
  run_until_stalled(edit plant)
}
