# scenarios
Behavioural programming for Stet. You write each rule of a system as its own small scenario, which *requests*, *awaits* or *blocks* events, and this package runs them together. Each step chooses one event that some scenario requests and none blocks, or else explains why it can't. So a game can add house rules, or a plant can add safety interlocks, without touching what's already there.

## Start here
Add the package with `stet add DIR local/scenarios`, where DIR is this folder. You bring an event type, a state type with a case for each kind of scenario, and four functions.

```stet
import local/scenarios { Runner }

type Event = hot | cold

type Scenario =
  | pour(Event, Int)  // Requests an event this many times.
  | hold_back(Event)  // Blocks an event until the other one has happened, and then swaps them.

fn requests(scenario: Scenario) -> List<Event> {
  if scenario is :pour(event, _) { [event] } else { [] }
}

fn awaits(scenario: Scenario, _event: Event) -> Bool { scenario is :hold_back(_) }
fn blocks(scenario: Scenario, event: Event) -> Bool { scenario == :hold_back(event) }

// Returns the next state, or none to finish.
fn advance(scenario: Scenario, event: Event) -> Scenario? {
  match scenario {
    :pour(_, times) => if times > 1 { :pour(event, times - 1) } else { none }
    :hold_back(_) => :hold_back(event)
  }
}

fn main() {
  var bath = Runner<Scenario>.new()
  bath.join("hot tap", :pour(:hot, 3))
  bath.join("cold tap", :pour(:cold, 2))
  bath.join("alternate", :hold_back(:hot))
  loop {
    match bath.step(requests, awaits, blocks, advance, scenarios.first) {
      :chose(choice) => Console.print("{choice.event}")
      :stalled(stall) => {
        Console.print("{stall}")
        break
      }
    }
  }
}
```
```text
cold
hot
cold
hot
hot is requested by hot tap but blocked by alternate
```
demo/main.stet is a mixing plant with interlocks, and demo/tic_tac_toe.stet is a board game with a house rule.

## The calls
| Call | What it does |
|-|-|
| `join(name, state)` | Adds a scenario. It fails with `NameTaken` if one of that name is running. |
| `leave(name)` | Removes a scenario, and says whether it was running. |
| `step(requests, awaits, blocks, advance, select)` | Chooses one event, and advances the scenarios that requested or awaited it. |
| `permitted(requests, blocks)` | Lists what a step could choose, such as a game's legal moves, and changes nothing. |
| `state(name)`, `names()` | Return one scenario's state, and the names of all that are running. |

A step returns one of these:
- `:chose(choice)` has the `event`, and the names of the scenarios that `advanced` and `finished`.
- `:stalled(:no_requests)` means that no scenario requests anything.
- `:stalled(:all_blocked(list))` has each requested `event`, with its `requesters` and `blockers`.

An event can be of any type that you can copy and compare with `==`, and equal events count as one. A stall can be printed if its events can.

Equal events may still differ, as 0.0 and -0.0 do, or two records with their own `equals`. The event is then offered as the first of its requests that no scenario blocks, and all its requesters advance on that one. If they're all blocked, the stall shows the first, and that one's blockers. To keep such requests apart, use a type in which they aren't equal.

To bring in an event from outside, such as a player's move, join a scenario that requests it once and then finishes. If it's blocked, it waits until it isn't, so `leave` it to refuse the move.

## Selectors
A selector is given the permitted events, each with its `requesters`, and returns a position in that list. The list is never empty. It's in the order that the scenarios joined, and then in the order of their requests.

| To pick | Pass |
|-|-|
| The first | `scenarios.first` |
| The highest priority, and the first in a tie | `offered => scenarios.by_priority(offered, request => urgency(request.event))` |
| By a number that you supply, such as a random one | `offered => scenarios.by_number(offered, rng.next())` |

Unlike the other four functions, which are pure, your own selector may use ports, for example to ask a player. If it fails, the step passes that failure on, and if its position isn't in the list, the step fails with `BadSelection`. Either way nothing changes.

## Cost
A step compares each request with the distinct events before it, and tests each distinct event against the scenarios. With one distinct request each, it takes about a microsecond for 20 scenarios, a millisecond for 1,000, and a tenth of a second for 10,000. A million scenarios that request the same event take a third of a second.

## What's proved
These hold whatever your four functions and your selector return:
- A chosen event was requested by some scenario and blocked by none.
- Exactly the scenarios that requested or awaited it advance, each to the state that `advance` gives it, and the rest are unchanged. The result names those that advanced and finished.
- A step stalls exactly when no request is permitted. A step that stalls or fails changes nothing.
- A stall says that there are no requests only if that's so. Otherwise it has every requested event and no other, with exactly its requesters and blockers.
- `permitted` has exactly the events that are requested and not blocked, with exactly their requesters.
- `join` fails only for a name that's in use, and neither it nor `leave` changes another scenario's state.

These are proved for a selector that returns a position, which may be any number (proved.stet):
- The selector is offered what `permitted` lists. The step takes the event at that position, and fails only if there's none.
- While a scenario goes on blocking an event, that event never happens, however many steps are taken and whichever others join or leave.

`by_priority` is proved to pick the first of the highest, and `by_number` to pick a position in the list. The package's own code never panics, unless you call a ready-made selector yourself with an empty list.

The proofs are checked with Int for the states and events, and those of `step` also with the two demos' types and functions. The code is generic, so it's the same for your types. An event that isn't equal to itself, such as a NaN, is outside the proofs.

## What's only tested
The order of scenarios, events and names, that no list has an entry twice, that `by_number` spreads its picks evenly, and the text that a stall or a failure prints. tests/model.tests compares the package with a plain model on generated scenarios.
