# scenarios
Behavioural programming for Stet. You write each rule of a system as its own small scenario, which *requests*, *awaits* or *blocks* events, and this package runs them together. Each step chooses one event that some scenario requests and none blocks, or else explains why it can't. So a game can add house rules, or a plant can add safety interlocks, without touching what's already there.

## Start here
Add the package with `stet add DIR local/scenarios`, where DIR is this folder. You bring an event type, a state type with a case for each kind of scenario, and four functions.

```stet
import local/scenarios { Runner }

type Event = hot | cold

type Scenario =
  | pour(Event, Int)  // Requests an event this many times.
  | hold_back(Event)  // Blocks an event until the other one has happened, and then swaps them.

fn requests(scenario: Scenario) -> List<Event> {
  if scenario is :pour(event, _) { [event] } else { [] }
}

fn awaits(scenario: Scenario, _event: Event) -> Bool { scenario is :hold_back(_) }
fn blocks(scenario: Scenario, event: Event) -> Bool { scenario == :hold_back(event) }

// Returns the next state, or none to finish.
fn advance(scenario: Scenario, event: Event) -> Scenario? {
  match scenario {
    :pour(_, times) => if times > 1 { :pour(event, times - 1) } else { none }
    :hold_back(_) => :hold_back(event)
  }
}

fn main() {
  var bath = Runner<Scenario>.new()
  bath.join("hot tap", :pour(:hot, 3))
  bath.join("cold tap", :pour(:cold, 2))
  bath.join("alternate", :hold_back(:hot))
  loop {
    match bath.step(requests, awaits, blocks, advance, scenarios.first) {
      :chose(choice) => Console.print("{choice.event}")
      :stalled(stall) => {
        Console.print("{stall}")
        break
      }
    }
  }
}
```
```text
cold
hot
cold
hot
hot is requested by hot tap but blocked by alternate
```
demo/main.stet is a mixing plant with interlocks, and demo/tic_tac_toe.stet is a board game with a house rule.

## The calls
| Call | What it does |
|-|-|
| `join(name, state)` | Adds a scenario. It fails with `NameTaken` if one of that name is running. |
| `leave(name)` | Removes a scenario, and says whether it was running. |
| `step(requests, awaits, blocks, advance, select)` | Chooses one event, and advances the scenarios that requested or awaited it. |
| `permitted(requests, blocks)` | Lists what a step could choose, such as a game's legal moves, and changes nothing. |
| `state(name)`, `names()` | Return one scenario's state, and the names of all that are running. |

A step returns one of these:
- `:chose(choice)` has the `event`, and the names of the scenarios that `advanced` and `finished`.
- `:stalled(:no_requests)` means that no scenario requests anything.
- `:stalled(:all_blocked(list))` has each requested `event`, with its `requesters` and `blockers`.

An event can be of any type that you can copy and compare with `==`, and equal events count as one. A stall can be printed if its events can.

Equal events may still differ, as 0.0 and -0.0 do, or two Sets in different orders, or two records with their own `equals`. The event is then offered as the first of its requests that no scenario blocks, and all its requesters advance on that one. If they're all blocked, the stall shows the first, and names every scenario that blocks any of them. To keep such requests apart, use a type in which they aren't equal.

An event that holds a NaN isn't equal to itself, so each request for it is a separate event, and happens separately.

To bring in an event from outside, such as a player's move, join a scenario that requests it once and then finishes. If it's blocked, it waits until it isn't, so `leave` it to refuse the move.

## Selectors
A selector is given the permitted events, each with its `requesters`, and returns a position in that list. The list is never empty. It's in the order that the scenarios joined, and then in the order of their requests.

| To pick | Pass |
|-|-|
| The first | `scenarios.first` |
| The highest priority, and the first in a tie | `offered => scenarios.by_priority(offered, request => urgency(request.event))` |
| By a number that you supply, such as a random one | `offered => scenarios.by_number(offered, rng.next())` |

Unlike the other four functions, which are pure, your own selector may use ports, for example to ask a player. If it fails, the step passes that failure on, and if its position isn't in the list, the step fails with `BadSelection`. Either way nothing changes.

## Cost
A step compares each request with the distinct events before it, and tests each distinct event against the scenarios. A repeat of a blocked event is first tested against that event's blocker, and against the rest only if it gets past that one. With one distinct request each, it takes about a microsecond for 20 scenarios, a millisecond for 1,000, and a tenth of a second for 10,000. A million scenarios that request the same event take a third of a second. 100,000 distinct events take about 8 seconds, even if one scenario requests them all.

A stall costs more, since it tests every request against every scenario to find all the blockers. If they all request the same event, that takes under a millisecond for 1,000 scenarios, and 3 seconds for 100,000. To see whether a large system has stalled without asking why, call `permitted`.

`leave` visits every scenario, so calling it for each of 10,000 takes a third of a second, and for each of 100,000 about 40 seconds. To end a crowd at once, have them await an event and finish on it.

## What's proved
These hold whatever your four functions and your selector return:
- A chosen event is the very value that some scenario requested, and no scenario blocks it.
- Exactly the scenarios that requested an equal event or awaited it advance, each to the state that `advance` gives it, and the rest are unchanged. The result names those that advanced and finished.
- A step stalls exactly when every request is blocked. A step that stalls or fails changes nothing.
- A stall says that there are no requests only if that's so. Otherwise it has every requested event and no other, with exactly the scenarios that request an equal event, and exactly those that block any of those requests.
- `permitted` only has events that are requested and not blocked, each with exactly its requesters. It has an equal event for every request that isn't blocked.
- `join` fails only for a name that's in use, and neither it nor `leave` changes another scenario's state.
- `names()` has exactly the scenarios that have a `state`, once each. `join` adds its name at the end, and `leave` and `step` keep the remaining names in order.
- Each list of requesters, of blockers, and of those that advanced or finished is in that order too, with no name twice.
- `permitted` and a stall list their events in the order that they were first requested, and no two are equal.

These are proved for a selector that returns a position, which may be any number (proved.stet):
- The selector is offered what `permitted` lists. The step takes the event at that position, and fails only if there's none.
- While a scenario goes on blocking an event, that event never happens, however many steps are taken and whichever others join or leave. An equal one that it doesn't block still can.

`first` is proved to pick the first, and `by_priority` the first of the highest. `by_number` picks the number modulo the length of the list, so consecutive numbers take each event in turn. The package's own code never panics, unless you call a ready-made selector yourself with an empty list.

### Where the proofs stop
Generic code is proved one type at a time. These proofs are checked with Int for the states, and with three types of event: Int, F64, and a record whose own `equals` ignores a field. Those of `step` are also checked with the two demos' types and functions, and those of the selectors with Int events.

The code is the same for your types, but it relies on their `==`. If `a == b`, then `b == a` has to hold, and `a` and `b` have to equal the same events. Nothing is promised for an `equals` that breaks this, such as one that allows a tolerance.

An event that isn't equal to itself, such as a NaN, is still only chosen if it's requested and not blocked, and a step still only stalls if every request is blocked. But it isn't proved who's listed as its requesters, who advances on it, where it comes in a list, or how often it's listed.

## What's only tested
- That of several equal requests, the one that's offered is the first that isn't blocked, and the one that a stall shows is the first (tests/equal_events.tests).
- That each request for a NaN is listed in its place with its one requester, and advances just that scenario and those that await it (tests/floats.tests).
- That a selector is asked once, and not at all in a stall, and that its own failure reaches the caller.
- What a failure holds, and the text that a stall or a failure prints.
- That a step which chooses an event stays fast when 100,000 scenarios request the same one, whether or not that one is blocked. test/large_stall.stet runs a stall of that size.

tests/model.tests also compares the package with a plain model, on generated scenarios and on crowds with over a thousand scenarios or events.

Two things are checked at run time: that the selector's position is in the list, and that a ready-made selector's list isn't empty.
