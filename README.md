# scenarios
Behavioural programming for Stet. You write each rule of a system as its own small scenario, which *requests*, *awaits* or *blocks* events, and this package runs them together. Each step chooses one event that some scenario requests and none blocks, or else explains why it can't. So a game can add house rules, or a plant can add safety interlocks, without touching what's already there. A search tries every run, to find out whether a new rule clashes with the old ones.

## Start here
Add the package with `stet add DIR local/scenarios`, where DIR is this folder. You bring an event type, a state type with a case for each kind of scenario, and four functions.

```stet
import local/scenarios { Runner }

type Event = hot | cold

type Scenario =
  | pour(Event, Int)  // Requests an event this many times.
  | hold_back(Event)  // Blocks an event until the other one has happened, and then swaps them.

fn requests(scenario: Scenario) -> List<Event> {
  if scenario is :pour(event, _) { [event] } else { [] }
}

fn awaits(scenario: Scenario, _event: Event) -> Bool { scenario is :hold_back(_) }
fn blocks(scenario: Scenario, event: Event) -> Bool { scenario == :hold_back(event) }

// Returns the next state, or none to finish.
fn advance(scenario: Scenario, event: Event) -> Scenario? {
  match scenario {
    :pour(_, times) => if times > 1 { :pour(event, times - 1) } else { none }
    :hold_back(_) => :hold_back(event)
  }
}

fn main() {
  var bath = Runner<Scenario>.new()
  bath.join("hot tap", :pour(:hot, 3))
  bath.join("cold tap", :pour(:cold, 2))
  bath.join("alternate", :hold_back(:hot))
  loop {
    match bath.step(requests, awaits, blocks, advance, scenarios.first) {
      :chose(choice) => Console.print("{choice.event}")
      :stalled(stall) => {
        Console.print("{stall}")
        break
      }
    }
  }
}
```
```text
cold
hot
cold
hot
hot is requested by hot tap but blocked by alternate
```
demo/main.stet is a mixing plant with interlocks, which it also searches, and demo/tic_tac_toe.stet is a board game with a house rule.

## The calls
| Call | What it does |
|-|-|
| `join(name, state)` | Adds a scenario. It fails with `NameTaken` if one of that name is running. |
| `leave(name)` | Removes a scenario, and says whether it was running. |
| `step(requests, awaits, blocks, advance, select)` | Chooses one event, and advances the scenarios that requested or awaited it. |
| `send(sender, event, requests, awaits, blocks, advance)` | Makes an outside event happen now. It fails with `NameTaken` or `SendBlocked`. |
| `permitted(requests, blocks)` | Lists what a step could choose, such as a game's legal moves, and changes nothing. |
| `search(requests, awaits, blocks, advance, limit, is_bad, owes_work)` | Tries every run for trouble, and changes nothing. |
| `state(name)`, `names()` | Return one scenario's state, and the names of all that are running. |

A step returns one of these:
- `:chose(choice)` has the `event`, and the names of the scenarios that `advanced` and `finished`.
- `:stalled(:no_requests)` means that no scenario requests anything.
- `:stalled(:all_blocked(list))` has each requested `event`, with its `requesters` and `blockers`.

An event can be of any type that you can copy and compare with `==`, and equal events count as one. A stall can be printed if its events can.

Equal events may still differ, as 0.0 and -0.0 do, or two Sets in different orders, or two records with their own `equals`. The event is then offered as the first of its requests that no scenario blocks, and all its requesters advance on that one. If they're all blocked, the stall shows the first, and names every scenario that blocks any of them. To keep such requests apart, use a type in which they aren't equal.

An event that holds a NaN isn't equal to itself, so each request for it is a separate event, and happens separately.

## Sending an outside event
A button press, a sensor's report or a player's move can't wait its turn. `send` makes it happen at once, ahead of anything that's requested, and asks no selector. Put these lines before the bath's loop:

```stet
  sent = bath.send("guest", :cold, requests, awaits, blocks, advance)
  Console.print("{sent.event} advances {sent.advanced.join(", ")}")
  _ = bath.send("guest", :cold, requests, awaits, blocks, advance) catch refusal {
    Console.print("{refusal}")
  }
```
```text
cold advances cold tap, alternate, guest
the event sent by guest is blocked by alternate
```
The sender counts as a scenario that joins last, requests the event once and finishes on it. It needs no state, and its name is free again afterwards. What happens is the very value that was sent, and each scenario that awaits it or requests an equal event advances on it once. The answer is a `choice`, as a step gives, with the sender last in `advanced` and in `finished`.

A send that fails changes nothing. It fails with `NameTaken` if a running scenario has the sender's name. Otherwise, **if any scenario blocks that very value, it fails with `SendBlocked`,** which has the `sender` and all the `blockers`. So interlocks cover outside events too, and a scenario shouldn't block a report that has to get through. A refused event isn't kept. To have one wait until it's permitted, join a scenario that requests it.

## Selectors
A selector is given the permitted events, each with its `requesters`, and returns a position in that list. The list is never empty. It's in the order that the scenarios joined, and then in the order of their requests.

| To pick | Pass |
|-|-|
| The first | `scenarios.first` |
| The highest priority, and the first in a tie | `offered => scenarios.by_priority(offered, request => urgency(request.event))` |
| By a number that you supply, such as a random one | `offered => scenarios.by_number(offered, rng.next())` |

Unlike the other four functions, which are pure, your own selector may use ports, for example to ask a player. If it fails, the step passes that failure on, and if its position isn't in the list, the step fails with `BadSelection`. Either way nothing changes.

## Searching every run
A jam may need one rare order of events. `search` tries every permitted event at every step, starting from the runner as it stands. A *situation* is the running scenarios' names and states, and one that's reached again counts once, so a system that loops can be searched.

A search doesn't know what may be sent later, so its answer says nothing about runs with a send in them. "Covering a send", below, says how to include one.

Besides the four functions, it takes the most situations to look at, and two pure tests. `is_bad` is given a situation as a Runner. `owes_work` is given one scenario's state, and is true of a recipe but not of an interlock. Put these lines before the bath's loop:

```stet
  answer = bath.search(
    requests,
    awaits,
    blocks,
    advance,
    limit: 1_000,
    is_bad: situation => situation.names().is_empty(),
    owes_work: scenario => scenario is :pour(_, _),
  )
  Console.print("{answer}")
```
```text
cold
hot
cold
hot
stalled: hot tap owes work
hot is requested by hot tap but blocked by alternate
```
With three of cold in place of two, it prints `all clear: 7 situations`.

| The answer | What it means | What it has |
|-|-|-|
| `:bad(run)` | A run reaches a bad situation. | The run |
| `:stalled(jam)` | A run reaches a stall while some scenario owes work. | The `run`, all those `owing`, and the `stall` that a step would give |
| `:starved(found)` | After a run, a scenario owes work and no run ever advances it, though other events go on. | The `run`, all those `starved`, and in `blocked` each event that they request, as a stall would list it |
| `:all_clear(count)` | Every situation was seen, and none has any of these problems. | How many there are |
| `:gave_up(coverage)` | There are more situations than the limit, and none of those looked at is bad or stalled. Starvation wasn't checked. | How many `situations` were looked at, and the greatest `run_length` up to which every run was seen not to be bad or stalled |

**A search that gave up says nothing about starvation,** so a scenario may be starved from the very start. With three of cold and a limit of 6, the bath's search prints:
```text
gave up after 6 situations: no run of up to 5 events is bad or stalled, and starvation wasn't checked
```

A limit below 1 fails with `BadLimit`. An answer can be printed if its events can, and its names are in the order of joining.

A run has its `events`, and the `situation` at its end, which is a Runner that you can read or take steps from. Its `positions` are what a selector returns to take each event, which helps if an event holds a NaN and can't be found with `==`.

Shorter runs come first, and runs of equal length go by their first differing event, in the order that a selector is offered them. The search reports the first situation that's bad or stalled, with the first run that reaches it, and one that's both is bad. A stall where nobody owes work, such as a game's end, is fine. Starvation is only looked for once every situation has been seen, with none bad or stalled. A scenario that some run can still advance isn't starved, even if a selector could put it off for ever, or its state would stay the same. **So a jammed recipe that also awaits a clock's tick isn't reported,** since each tick advances it.

**The state type** has to be one that can be copied and be a Map's key. Integers, Bools, Texts, and Lists, records and variants of those all can. It can't hold a float, a Map, a Set or a record with its own `equals`, so use a Decimal or a sorted List in their place. A state that only grows, such as a count of ticks, makes situations without end, and the search never says all clear. Events need nothing more than a step does, and nor does a program that doesn't search.

Under `must not panic`, Stet lets no code compare or hash a type that contains itself, since that could use up the stack. So there, a searched state can't be of such a type, and nor can any event. `must only panic explicitly` allows both.

### Covering a send
To have a search cover an event that may be sent, join a scenario that stands in for the sender. It requests the event, blocks nothing and owes no work. `is_bad` should ignore it, since it isn't there in the real system.
- **The stand-in has to go on requesting the event for as long as it may still be sent.** The simplest one requests it for ever, and advances to the same state. One that requests it once also finishes on another scenario's equal request. So the search would miss a guest's knock that's sent after the postman's, and could say all clear.
- **It's only sure to cover the send if equal events are always the same value.** A search takes just the first of equal requests that isn't blocked, while a send makes its very value happen. So if orders for the same dish are equal, an earlier mild order hides the stand-in's spicy one. Use a type in which they aren't equal.
- **The search then counts on the event,** so a system that's only waiting for it isn't reported as stalled or starved. To see what happens if it's never sent, search without the stand-in too.

## Cost
A step compares each request with the distinct events before it, and tests each distinct event against the scenarios. A repeat of a blocked event is first tested against that event's blocker, and against the rest only if it gets past that one. With one distinct request each, it takes about a microsecond for 20 scenarios, a millisecond for 1,000, and a tenth of a second for 10,000. A million scenarios that request the same event take a third of a second. 100,000 distinct events take about 8 seconds, even if one scenario requests them all.

A stall costs more, since it tests every request against every scenario to find all the blockers. If they all request the same event, that takes under a millisecond for 1,000 scenarios, and 3 seconds for 100,000. To see whether a large system has stalled without asking why, call `permitted`.

A send visits each scenario three or four times, and doesn't compare their requests with one another. It takes a quarter of a millisecond for 10,000 scenarios, and half a second to advance a million.

`leave` visits every scenario, so calling it for each of 10,000 takes a third of a second, and for each of 100,000 about 40 seconds. To end a crowd at once, have them await an event and finish on it.

A search calls `permitted` once for each situation, and copies and hashes the whole situation for each event that's permitted there. So its time grows with situations × permitted events × the size of a situation. It keeps every situation, up to one more than the limit, and a number for each step between them. Independent scenarios multiply the situations: five sequences of nine events have 100,000. With an Int for each state, those take a third of a second, and the million of six sequences take 5 seconds. With a List of Texts for each state, the 100,000 take 2 seconds and 200 MB.

In a test or under `stet run`, a large search may have Stet note that it's skipping slow checks of contracts. The package's are proved, so a build or a release doesn't run them.

## What's proved
These hold whatever your four functions and your selector return. "Where the proofs stop", below, says which types they're checked with, and what they leave out for a NaN.
- A chosen event is the very value that some scenario requested, and no scenario blocks it.
- Exactly the scenarios that requested an equal event or awaited it advance, each to the state that `advance` gives it, and the rest are unchanged. The result names those that advanced and finished.
- A step stalls exactly when every request is blocked. A step that stalls or fails changes nothing.
- A stall says that there are no requests only if that's so. Otherwise it has every requested event and no other, with exactly the scenarios that request an equal event, and exactly those that block any of those requests.
- `permitted` only has events that are requested and not blocked, each with exactly its requesters. It has an equal event for every request that isn't blocked.
- A send fails with `NameTaken` if its sender's name is in use, or else with `SendBlocked` if some scenario blocks its event. A send that fails changes nothing.
- Any other send succeeds, and the very value that was sent happens. Exactly the scenarios that request an equal event or await it advance, each to the state that `advance` gives it, and the rest are unchanged. The result names those that advanced and finished, and the sender once, last in both lists.
- `join` fails only for a name that's in use, and neither it nor `leave` changes another scenario's state.
- `names()` has exactly the scenarios that have a `state`, once each. `join` adds its name at the end, and `leave`, `step` and `send` keep the remaining names in order.
- Each list of requesters, of a stall's blockers, and of those that advanced or finished is in that order too, with no name twice.
- `permitted` and a stall list their events in the order that they were first requested, and no two are equal.

These are proved for a selector that returns a position, which may be any number (proved.stet):
- The selector is offered what `permitted` lists. The step takes the event at that position, and fails only if there's none.
- While a scenario goes on blocking an event, that event never happens, however many steps are taken, whatever is sent, and whichever others join or leave. An equal event that it doesn't block still can, so a block on just -0.0 doesn't stop 0.0.

These are proved of `search`, whatever your six functions return, as long as equal events are always the same value. That leaves out events that hold a float, a Map, a Set or a record with its own `equals`.
- If it says all clear, then no run of permitted events ends in a situation that's bad, stalled while a scenario owes work, or has a starved scenario. A run is made of steps alone, so this says nothing about what follows a later `send`, `join` or `leave`.
- A reported run's events are permitted in turn, and end in the reported situation.
- If it says bad, then `is_bad` is true of that situation.
- If it says stalled, then every request there is blocked, and the situation isn't bad. The answer names exactly those that owe work, and explains the stall as a step would.
- If it says starved, then other events can still happen there. The answer names exactly those that are starved, and lists just the events that they request, each with exactly its requesters and blockers.
- It fails exactly when the limit is below 1. It can't change the runner, which it only reads.

Nothing is proved about when a search gives up. That's only tested.

The search's claims use their own definition of a step (search_terms.stet). proved.stet proves that `permitted` and `step` keep to it, and that after all clear, real steps to any positions never reach a bad situation, or stall while a scenario owes work.

`first` is proved to pick the first, and `by_priority` the first of the highest. `by_number` picks the number modulo the length of the list, so consecutive numbers take each event in turn. The package's own code never panics, unless you call a ready-made selector yourself with an empty list, or a state or an event is nested so deeply that comparing it uses up the stack.

### Where the proofs stop
Generic code is proved one type at a time. These proofs are checked with Int for the states, and with three types of event: Int, F64, and a record whose own `equals` ignores a field. Those of `step` are also checked with the two demos' types and functions, those of `send` with the mixing plant's, and those of the selectors with Int events. Those of `search` are checked with Int states and events, and with the mixing plant's types and functions. They take it that `is_bad` can't tell apart two runners with the same names and states in the same order.

The code is the same for your types, but it relies on their `==`. If `a == b`, then `b == a` has to hold, and `a` and `b` have to equal the same events. Nothing is promised for an `equals` that breaks this, such as one that allows a tolerance.

An event that isn't equal to itself, such as a NaN, is still only chosen if it's requested and not blocked, and a step still only stalls if every request is blocked. But it isn't proved who's listed as its requesters, who advances on it, where it comes in a list, or how often it's listed. The proofs of `send` do cover such an event, which equals nobody's request.

## What's only tested
- That of several equal requests, the one that's offered is the first that isn't blocked, and the one that a stall shows is the first (tests/equal_events.tests).
- That each request for a NaN is listed in its place with its one requester, and advances just that scenario and those that await it (tests/floats.tests).
- That a selector is asked once, and not at all in a stall, and that its own failure reaches the caller.
- What a failure holds, such as a refused send's blockers, and the text that a stall, a search's answer or a failure prints.
- That a search reports the first problem by the first run, and only gives up when there are more situations than the limit. The same goes for the numbers in its answers, a run's `positions` and the order of a starved scenario's events. tests/search_model.tests compares all of those with a plain model, on generated systems.
- The advice on covering a send (tests/stand_in.tests). On generated systems, a search with a stand-in that requests for ever reaches just the situations that steps and real sends can (tests/search_model.tests).
- A search whose events are floats, on two examples (tests/search.tests).
- That a separate project which searches can be released, as a program or for JavaScript, with or without a `must` line (test/release_examples.sh). test/release_types.sh tries nine pairs of state and event types.
- That a search of 100,000 situations takes under ten seconds (test/large_search.stet).
- That 1,000 sends past 10,000 scenarios take under ten seconds (test/large_send.stet).
- That a step which chooses an event stays fast when 100,000 scenarios request the same one, whether or not that one is blocked. test/large_stall.stet runs a stall of that size.

tests/model.tests also compares the package with a plain model, on generated scenarios and on crowds with over a thousand scenarios or events.

Two things are checked at run time: that the selector's position is in the list, and that a ready-made selector's list isn't empty.
