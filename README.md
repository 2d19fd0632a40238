# scenarios
This Stet package builds a system out of independent rules, in the style called behavioural programming. You write each rule as a small *scenario*, which *requests*, *awaits* or *blocks* events, and the package runs them together. Each step chooses one event that some scenario requests and none blocks, or else explains why it can't.

So a game can add house rules, or a plant can add safety interlocks, without touching what's already there. A search then tries every run, to find out whether a new rule clashes with the old ones.

## Start here
Make a project and add the package to it, where DIR is this folder:
```sh
stet new bath tool empty
cd bath
stet add DIR local/scenarios
```
You bring an event type, a state type with a case for each kind of scenario, and four functions. This bath has two taps, and a rule that hot and cold take turns. Save it as src/main.stet, and run it with `stet run`.

```stet
import local/scenarios { Runner }

type Event = hot | cold

type Scenario =
  | pour(Event, Int)  // Requests an event this many times.
  | hold_back(Event)  // Blocks an event until the other one has happened, and then swaps them.

fn requests(scenario: Scenario) -> List<Event> {
  if scenario is :pour(event, _) { [event] } else { [] }
}

fn awaits(scenario: Scenario, _event: Event) -> Bool { scenario is :hold_back(_) }
fn blocks(scenario: Scenario, event: Event) -> Bool { scenario == :hold_back(event) }

// Returns the next state, or none to finish.
fn advance(scenario: Scenario, event: Event) -> Scenario? {
  match scenario {
    :pour(_, times) => if times > 1 { :pour(event, times - 1) } else { none }
    :hold_back(_) => :hold_back(event)
  }
}

fn new_bath(colds: Int) -> Runner<Scenario> {
  var bath = Runner<Scenario>.new()
  bath.join("hot tap", :pour(:hot, 3))
  bath.join("cold tap", :pour(:cold, colds))
  bath.join("alternate", :hold_back(:hot))
  bath
}

fn main() {
  var bath = new_bath(colds: 2)
  loop {
    match bath.step(requests, awaits, blocks, advance, scenarios.first) {
      :chose(choice) => Console.print("{choice.event}")
      :stalled(stall) => {
        Console.print("{stall}")
        break
      }
    }
  }
}
```
```text
cold
hot
cold
hot
hot is requested by hot tap but blocked by alternate
```
Each later example takes the place of this `main`. There are two larger ones in this folder: demo/main.stet is a mixing plant with interlocks, and demo/tic_tac_toe.stet is a board game with a house rule.

## The calls
| Call | What it does |
|-|-|
| `join(name, state)` | Adds a scenario. It fails with `NameTaken` if one of that name is running. |
| `leave(name)` | Removes a scenario, and says whether it was running. |
| `step(requests, awaits, blocks, advance, select)` | Chooses one event, and advances the scenarios that requested or awaited it. |
| `send(sender, event, requests, awaits, blocks, advance)` | Makes an outside event happen now. |
| `permitted(requests, blocks)` | Lists what a step could choose, such as a game's legal moves, and changes nothing. |
| `search(requests, awaits, blocks, advance, limit, is_bad, owes_work)` | Tries every run for trouble, and changes nothing. |
| `state(name)`, `names()` | Return one scenario's state, and the names of all that are running. |

A step returns one of these:
- `:chose(choice)` has the `event`, and the names of the scenarios that `advanced` and `finished`.
- `:stalled(:no_requests)` means that no scenario requests anything.
- `:stalled(:all_blocked(list))` has each requested `event`, with its `requesters` and `blockers`.

An event can be of any type that you can copy and compare with `==`. Names are always listed in the order that their scenarios joined. A stall or a search's answer can be printed if its events can.

## Selectors
A step's last argument picks the event. It's given the permitted events, each with its `requesters`, and returns a position in that list. The list is never empty. It's in the order that the scenarios joined, and then in the order of their requests.

| To pick | Pass |
|-|-|
| The first | `scenarios.first` |
| The first with the highest priority, here the most requesters | `offered => scenarios.by_priority(offered, request => request.requesters.size)` |
| By a number that you supply, here a random one | `offered => scenarios.by_number(offered, Random.below(1_000_000))` |

The other four functions are pure, but your own selector may use ports, for example to ask a player. If it fails, the step passes that failure on, and if its position isn't in the list, the step fails with `BadSelection`. Either way nothing changes.

## Sending an outside event
A button press or a sensor's report can't wait its turn. `send` makes it happen at once, ahead of anything that's requested, and asks no selector.

```stet
fn main() {
  var bath = new_bath(colds: 2)
  sent = bath.send("guest", :cold, requests, awaits, blocks, advance)
  Console.print("{sent.event} advances {sent.advanced.join(", ")}")
  _ = bath.send("guest", :cold, requests, awaits, blocks, advance) catch refusal {
    Console.print("{refusal}")
  }
}
```
```text
cold advances cold tap, alternate, guest
the event sent by guest is blocked by alternate
```
The sender counts as a scenario that joins last, requests the event once and finishes on it. It needs no state, and its name is free again afterwards. The answer is a `choice`, as a step gives.

A send fails with `NameTaken` if a running scenario has the sender's name. Otherwise, **if any scenario blocks the event, it fails with `SendBlocked`,** which has the `sender` and all the `blockers`. So a scenario shouldn't block a report that has to get through. A refused event changes nothing, and isn't kept. To have one wait until it's permitted, join a scenario that requests it.

## Searching every run
A jam may need one rare order of events. `search` tries every permitted event at every step, starting from the runner as it stands. A *situation* is the running scenarios' names and states, and one that's reached again counts once, so a system that loops can be searched.

Besides the four functions, it takes a `limit` on the situations to look at, and two pure tests. `is_bad` is given a situation as a Runner. `owes_work` is given one scenario's state, and is true of a recipe but not of an interlock.

```stet
fn main() {
  for (colds, limit) in [(2, 1_000), (3, 1_000), (3, 6)] {
    answer = new_bath(colds).search(
      requests,
      awaits,
      blocks,
      advance,
      limit,
      is_bad: situation => situation.names().is_empty(),
      owes_work: scenario => scenario is :pour(_, _),
    )
    Console.print("With {colds} of cold and a limit of {limit}:\n{answer}")
  }
}
```
```text
With 2 of cold and a limit of 1000:
cold
hot
cold
hot
stalled: hot tap owes work
hot is requested by hot tap but blocked by alternate
With 3 of cold and a limit of 1000:
all clear: 7 situations
With 3 of cold and a limit of 6:
gave up after 6 situations: no run of up to 5 events is bad or stalled, and starvation wasn't checked
```

| The answer | What it means | What it has |
|-|-|-|
| `:bad(run)` | A run reaches a bad situation. | The run |
| `:stalled(jam)` | A run reaches a stall while some scenario owes work. | The `run`, all those `owing`, and the `stall` that a step would give |
| `:starved(found)` | After a run, a scenario owes work and no run ever advances it, though other events go on. | The `run`, all those `starved`, and in `blocked` each event that they request, as a stall would list it |
| `:all_clear(count)` | Every situation was seen, and none has any of these problems. | How many there are |
| `:gave_up(coverage)` | There are more situations than the limit, and none of those looked at is bad or stalled. | How many `situations` were looked at, and the greatest `run_length` up to which no run is bad or stalled |

A run has its `events`, the `positions` that a selector returns to take them, and the `situation` at its end, which is a Runner that you can read or take steps from. A limit below 1 fails with `BadLimit`.

The search reports the first situation that's bad or stalled, with the first run that reaches it, and one that's both is bad. Shorter runs come first, and runs of equal length go by their first differing event, in the order that a selector is offered them. Starvation is only looked for once every situation has been seen, with none bad or stalled.

To be searched, a state has to be of a type that can be copied and be a Map's key. Integers, Bools, Texts, and Lists, records and variants of those all can. It can't hold a float, a Map, a Set or a record with its own `equals`, so use a Decimal or a sorted List in their place.

### What an answer doesn't cover
- **A search says nothing about what follows a later `send`, `join` or `leave`,** since its runs are made of steps alone. The next section says how to include a send.
- **A search that gave up says nothing about starvation,** so a scenario may be starved from the very start. A state that only grows, such as a count of ticks, makes situations without end, and the search never says all clear.
- **A scenario that some run can still advance isn't starved,** even if a selector could put it off for ever, or its state would stay the same. So a jammed recipe that also awaits a clock's tick isn't reported, since each tick advances it.
- **A stall where nobody owes work isn't reported,** since it may be a game's end.
- **Of equal requests, only the one that a step would offer is tried.** That matters only if they can be told apart, as "Rare cases" explains.

### Covering a send
To have a search cover an event that may be sent, join a scenario that stands in for the sender. It requests the event, blocks nothing and owes no work. `is_bad` should ignore it, since it isn't there in the real system.
- **The stand-in has to go on requesting the event for as long as it may still be sent.** The simplest one requests it for ever, and advances to the same state. One that requests it once also finishes on another scenario's request for it. So the search would miss a guest's knock that's sent after the postman's, and could say all clear.
- **The search then counts on the event,** so a system that's only waiting for it isn't reported as stalled or starved. To see what happens if it's never sent, search without the stand-in too.
- **It's only sure to cover the send if equal events are always the same value.** "Rare cases" has an example.

## What's proved
These lists are for ordinary events, which are equal only if they're the same value. "Rare cases" says what's proved of the others.

These hold whatever your four functions and your selector return:
- A chosen event was requested by some scenario, and is blocked by none.
- When an event is chosen or sent, exactly the scenarios that requested or awaited it advance, each to the state that `advance` gives it, and the rest are unchanged. The result names those that advanced and finished, with any sender last in both lists.
- A step stalls exactly when every request is blocked. The stall says that there are no requests only if that's so. Otherwise it lists just the requested events, each with exactly its requesters and blockers.
- `permitted` lists just the events that are requested and not blocked, each with exactly its requesters.
- A send fails with `NameTaken` if its sender's name is in use, or else with `SendBlocked` if its event is blocked. Otherwise its event happens.
- A stall changes nothing, and nor does a step or a send that fails.
- `join` fails only for a name that's in use, and neither it nor `leave` changes another scenario's state.
- `names()` has exactly the running scenarios, in the order that they joined. Each list of requesters, of a stall's blockers, and of those that advanced or finished is in that order too, with no name twice.
- `permitted` and a stall list each event once, in the order that they were first requested.

These hold for a selector that returns a position, which may be any number:
- The selector is offered what `permitted` lists. The step takes the event at that position, and fails only if there's none.
- While a scenario goes on blocking an event, that event never happens, however many steps are taken, whatever is sent, and whichever others join or leave.

These hold of `search`, whatever your six functions return:
- If it says all clear, then no run of steps ends in a situation that's bad, stalled while a scenario owes work, or has a starved scenario.
- A reported run's events are permitted in turn, and end in the reported situation.
- That situation has the reported problem. A stall names exactly those that owe work, and is explained as a step would explain it. Starvation names exactly those that are starved, and just the events that they request, with their requesters and blockers.
- A situation that's reported as stalled isn't bad, and one that's reported as starved isn't stalled.
- It fails exactly when the limit is below 1. It can't change the runner, which it only reads.

The search's claims use their own definition of a step, and `permitted` and `step` are proved to keep to it. They take it that `is_bad` can't tell apart two runners with the same names and states in the same order.

`first` is proved to pick the first, `by_priority` the first of the highest, and `by_number` the number modulo the length of the list. The package's own code never panics, unless you call one of those yourself with an empty list, or a state or an event is nested so deeply that comparing it uses up the stack.

Stet proves generic code one type at a time, though the code is the same for your types. These proofs are checked with Int states, and with events that are Ints, F64s, or records whose own `equals` ignores a field. Those of `search` and the selectors use only Int events. The two demos' types and functions are checked too, for the calls that they make.

## What's only tested
- Nothing is proved about when a search gives up. Tests compare that with a plain model on generated systems, along with which problem and run it reports first, the numbers in its answers, a run's `positions` and the order of a starved scenario's events.
- Tests check that a selector is asked once, and not at all in a stall, and that its own failure reaches the caller.
- They check what a failure holds, such as a refused send's blockers, and all the text that's printed.
- They check the advice on covering a send, by comparing a stand-in with real sends on generated systems.
- Scripts run this page's examples, and release separate projects that search, as programs and for JavaScript, with nine pairs of types and under each `must` line.
- A search of 100,000 situations has to take under ten seconds, and so do 1,000 sends past 10,000 scenarios. A step and a stall are also tried with 100,000 scenarios.

Steps and sends are compared with a plain model too. Two things are checked at run time: that a selector's position is in the list, and that a ready-made selector's list isn't empty.

## Rare cases
You can skip this section unless an event holds a float, a Map, a Set or a record with its own `equals`, or one of your types contains itself.

### Equal events that can be told apart
Equal events count as one, though they may still differ, as 0.0 and -0.0 do, or two Sets in different orders. To keep such requests apart, use a type in which they aren't equal. Say that orders are equal if they're for the same dish, whatever their portions.
- **A step** offers the first of the equal requests that no scenario blocks, and all their requesters advance on that one. If they're all blocked, the stall shows the first, and names every scenario that blocks any of them.
- **A send** makes its very value happen, and advances those that request an equal one. Only a block on that very value refuses it.
- **A block** doesn't stop an equal event, so one on just large soup lets small soup through, and one on just -0.0 lets 0.0 through.
- **A search** tries just what a step would offer. So an earlier request for small soup hides a stand-in's large one, and the search could say all clear though sending that is bad.

What's proved of steps and sends still holds, read in this way, and the chosen event is the very value that some scenario requested. Which of the equal requests is offered or shown is only tested. The proofs of `search` don't cover such events, and a few examples test them.

The package relies on your `==`. If `a == b`, then `b == a` has to hold, and `a` and `b` have to equal the same events. Nothing is promised for an `equals` that breaks this, such as one that allows a tolerance.

### NaN
An event that holds a NaN isn't equal to itself, so each request for it is a separate event, and happens separately. To replay a search's run, use its `positions`, since `==` can't find such an event.

It's still proved that such an event is only chosen if it's requested and not blocked, and that a step only stalls if every request is blocked. The proofs of `send` cover it too, as an event that equals nobody's request. Who's listed as its requesters, who advances when it's chosen, where and how often it's listed, and a search that meets it are only tested.

### Types that contain themselves
Under your own `must not panic`, Stet lets no code compare or hash a type that contains itself, since that could use up the stack. So there, a searched state can't be of such a type, and nor can any event. Both are allowed with no `must` line, or under `must only panic explicitly`.

## Cost
- **A step** grows with the square of the number of distinct requests. With one each, 20 scenarios take about a microsecond, 1,000 a millisecond, and 10,000 a tenth of a second. A million that request the same event take a third of a second.
- **A stall** tests every request against every scenario, which takes 3 seconds for 100,000 that request the same event. To see whether a large system has stalled without asking why, call `permitted`.
- **A send** visits every scenario, which takes a quarter of a millisecond for 10,000.
- **`leave`** does too, so removing each of 100,000 takes about 40 seconds. To end a crowd at once, have them await an event and finish on it.
- **A search** keeps every situation, and copies one for each event that's permitted there. Independent scenarios multiply the situations, so five sequences of nine events have 100,000. Those take a third of a second with Int states, or 2 seconds and 200 MB with Lists of Texts.

In a test or under `stet run`, a large search may have Stet note that it's skipping slow checks of contracts. The package's are proved, so a build doesn't run them.

## Changing the package
The top of scenarios.stet lists the package's parts, and NOTES.md has the rules that must always hold. Run `stet prove --thorough`, and then `stet test --thorough --scripts`, which needs node.
