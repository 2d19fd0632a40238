// Runs generated scenarios through the package and through a plain model of the spec.
import random
import scenarios { BadSelection, BlockedRequest, Choice, Request, Runner, SendBlocked }

// A scenario moves on one phase each time that it advances, and finishes after its last.
data Phase<Event> { requests: List<Event>, awaits: (Event?, Event?), blocks: (Event?, Event?) }
data Script<Event> { phase: Phase<Event>, later: List<Phase<Event>>, seen: List<Event> }

fn requests<Event: Copy>(script: Script<Event>) -> List<Event> { script.phase.requests }

fn awaits<Event: Equal>(script: Script<Event>, event: Event) -> Bool {
  is_either(script.phase.awaits, event)
}

fn blocks<Event: Equal>(script: Script<Event>, event: Event) -> Bool {
  is_either(script.phase.blocks, event)
}

fn is_either<Event: Equal>(pair: (Event?, Event?), event: Event) -> Bool {
  pair.0 == event or pair.1 == event
}

fn advance<Event: Plain>(script: Script<Event>, event: Event) -> Script<Event>? {
  Script { phase: try script.later.first(), later: script.later[1..], seen: script.seen + [event] }
}

data Member<Event> { name: Text, script: Script<Event> }

fn names_where<Event: Copy>(
  model: [Member<Event>],
  is_wanted: fn(Script<Event>) -> Bool,
) -> List<Text> {
  model.filter(member => is_wanted(member.script)).map(member => member.name)
}

fn requested_events<Event: Plain + Key>(model: [Member<Event>]) -> List<Event> {
  Set.of(model.flat_map(member => requests(member.script))).keys()
}

fn requesters<Event: Plain + Key>(model: [Member<Event>], event: Event) -> List<Text> {
  names_where(model, script => requests(script).has(event))
}

fn blockers<Event: Plain + Key>(model: [Member<Event>], event: Event) -> List<Text> {
  names_where(model, script => blocks(script, event))
}

fn line_for<Event: Plain + Shown>(request: BlockedRequest<Event>) -> Text {
  var line = "{request.event} is requested by"
  for at, name in request.requesters {
    line += if at == 0 { " {name}" } else { ", {name}" }
  }

  line += " but blocked by"
  for at, name in request.blockers {
    line += if at == 0 { " {name}" } else { ", {name}" }
  }

  line
}

// Takes a step in both, with a selector that returns `position` whatever it's offered.
fn step_both<Event: Plain + Key + Shown>(
  edit runner: Runner<Script<Event>>,
  edit model: List<Member<Event>>,
  position: Int,
) {
  events = requested_events(model)
  permitted = events
    .filter(event => blockers(model, event).is_empty())
    .map(event => Request { event, requesters: requesters(model, event) })

  expect runner.permitted(requests, blocks) == permitted

  var offers = List<List<Request<Event>>>()
  outcome = runner.step(requests, awaits, blocks, advance, offered => {
    offers.push(offered)
    position
  }) catch refusal {
    expect offers == [permitted] and not permitted.is_empty() and permitted.get(position) is none
    expect refusal == BadSelection { position, count: permitted.size }
    return
  }

  if permitted.is_empty() {
    blocked = events.map(event => BlockedRequest {
      event,
      requesters: requesters(model, event),
      blockers: blockers(model, event),
    })

    expect outcome == :stalled(if events.is_empty() { :no_requests } else { :all_blocked(blocked) })
    expect offers.is_empty()
    if outcome is :stalled(stall) and not events.is_empty() {
      expect "{stall}" == blocked.map(line_for).join("\n")
    }

    return
  }

  expect offers == [permitted]
  expect outcome == :chose(happen(edit model, permitted[position].event))
}

fn happen<Event: Plain + Key>(edit model: List<Member<Event>>, event: Event) -> Choice<Event> {
  advanced = names_where(model, script => requests(script).has(event) or awaits(script, event))
  ending = names_where(model, script => advance(script, event) is none)
  model = model.filter_map(member => {
    if not advanced.has(member.name) { return member }
    Member { name: member.name, script: try advance(member.script, event) }
  })

  Choice { event, advanced, finished: advanced.filter(name => ending.has(name)) }
}

// Sends an event in both. In the model the sender really joins, and requests the event once.
fn send_both<Event: Plain + Key>(
  edit runner: Runner<Script<Event>>,
  edit model: List<Member<Event>>,
  sender: Str,
  event: Event,
) {
  if model.any(member => member.name == sender) {
    expect runner.send(sender, event, requests, awaits, blocks, advance) fails scenarios.NameTaken {
      name: sender,
    }
  } else if not blockers(model, event).is_empty() {
    expect runner.send(sender, event, requests, awaits, blocks, advance) fails SendBlocked {
      sender,
      blockers: blockers(model, event),
    }
  } else {
    phase = Phase<Event> { requests: [event], awaits: (none, none), blocks: (none, none) }
    model.push(Member { name: sender, script: Script { phase, later: [], seen: [] } })
    expect runner.send(sender, event, requests, awaits, blocks, advance)
      == happen(edit model, event)
  }
}

// There are only a few names and colors, so that they often overlap.
type Name = ann | bo | cy | di
type Color = red | green | blue | white
type Position = Int where -1 <= it <= 4
type Action = join(Name, Script<Color>) | leave(Name) | steps(List<Position>) | send(Name?, Color)

test "a runner agrees with a plain list of scenarios" (
  cast: [Script<Color>; 4],
  actions: List<Action>,
) {
  // With a full cast from the start, a scenario often has others both before and after it.
  var runner = Runner<Script<Color>>.new(), model = List<Member<Color>>()
  for at, name in Name.all {
    runner.join(name.name, cast[at])
    model.push(Member { name: name.name, script: cast[at] })
  }

  for action in actions {
    match action {
      :join(name, script) => if model.any(member => member.name == name.name) {
        expect runner.join(name.name, script) fails scenarios.NameTaken { name: name.name }
      } else {
        runner.join(name.name, script)
        model.push(Member { name: name.name, script })
      }
      :leave(name) => {
        expect runner.leave(name.name) == model.any(member => member.name == name.name)
        model.retain(member => member.name != name.name)
      }
      :steps(positions) => for position in positions {
        step_both(edit runner, edit model, position)
        expect_same(runner, model)
      }
      :send(name, event) => send_both(edit runner, edit model, name?.name else "guest", event)
    }

    expect_same(runner, model)
  }
}

fn expect_same<Event: Plain + Key>(runner: Runner<Script<Event>>, model: [Member<Event>]) {
  expect runner.names() == model.map(member => member.name)
  for member in model { expect runner.state(member.name) == member.script }
}

// Generated scenarios seldom all block the same event, so this tries every way that three can.
test "it agrees on all that three scenarios can request and block of two events" {
  pairs: List<(Color?, Color?)> = [(none, none), (:red, none), (none, :green), (:red, :green)]
  var phases = List<Phase<Color>>()
  for (one, other) in pairs {
    for blocked in pairs {
      phases.push(Phase {
        requests: [other, one].filter_map(event => event),
        awaits: (:red, none),
        blocks: blocked,
      })
    }
  }

  for a in phases {
    for b in phases {
      for c in phases {
        var runner = Runner<Script<Color>>.new(), model = List<Member<Color>>()
        for (name, phase) in [("a", a), ("b", b), ("c", c)] {
          script = Script { phase, later: [a], seen: [] }
          runner.join(name, script)
          model.push(Member { name, script })
        }

        step_both(edit runner, edit model, 0)
        expect_same(runner, model)
        send_both(edit runner, edit model, "guest", :green)
        expect_same(runner, model)
      }
    }
  }
}

// Generated lists are short, so this makes a crowd from a seed. Its events are 0..events, and
// `blocking` is the chance that a scenario blocks each of two.
fn crowd_phase(edit rng: random.Rng, events: Int, blocking: F64) -> Phase<Int> {
  Phase {
    requests: List.filled_by(rng.below(12), _ => rng.below(events)),
    awaits: (maybe_event(edit rng, events, 0.5), maybe_event(edit rng, events, 0.5)),
    blocks: (maybe_event(edit rng, events, blocking), maybe_event(edit rng, events, blocking)),
  }
}

fn maybe_event(edit rng: random.Rng, events: Int, chance: F64) -> Int? {
  if rng.chance(chance) { rng.below(events) } else { none }
}

// In each round, newcomers fill the crowd up again, any one scenario leaves, and there's a step and
// a send.
fn run_crowd(edit rng: random.Rng, size: Int, events: Int, blocking: F64, rounds: Int) {
  var runner = Runner<Script<Int>>.new(), model = List<Member<Int>>()
  for round in 0..rounds {
    while model.size < size {
      // These don't sort in the order that they join.
      name = "{rng.below(100)} {round} {model.size}"
      script = Script {
        phase: crowd_phase(edit rng, events, blocking),
        later: List.filled_by(rng.below(3), _ => crowd_phase(edit rng, events, blocking)),
        seen: [],
      }

      runner.join(name, script)
      model.push(Member { name, script })
    }

    expect runner.leave(model.remove(rng.below(size)).name)
    expect_same(runner, model)

    // The last of these positions is out of range.
    position = rng.below(runner.permitted(requests, blocks).size + 1)
    step_both(edit runner, edit model, position)
    expect_same(runner, model)
    send_both(edit runner, edit model, "guest", rng.below(events))
    expect_same(runner, model)
  }
}

test "it agrees on dozens of scenarios and events" (seed: Int) {
  var rng = random.new(seed)
  run_crowd(edit rng, rng.between(5, 60), rng.between(1, 30), rng.float(), rounds: 4)
}

test "it agrees on over a thousand scenarios, when few events are blocked and when all are" {
  var rng = random.new(1)
  run_crowd(edit rng, size: 1_200, events: 100, blocking: each(0.01, 1.0), rounds: 2)
}

test "it agrees on over a thousand events" {
  var rng = random.new(1)
  run_crowd(edit rng, size: 300, events: 3_000, blocking: 0.5, rounds: 2)
}
