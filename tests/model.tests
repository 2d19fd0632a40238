// Runs generated scenarios through the package and through a plain model of the spec. There are
// only a few names and events, so that they often overlap.
import scenarios { BadSelection, BlockedRequest, Choice, Request, Runner }

type Event = red | green | blue | white
type Name = ann | bo | cy | di

// A scenario moves on one phase each time that it advances, and finishes after its last.
data Phase { requests: List<Event>, awaits: (Event?, Event?), blocks: (Event?, Event?) }
data Script { phase: Phase, later: List<Phase>, seen: List<Event> }

fn requests(script: Script) -> List<Event> { script.phase.requests }
fn awaits(script: Script, event: Event) -> Bool { is_either(script.phase.awaits, event) }
fn blocks(script: Script, event: Event) -> Bool { is_either(script.phase.blocks, event) }
fn is_either(pair: (Event?, Event?), event: Event) -> Bool { pair.0 == event or pair.1 == event }

fn advance(script: Script, event: Event) -> Script? {
  Script { phase: try script.later.first(), later: script.later[1..], seen: script.seen + [event] }
}

data Member { name: Text, script: Script }

fn names_where(model: [Member], is_wanted: fn(Script) -> Bool) -> List<Text> {
  model.filter(member => is_wanted(member.script)).map(member => member.name)
}

fn requested_events(model: [Member]) -> List<Event> {
  Set.of(model.flat_map(member => requests(member.script))).keys()
}

fn requesters(model: [Member], event: Event) -> List<Text> {
  names_where(model, script => requests(script).has(event))
}

fn blockers(model: [Member], event: Event) -> List<Text> {
  names_where(model, script => blocks(script, event))
}

// Takes a step in both, with a selector that returns `position` whatever it's offered.
fn step_both(edit runner: Runner<Script>, edit model: List<Member>, position: Int) {
  events = requested_events(model)
  permitted = events
    .filter(event => blockers(model, event).is_empty())
    .map(event => Request { event, requesters: requesters(model, event) })

  expect runner.permitted(requests, blocks) == permitted

  var offers = List<List<Request<Event>>>()
  outcome = runner.step(requests, awaits, blocks, advance, offered => {
    offers.push(offered)
    position
  }) catch refusal {
    expect offers == [permitted] and not permitted.is_empty() and permitted.get(position) is none
    expect refusal == BadSelection { position, count: permitted.size }
    return
  }

  if permitted.is_empty() {
    blocked = events.map(event => BlockedRequest {
      event,
      requesters: requesters(model, event),
      blockers: blockers(model, event),
    })

    expect outcome == :stalled(if events.is_empty() { :no_requests } else { :all_blocked(blocked) })
    expect offers.is_empty()
    return
  }

  event = permitted[position].event
  advanced = names_where(model, script => requests(script).has(event) or awaits(script, event))
  ending = names_where(model, script => advance(script, event) is none)
  expect offers == [permitted]
  expect outcome
    == :chose(Choice { event, advanced, finished: advanced.filter(name => ending.has(name)) })

  model = model.filter_map(member => {
    if not advanced.has(member.name) { return member }
    Member { name: member.name, script: try advance(member.script, event) }
  })
}

type Position = Int where -1 <= it <= 4
type Action = join(Name, Script) | leave(Name) | steps(List<Position>)

test "a runner agrees with a plain list of scenarios" (cast: [Script; 4], actions: List<Action>) {
  // With a full cast from the start, a scenario often has others both before and after it.
  var runner = Runner<Script>.new(), model = List<Member>()
  for at, name in Name.all {
    runner.join(name.name, cast[at])
    model.push(Member { name: name.name, script: cast[at] })
  }

  for action in actions {
    match action {
      :join(name, script) => if model.any(member => member.name == name.name) {
        expect runner.join(name.name, script) fails scenarios.NameTaken { name: name.name }
      } else {
        runner.join(name.name, script)
        model.push(Member { name: name.name, script })
      }
      :leave(name) => {
        expect runner.leave(name.name) == model.any(member => member.name == name.name)
        model.retain(member => member.name != name.name)
      }
      :steps(positions) => for position in positions {
        step_both(edit runner, edit model, position)
        expect_same(runner, model)
      }
    }

    expect_same(runner, model)
  }
}

fn expect_same(runner: Runner<Script>, model: [Member]) {
  expect runner.names() == model.map(member => member.name)
  for member in model { expect runner.state(member.name) == member.script }
}

// Generated scenarios seldom all block the same event, so this tries every way that three can.
test "it agrees on all that three scenarios can request and block of two events" {
  pairs: List<(Event?, Event?)> = [(none, none), (:red, none), (none, :green), (:red, :green)]
  var phases = List<Phase>()
  for (one, other) in pairs {
    for blocked in pairs {
      phases.push(Phase {
        requests: [other, one].filter_map(event => event),
        awaits: (:red, none),
        blocks: blocked,
      })
    }
  }

  for a in phases {
    for b in phases {
      for c in phases {
        var runner = Runner<Script>.new(), model = List<Member>()
        for (name, phase) in [("a", a), ("b", b), ("c", c)] {
          script = Script { phase, later: [a], seen: [] }
          runner.join(name, script)
          model.push(Member { name, script })
        }

        step_both(edit runner, edit model, 0)
        expect_same(runner, model)
      }
    }
  }
}
