// Laws about several calls. This file is only here for its proofs, and the package's users can't
// import it.
import ./scenarios { Answer, Outcome, Request, Runner }

// A step offers the selector all that's permitted, takes the event that it picks, and only fails if
// it picks none of them.
pub fn step_to_position<Event: Owned + Equal + Copy>(
  edit runner: Runner<Int>,
  requests: pure fn(Int) -> List<Event>,
  awaits: pure fn(Int, Event) -> Bool,
  blocks: pure fn(Int, Event) -> Bool,
  advance: pure fn(Int, Event) -> Int?,
  position: Int,
  edit offer: List<Request<Event>>,
) -> Outcome<Event> {
  spec permitted = (old runner).permitted(requests, blocks)

  claim if permitted.size > 0 { identical(offer, permitted) }
  claim fails == (permitted.size > 0 and not 0 <= position < permitted.size)
  claim if succeeds and result is :chose(choice) {
    identical(choice.event, permitted[position].event)
  }

  runner.step(requests, awaits, blocks, advance, offered => {
    offer = offered
    position
  })
}

pub type Change<Event: Owned> = join(Text, Int) | leave(Text) | step(Int) | send(Text, Event)

// An interlock holds. If a scenario blocks a dangerous event, and still does after each advance,
// then that event never happens, whichever other scenarios come and go and whatever is selected or
// sent.
pub fn run_under_interlock<Event: Owned + Equal + Copy>(
  edit runner: Runner<Int>,
  requests: pure fn(Int) -> List<Event>,
  awaits: pure fn(Int, Event) -> Bool,
  blocks: pure fn(Int, Event) -> Bool,
  advance: pure fn(Int, Event) -> Int?,
  danger: Event,
  changes: [Change<Event>],
) -> List<Event> {
  spec is_guarded = (old runner).state("interlock") is some(state) and blocks(state, danger)
  spec keeps_blocking = every state: Int, event: Event {
    if blocks(state, danger) { advance(state, event) is some(next) and blocks(next, danger) }
  }

  claim if is_guarded and keeps_blocking { lacks(result, danger) }

  var happened = List<Event>()
  for change in changes {
    invariant if is_guarded and keeps_blocking {
      runner.state("interlock") is some(state) and blocks(state, danger) and lacks(happened, danger)
    }

    match change {
      :join(name, state) => runner.join(name, state) catch _ { continue }
      :leave(name) => if name != "interlock" { _ = runner.leave(name) }
      :step(position) => {
        outcome = runner.step(requests, awaits, blocks, advance, _ => position) catch _ { continue }
        if outcome is :chose(choice) { happened.push(choice.event) }
      }
      :send(sender, event) => {
        choice = runner.send(sender, event, requests, awaits, blocks, advance) catch _ { continue }
        happened.push(choice.event)
      }
    }
  }

  happened
}

spec fn lacks<Event>(events: [Event], danger: Event) -> Bool {
  every event in events { not identical(event, danger) }
}

// The search's claims define a step afresh, and an ordinary step keeps to that definition. It can
// take any event that the definition permits, takes no other, and ends in the same situation.
pub fn step_as_searched(
  edit runner: Runner<Int>,
  requests: pure fn(Int) -> List<Int>,
  awaits: pure fn(Int, Int) -> Bool,
  blocks: pure fn(Int, Int) -> Bool,
  advance: pure fn(Int, Int) -> Int?,
  position: Int,
) -> Outcome<Int> {
  spec before = (old runner).entries()

  claim every event: Int {
    scenarios.permits(before, event, requests, blocks)
      == any request in (old runner).permitted(requests, blocks) { request.event == event }
  }

  claim if succeeds and result is :chose(choice) {
    scenarios.permits(before, choice.event, requests, blocks)
      and runner.entries() == scenarios.after_event(before, choice.event, requests, awaits, advance)
  }

  spec start = runner
  outcome = runner.step(requests, awaits, blocks, advance, _ => position)
  proof if outcome is :chose(choice) {
    start.move_is_step(runner, choice.event, requests, awaits, advance)
  }

  outcome
}

// This has the search's own claims proved for any six functions.
pub fn search_of_ints(
  runner: Runner<Int>,
  requests: pure fn(Int) -> List<Int>,
  awaits: pure fn(Int, Int) -> Bool,
  blocks: pure fn(Int, Int) -> Bool,
  advance: pure fn(Int, Int) -> Int?,
  limit: Int,
  is_bad: pure fn(Runner<Int>) -> Bool,
  owes_work: pure fn(Int) -> Bool,
) -> Answer<Int, Int> {
  runner.search(requests, awaits, blocks, advance, limit, is_bad, owes_work)
}

// Once a search has said all clear, no selector's steps reach a situation that's bad, or stall
// while the scenario called `name` owes work. This returns whether they did.
pub fn meets_trouble_after_all_clear(
  edit runner: Runner<Int>,
  requests: pure fn(Int) -> List<Int>,
  awaits: pure fn(Int, Int) -> Bool,
  blocks: pure fn(Int, Int) -> Bool,
  advance: pure fn(Int, Int) -> Int?,
  limit: Int,
  is_bad: pure fn(Runner<Int>) -> Bool,
  owes_work: pure fn(Int) -> Bool,
  name: Str,
  positions: [Int],
) -> Bool {
  claim if succeeds { not result }

  if runner.search(requests, awaits, blocks, advance, limit, is_bad, owes_work)
      is not :all_clear(_) {
    return false
  }

  var happened = List<Int>()
  for position in positions {
    invariant scenarios.after_run(
      (old runner).entries(),
      happened,
      requests,
      awaits,
      blocks,
      advance,
    ) is some(end) and identical(end, runner.entries())

    prove scenarios.is_safe(runner.entries(), requests, blocks, is_bad, owes_work)
    proof runner.safe_is_not_bad(requests, blocks, is_bad, owes_work)
    if is_bad(runner) { return true }

    prove not scenarios.is_jammed(runner.entries(), requests, blocks, owes_work)
    is_owed = runner.state(name) is some(state) and owes_work(state)
    match step_as_searched(edit runner, requests, awaits, blocks, advance, position) {
      :chose(choice) => happened.push(choice.event)
      :stalled(_) => if is_owed { return true }
    }
  }

  false
}

// `by_number` neither starves nor favors an event, since consecutive numbers take each in turn.
pub proof fn by_number_takes_turns(offered: [Request<Int>], number: i128) {
  require not offered.is_empty(), number < i128.max_value()

  spec next = scenarios.by_number(offered, number) + 1

  claim scenarios.by_number(offered, number + 1) == if next < offered.size { next } else { 0 }
}

// Generic code is only proved for the types that it's given. So these give the laws, and through
// them the package, an event type for each way that `==` can behave, with any four functions.

pub fn laws_for_ints(
  edit runner: Runner<Int>,
  requests: pure fn(Int) -> List<Int>,
  awaits: pure fn(Int, Int) -> Bool,
  blocks: pure fn(Int, Int) -> Bool,
  advance: pure fn(Int, Int) -> Int?,
  position: Int,
  danger: Int,
  changes: [Change<Int>],
) {
  var offer = List<Request<Int>>()
  _ = run_under_interlock(edit runner, requests, awaits, blocks, advance, danger, changes)
  _ = step_to_position(edit runner, requests, awaits, blocks, advance, position, edit offer)
}

// 0.0 and -0.0 are equal but can be told apart, and a NaN isn't equal to itself.
pub fn laws_for_floats(
  edit runner: Runner<Int>,
  requests: pure fn(Int) -> List<F64>,
  awaits: pure fn(Int, F64) -> Bool,
  blocks: pure fn(Int, F64) -> Bool,
  advance: pure fn(Int, F64) -> Int?,
  position: Int,
  danger: F64,
  changes: [Change<F64>],
) {
  var offer = List<Request<F64>>()
  _ = run_under_interlock(edit runner, requests, awaits, blocks, advance, danger, changes)
  _ = step_to_position(edit runner, requests, awaits, blocks, advance, position, edit offer)
}

// Any number of these are equal but can be told apart.
pub type Tagged { id: Int, tag: Int }

Tagged is Equal {
  fn equals(self, other: Self) -> Bool { @id == other.id }
}

pub fn laws_for_own_equals(
  edit runner: Runner<Int>,
  requests: pure fn(Int) -> List<Tagged>,
  awaits: pure fn(Int, Tagged) -> Bool,
  blocks: pure fn(Int, Tagged) -> Bool,
  advance: pure fn(Int, Tagged) -> Int?,
  position: Int,
  danger: Tagged,
  changes: [Change<Tagged>],
) {
  var offer = List<Request<Tagged>>()
  _ = run_under_interlock(edit runner, requests, awaits, blocks, advance, danger, changes)
  _ = step_to_position(edit runner, requests, awaits, blocks, advance, position, edit offer)
}
