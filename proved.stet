// Laws about several calls. This file is only here for its proofs, and the package's users can't
// import it.
import ./scenarios { Outcome, Request, Runner }

// A step offers the selector all that's permitted, takes the event that it picks, and only fails if
// it picks none of them.
pub fn step_to_position(
  edit runner: Runner<Int>,
  requests: pure fn(Int) -> List<Int>,
  awaits: pure fn(Int, Int) -> Bool,
  blocks: pure fn(Int, Int) -> Bool,
  advance: pure fn(Int, Int) -> Int?,
  position: Int,
  edit offer: List<Request<Int>>,
) -> Outcome<Int> {
  spec permitted = (old runner).permitted(requests, blocks)

  claim if permitted.size > 0 { offer == permitted }
  claim fails == (permitted.size > 0 and not 0 <= position < permitted.size)
  claim if succeeds and result is :chose(choice) { choice.event == permitted[position].event }

  runner.step(requests, awaits, blocks, advance, offered => {
    offer = offered
    position
  })
}

pub type Change = join(Text, Int) | leave(Text) | step(Int)

// An interlock holds. If a scenario blocks a dangerous event, and still does after each advance,
// then that event never happens, whichever other scenarios come and go and whatever is selected.
pub fn run_under_interlock(
  edit runner: Runner<Int>,
  requests: pure fn(Int) -> List<Int>,
  awaits: pure fn(Int, Int) -> Bool,
  blocks: pure fn(Int, Int) -> Bool,
  advance: pure fn(Int, Int) -> Int?,
  danger: Int,
  changes: [Change],
) -> List<Int> {
  spec is_guarded = (old runner).state("interlock") is some(state) and blocks(state, danger)
  spec keeps_blocking = every state: Int, event: Int {
    if blocks(state, danger) { advance(state, event) is some(next) and blocks(next, danger) }
  }

  claim if is_guarded and keeps_blocking { not result.has(danger) }

  var happened = List<Int>()
  for change in changes {
    invariant if is_guarded and keeps_blocking {
      runner.state("interlock") is some(state)
        and blocks(state, danger)
        and not happened.has(danger)
    }

    match change {
      :join(name, state) => runner.join(name, state) catch _ { continue }
      :leave(name) => if name != "interlock" { _ = runner.leave(name) }
      :step(position) => {
        outcome = runner.step(requests, awaits, blocks, advance, _ => position) catch _ { continue }
        if outcome is :chose(choice) { happened.push(choice.event) }
      }
    }
  }

  happened
}

// `by_number` neither starves nor favors an event, since consecutive numbers take each in turn.
pub proof fn by_number_takes_turns(offered: [Request<Int>], number: i128) {
  require not offered.is_empty(), number < i128.max_value()

  spec next = scenarios.by_number(offered, number) + 1

  claim scenarios.by_number(offered, number + 1) == if next < offered.size { next } else { 0 }
}
