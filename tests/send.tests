// Sending an outside event, on small systems whose answers are known.
import scenarios { Choice, NameTaken, Runner, SendBlocked }
import ./cast { Scenario, letters, new_bath, runner_of, send, step }

fn expect_unchanged(runner: Runner<Scenario>, before: Runner<Scenario>) {
  expect runner.names() == before.names()
  for name in before.names() { expect runner.state(name) == before.state(name) }
}

test "a sent event advances those that request it and those that await it" {
  var bath = new_bath()
  expect send(edit bath, "guest", "cold")
    == Choice { event: "cold", advanced: ["cold tap", "alternate", "guest"], finished: ["guest"] }
  expect bath.state("cold tap") == :sequence(["cold"])
  expect bath.state("hot tap") == :sequence(["hot", "hot", "hot"])
  expect step(edit bath) is :chose(choice) and choice.event == "hot"
}

test "a sent event goes ahead of what's requested, and its sender's name is free again" {
  var runner = letters(["A", "B"])
  runner.join("porter", :porter)
  expect send(edit runner, "visitor", "knock")
    == Choice { event: "knock", advanced: ["porter", "visitor"], finished: ["porter", "visitor"] }
  expect send(edit runner, "visitor", "b")
    == Choice { event: "b", advanced: ["B", "visitor"], finished: ["B", "visitor"] }
  expect runner.names() == ["A"]
  expect step(edit runner) is :chose(choice) and choice.event == "a"
}

test "an event can be sent when no scenario is running" {
  var runner = Runner<Scenario>.new()
  expect send(edit runner, "visitor", "knock")
    == Choice { event: "knock", advanced: ["visitor"], finished: ["visitor"] }
  expect runner.names().is_empty()
  expect step(edit runner) == :stalled(:no_requests)
}

test "a sender can't have the name of a running scenario, even one that its event would finish" {
  var runner = letters(["A", "B"])
  name = each("A", "B")
  expect send(edit runner, name, "b") fails NameTaken { name }
  expect_unchanged(runner, letters(["A", "B"]))
}

test "a blocked event is refused, even if its blockers await it, and isn't kept for later" {
  var bath = new_bath()
  bath.join("scald guard", :hold_back("hot"))
  before = copy bath
  expect send(edit bath, "guest", "hot") fails SendBlocked {
    sender: "guest",
    blockers: ["alternate", "scald guard"],
  }

  expect_unchanged(bath, before)

  _ = send(edit bath, "guest", "cold")
  expect send(edit bath, "guest", "hot").advanced
    == ["hot tap", "alternate", "scald guard", "guest"]
}

expect "{SendBlocked { sender: "guest", blockers: ["alternate", "scald guard"] }}"
  == "the event sent by guest is blocked by alternate, scald guard"

test "a name that's taken is reported ahead of a block" {
  var bath = new_bath()
  expect send(edit bath, "cold tap", "hot") fails NameTaken { name: "cold tap" }
}

// A meter awaits every reading and keeps the last, and a guard blocks the one with just these bits.
type Instrument = wants(F64) | meter(F64?) | guard(F64)

fn report(edit runner: Runner<Instrument>, reading: F64) -> Choice<F64> {
  runner.send(
    "sensor",
    reading,
    state => if state is :wants(event) { [event] } else { [] },
    (state, _) => state is :meter(_),
    (state, event) => state is :guard(banned) and banned.bits() == event.bits(),
    (state, event) => if state is :meter(_) { :meter(event) } else { none },
  )
}

fn is_minus_zero(reading: F64) -> Bool { reading.bits() == 1 << 63 }

test "the very value that's sent happens, and a NaN answers nobody's request" {
  var runner = runner_of([
    ("zero", Instrument.wants(0.0)),
    ("gauge", Instrument.wants(0.0 / 0.0)),
    ("meter", Instrument.meter(none)),
  ])

  zero = report(edit runner, -0.0)
  expect is_minus_zero(zero.event)
  expect runner.state("meter") is some(:meter(some(kept))) and is_minus_zero(kept)
  expect zero.advanced == ["zero", "meter", "sensor"] and zero.finished == ["zero", "sensor"]

  nan = report(edit runner, 0.0 / 0.0)
  expect nan.event.is_nan() and nan.advanced == ["meter", "sensor"] and nan.finished == ["sensor"]
  expect runner.names() == ["gauge", "meter"]
}

test "only a block on the very value stops a send, whichever equal one is requested" {
  var runner = runner_of([
    ("zero", Instrument.wants(0.0)),
    ("minus zero", Instrument.wants(-0.0)),
    ("guard", Instrument.guard(-0.0)),
  ])

  expect report(edit runner, -0.0) fails SendBlocked { sender: "sensor", blockers: ["guard"] }
  expect report(edit runner, 0.0).advanced == ["zero", "minus zero", "sensor"]
}

test "a NaN can be blocked" {
  nan = 0.0 / 0.0
  var runner = runner_of([("guard", Instrument.guard(nan))])
  expect report(edit runner, nan) fails SendBlocked { sender: "sensor", blockers: ["guard"] }
}
