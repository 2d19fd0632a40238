import system { FakeLog, FakeStdout }

test "the interlocks hold each recipe until it's safe, and say why" {
  var stdout = FakeStdout.new()
  code = with Console = edit stdout, Log = FakeLog.new() { main() }
  expect code == 0
  expect stdout.out.utf8_lossy() == """
    add("water"), which advances dry interlock, syrup
    add("sugar"), which advances dry interlock, syrup
    Stalled: heat is requested by syrup but blocked by lid interlock

    The operator closes the lid.
    close_lid, which advances lid interlock, operator
    heat, which advances syrup
    stir, which advances syrup
    drain, which advances dry interlock, syrup
    Stalled: there are no requests

    Two more recipes start, and both are careless.
    Stalled: heat is requested by caramel but blocked by dry interlock
    add("salt") is requested by brine but blocked by lid interlock

    What if the operator may close the lid at any time?
    close_lid
    stalled: syrup owes work
    add("water") is requested by syrup but blocked by lid interlock

    And with an interlock that keeps the lid open until the sugar is in?
    all clear: 7 situations

    """
}

test "the operator closes the lid on a stalled plant, and is gone again" {
  var plant = syrup_plant()
  with Console = FakeStdout.new() { run_until_stalled(edit plant) }
  expect plant.send("operator", :close_lid, requests, awaits, blocks, advance)
    == Choice { event: :close_lid, advanced: ["lid interlock", "operator"], finished: ["operator"] }
  expect plant.names() == ["lid interlock", "dry interlock", "syrup"]
  for event in [Event.heat, Event.stir, Event.drain] {
    expect plant.step(requests, awaits, blocks, advance, scenarios.first) is :chose(choice)
      and choice.event == event
  }
}

test "the operator can't heat an empty, open tank" {
  var plant = syrup_plant()
  expect plant.send(
    "operator",
    Event.heat,
    requests,
    awaits,
    blocks,
    advance,
  ) fails scenarios.SendBlocked { sender: "operator", blockers: ["lid interlock", "dry interlock"] }
}
