import ./tests/cast { runner_of }

test "a name that's in use is refused, and its scenario is left alone" {
  var runner = Runner<Int>.new()
  runner.join("timer", 1)
  expect runner.join("timer", 2) fails NameTaken { name: "timer" }
  expect runner.state("timer") == 1 and runner.names() == ["timer"]
}

expect "{NameTaken { name: "timer" }}" == `a scenario called "timer" is already running`

test "leaving keeps the others in order, and frees the name" {
  var runner = Runner<Int>.new()
  for number, name in ["a", "b", "c"] { runner.join(name, number) }
  expect runner.leave("a")
  expect runner.names() == ["b", "c"] and runner.state("a") is none
  expect not runner.leave("a")

  runner.join("a", 9)
  expect runner.names() == ["b", "c", "a"] and runner.state("a") == 9
}

type Event = hot | cold | drain | ring

// A scenario that says outright what it requests, awaits and blocks. It notes each event that
// advances it, and finishes on the one that's called `until`.
data Stance {
  requests: List<Event> = [],
  awaits: List<Event> = [],
  blocks: List<Event> = [],
  until: Event? = none,
  seen: List<Event> = [],
}

fn permitted(runner: Runner<Stance>) -> List<Request<Event>> {
  runner.permitted(stance => stance.requests, (stance, event) => stance.blocks.has(event))
}

test "each permitted event is listed once, in order, with each of its requesters once" {
  runner = runner_of([
    ("rinse", Stance { requests: [:cold, :drain, :cold] }),
    ("wash", Stance { requests: [:hot, :cold] }),
  ])

  expect permitted(runner) == [
    Request { event: :cold, requesters: ["rinse", "wash"] },
    Request { event: :drain, requesters: ["rinse"] },
    Request { event: :hot, requesters: ["wash"] },
  ]
}

test "one block outweighs any number of requests, until the blocker leaves" {
  var runner = runner_of([
    ("rinse", Stance { requests: [:hot] }),
    ("scald guard", Stance { blocks: [:hot] }),
    ("wash", Stance { requests: [:hot, :cold] }),
  ])

  expect permitted(runner).map(request => request.event) == [:cold]
  expect runner.leave("scald guard")
  expect permitted(runner).map(request => request.event) == [:hot, :cold]
}

test "a scenario can block its own request" {
  expect permitted(runner_of([("torn", Stance { requests: [:hot], blocks: [:hot] })])).is_empty()
}

fn step<E>(
  edit runner: Runner<Stance>,
  select: fn([Request<Event>]) -> Int fails E,
) -> Outcome<Event> fails BadSelection | E {
  runner.step(
    stance => stance.requests,
    (stance, event) => stance.awaits.has(event),
    (stance, event) => stance.blocks.has(event),
    (stance, event) => if stance.until == event {
      none
    } else {
      Stance { ..stance, seen: stance.seen + [event] }
    },
    select,
  )
}

test "exactly those that requested or awaited the event advance, and each just once" {
  var runner = runner_of([
    ("awaits", Stance { awaits: [:hot] }),
    ("loses", Stance { requests: [:cold] }),
    ("requests", Stance { requests: [:hot] }),
    ("blocks", Stance { awaits: [:cold], blocks: [:drain] }),
    ("both", Stance { requests: [:hot, :hot], awaits: [:hot] }),
  ])

  expect step(edit runner, _ => 1)
    == :chose(Choice { event: :hot, advanced: ["awaits", "requests", "both"], finished: [] })
  expect runner.states.values().map(stance => stance.seen) == [[:hot], [], [:hot], [], [:hot]]
}

test "a scenario that finishes is gone, and so are its blocks" {
  var runner = runner_of([
    ("cold first", Stance { awaits: [:cold], blocks: [:hot], until: :cold }),
    ("wash", Stance { requests: [:hot] }),
    ("rinse", Stance { requests: [:cold] }),
  ])

  expect step(edit runner, _ => 0)
    == :chose(Choice { event: :cold, advanced: ["cold first", "rinse"], finished: ["cold first"] })
  expect runner.names() == ["wash", "rinse"]
  expect step(edit runner, _ => 0) is :chose(choice) and choice.event == :hot
}

test "a name may be empty, or differ from another only in case" {
  once = Stance { requests: [:ring], until: :ring }
  var runner = runner_of([("a", once), ("A", once), ("", once)])
  expect runner.leave("A")
  expect step(edit runner, first)
    == :chose(Choice { event: :ring, advanced: ["a", ""], finished: ["a", ""] })
  expect step(edit runner, first) is :stalled(stall) and "{stall}" == "there are no requests"
}

test "a selector can't reach an event that it wasn't offered" {
  before = runner_of([("wash", Stance { requests: [:hot, :cold], blocks: [:cold] })])
  var runner = copy before
  position = each(-1, 1, Int.min_value(), Int.max_value())
  expect step(edit runner, _ => position) fails BadSelection { position, count: 1 }
  expect runner == before
}

expect "{BadSelection { position: 3, count: 1 }}"
  == "the selector picked position 3, but was offered 1 event"

data Undecided {}

test "a selector's own failure reaches the caller, and changes nothing" {
  before = runner_of([("wash", Stance { requests: [:hot] })])
  var runner = copy before
  expect step(edit runner, _ => fail Undecided {}) fails Undecided {}
  expect runner == before
}

test "an event that's only awaited doesn't happen, and the selector isn't asked" {
  var runner = runner_of([("watch", Stance { awaits: [:hot] })])
  expect step(edit runner, _ => fail Undecided {}) == :stalled(:no_requests)
}

test "an event may be a float, even one that isn't equal to itself" {
  var runner = Runner<F64>.new()
  runner.join("broken sensor", 0.0 / 0.0)
  runner.join("sensor", 21.5)
  outcome =
    runner.step(reading => [reading], (_, _) => false, (_, _) => false, (_, _) => none, _ => 0)
  expect outcome is :chose(choice)
    and choice.event.is_nan()
    and choice.finished == ["broken sensor"]
}

test "with no scenarios there are no requests" {
  var runner = Runner<Stance>.new()
  expect step(edit runner, _ => 0) is :stalled(stall) and "{stall}" == "there are no requests"
}

test "a stall names each request with all its requesters and blockers, and changes nothing" {
  before = runner_of([
    ("wash", Stance { requests: [:hot, :drain], blocks: [:drain] }),
    ("scald guard", Stance { awaits: [:hot], blocks: [:hot, :cold] }),
    ("rinse", Stance { requests: [:hot] }),
    ("power saver", Stance { blocks: [:hot] }),
  ])

  var runner = copy before
  :stalled(stall) = step(edit runner, _ => 0) else panic("it didn't stall")
  expect runner == before
  expect stall == :all_blocked([
    BlockedRequest {
      event: :hot,
      requesters: ["wash", "rinse"],
      blockers: ["scald guard", "power saver"],
    },
    BlockedRequest { event: :drain, requesters: ["wash"], blockers: ["wash"] },
  ])

  expect "{stall}" == """
    hot is requested by wash, rinse but blocked by scald guard, power saver
    drain is requested by wash but blocked by wash
    """
}

fn picked(select: fn([Request<Event>]) -> Int) -> Event? {
  var runner = runner_of([
    ("rinse", Stance { requests: [:cold, :drain] }),
    ("wash", Stance { requests: [:hot, :cold] }),
  ])

  if step(edit runner, select) is :chose(choice) { choice.event } else { none }
}

expect picked(first) == :cold

test "a priority can go by the event or by who requests it, and a tie goes to the first" {
  expect picked(offered => by_priority(offered, request => if request.event == :drain {
    -1
  } else {
    -2
  })) == :drain

  expect picked(offered => by_priority(offered, request => -request.requesters.size)) == :drain
  expect picked(
    offered => by_priority(offered, request => request.requesters.count(name => name == "wash"))
  ) == :cold
  expect picked(offered => by_priority(offered, _ => Int.min_value())) == :cold
}

test "consecutive numbers pick each event equally often, even across zero" {
  events = [-3, -2, -1, 0, 1, 2].filter_map(number => picked(offered => by_number(offered, number)))
  expect events == [:cold, :drain, :hot, :cold, :drain, :hot]
}

test "a number can pick any event of a long offer" {
  count = each(1, 9, 1_001)
  offered = List.filled_by(count, event => Request { event, requesters: ["player"] })
  for position in 0..count {
    expect [-count, 0, count * 1_000_003].all(lap => by_number(offered, lap + position) == position)
  }
}

test "the largest and smallest numbers pick an event too" {
  expect picked(offered => by_number(offered, u64.max_value())) == :cold
  expect picked(offered => by_number(offered, Int.min_value())) == :drain
}

// If a step searched the requesters for each scenario, this would run out of time.
test "a hundred thousand scenarios can request the same event" {
  var runner = Runner<Int>.new()
  for number in 0..100_000 { runner.join("clock {number}", number) }
  outcome = runner.step(
    _ => [Event.drain],
    (_, _) => false,
    (_, _) => false,
    (number, _) => if number % 2 == 0 { none } else { number },
    first,
  )
  expect outcome is :chose(choice)
    and choice.advanced.size == 100_000
    and choice.finished.size == 50_000
  expect runner.names()[..2] == ["clock 1", "clock 3"]
}

// If choosing tested each of the requests against each scenario, this would run out of time. A
// stall does have to, so test/large_stall.stet tries that in an optimized build.
test "the last of a hundred thousand scenarios can block what they all request" {
  var runner = Runner<Int>.new()
  for number in 1..=100_000 { runner.join("clock {number}", number) }
  expect runner.permitted(_ => [Event.drain], (number, _) => number == 100_000).is_empty()

  outcome = runner.step(
    number => if number == 1 { [Event.drain, Event.cold] } else { [Event.drain] },
    (_, _) => false,
    (number, event) => number == 100_000 and event == :drain,
    (number, _) => number,
    first,
  )
  expect outcome == :chose(Choice { event: :cold, advanced: ["clock 1"], finished: [] })
}
