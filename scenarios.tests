test "a name that's in use is refused, and its scenario is left alone" {
  var runner = Runner<Int>.new()
  runner.join("timer", 1)
  expect runner.join("timer", 2) fails NameTaken { name: "timer" }
  expect runner.state("timer") == 1 and runner.names() == ["timer"]
}

expect "{NameTaken { name: "timer" }}" == `a scenario called "timer" is already running`

test "leaving keeps the others in order, and frees the name" {
  var runner = Runner<Int>.new()
  for number, name in ["a", "b", "c"] { runner.join(name, number) }
  expect runner.leave("a")
  expect runner.names() == ["b", "c"] and runner.state("a") is none
  expect not runner.leave("a")

  runner.join("a", 9)
  expect runner.names() == ["b", "c", "a"] and runner.state("a") == 9
}

type Event = hot | cold | drain

// A scenario that says outright what it requests and blocks.
data Stance { requests: List<Event> = [], blocks: List<Event> = [] }

fn runner_of(scenarios: [(Str, Stance)]) -> Runner<Stance> {
  var runner = Runner<Stance>.new()
  for (name, stance) in scenarios { runner.join(name, stance) }
  runner
}

fn permitted(runner: Runner<Stance>) -> List<Request<Event>> {
  runner.permitted(stance => stance.requests, (stance, event) => stance.blocks.has(event))
}

test "each permitted event is listed once, in order, with each of its requesters once" {
  runner = runner_of([
    ("rinse", Stance { requests: [:cold, :drain, :cold] }),
    ("wash", Stance { requests: [:hot, :cold] }),
  ])

  expect permitted(runner) == [
    Request { event: :cold, requesters: ["rinse", "wash"] },
    Request { event: :drain, requesters: ["rinse"] },
    Request { event: :hot, requesters: ["wash"] },
  ]
}

test "one block outweighs any number of requests, until the blocker leaves" {
  var runner = runner_of([
    ("rinse", Stance { requests: [:hot] }),
    ("scald guard", Stance { blocks: [:hot] }),
    ("wash", Stance { requests: [:hot, :cold] }),
  ])

  expect permitted(runner).map(request => request.event) == [:cold]
  expect runner.leave("scald guard")
  expect permitted(runner).map(request => request.event) == [:hot, :cold]
}

test "a scenario can block its own request" {
  expect permitted(runner_of([("torn", Stance { requests: [:hot], blocks: [:hot] })])).is_empty()
}
