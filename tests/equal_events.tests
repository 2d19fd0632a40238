// Two events can be equal, and still be told apart by `blocks`. They count as one event, which is
// offered as the first of its requests that isn't blocked.
import scenarios { Outcome, Runner }
import ./orders { Order, Portion, soup, stew }
import ./cast { numbered, runner_of }

type Zero = wants(F64) | no_minus | saw(F64)

test "a block on -0.0 doesn't hold up 0.0, whichever is requested first" {
  (a, b) = each((-0.0, 0.0), (0.0, -0.0))
  var runner = Runner<Zero>.new()
  runner.join("a", :wants(a))
  runner.join("b", :wants(b))
  runner.join("guard", :no_minus)
  outcome = runner.step(
    state => if state is :wants(event) { [event] } else { [] },
    (_, _) => false,
    (state, event) => state is :no_minus and event.bits() >> 63 == 1,
    (_, event) => :saw(event),
    scenarios.first,
  )

  expect outcome is :chose(choice) and choice.event.bits() == 0 and choice.advanced == ["a", "b"]
  for name in ["a", "b"] {
    expect runner.state(name) is some(:saw(event)) and event.bits() == 0
  }
}

data Diner { orders: List<Order> = [], forbids: List<Portion> = [] }

fn forbids(diner: Diner, order: Order) -> Bool { diner.forbids.has(order.portion()) }

fn step(edit runner: Runner<Diner>) -> Outcome<Order> {
  runner.step(diner => diner.orders, (_, _) => false, forbids, (_, _) => none, scenarios.first)
}

test "each dish is offered as its first order that nobody forbids" (diners: List<Diner>) {
  var runner = numbered(diners)

  orders = diners.flat_map(diner => diner.orders)
  allowed = orders.filter(order => not diners.any(diner => forbids(diner, order)))
  expected = Set.of(orders.map(order => order.dish()))
    .keys()
    .filter_map(dish => allowed.first_where(order => order.dish() == dish))

  offered = runner.permitted(diner => diner.orders, forbids)
  expect offered.map(request => (request.event.dish(), request.event.portion()))
    == expected.map(order => (order.dish(), order.portion()))
  expect (step(edit runner) is :stalled(_)) == allowed.is_empty()
}

test "equal requests that different scenarios block are only offered once one gets past them all" {
  var runner = Runner<Diner>.new()
  runner.join("no large", Diner { forbids: [:large] })
  runner.join("no small", Diner { forbids: [:small] })
  runner.join("ann", Diner { orders: [soup(:small)] })
  runner.join("bo", Diner { orders: [soup(:large)] })

  // The stall shows the first of the requests, and names those that block either.
  expect step(edit runner) is :stalled(:all_blocked([blocked]))
    and blocked.event.portion() == :small
    and blocked.requesters == ["ann", "bo"]
    and blocked.blockers == ["no large", "no small"]

  runner.join("cy", Diner { orders: [soup(:medium)] })
  expect step(edit runner) is :chose(choice)
    and choice.event.portion() == :medium
    and choice.advanced == ["ann", "bo", "cy"]
}

test "a stall names the same blockers, whichever of two equal requests comes first" {
  (a, b) = each((Portion.small, Portion.large), (Portion.large, Portion.small))
  var runner = Runner<Diner>.new()
  runner.join("ann", Diner { orders: [soup(a)] })
  runner.join("bo", Diner { orders: [soup(b)] })
  runner.join("no small", Diner { forbids: [:small] })
  runner.join("no medium", Diner { forbids: [:medium] })
  runner.join("no large", Diner { forbids: [:large] })
  expect step(edit runner) is :stalled(:all_blocked([blocked]))
    and blocked.blockers == ["no small", "no large"]
}

test "a stall names for each dish just those that forbid some order of it" (diners: List<Diner>) {
  // The kitchen makes sure of a stall.
  everyone = diners + [Diner { forbids: [:small, :medium, :large] }]
  var runner = numbered(everyone)

  orders = diners.flat_map(diner => diner.orders)
  :stalled(:all_blocked(blocked)) = step(edit runner) else {
    expect orders.is_empty()
    return
  }

  expect blocked.map(request => request.event.dish())
    == Set.of(orders.map(order => order.dish())).keys()
  for request in blocked {
    var expected = List<Text>()
    for at, diner in everyone {
      if orders.any(order => order.dish() == request.event.dish() and forbids(diner, order)) {
        expected.push("{at}")
      }
    }

    expect request.blockers == expected
  }
}

// A searched state can't hold an Order, which has its own `equals`.
type Patron =
  // Owes work, and finishes when it advances.
  | wants_soup(Portion)
  | bans(Portion)
  // Requests a medium stew for ever, and never changes.
  | regular

fn requests(patron: Patron) -> List<Order> {
  match patron {
    :wants_soup(portion) => [soup(portion)]
    :bans(_) => []
    :regular => [stew(:medium)]
  }
}

fn awaits(_patron: Patron, _order: Order) -> Bool { false }
fn blocks(patron: Patron, order: Order) -> Bool { patron == :bans(order.portion()) }

fn advance(patron: Patron, _order: Order) -> Patron? {
  if patron is :wants_soup(_) { none } else { patron }
}

fn cafe_with_banned_soups() -> Runner<Patron> {
  runner_of([
    ("ann", :wants_soup(:small)),
    ("bo", :wants_soup(:large)),
    ("no small", :bans(:small)),
    ("no large", :bans(:large)),
    ("regular", :regular),
  ])
}

test "starvation lists equal requests as one, with those that block either" {
  answer = cafe_with_banned_soups().search(
    requests,
    awaits,
    blocks,
    advance,
    1_000,
    _ => false,
    patron => patron is :wants_soup(_),
  )
  expect "{answer}" == """
    starved: ann, bo owe work but can never advance
    small soup is requested by ann, bo but blocked by no small, no large
    """
}

test "a send is only refused by its own blockers, and answers equal requests that are blocked" {
  var cafe = cafe_with_banned_soups()
  expect cafe.send("guest", soup(:large), requests, awaits, blocks, advance) fails refusal
    and "{refusal}" == "the event sent by guest is blocked by no large"

  choice = cafe.send("guest", soup(:medium), requests, awaits, blocks, advance)
  expect "{choice.event}" == "medium soup"
  expect choice.advanced == ["ann", "bo", "guest"] and choice.finished == ["ann", "bo", "guest"]
}
