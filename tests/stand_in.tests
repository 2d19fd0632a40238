// The README's advice for having a search cover a send, by joining a scenario that stands in for
// the sender.
import scenarios { Answer, Runner }

type Scenario =
  // Awaits "knock", and counts the knocks up to two.
  | porter(Int)
  | knocks_once
  | knocks_for_ever

fn requests(scenario: Scenario) -> List<Text> {
  if scenario is :porter(_) { [] } else { ["knock"] }
}

fn awaits(scenario: Scenario, event: Text) -> Bool { scenario is :porter(_) and event == "knock" }
fn blocks(_scenario: Scenario, _event: Text) -> Bool { false }

fn advance(scenario: Scenario, _event: Text) -> Scenario? {
  match scenario {
    :porter(knocks) => :porter(min(knocks + 1, 2))
    :knocks_once => none
    :knocks_for_ever => scenario
  }
}

fn has_two_knocks(door: Runner<Scenario>) -> Bool { door.state("porter") == :porter(2) }

fn door_with_postman() -> Runner<Scenario> {
  var door = Runner<Scenario>.new()
  door.join("porter", :porter(0))
  door.join("postman", :knocks_once)
  door
}

fn search_with_guest(guest: Scenario) -> Answer<Scenario, Text> {
  var door = door_with_postman()
  door.join("guest", guest)
  door.search(requests, awaits, blocks, advance, 1_000, has_two_knocks, _ => false)
}

test "a guest's knock that's sent after the postman's is bad" {
  var door = door_with_postman()
  expect door.step(requests, awaits, blocks, advance, scenarios.first) is :chose(_)
  expect not has_two_knocks(door)
  _ = door.send("guest", "knock", requests, awaits, blocks, advance)
  expect has_two_knocks(door)
}

test "a stand-in that goes on requesting finds that knock" {
  expect search_with_guest(:knocks_for_ever) is :bad(run) and run.events == ["knock", "knock"]
}

test "a stand-in that requests once misses it, since it finishes on the postman's" {
  expect search_with_guest(:knocks_once) is :all_clear(2)
}

fn search_with_porter_owing(door: Runner<Scenario>) -> Answer<Scenario, Text> {
  door.search(requests, awaits, blocks, advance, 1_000, _ => false, state => state is :porter(0))
}

test "with a stand-in, a system that's only waiting for the send isn't reported" {
  var door = Runner<Scenario>.new()
  door.join("porter", :porter(0))
  expect search_with_porter_owing(door) is :stalled(jam) and jam.owing == ["porter"]
  door.join("guest", :knocks_for_ever)
  expect search_with_porter_owing(door) is :all_clear(3)
}

data Order { dish: Text, is_spicy: Bool }

// These are equal if they're for the same dish.
type OrderByDish { order: Order }

OrderByDish is Equal {
  fn equals(self, other: Self) -> Bool { @order.dish == other.order.dish }
}

const mild = Order { dish: "curry", is_spicy: false }
const spicy = Order { dish: "curry", is_spicy: true }

// The kitchen awaits every order, and remembers whether it has had a spicy one, which is bad.
type Diner = kitchen(Bool) | orders(Order)

fn diners_with_mild_order() -> Runner<Diner> {
  var diners = Runner<Diner>.new()
  diners.join("kitchen", :kitchen(false))
  diners.join("a", :orders(mild))
  diners
}

fn orders(diner: Diner) -> List<Order> {
  if diner is :orders(order) { [order] } else { [] }
}

fn serve(diner: Diner, order: Order) -> Diner? {
  if diner is :kitchen(had_spicy) { :kitchen(had_spicy or order.is_spicy) } else { none }
}

fn has_had_spicy(diners: Runner<Diner>) -> Bool { diners.state("kitchen") == :kitchen(true) }

fn search_with_spicy_guest<Event: Owned + Equal + Copy>(
  event_of: pure fn(Order) -> Event,
  order_of: pure fn(Event) -> Order,
) -> Answer<Diner, Event> {
  var diners = diners_with_mild_order()
  diners.join("guest", :orders(spicy))
  diners.search(
    diner => orders(diner).map(event_of),
    (diner, _) => diner is :kitchen(_),
    (_, _) => false,
    (diner, event) => serve(diner, order_of(event)),
    1_000,
    has_had_spicy,
    _ => false,
  )
}

test "a spicy order that's sent is bad, though an equal mild one is requested" {
  var diners = diners_with_mild_order()
  _ = diners.send(
    "guest",
    OrderByDish { order: spicy },
    diner => orders(diner).map(order => OrderByDish { order }),
    (diner, _) => diner is :kitchen(_),
    (_, _) => false,
    (diner, event) => serve(diner, event.order),
  )

  expect has_had_spicy(diners)
}

test "a stand-in misses that order if mild and spicy are equal" {
  expect search_with_spicy_guest(order => OrderByDish { order }, event => event.order)
    is :all_clear(2)
}

test "a stand-in finds it if they aren't" {
  expect search_with_spicy_guest(order => order, order => order) is :bad(run)
    and run.events == [spicy]
}
