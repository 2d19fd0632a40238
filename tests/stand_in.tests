// The README's advice for having a search cover a send, by joining a scenario that stands in for
// the sender.
import scenarios { Answer, Runner }

type Scenario =
  // Awaits "knock", and counts the knocks up to two.
  | porter(Int)
  | knocks_once

fn requests(scenario: Scenario) -> List<Text> {
  if scenario is :porter(_) { [] } else { ["knock"] }
}

fn awaits(scenario: Scenario, event: Text) -> Bool { scenario is :porter(_) and event == "knock" }
fn blocks(_scenario: Scenario, _event: Text) -> Bool { false }

fn advance(scenario: Scenario, _event: Text) -> Scenario? {
  match scenario {
    :porter(knocks) => :porter(min(knocks + 1, 2))
    :knocks_once => none
  }
}

fn has_two_knocks(door: Runner<Scenario>) -> Bool { door.state("porter") == :porter(2) }

fn door_with_postman() -> Runner<Scenario> {
  var door = Runner<Scenario>.new()
  door.join("porter", :porter(0))
  door.join("postman", :knocks_once)
  door
}

fn search_with_guest(guest: Scenario) -> Answer<Scenario, Text> {
  var door = door_with_postman()
  door.join("guest", guest)
  door.search(requests, awaits, blocks, advance, 1_000, has_two_knocks, _ => false)
}

test "a guest's knock that's sent after the postman's is bad" {
  var door = door_with_postman()
  expect door.step(requests, awaits, blocks, advance, scenarios.first) is :chose(_)
  expect not has_two_knocks(door)
  _ = door.send("guest", "knock", requests, awaits, blocks, advance)
  expect has_two_knocks(door)
}

test "a search with the guest's stand-in finds that knock" {
  expect search_with_guest(:knocks_once) is :bad(run) and run.events == ["knock", "knock"]
}

data Order { dish: Text, is_spicy: Bool }

// These are equal if they're for the same dish.
type OrderByDish { order: Order }

OrderByDish is Equal {
  fn equals(self, other: Self) -> Bool { @order.dish == other.order.dish }
}

const mild = Order { dish: "curry", is_spicy: false }
const spicy = Order { dish: "curry", is_spicy: true }

// The kitchen awaits every order, and remembers whether it has had a spicy one, which is bad.
type Diner = kitchen(Bool) | orders(Order)

fn search_orders<Event: Owned + Equal + Copy>(
  event_of: pure fn(Order) -> Event,
  is_spicy: pure fn(Event) -> Bool,
) -> Answer<Diner, Event> {
  var diners = Runner<Diner>.new()
  diners.join("kitchen", :kitchen(false))
  diners.join("a", :orders(mild))
  diners.join("guest", :orders(spicy))
  diners.search(
    diner => if diner is :orders(order) { [event_of(order)] } else { [] },
    (diner, _) => diner is :kitchen(_),
    (_, _) => false,
    (diner, event) => if diner is :kitchen(had) { :kitchen(had or is_spicy(event)) } else { none },
    1_000,
    now => now.state("kitchen") == :kitchen(true),
    _ => false,
  )
}

test "a search with the guest's stand-in finds a spicy order that follows a mild request" {
  expect search_orders(order => OrderByDish { order }, event => event.order.is_spicy) is :bad(_)
}
