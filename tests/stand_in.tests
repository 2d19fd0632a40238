// The README's advice for having a search cover a send, by joining a scenario that stands in for
// the sender.
import scenarios { Answer, Runner }
import ./orders { Portion, soup }

type Scenario =
  // Awaits "knock", and counts the knocks up to two.
  | porter(Int)
  | knocks_once
  | knocks_for_ever

fn requests(scenario: Scenario) -> List<Text> {
  if scenario is :porter(_) { [] } else { ["knock"] }
}

fn awaits(scenario: Scenario, event: Text) -> Bool { scenario is :porter(_) and event == "knock" }
fn blocks(_scenario: Scenario, _event: Text) -> Bool { false }

fn advance(scenario: Scenario, _event: Text) -> Scenario? {
  match scenario {
    :porter(knocks) => :porter(min(knocks + 1, 2))
    :knocks_once => none
    :knocks_for_ever => scenario
  }
}

fn has_two_knocks(door: Runner<Scenario>) -> Bool { door.state("porter") == :porter(2) }

fn door_with_postman() -> Runner<Scenario> {
  var door = Runner<Scenario>.new()
  door.join("porter", :porter(0))
  door.join("postman", :knocks_once)
  door
}

fn search_with_guest(guest: Scenario) -> Answer<Scenario, Text> {
  var door = door_with_postman()
  door.join("guest", guest)
  door.search(requests, awaits, blocks, advance, 1_000, has_two_knocks, _ => false)
}

test "a guest's knock that's sent after the postman's is bad" {
  var door = door_with_postman()
  expect door.step(requests, awaits, blocks, advance, scenarios.first) is :chose(_)
  expect not has_two_knocks(door)
  _ = door.send("guest", "knock", requests, awaits, blocks, advance)
  expect has_two_knocks(door)
}

test "a stand-in that goes on requesting finds that knock" {
  expect search_with_guest(:knocks_for_ever) is :bad(run) and run.events == ["knock", "knock"]
}

test "a stand-in that requests once misses it, since it finishes on the postman's" {
  expect search_with_guest(:knocks_once) is :all_clear(2)
}

fn search_with_porter_owing(door: Runner<Scenario>) -> Answer<Scenario, Text> {
  door.search(requests, awaits, blocks, advance, 1_000, _ => false, state => state is :porter(0))
}

test "with a stand-in, a system that's only waiting for the send isn't reported" {
  var door = Runner<Scenario>.new()
  door.join("porter", :porter(0))
  expect search_with_porter_owing(door) is :stalled(jam) and jam.owing == ["porter"]
  door.join("guest", :knocks_for_ever)
  expect search_with_porter_owing(door) is :all_clear(3)
}

// The kitchen awaits every order of soup, and remembers whether it has had a large one, which is
// bad.
type Diner = kitchen(Bool) | orders(Portion)

fn diners_with_small_order() -> Runner<Diner> {
  var diners = Runner<Diner>.new()
  diners.join("kitchen", :kitchen(false))
  diners.join("a", :orders(:small))
  diners
}

fn portions(diner: Diner) -> List<Portion> {
  if diner is :orders(portion) { [portion] } else { [] }
}

fn serve(diner: Diner, portion: Portion) -> Diner? {
  if diner is :kitchen(had_large) { :kitchen(had_large or portion == :large) } else { none }
}

fn has_had_large(diners: Runner<Diner>) -> Bool { diners.state("kitchen") == :kitchen(true) }

fn search_with_large_order<Event: Owned + Equal + Copy>(
  event_of: pure fn(Portion) -> Event,
  portion_of: pure fn(Event) -> Portion,
) -> Answer<Diner, Event> {
  var diners = diners_with_small_order()
  diners.join("guest", :orders(:large))
  diners.search(
    diner => portions(diner).map(event_of),
    (diner, _) => diner is :kitchen(_),
    (_, _) => false,
    (diner, event) => serve(diner, portion_of(event)),
    1_000,
    has_had_large,
    _ => false,
  )
}

test "a large order that's sent is bad, though an equal small one is requested" {
  var diners = diners_with_small_order()
  _ = diners.send(
    "guest",
    soup(:large),
    diner => portions(diner).map(soup),
    (diner, _) => diner is :kitchen(_),
    (_, _) => false,
    (diner, order) => serve(diner, order.portion()),
  )

  expect has_had_large(diners)
}

test "a stand-in misses that order if small and large are equal" {
  expect search_with_large_order(soup, order => order.portion()) is :all_clear(2)
}

test "a stand-in finds it if they aren't" {
  expect search_with_large_order(portion => portion, portion => portion) is :bad(run)
    and run.events == [:large]
}
