// The ready-made selectors, which pick one of the permitted events for a step.
part of scenarios

// A selector that picks the first permitted request of the earliest scenario that has one.
pub fn first<Event: Owned>(offered: [Request<Event>]) -> Int {
  require not offered.is_empty()

  claim result == 0

  0
}

// A selector that picks the request with the highest priority, and the first of them in a tie.
pub fn by_priority<Event: Owned>(
  offered: [Request<Event>],
  priority: pure fn(Request<Event>) -> Int,
) -> Int {
  require not offered.is_empty()

  claim 0 <= result < offered.size
  claim every request in offered { priority(request) <= priority(offered[result]) }
  claim every request in offered[..result] { priority(request) < priority(offered[result]) }

  offered.find_max_by(priority) else panic("a list that isn't empty has a highest item")
}

// A selector that picks by a number that the caller supplies, which may be any Int or u64. A random
// one from a wide range gives each event the same chance, however many scenarios request it.
pub fn by_number<Event: Owned>(offered: [Request<Event>], number: i128) -> Int {
  require not offered.is_empty()

  claim 0 <= result < offered.size
  claim result == number.floor_mod(offered.size)

  Int(number.floor_mod(offered.size))
}
