// Looks for starved scenarios, once a search's Atlas has every situation.
part of scenarios

// Returns the first situation with scenarios that owe work and that no run advances, and their
// names. It's only right once every move from every situation has been added.
fn Atlas.first_starved<State: Owned + Key + Copy, Event: Owned>(
  self,
  owes_work: pure fn(State) -> Bool,
) -> (Int, List<Text>)? {
  // This stands alone so that an importer's release can use it, to prove a guard in `search`.
  claim if result is some((at, _)) { 0 <= at < @size() }

  claim if result is some((at, names)) {
    names.size > 0
      and @situation(at).is_in_order(names)
      and every name: Text { names.has(name) == @starves(at, name, owes_work) }
  }

  claim if result is none {
    every at in 0..@size() {
      every name: Text { not @starves(at, name, owes_work) }
    }
  }

  var can_advance = Map<Text, Set<Int>>()
  for name, _ in @advances.names {
    invariant every other, _ in @advances.names { _rest.has(other) or can_advance.has(other) }
    invariant every other, found in can_advance {
      every at in 0..@size() {
        found.has(at) == any steps: Int { @reaches(at, other, steps) }
      }
    }

    can_advance[name] = @can_advance(name)
  }

  prove every name: Text, at: Int {
    if 0 <= at < @size() {
      is_listed(can_advance, name, at) == any steps: Int { @reaches(at, name, steps) }
    }
  }

  for at in 0..@size() {
    invariant every earlier in 0..at {
      every name: Text { not @starves(earlier, name, owes_work) }
    }

    owing = @situation(at).owing(owes_work)
    starved = owing.filter(name => not is_listed(can_advance, name, at))
    prove every name: Text { starved.has(name) == @starves(at, name, owes_work) }
    if not starved.is_empty() { return (at, starved) }
  }

  none
}

fn is_listed(situations: Map<Text, Set<Int>>, name: Str, at: Int) -> Bool {
  situations.get(name) is some(listed) and listed.has(at)
}

// Returns the situations from which some run advances the scenario, by working backward from those
// in which one step does.
fn Atlas.can_advance(self, name: Str) -> Set<Int> {
  claim every at in 0..@size() {
    result.has(at) == any steps: Int { @reaches(at, name, steps) }
  }

  position = @advances.names.position(name) else return Set()
  var found = Set<Int>(), queue = List<Int>()
  enqueue(edit found, edit queue, @advances.situations[position], @size())

  // No situation is queued twice, so this reaches the end of the queue.
  for done in 0..@size() {
    invariant queue.all(at => 0 <= at < @size())
    invariant queue == found.keys() and done <= queue.size
    invariant every at in found { @reaches(at, name, done + 1) }
    invariant every at in @advances.situations[position] { found.has(at) }
    invariant every i in 0..done {
      every source in @sources[queue[i]] { found.has(source) }
    }

    target = queue.get(done) else break
    prove every at in found { @reaches(at, name, done + 2) } by {
      @reaches_further(at, name, done + 1)
    }

    prove @reaches(target, name, done + 1)
    prove every source in @sources[target] { @reaches(source, name, done + 2) }
    enqueue(edit found, edit queue, @sources[target], @size())
  }

  proof pigeonhole_in_range(found.keys(), at => at, 0, @size())
  prove every at: Int, steps: Int {
    if @reaches(at, name, steps) { found.has(at) }
  } by {
    @reaches_only_from(found, at, name, steps)
  }

  found
}

// Adds to the queue those of these situations, out of `count`, that haven't been found before.
fn enqueue(edit found: Set<Int>, edit queue: List<Int>, situations: [Int], count: Int) {
  require queue.all(at => 0 <= at < count), situations.all(at => 0 <= at < count)

  claim queue.all(at => 0 <= at < count)
  claim if (old queue) == (old found).keys() { queue == found.keys() }
  claim queue.size >= (old queue).size and every i, at in old queue { queue[i] == at }
  claim every at: Int { found.has(at) == ((old found).has(at) or situations.has(at)) }

  for situation in situations {
    if found.add(situation) { queue.push(situation) }
  }
}
