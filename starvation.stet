// Looks for starved scenarios, once a search's Atlas has every situation.
part of scenarios

// Returns the first situation with scenarios that owe work and that no run advances, and their
// names. It's only right once every move from every situation has been added.
fn Atlas.first_starved<State: Owned + Key + Copy, Event: Owned>(
  self,
  owes_work: pure fn(State) -> Bool,
) -> (Int, List<Text>)? {
  // This stands alone so that an importer's release can use it, to prove a guard in `search`.
  claim if result is some((at, _)) { 0 <= at < @size() }

  claim if result is some((at, names)) {
    names.size > 0 and every name: Text { names.has(name) == @starves(at, name, owes_work) }
  }

  claim if result is some((at, names)) {
    every runner: Runner<State> {
      if identical(runner.entries(), @entries(at)) { runner.is_in_order(names) }
    }
  }

  claim if result is none {
    every at in 0..@size() {
      every name: Text { not @starves(at, name, owes_work) }
    }
  }

  can_advance = @eventual_advances()
  for at in 0..@size() {
    invariant every earlier in 0..at {
      every name: Text { not @starves(earlier, name, owes_work) }
    }

    starved = @situations.key_at(at)
      .filter(entry => owes_work(entry.value) and not can_advance.has(entry.key, at))
      .map(entry => entry.key)
    prove every name: Text { starved.has(name) == @starves(at, name, owes_work) }
    if not starved.is_empty() { return (at, starved) }
  }

  none
}

// Returns, for each scenario, the situations from which some run advances it.
fn Atlas.eventual_advances(self) -> SituationsByScenario {
  claim every name: Text, at: Int {
    result.lists(name, at) == any steps: Int { @reaches(at, name, steps) }
  }

  numbers = List.filled_by(@advances.names.size, position => @leading_to_advance(position))
  SituationsByScenario { names: @advances.names, numbers }
}

// Returns the situations from which some run advances the scenario that's at this position in
// `advances`, by working backward from those in which one step does.
fn Atlas.leading_to_advance(self, position: Int) -> List<Int> {
  require 0 <= position < @advances.names.size

  spec name = @advances.names.key_at(position)

  claim is_rising(result)
  claim every at: Int {
    result.has(at) == any steps: Int { @reaches(at, name, steps) }
  }

  // A Set keeps its order, so `found` could be the queue too. But an importer's release can only
  // see that a number is in range if it comes from a List.
  var found = Set<Int>(), queue = List<Int>()
  enqueue(edit found, edit queue, @advances.numbers[position])

  // No situation is queued twice, so this reaches the end of the queue. Unlike a `while`, it can be
  // seen to end without any claim, which a release under `must terminate` needs.
  for done in 0..@size() {
    invariant queue.all(at => 0 <= at < @size())
    invariant queue == found.keys() and done <= queue.size
    invariant every at in found { @reaches(at, name, done + 1) }
    invariant every at in @advances.numbers[position] { found.has(at) }
    invariant every i in 0..done {
      every source in @sources[queue[i]] { found.has(source) }
    }

    target = queue.get(done) else break
    prove every at in found { @reaches(at, name, done + 2) } by {
      @reaches_further(at, name, done + 1)
    }

    prove @reaches(target, name, done + 1)
    prove every source in @sources[target] { @reaches(source, name, done + 2) }
    enqueue(edit found, edit queue, @sources[target])
  }

  proof pigeonhole_in_range(found.keys(), at => at, 0, @size())
  prove every at: Int, steps: Int {
    if @reaches(at, name, steps) { found.has(at) }
  } by {
    @reaches_only_from(found, at, name, steps)
  }

  queue.sort_by_int(at => at)
  queue
}

// Adds to the queue those of these situations that haven't been found before. This is inline so
// that a release can see that the queue's numbers stay in range.
inline fn enqueue(edit found: Set<Int>, edit queue: List<Int>, situations: [Int]) {
  claim if (old queue) == (old found).keys() { queue == found.keys() }
  claim queue.size >= (old queue).size and every i, at in old queue { queue[i] == at }
  claim every at: Int { found.has(at) == ((old found).has(at) or situations.has(at)) }

  for situation in situations {
    if found.add(situation) { queue.push(situation) }
  }
}
