#!/bin/sh
# Searching mustn't stop a release, whatever the caller's types, `must` line and target. This calls
# the package from a separate project, with each kind of state and of event.
set -eu

# An importer's release may not be able to prove the claims that a guard rests on, so none may.
checked=$(stet check -v scenarios.stet 2>&1)
if echo "$checked" | grep -E 'counted:|may-not-terminate'; then exit 1; fi

package=$PWD
work=$(mktemp -d)
trap 'rm -rf "$work"' EXIT
cd "$work"

cat > calls.txt <<'END'
// Makes each call on a scenario that goes from `start` to `end`, and stays there.
fn use<State: Owned + Key + Copy, Event: Owned + Equal + Copy>(
  start: State,
  end: State,
  event: Event,
) -> Bool {
  var runner = Runner<State>.new()
  runner.join("a", start)
  answer = runner.search(
    _ => [event],
    (_, _) => false,
    (_, _) => false,
    (_, _) => end,
    limit: 1_000,
    is_bad: situation => situation.names().is_empty(),
    owes_work: _ => true,
  )

  _ = runner.step(_ => [event], (_, _) => false, (_, _) => false, (_, _) => end, scenarios.first)
  _ = runner.send("b", event, _ => [event], (_, _) => false, (_, _) => false, (_, _) => end)
  runner.leave("a") and answer is :all_clear(2)
}

type Price = Decimal(2)
type Digit = Int where 0 <= it <= 9
type Phase = idle | busy(Text, Int)
type Chain = end | link(Chain)
data Tank { level: Digit, contents: List<Text?> }
type Order { dish: Text, is_spicy: Bool }

Order is Equal {
  fn equals(self, other: Self) -> Bool { @dish == other.dish }
}

fn use_flat_types() -> Bool {
  use(1, 2, 3)
    and use(false, true, 0.0 / 0.0)
    and use<Text, Set<Int>>("a", "b", Set.of([1, 2]))
    and use<List<List<Int>>, Map<Text, Int>>([], [[]], Map())
    and use<Price, Int?>(1.25, 2.50, none)
    and use<(u8, i128), Text>((1, 2), (3, 4), "go")
    and use(Phase.idle, Phase.busy("a", 1), Order { dish: "soup", is_spicy: true })
    and use(Tank { level: 0, contents: [] }, Tank { level: 9, contents: [none] }, Phase.idle)
}
END

stet new caller tool empty > /dev/null
cd caller
stet add "$package" local/scenarios > /dev/null

for must in '' 'must only panic explicitly' 'must not panic' 'must terminate'; do
  echo "Under ${must:-no must line}:"

  # Under `must not panic`, Stet lets no code compare or hash a value of a recursive type.
  recursive='and use(Chain.end, Chain.link(:end), Chain.link(:end))'
  if [ "$must" = 'must not panic' ]; then recursive=''; fi

  cat > src/main.stet <<END
import local/scenarios { Runner }

$must

$(cat ../calls.txt)

export fn works() -> Bool { (use_flat_types() $recursive) catch _ { false } }

fn main() -> u8 { if works() { 0 } else { 1 } }
END
  stet fmt src/main.stet
  stet release
  out/main
  stet release src/main.stet --lib js -o dist
done
