#!/bin/sh
# Each of the README's examples has to print what it shows, and a program or a library that searches
# has to release. A package's guards are proved afresh in each project that imports it, so only a
# separate project shows this.
set -eu

package=$PWD
work=$(mktemp -d)
trap 'rm -rf "$work"' EXIT

# Prints the README's nth block in this language.
readme_block() {
  awk -v fence="\`\`\`$1" -v nth="$2" '
    /^```/ { is_wanted = ($0 == fence && ++count == nth); next }
    is_wanted
  ' "$package/README.md"
}

# Prints the first example with this `must` line, and with the nth example's `main`.
example() {
  readme_block stet 1 | awk -v must="$2" '
    /^type Event/ && must != "" { print must "\n" }
    /^fn main/ { exit }
    { print }
  '
  readme_block stet "$1" | sed -n '/^fn main/,$p'
}

examples=$(grep -c '^```stet' "$package/README.md")

cd "$work"
stet new bath tool empty > /dev/null
cd bath
stet add "$package" local/scenarios > /dev/null
for nth in $(seq "$examples"); do
  readme_block text "$nth" > ../expected.txt
  for must in '' 'must only panic explicitly' 'must not panic'; do
    echo "The README's example $nth, under ${must:-no must line}:"
    example "$nth" "$must" > src/main.stet
    stet release
    out/main > ../printed.txt
    diff ../expected.txt ../printed.txt
  done
done

echo "A library for JavaScript:"
cd "$work"
stet new countdown package empty > /dev/null
cd countdown
stet add "$package" local/scenarios > /dev/null
cat > countdown.stet <<'END'
import local/scenarios { BadLimit, NameTaken, Runner }

export fn search_from(start: Int) -> Text fails BadLimit | NameTaken {
  var runner = Runner<Int>.new()
  runner.join("countdown", start)
  answer = runner.search(
    number => [number],
    (_, _) => false,
    (_, _) => false,
    (number, _) => if number > 1 { number - 1 } else { none },
    limit: 1_000,
    is_bad: _ => false,
    owes_work: _ => false,
  )
  "{answer}"
}
END
stet release countdown.stet --lib js -o dist
node --input-type=module -e '
  import assert from "node:assert/strict";
  import { searchFrom } from "./dist/index.js";
  assert.equal(searchFrom(3), "all clear: 4 situations");
'
