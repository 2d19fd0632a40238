#!/bin/sh
# A program or a library that searches has to release. A package's guards are proved afresh in each
# project that imports it, so only a separate project shows this.
set -eu

package=$PWD
work=$(mktemp -d)
trap 'rm -rf "$work"' EXIT

# Prints the README's block of Stet that has these words.
readme_block() {
  awk -v words="$1" '
    /^```/ { if (is_stet && index(block, words)) printf "%s", block
             is_stet = ($0 == "```stet"); block = ""; next }
    { block = block $0 "\n" }
  ' "$package/README.md"
}

cd "$work"
readme_block 'answer = bath.search' > search.txt
cat > expected.txt <<'END'
cold
hot
cold
hot
stalled: hot tap owes work
hot is requested by hot tap but blocked by alternate
cold
hot
cold
hot
hot is requested by hot tap but blocked by alternate
END

stet new bath tool empty > /dev/null
cd bath
stet add "$package" local/scenarios > /dev/null
for must in '' 'must only panic explicitly' 'must not panic'; do
  echo "The README's bath, under ${must:-no must line}:"
  readme_block 'fn main' | awk -v must="$must" '
    /^type Event/ && must != "" { print must "\n" }
    /^  loop / { while ((getline line < "../search.txt") > 0) print line }
    { print }
  ' > src/main.stet
  stet release
  out/main > ../printed.txt
  diff ../expected.txt ../printed.txt
done

echo "A library for JavaScript:"
cd "$work"
stet new countdown package empty > /dev/null
cd countdown
stet add "$package" local/scenarios > /dev/null
cat > countdown.stet <<'END'
import local/scenarios { BadLimit, NameTaken, Runner }

export fn search_from(start: Int) -> Text fails BadLimit | NameTaken {
  var runner = Runner<Int>.new()
  runner.join("countdown", start)
  answer = runner.search(
    number => [number],
    (_, _) => false,
    (_, _) => false,
    (number, _) => if number > 1 { number - 1 } else { none },
    limit: 1_000,
    is_bad: _ => false,
    owes_work: _ => false,
  )
  "{answer}"
}
END
stet release countdown.stet --lib js -o dist
node --input-type=module -e '
  import assert from "node:assert/strict";
  import { searchFrom } from "./dist/index.js";
  assert.equal(searchFrom(3), "all clear: 4 situations");
'
