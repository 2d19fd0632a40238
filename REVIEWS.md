# Reviews

## 2027-01-06, at f93e0e6
One bug was found. No call gave a wrong answer.

### Bug: a program that imports the package and calls `search` can't be released
**Input.** Run `stet new caller tool`, and in it `stet add DIR local/scenarios`. Empty src/ and remove test/. Make src/main.stet the README's bath, with the lines from "Searching every run" before its loop, and no `must` line. Run `stet check --fix`, and then `stet release`.

**Right answer.** It releases out/main. SPEC.md asks for a package that other programs import, and this is the README's own example. The README only ruled out a caller under `must not panic`, and said that `must only panic explicitly` works.

**What it did.** `check`, `build`, `test` and `prove --thorough` pass, so the user only finds out when it's time to ship. `stet release` exits with 1:
```text
deps/local.scenarios/search.stet:328:27: error: unproved: This index may be out of range, and `must not panic` covers it. This is in package `local/scenarios`. Its author needs to fix it. Also at 353:3, 389:9, 465:20, 483:18.
FAILED: 5 errors. Nothing was built.
```
It also fails under `must only panic explicitly`, under `must not panic`, after `stet prove deps` has passed, and in another caller with Int states and events. The bath does release if it only steps or sends. So do the package itself and its own demo/main.stet, so it takes a separate project to see this. README.md now warns of it in two places, which should go when it's fixed.

### For the owner to decide
README.md or NOTES.md names each of these gaps. Each behaved as described, but could hurt a user.
- **A blocked send is refused,** so a scenario can make the system miss a sensor's report. This is the open question in NOTES.md.
- **An equal event gets past a block.** With -0.0 requested and blocked, sending 0.0 succeeds, and the requester of -0.0 advances and finishes.
- **A recipe that's blocked for ever is "all clear" if it also awaits a tick.** The last ticket accepts this.
- **All clear doesn't cover sends.** A runner that was all clear was in a bad situation after one.
- **An `equals` with a tolerance loses requesters without warning.** With requests for 1, 2 and 3, and a tolerance of 1, event 3 doesn't list the scenario that requests 2.

### What was tried
All callers were built programs in separate projects.
- The README's three examples print what it shows.
- 240,000 random joins, leaves, steps, sends and searches on 20,000 systems agree with a new model in Python, in every printed answer and state. They include all five answers of a search, limits from -1 to the largest Int, repeated requests, reused names, and names that are empty, hold a comma or differ only in case.
- Events that are NaN, signed zeros or Sets, and states that hold a Decimal or a List of optionals.
- Searches along a million events, ending all clear, stalled or starved, take about a second each. So does a send that finishes a million scenarios. Starvation among 100,000 scenarios takes 0.2 s.
- The slowest search was 10,000 situations of 1,000 independent scenarios, at 14 s and 700 MB. 400 requests that are always blocked take a search of 100,000 situations from 0.4 s to 6 s. Both follow from the README's costs.
- Two slips were planted in a copy, and the prover refused both: a step that loses its scenarios when the selector fails, and a `permitted` that lists blocked events. So the claim at scenarios.stet:81 does its job, though the last session saw it called "empty".

## 2027-01-06, second review, at 6bca929
No new bug was found.

The bug above is still there, and reaches libraries too. A package that imports this one and calls `search` passes `stet release`, but `stet release --lib js` fails on the same five indexes. A program that only searches in its tests does release.

### For the owner to decide
- **Joining a scenario doesn't always cover a send,** though README.md and the ticket say to do that. Let orders be equal if they're for the same dish, and let it be bad for the kitchen to get a spicy one. "a" requests the dish mild, and "guest" joins to request it spicy. Both finish on it. The search says `all clear: 2 situations`, since it only takes the first of equal requests. But if "guest" sends the spicy order instead, the situation is bad at once. Each call keeps its own rule, and it takes equal events that can be told apart, but README.md doesn't warn of it beside that advice.
- **A counter that only grows hides starvation.** A recipe that's blocked for ever, beside a clock, is reported as starved at the start. If the clock counts its ticks, the answer is `gave up after 1,000,000 situations, with runs of up to 999,999 events covered`. README.md says so, but "covered" could be read as safe.

### What was tried
All callers were in separate projects.
- Fourteen types, each as both state and event, give the same right answers in released programs that join, leave, step and send. They include optionals whose value is none, nested empty Lists, arrays, tuples, a recursive variant, i128, Box, Frozen, Deque and Map. All but the last two were also searched, in built programs.
- States that can't be copied or that hold a function, and printing stalls whose events are tuples, Lists or records.
- Each ready-made selector releases under `must not panic` and under `must only panic explicitly`. Without those, so does a caller whose `advance` has an unproved sum, and so does the tic-tac-toe demo.
- A selector that waits and reads a file, and then picks an event, fails, or returns a position out of range.
- JavaScript and Wasm builds agree on steps, refused sends and searches, with names such as `__proto__`, `10`, `2` and an emoji.
- 200 tasks send to one runner through a shared port, and the events that get through still alternate, as its rule says.
- A whole search of standard tic-tac-toe is all clear with 759,034 situations, in 11 s and 2 GB. A clock of 86,400 ticks with 100 listeners takes 5 s and 1.2 GB. A stall of 1,000 scenarios that each request the same 1,000 Texts takes 9 s. These follow from the README's costs.
