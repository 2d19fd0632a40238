# Notes

## Open questions about the spec
- **Is it enough that a recursive state can be searched everywhere but under `must not panic`?** Under that line, Stet refuses any code that compares or hashes a type which contains itself, and a search has to compare states to count a situation once. So such a program releases if it only steps, but not if it searches. This is taken to be the caller's own choice of line and type, and README.md says so. `must only panic explicitly` releases.

## Rules that must always hold
1. Nothing happens that no scenario asked for, whatever the selector does. A sender counts as a scenario that joins last, requests its event once, and finishes on it.
2. An event that any scenario blocks doesn't happen, whatever the selector does, and even if it's sent.
3. Every scenario that requested or awaited the chosen event advances, once, and no other scenario changes.
4. The system only stalls when nothing is permitted, and the selector is offered everything that is.
5. A step that chooses nothing changes nothing.
6. A stall is explained truly and in full: either there were no requests, or here is each one with all its requesters and all its blockers.
7. Adding or removing a scenario never touches another.
8. Scenarios stay in the order that they joined, events are listed in the order that they were first requested, and no list has an entry twice.
9. A search never says "all clear" if any selector could lead the system to a bad situation, to a stall while a scenario owes work, or to a situation where one is starved.
10. A run that a search reports is real: ordinary steps can take its events in turn, and end in the reported situation, which has the problem as described.
11. A search leaves the runner as it was.
12. A sent event advances exactly the scenarios that request or await it, and the others keep their states and their order.
13. A send that fails changes nothing.
14. Searching never stops a program or a library from being released, apart from the case in the open question.

## Other rules
- A scenario's block applies to its own requests too.
- A scenario only finishes when `advance` returns none. One that requests and awaits nothing stays, and goes on blocking, until it leaves.
- A name is free again once its scenario has finished or left. A scenario that joins under it goes last in the order.
- An event that's only awaited never happens, and a stall doesn't mention it.
- A step may call `requests` and `blocks` more than once with the same arguments.
- A send whose name is taken fails for that, even if its event is blocked too.
- A search may call any of its functions more than once with the same arguments. It may also call `advance` on the way to a situation that it never looks at.
- A starved scenario that requests nothing is named, and no request is listed for it.
