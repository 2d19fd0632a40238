# Notes

## Rules that must always hold
1. Nothing happens that no scenario asked for, whatever the selector does. A sender counts as a scenario that joins last, requests its event once, and finishes on it.
2. An event that any scenario blocks doesn't happen, whatever the selector does, even if it's sent or the blocker requests it too.
3. When an event is chosen or sent, every scenario that requested or awaited it advances, once, and no other scenario changes.
4. The system only stalls when nothing is permitted, and the selector is offered everything that is.
5. A call changes nothing unless an event happens or a scenario joins or leaves. So a stall, a failure and a search all leave the runner as it was.
6. A stall is explained truly and in full: either there were no requests, or here is each one with all its requesters and all its blockers.
7. Adding or removing a scenario never touches another.
8. Scenarios stay in the order that they joined, events are listed in the order that they were first requested, and no list has an entry twice.
9. A search never says "all clear" if any selector could lead the system to a bad situation, to a stall while a scenario owes work, or to a situation where one is starved.
10. A run that a search reports is real: ordinary steps can take its events in turn, and end in the reported situation, which has the problem as described.
11. Searching never stops a program or a library from being released, unless it has its own `must not panic` and the state's type contains itself.

## Other rules
- A scenario only finishes when `advance` returns none. One that requests and awaits nothing stays, and goes on blocking, until it leaves.
- Any text is a name, even the empty one, and names that differ only in case are different.
- A name is free again once its scenario has finished or left. A scenario that joins under it goes last in the order.
- A step may call `requests` and `blocks` more than once with the same arguments, and a search may do that with any of its functions. A search may also call `advance` on the way to a situation that it never looks at.
- A starved scenario that requests nothing is named, and no request is listed for it.
