# Notes

## Open questions about the spec
- **What if the selector picks something that it wasn't offered?** The spec only says that the guarantee holds whatever the selector does. The step fails and nothing changes. Choosing another event for it would hide the bug, and calling it a stall would be untrue.
- **How does an event from outside get in, such as a player's move?** The spec says that every chosen event was requested by a scenario, so there's no other way in. The caller joins a scenario that requests it once, and it can be blocked like any other.
- **What if two events are equal, but `blocks` tells them apart,** as it can 0.0 and -0.0? The spec doesn't say when two events are the same, so `==` decides, and they count as one. That event is permitted if any of its requests is blocked by none, and the first such request is the one that happens. All its requesters advance, even one whose own version was blocked. If every version is blocked, the stall shows the first, with the requesters and the blockers of them all.

## Rules that must always hold
1. Nothing happens that no scenario asked for, whatever the selector does.
2. An event that any scenario blocks doesn't happen, whatever the selector does.
3. Every scenario that requested or awaited the chosen event advances, once, and no other scenario changes.
4. The system only stalls when nothing is permitted, and the selector is offered everything that is.
5. A step that chooses nothing changes nothing.
6. A stall is explained truly and in full: either there were no requests, or here is each one with all its requesters and all its blockers.
7. Adding or removing a scenario never touches another.
8. Scenarios stay in the order that they joined, events are listed in the order that they were first requested, and no list has an entry twice.

## Other rules
- A scenario's block applies to its own requests too.
- A scenario only finishes when `advance` returns none. One that requests and awaits nothing stays, and goes on blocking, until it leaves.
- A name is free again once its scenario has finished or left. A scenario that joins under it goes last in the order.
- An event that's only awaited never happens, and a stall doesn't mention it.
- An event that isn't equal to itself, such as a NaN, is a separate event each time that it's requested.
- A step may call `requests` and `blocks` more than once with the same arguments.
