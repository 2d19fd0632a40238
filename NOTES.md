# Notes

## Open questions about the spec
- **What if the selector picks something that it wasn't offered?** The spec only says that the guarantee holds whatever the selector does. The step fails and nothing changes. Choosing another event for it would hide the bug, and calling it a stall would be untrue.
- **How does an event from outside get in, such as a player's move?** The spec says that every chosen event was requested by a scenario, so there's no other way in. The caller joins a scenario that requests it once, and it can be blocked like any other.
- **What if two events are equal, but `blocks` tells them apart,** as it can 0.0 and -0.0? The spec doesn't say when two events are the same, so `==` decides, and they count as one. That event is permitted if any of its requests is blocked by none. The selector is only offered the first such request, and all the requesters advance on it, even one whose own version was blocked. So if `equals` ignores the temperature, a recipe that's blocked from heating to 300 moves on when another heats to 50. The alternative is to keep apart the requests that different scenarios block. Then that recipe would wait, though an event equal to its request had happened, and every step would cost what a stall does.
- **Are two requests for a NaN the same event?** `==` says no, so an event that holds a NaN is a separate event each time that it's requested. If two scenarios request one, only one of them advances, and it happens again for the other. Merging all such events would confuse one sensor's NaN with another's. The alternative is to refuse them.
- **How large can a system be?** The spec only says that a step may test every request against every scenario. Two costs grow with the square of the size, and README.md gives their times. One is merging distinct events, even those of a single scenario. A hash would cure that, but would rule out events that hold a float. The other is calling `leave` for each of a crowd, which would need a runner that keeps gaps in its order.

## Rules that must always hold
1. Nothing happens that no scenario asked for, whatever the selector does.
2. An event that any scenario blocks doesn't happen, whatever the selector does.
3. Every scenario that requested or awaited the chosen event advances, once, and no other scenario changes.
4. The system only stalls when nothing is permitted, and the selector is offered everything that is.
5. A step that chooses nothing changes nothing.
6. A stall is explained truly and in full: either there were no requests, or here is each one with all its requesters and all its blockers.
7. Adding or removing a scenario never touches another.
8. Scenarios stay in the order that they joined, events are listed in the order that they were first requested, and no list has an entry twice.

## Other rules
- A scenario's block applies to its own requests too.
- A scenario only finishes when `advance` returns none. One that requests and awaits nothing stays, and goes on blocking, until it leaves.
- A name is free again once its scenario has finished or left. A scenario that joins under it goes last in the order.
- An event that's only awaited never happens, and a stall doesn't mention it.
- A step may call `requests` and `blocks` more than once with the same arguments.
