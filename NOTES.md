# Notes

## Open questions
SPEC.md is a short brief. These were decided without the owner.

- **What do real robots speak?** The brief names no protocol, so PROTOCOL.md defines one. Real robots need an adapter.
- **Are rows open at both ends?** They're taken to be dead ends, off one headland that is wide enough for passing. That's the harder case, since a robot can be boxed in.
- **What does "found" mean?** The robot answers again, or the supervisor says that it has been switched off and carried away. Time alone never frees a row or a dock.

## Rules that must always hold
1. A robot is never sent to a row unless its estimated charge covers the job, the return trip and the reserve.
2. No two robots are directed toward each other in one row, and none is directed into one that's standing there.
3. A dock is reassigned only after its occupant is confirmed gone.
4. A silent robot blocks its row until it's found, even if the keeper restarts.
5. Every meter of every row is handed to some robot, and none is written off as picked when it wasn't.
6. Every moment of a robot's time is in the supervisor's account exactly once.
