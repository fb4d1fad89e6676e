# Notes

## Open questions
- **What do the controllers speak?** SPEC.md doesn't say. We assume one HTTP gateway in front of
  them all, and that a controller confirms a schedule by sending it back.
- **Which dusk?** We use civil dusk, when the sun sinks to 6° below the horizon.
- **What are the classes and their safety minimums?** SPEC.md gives none, so none are built in.
  Engineers enter them.

## Rules that must always hold
1. A schedule's levels are between 0 and 100, and its switching times strictly increase.
2. A segment that contains a crossing is never dimmed below its class's safety minimum.
3. A segment counts as confirmed only if its controller confirmed the very schedule planned for it.
4. A confirmation that was recorded is never lost, and that segment is never pushed again in that
   rollout.
5. A resumed rollout pushes exactly its planned segments minus its confirmed ones.
6. The gateway never gets more requests than its limit allows.
7. Only the department's engineers can see or change anything.
