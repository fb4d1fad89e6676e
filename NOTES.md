# Notes

## Open questions
- **What do the controllers speak?** SPEC.md doesn't say. We assume one HTTP gateway in front of
  them all, with the protocol in README.md. We also assume that a controller keeps a schedule for
  each night, applies at once a switch whose time has passed, and itself turns its lamps on at dusk
  and off at dawn, ignoring any switch after that.
- **What if a segment gains a crossing, or its minimum rises, after it was planned?** The safety
  rule and the resume rule then conflict, and we let safety win. A pending push that's now too dark
  is *withdrawn*, and isn't sent again. For each night that isn't over, a new rollout (marked
  `corrects`) pushes the segment's latest schedule raised to the minimum, even if the old one was
  confirmed. The controller keeps what it has until that reaches it.
- **Should tonight's pushes go before those for later nights?** They don't: all rollouts whose nights
  aren't over take equal turns, and so do corrections. With 14 nights planned, tonight's correction
  takes 14 times as long, which is 5 minutes for 200 crossings at the default limit. Putting the
  soonest night first would make later ones wait.
- **What if the clock is days fast when a minimum rises?** Tonight then counts as over, so it isn't
  corrected, even once the clock is put right. An engineer has to roll it out again. The alternative
  is to correct past nights too, which would push every stored night again.
- **Should rollouts be deleted automatically, or before their night?** Neither happens. So nightly
  rollouts fill memory until new ones are refused, and one for a mistyped year stays until that year.
  Deleting a future one would leave its schedules at the controllers, with nothing to correct them.
- **When is a segment confirmed?** We take it to be once the confirmation is on disk. A push whose
  reply is lost, or that's under way at a kill or a power loss, is sent again unchanged. At SIGTERM,
  those under way are finished first.
- **Should a 429's pause outlast a restart?** It doesn't: after a restart the next push is sent, and
  the gateway can ask again. If the pause were saved, one wrong Retry-After could hold back every
  safety correction, with no way to end it. As it is, one can hold them back for up to a day, unless
  the service is restarted. A lower cap would go against what the gateway asked for.
- **Which dusk?** We use civil dusk, when the sun sinks to 6° below the horizon. If one of a
  rollout's segments has none that night, as in a northern summer, the whole rollout is refused.
- **What are the classes and their safety minimums?** SPEC.md gives none, so none are built in.
  Engineers enter them.

## Rules that must always hold
1. A schedule's levels are between 0 and 100, and its switching times strictly increase.
2. A segment that contains a crossing is never dimmed below its class's safety minimum.
3. A segment counts as confirmed only if its controller confirmed the very schedule planned for it.
4. A confirmation that was recorded is never lost, and that segment is never pushed again in that
   rollout.
5. A resumed rollout pushes exactly its planned segments minus its confirmed ones, apart from any
   that were withdrawn to keep rule 2.
6. The gateway never gets more requests than its limit allows.
7. Only the department's engineers can see or change anything.

## Other rules
- A rollout is for one night, which is named by its evening's date in the segment's solar time, in
  the years 2000 to 2099. A past night is accepted. All times are in UTC. Where the date line bends,
  as in Samoa, that date is a day behind the local one.
- A night counts as over 72 hours after its date begins in UTC. Its rollouts can be deleted only then.
- A step that's below a crossing's minimum is raised to it, and not refused. A segment without a
  crossing has no minimum.
- Editing a profile, moving a segment or lowering a minimum affects only later rollouts.
- A later rollout for the same segment and night replaces an earlier one at the controller. The
  earlier one is still pushed until it's confirmed.
- An unconfirmed push is retried until its rollout is deleted, after waits that double from a second
  to five minutes, and every five minutes once its night is over. A restart doesn't shorten a wait.
  If SIGTERM finds a push in line for its turn, that counts as a failed try.
- Pushes are evenly spaced, about a tenth slower than the gateway's limit, and rollouts take turns,
  after the few seconds' worth of pushes that are already in line. While others are waiting, pushes
  for nights that are over get one turn in nine between them.
- A 429 pauses every push for its Retry-After, from a second to a day.
- A request that names an unknown segment, class or profile, or one segment twice, gets 422 and saves
  nothing.
- Names and ids are 1 to 64 letters, digits, `-` or `_`. Classes, profiles and segments can be
  replaced, but not removed.
