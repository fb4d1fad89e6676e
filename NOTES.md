# Notes
README.md explains the terms, such as *withdrawn*, *correction* and *near*.

## Rules that must always hold
1. A schedule's levels are between 0 and 100, and its switching times strictly increase.
2. A segment that contains a crossing is never dimmed below its class's safety minimum. If a schedule
   becomes too dark after it's planned, it's either corrected or shown as awaiting correction,
   whatever has been canceled, however many rollouts there are, and even if the clock was fast.
3. A segment counts as confirmed only if its controller confirmed the very schedule planned for it.
   A confirmation that was recorded is never lost, even to a cancel, and that segment is never pushed
   again in that rollout.
4. A resumed rollout pushes exactly its planned segments minus its confirmed ones, apart from any
   that are canceled, or that are withdrawn or awaiting correction to keep a crossing safe.
5. Once a cancel has had its reply, no new try of a canceled push begins, whatever the restarts. A
   cancel never stops another rollout's pushes, and a correction is another rollout.
6. Once its corrections are made and its pushes confirmed, a segment whose night isn't over has been
   sent the latest schedule that nobody canceled, raised where needed, and no older one has replaced
   it.
7. On each of a plan's near nights, each of its segments has a schedule, or is shown as waiting or
   without dusk. A plan never replaces or repeats a schedule that a segment already has for a night,
   whatever the edits and restarts.
8. The service never deletes a rollout early, or one made by hand.
9. However many later nights are planned, they take neither the turns nor the room kept for near
   nights.
10. The gateway never gets more requests than its limit allows.
11. Only the department's engineers can see or change anything.

## Other rules
### The city and its nights
- Classes, profiles and segments can be replaced, but not removed. No class or minimum is built in,
  and a segment without a crossing has no minimum.
- Names and ids are 1 to 64 letters, digits, `-` or `_`.
- A request that names an unknown segment, class or profile, or one segment twice, gets 422 and saves
  nothing.
- Editing a profile, moving a segment or lowering a minimum affects only later rollouts.
- Dusk is civil dusk, when the sun sinks to 6° below the horizon. If one of a rollout's segments has
  none that night, as in a northern summer, a rollout by hand is refused.
- A night is named by its evening's date in the segment's solar time, in the years 2000 to 2099, and
  a past one is accepted. Where the date line bends, as in Samoa, that date is a day behind the local
  one.

### Pushes
- A controller keeps a schedule for each night, and applies at once a switch whose time has passed.
  It turns its own lamps on at dusk and off at dawn, and ignores any switch after that.
- A later rollout for the same segment and night replaces an earlier one at the controller. The
  earlier one is still pushed until it's confirmed or canceled.
- A segment is confirmed once the confirmation is on disk. A push whose reply is lost, or that's
  under way at a kill or a power loss, is sent again unchanged. At SIGTERM, those under way are
  finished first, and one that's in line for its turn counts as a failed try.
- A pending push is retried until it's canceled or its rollout is deleted, after waits that double
  from a second to five minutes, and every five minutes once its night is over. A restart doesn't
  shorten a wait.
- A push that's waiting to be retried may be tried once early as its night becomes near. Its waits
  then go on doubling, and also grow by any time that it's held up. A later night's waits grow in
  that way while only the kept room is left, since to count its failures would take room. They begin
  again at a second once that ends or the night is near.
- Pushes are evenly spaced, about a tenth slower than the gateway's limit, and rollouts take turns,
  after the few seconds' worth of pushes that are already in line. Of the turns that near nights
  leave, later nights get eight in nine, and nights that are over get the rest. No turn is kept for
  pushes that aren't due. A night's pushes go ahead within a minute of its becoming near, or of the
  next start.
- A 429 pauses every push for its Retry-After, from a second to a day. A restart ends the pause.

### Corrections and cancels
- A too-dark schedule is corrected even if it was confirmed, unless it's replaced or its night is
  over. A correction has the `profile` and `plan` of the rollout that it `corrects`, wherever its
  schedules came from.
- A correction is worked out when it's made, so one covers several rises. It's dropped if the minimum
  falls back first, unless it's for a push that's already withdrawn. Later nights' corrections get
  room soonest first, or use the kept room once they're near. Until then their too-dark pushes stay
  pending, but aren't sent and take no turns.
- After a cancel, a segment is corrected if a canceled push is too dark, or if the latest push that
  isn't canceled is too dark or withdrawn. The correction sends that latest schedule, raised to the
  minimum of that moment. Only if all are canceled does it raise the too-dark one, even if that was
  never sent. A correction counts until it's canceled itself.
- A cancel needs no room, and changes nothing if nothing is pending or withdrawn. A withdrawn push
  still shows as that afterward, but counts as canceled.
- A cancel ignores `idempotency-key`, so a repeat shows the progress as it is then. Canceled pushes
  that are already in line still use up their turns.
- If the clock is days fast, tonight counts as over, and isn't corrected until within a minute of the
  clock's being put right. Corrections then go by the rollouts that are left, so if one was deleted
  meanwhile, a too-dark schedule that it had replaced is corrected.
- Every rollout may also show `awaits_correction` for a moment after a large cancel, an upgrade, or
  setting the clock back. Near nights are reviewed first.

### Plans
- A plan without a last night runs to the end of 2099. One with no nights gets 422 `no_nights`, and
  one that shares a segment and a night with another, even a past one, gets 409 `overlap`.
- Editing a plan affects only what hasn't been rolled out.
- To a plan, a segment has a schedule if any rollout for that night includes it, unless that rollout
  has no `plan` and the push is canceled, or only corrects one that is.
- Saving a plan needs room even if it's unchanged. Deleting one needs none, and its rollouts carry on.
- A plan rolls out its earliest night first. A night waits for room until it's over, and when some
  comes, it goes ahead of the later nights' corrections that were waiting too.
- If a canceled push is confirmed after a plan has filled its place, the plan's replaces it.
- If a clock that's days fast has a plan's rollout for tonight deleted, the plan rolls tonight out
  again once the clock is put right.

### Deleting, and idempotency keys
- A plan's rollouts are deleted within a minute of their time, even if they have pending pushes or
  the plan has been deleted, and even if there's no room.
- A rollout of over 50 segments is deleted in parts, so its counts fall for a moment first.
- Setting a class or segments, and deleting a rollout or a plan, ignore an `idempotency-key` if
  there's no room to keep it, or the engineer has used 100,000 in a day. A repeat then runs again, so
  a repeat of a finished delete gets 404.
