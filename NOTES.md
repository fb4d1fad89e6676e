# Notes

## Open questions
- Should canceling a rollout also stop the corrections that were already made of it? For now rule 14
  wins: a correction is a push of its own, and counts until it's canceled too. So with no plan, a
  crossing still gets a raised mistake if the mistake is canceled and one of its corrections isn't.

## Rules that must always hold
1. A schedule's levels are between 0 and 100, and its switching times strictly increase.
2. A segment that contains a crossing is never dimmed below its class's safety minimum.
3. A segment counts as confirmed only if its controller confirmed the very schedule planned for it.
4. A confirmation that was recorded is never lost, and that segment is never pushed again in that
   rollout.
5. A resumed rollout pushes exactly its planned segments minus its confirmed ones, apart from any
   that are canceled, or are withdrawn or awaiting correction to keep rule 2.
6. The gateway never gets more requests than its limit allows.
7. Only the department's engineers can see or change anything.
8. A crossing that's planned too dark is either corrected or shown as awaiting correction.
9. However many later nights are planned, they take neither the turns nor the room kept for near
   nights.
10. A plan never replaces or repeats a schedule that a segment already has for a night, whatever the
    edits and restarts.
11. On each of a plan's near nights, each of its segments has a schedule, or is shown as waiting or
    without dusk.
12. The service never deletes a rollout early, or one made by hand.
13. Once a cancel has had its reply, no new try of a canceled push begins, whatever the restarts.
14. Canceling never loses a confirmation, and never cancels another rollout's pushes.
15. Neither the number of rollouts nor a clock that was fast keeps a crossing from being corrected,
    or shown as awaiting correction.
16. Once its corrections are made and its pushes confirmed, a segment whose night isn't over has been
    sent the latest schedule that nobody canceled, raised where needed, and no older one has replaced
    it.
17. A cancel never leaves a crossing too dark.

## Other rules
- One HTTP gateway is in front of all the controllers, with the protocol in README.md. A controller
  keeps a schedule for each night, applies at once a switch whose time has passed, and itself turns
  its lamps on at dusk and off at dawn, ignoring any switch after that.
- Dusk is civil dusk, when the sun sinks to 6° below the horizon. If one of a rollout's segments has
  none that night, as in a northern summer, a rollout by hand is refused, and a plan leaves it out.
- No class or safety minimum is built in. Engineers enter them.
- If a segment gains a crossing, or its minimum rises, after it was planned, safety wins over the
  resume rule. A pending push that's now too dark is *withdrawn*, and isn't sent again. For each
  night that isn't over, a new rollout (marked `corrects`) pushes the segment's latest schedule
  raised to the minimum, even if the old one was confirmed. The controller keeps what it has until
  that reaches it.
- A correction that has no room waits, and is made by itself once there's room, or once its night is
  near and the kept room will hold it. Later nights get room soonest first. A correction is worked
  out when it's made, so one covers several rises, and it's dropped if the minimum falls back first,
  unless it's for a push that's already withdrawn. Meanwhile its too-dark pushes stay pending, but
  aren't sent and take no turns.
- A segment is confirmed once the confirmation is on disk. A push whose reply is lost, or that's
  under way at a kill or a power loss, is sent again unchanged. At SIGTERM, those under way are
  finished first.
- A rollout is for one night, which is named by its evening's date in the segment's solar time, in
  the years 2000 to 2099. A past night is accepted. All times are in UTC. Where the date line bends,
  as in Samoa, that date is a day behind the local one.
- A night is *near* from 24 hours before its date begins in UTC until it's over, and *later* before
  that. Its pending pushes go ahead within a minute of its becoming near, or of the next start.
- A night counts as over 72 hours after its date begins in UTC. Its rollouts can be deleted only
  then. If the clock is set back, each night that's no longer over is corrected within a minute, by
  the usual rules. Those go by the rollouts that are left, so if one was deleted while the clock was
  fast, a too-dark schedule that it had replaced is corrected.
- A step that's below a crossing's minimum is raised to it, and not refused. A segment without a
  crossing has no minimum.
- Editing a profile or a plan, moving a segment or lowering a minimum affects only later rollouts.
- A later rollout for the same segment and night replaces an earlier one at the controller. The
  earlier one is still pushed until it's confirmed or canceled.
- Canceling a rollout cancels its pending pushes, for good. It needs no memory, and doesn't change
  when the rollout can be deleted. A push that's on its way is confirmed if its controller confirms
  it. Those in line still use up their turns, but aren't sent. A cancel ignores `idempotency-key`,
  so a repeat shows the progress as it is then.
- Setting a class or segments, and deleting a rollout or a plan, ignore an `idempotency-key` only if
  there's no room to keep it, or the engineer has used 100,000 in a day. A repeat then runs again.
- A cancel also covers the rollout's withdrawn pushes, even with nothing pending. They still show as
  withdrawn, but count as canceled. A rollout with neither kind is unchanged.
- If a segment's latest push that isn't canceled is withdrawn, and its night isn't over, a correction
  of its rollout sends its schedule, raised to the minimum of that moment, even if the minimum has
  fallen back. That correction takes room, waits and is shown like any other.
- A canceled push may or may not have reached its controller. So it's corrected if it's too dark,
  and so is any schedule that it was to replace. Either correction raises the segment's latest
  schedule that isn't canceled, and only if all are canceled, the too-dark one, even if that was
  never sent. It has the `profile` and `plan` of the rollout that it corrects, wherever its schedules
  came from.
- A pending push is retried until it's canceled or its rollout is deleted, after waits that double
  from a second to five minutes, and every five minutes once its night is over. A restart doesn't
  shorten a wait. If SIGTERM finds a push in line for its turn, that counts as a failed try.
- A push that's waiting to be retried may be tried once early as its night becomes near. Its waits
  then go on doubling, and also grow by any time that it's held up. A later night's waits grow in
  that way while only the kept room is left, and begin again at a second once that ends or the night
  is near, because to count its failures would take room (rule 9).
- Pushes are evenly spaced, about a tenth slower than the gateway's limit, and rollouts take turns,
  after the few seconds' worth of pushes that are already in line. Near nights get eight turns in
  nine while their pushes are due. Of the turns that they leave, later nights get eight in nine, and
  nights that are over get the rest. No turn is kept for pushes that aren't due.
- A 429 pauses every push for its Retry-After, from a second to a day. A restart ends the pause.
- A request that names an unknown segment, class or profile, or one segment twice, gets 422 and saves
  nothing.
- Names and ids are 1 to 64 letters, digits, `-` or `_`. Classes, profiles and segments can be
  replaced, but not removed.
- A plan's nights run from its first to its last, or to the end of 2099, on its days. One with no
  nights gets 422, and one that shares a segment and a night with another, even a past one, gets 409.
- Saving a plan needs room as a new rollout does, even if it's unchanged. Deleting one needs none,
  and its rollouts carry on.
- Within a minute of a plan's near night having segments with a dusk and no schedule, one rollout to
  them all is started, earliest night first. A segment has a schedule if any rollout for that night
  includes it, unless that rollout has no `plan` and the push is canceled, or only corrects one that
  is. If a canceled push is confirmed after the plan has filled its place, the plan's replaces it.
- A plan's night can't use the kept room, and waits for other room until it's over. When some comes,
  it goes ahead of the later nights' corrections that were waiting too.
- A plan's rollouts, and the corrections that come of them, have its name as `plan`. Each is deleted
  within a minute of ten days after its night's date begins in UTC, even with pushes pending, no plan
  or no room. Any other rollout is deleted only by hand.
- A rollout of over 50 segments is deleted in parts, so its counts fall for a moment first. If a
  delete by hand is interrupted, the rest stays until it's repeated.
- Plans go by the machine's clock. If one that's days fast has tonight's rollout deleted, the plan
  rolls tonight out again once the clock is put right.
