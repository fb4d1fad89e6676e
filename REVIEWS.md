# Reviews

## 2027-01-07, at 8d6a011
One bug was found. It sends the wrong profile, but doesn't take a crossing below its minimum.

**Tried,** on the built server with a fake gateway, apart from two scenes that moved the clock:
- 120 random runs of 40 steps, mixing rollouts, a plan, two cancels at once, changes of minimum and
  of crossings, lost replies and kills. No push followed its cancel or its confirmation, no
  confirmation was lost, the counts added up, and every crossing ended up safe.
- A cancel during a 429's pause, and while a push was on its way and then got a closed connection,
  307, 408 or 503. Nothing was sent again. A cancel of 10,000 crossings took 0.01 s.
- A stranger's cancel, odd ids and queries, and misspelled, repeated and fractional fields.
- Rises until the kept room was used up at 512M, with rollouts of 500, 2,000 and 10,000 crossings.
  Deleting past rollouts then worked, and let the corrections through.

Full disks and power losses weren't tried, and dusk wasn't checked against another source.

### Bug: a cancel can bring back an older mistake that was canceled and replaced
The class's minimum is 30, and `x` is a crossing whose controller is failing (502). The profile
`wrong` is 35% and then 30%, `right` is 80% and then 40%, and `bright` is 90%. Each rollout is to `x`
for tonight.

1. Roll out `wrong` (rollout 1), and cancel it.
2. Roll out `right` (2), which stays pending.
3. Roll out `bright` (3) by mistake.
4. Raise the minimum to 50, and wait a second. Rollout 2's push is withdrawn.
5. Cancel rollout 3, wait a second, and mend the controller.

**Right answer:** the controller ends up with `right`, raised: 80% and then 50%. That's the only
rollout that nobody canceled, and it's later than rollout 1. NOTES.md says that a later rollout
replaces an earlier one, and that a correction pushes the segment's latest schedule. The ticket says
that canceled pushes aren't sent again. The open question in NOTES.md allows that only for a crossing
that has nothing else for that night.

**What it did:** it started rollout 4, with `profile` `wrong` and `corrects` 1, and the controller
confirmed 50% and 50%. `right` was never sent again, and nothing was left pending or awaiting
correction.

Two other ways to get the same result:
- Leave out step 3, and in step 5 cancel the correction of `right`, which is then rollout 3.
- With a plan: cancel a rollout of `wrong` by hand for 03-05, and let a plan of `saver` fill in on
  03-04 while the controller is failing. Raise the minimum, and cancel the plan's correction. The
  controller gets `wrong`, raised, so the mistake costs the street its usual night.

### For the owner to decide
Each of these was seen, and follows README.md or NOTES.md, except where it says otherwise.

1. **A rise restarts a canceled rollout.** One to 10,000 crossings was canceled after 46 were
   confirmed. A later rise, to 1% above its lowest level, began to send its profile to all the rest,
   which had never been sent it. Canceling a correction only starts another. A plan's canceled night
   comes back in the same way, with its old profile, even after the plan has been put right. This is
   the open question in NOTES.md.
2. **A crossing can be too dark while `awaiting_correction` is 0.** A controller confirmed 40%, went
   offline, and the minimum rose to 50. The only sign was one `pending` in the correction. README.md
   didn't make that plain, and now does.
3. **A cancel can cost another rollout its schedule.** In the bug's steps, let rollout 1 be confirmed
   and not canceled. The controller then gets rollout 1's schedule, raised, and never `right`, which
   had replaced it.
4. **A mistake that a rise has reached can't be canceled in favor of a plan.** Its push is withdrawn,
   which counts as a schedule. After canceling both it and its correction, the crossing got the
   mistaken profile, raised, and the plan showed it as `scheduled` and sent nothing.
5. **A rise while the clock is days fast leaves tonight too dark, with no sign.** With the clock put
   right, the controller still had 60% under a minimum of 65, and `awaiting_correction` was 0.
6. **A past rollout can't always be deleted to make room,** which README.md doesn't say. Fill 512M
   with rollouts of 10,000 segments and 48 steps until one gets `no_room`, delete two, and restart
   with 220M. `DELETE /rollouts/:id` then gets 507, even after a cancel, while tonight's correction
   waits for room. A rise is accepted, but gets 507 if it has an `idempotency-key`. It took a lowered
   limit to see this.
7. **A restart ends a 429's pause.** A push went out 1 s into a Retry-After of 6 s.
8. **In Samoa, a night is named a day behind the local date.** Apia's dusk for 03-01 is on the local
   evening of 03-02, so a plan's `days` are a day out too.
