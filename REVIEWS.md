# Reviews

## 2027-01-07, at 8d6a011
One bug was found. It sends the wrong profile, but doesn't take a crossing below its minimum.

**Tried,** on the built server with a fake gateway, apart from two scenes that moved the clock:
- 120 random runs of 40 steps, mixing rollouts, a plan, two cancels at once, changes of minimum and
  of crossings, lost replies and kills. No push followed its cancel or its confirmation, no
  confirmation was lost, the counts added up, and every crossing ended up safe.
- A cancel during a 429's pause, and while a push was on its way and then got a closed connection,
  307, 408 or 503. Nothing was sent again. A cancel of 10,000 crossings took 0.01 s.
- A stranger's cancel, odd ids and queries, and misspelled, repeated and fractional fields.
- Rises until the kept room was used up at 512M, with rollouts of 500, 2,000 and 10,000 crossings.
  Deleting past rollouts then worked, and let the corrections through.

Full disks and power losses weren't tried, and dusk wasn't checked against another source.

### Bug: a cancel can bring back an older mistake that was canceled and replaced
The class's minimum is 30, and `x` is a crossing whose controller is failing (502). The profile
`wrong` is 35% and then 30%, `right` is 80% and then 40%, and `bright` is 90%. Each rollout is to `x`
for tonight.

1. Roll out `wrong` (rollout 1), and cancel it.
2. Roll out `right` (2), which stays pending.
3. Roll out `bright` (3) by mistake.
4. Raise the minimum to 50, and wait a second. Rollout 2's push is withdrawn.
5. Cancel rollout 3, wait a second, and mend the controller.

**Right answer:** the controller ends up with `right`, raised: 80% and then 50%. That's the only
rollout that nobody canceled, and it's later than rollout 1. NOTES.md says that a later rollout
replaces an earlier one, and that a correction pushes the segment's latest schedule. The ticket says
that canceled pushes aren't sent again. The open question in NOTES.md allows that only for a crossing
that has nothing else for that night.

**What it did:** it started rollout 4, with `profile` `wrong` and `corrects` 1, and the controller
confirmed 50% and 50%. `right` was never sent again, and nothing was left pending or awaiting
correction.

Two other ways to get the same result:
- Leave out step 3, and in step 5 cancel the correction of `right`, which is then rollout 3.
- With a plan: cancel a rollout of `wrong` by hand for 03-05, and let a plan of `saver` fill in on
  03-04 while the controller is failing. Raise the minimum, and cancel the plan's correction. The
  controller gets `wrong`, raised, so the mistake costs the street its usual night.

### For the owner to decide
Each of these was seen, and follows README.md or NOTES.md, except where it says otherwise.

1. **A rise restarts a canceled rollout.** One to 10,000 crossings was canceled after 46 were
   confirmed. A later rise, to 1% above its lowest level, began to send its profile to all the rest,
   which had never been sent it. Canceling a correction only starts another. A plan's canceled night
   comes back in the same way, with its old profile, even after the plan has been put right. This is
   the open question in NOTES.md.
2. **A crossing can be too dark while `awaiting_correction` is 0.** A controller confirmed 40%, went
   offline, and the minimum rose to 50. The only sign was one `pending` in the correction. README.md
   didn't make that plain, and now does.
3. **A cancel can cost another rollout its schedule.** In the bug's steps, let rollout 1 be confirmed
   and not canceled. The controller then gets rollout 1's schedule, raised, and never `right`, which
   had replaced it.
4. **A mistake that a rise has reached can't be canceled in favor of a plan.** Its push is withdrawn,
   which counts as a schedule. After canceling both it and its correction, the crossing got the
   mistaken profile, raised, and the plan showed it as `scheduled` and sent nothing.
5. **A rise while the clock is days fast leaves tonight too dark, with no sign.** With the clock put
   right, the controller still had 60% under a minimum of 65, and `awaiting_correction` was 0.
6. **A past rollout can't always be deleted to make room,** which README.md doesn't say. Fill 512M
   with rollouts of 10,000 segments and 48 steps until one gets `no_room`, delete two, and restart
   with 220M. `DELETE /rollouts/:id` then gets 507, even after a cancel, while tonight's correction
   waits for room. A rise is accepted, but gets 507 if it has an `idempotency-key`. It took a lowered
   limit to see this.
7. **A restart ends a 429's pause.** A push went out 1 s into a Retry-After of 6 s.
8. **In Samoa, a night is named a day behind the local date.** Apia's dusk for 03-01 is on the local
   evening of 03-02, so a plan's `days` are a day out too.

## 2027-01-08, at 8f26fc3
One new bug was found, and it leaves crossings too dark. The last review's bug is still open.

**Tried,** on the built server with a fake gateway, apart from scenes for the clock and the power:
- Many small rollouts, up to 219,000 before a rise, and 10,000 plans of one segment each.
- Dusk against NOAA's formulas, at 3,000 places and dates up to 60 degrees. It was within 7 seconds.
- A disk that took no writes for half a minute. A rise and a cancel got 507 and changed nothing, and
  afterward every segment was confirmed with none pushed twice. Power losses from 0 to 1 s after a
  cancel lost neither the cancel nor the correction that it called for.
- A data file cut short (it goes on from what's whole, and logs that), and one changed, emptied or
  removed (it refuses to start). A second process on the same data, data behind a link, and data
  from the build before cancels (c7c1b78). Kills with the kept room used up at 512M.
- 33 kinds of reply from the gateway, dropped connections, and the limit and shares on four cores.
- A cancel while the gateway hung, and 40 canceled rollouts of 10,000 crossings for one night.
- Retries after a clock that was one or eight days fast was put right.

### Bug: a safety minimum can't be raised once very many later nights are planned
There are 1,200 crossings in one class, whose minimum is 30. `saver` is 70% and then 40%, and every
controller confirms. `STET_MEMORY` is 2G or unset. The server used about 330 MB.

1. Split the crossings into 300 streets of four. Roll out `saver` to each street for each of the next
   365 nights. All 109,500 rollouts get 201.
2. Raise the minimum to 45 with `PUT /classes/:name`, and wait half a minute, until nothing awaits
   correction. With the corrections, there are now 219,000 rollouts.
3. Raise the minimum to 60.

**Right answer:** 200, and tonight's crossings are corrected to 60%. README.md says that near nights
are corrected however the rest of memory was filled, and NOTES.md's rule 9 is that no number of later
nights takes what near nights need. Here memory wasn't even full: a new rollout still got 201.

**What it did:** after a second it replied 422 `over_cpu`, "nothing was saved, so ask for less at
once". It did so on all ten tries, four of them after a restart. The minimum stayed at 45, and
tonight's crossings were still sent 45%. There's no less to ask for, and later nights' rollouts can't
be deleted (409 `not_over`). A rise in a class that has no segments was refused too.

No earlier rise is needed. With 500 streets, a first rise was refused two times in three at 140,000
rollouts, and six times running at 182,500, though it passed after a restart. It passed at 120,000.
Those numbers will depend on the machine's speed.

Until it's fixed, make a new class with the higher minimum, and move the segments to it with
`POST /segments`. That worked at 219,000, and the corrections followed.

### For the owner to decide
Each of these was seen, and follows README.md or NOTES.md.

1. **A canceled mistake can leave a street with no schedule at all, shown as `scheduled`.** While a
   crossing's controller was failing, a plan rolled out `saver`, and someone rolled out `bright` by
   mistake. The minimum rose from 30 to 50, which withdrew the plan's push, and went back to 30. Then
   `bright` was canceled. The mended controller was sent nothing, nothing was pending, and the plan
   showed that night as `scheduled`. The ticket wanted a mistake not to cost a street its usual night.
2. **One 429 can hold up tonight's corrections for a day.** A push for a night a month away got a
   Retry-After of 86,400. Its rollout was canceled and the minimum raised, but tonight's correction
   wasn't sent. It showed only as `pending`, and `/healthz` was still 200. A restart ends the pause.
3. **A rollout can't be canceled while the disk takes no writes, and pushing goes on.** The cancel
   got 507 `full`. With two rollouts under way, 244 pushes went out while the disk was failing.
   README.md's "a cancel needs no room" is true of memory, and doesn't mention the disk.
