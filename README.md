# Lamp Dimming Profile Rollout

An HTTP service for a city's lighting department. It works out dusk for each street segment, turns a dimming profile into that night's switching times, and pushes them to the segments' controllers. Confirmations are saved on disk, so after a restart it goes on with only the unconfirmed segments.

## Running it

    stet build
    ENGINEER_TOKENS=ann:[REDACTED] GATEWAY_URL=http://127.0.0.1:9000 GATEWAY_TOKEN=secret tmp/main

| Setting | Meaning |
|-|-|
| `ENGINEER_TOKENS` | Who may call the service, as `name:token` pairs with commas between them |
| `GATEWAY_URL`, `GATEWAY_TOKEN` | The controller gateway and its bearer token. It has to use https unless it's on this machine |
| `GATEWAY_REQUESTS_PER_MINUTE` | The gateway's limit, from 1 to 60,000. The default is 600 |
| `HOST`, `PORT`, `DATA` | Where it listens and keeps its data. The defaults are 127.0.0.1, 8080 and data |
| `STET_MEMORY` | Its memory limit, such as `2G`. The default is the container's or the machine's. Give it at least 512M to correct the largest rollout |

Describe the city, and roll out "70% at dusk plus 2 hours, 40% at dusk plus 5 hours":

    api() { route=$1; shift; curl -s -H 'authorization: Bearer [REDACTED]' "127.0.0.1:8080$route" "$@"; }
    api /classes/arterial -X PUT --json '{"safety_minimum": 60}'
    api /segments --json '{"segments": [{"id": "high-st", "latitude": 51.507, "longitude": -0.128, "class": "arterial", "has_crossing": true}]}'
    api /profiles/saver -X PUT --json '{"steps": [{"minutes_after_dusk": 120, "level": 70}, {"minutes_after_dusk": 300, "level": 40}]}'
    api /rollouts --json '{"profile": "saver", "night": "2027-03-01", "segments": ["high-st"]}'
    api /rollouts/1

| Route | What it does |
|-|-|
| `PUT`, `GET /classes/:name` | A road class and its safety minimum |
| `PUT`, `GET /profiles/:name` | A profile of 1 to 48 steps, in order, each 0 to 1,439 minutes after dusk |
| `POST /segments`, `GET /segments/:id` | Adds or replaces up to 10,000 segments, and shows one |
| `GET /segments/:id/schedule?profile=&night=` | Previews a segment's dusk and switching times |
| `POST /rollouts` | Starts a rollout to up to 10,000 segments. Send an `idempotency-key` header to make a retry safe |
| `GET /rollouts`, `GET /rollouts/:id` | How many segments are planned, confirmed, pending, withdrawn and canceled, `awaits_correction`, and any `plan`. The list also has `awaiting_correction`, which counts those on all pages |
| `GET /rollouts/:id/segments` | Each segment's status and schedule. `?status=pending` narrows it |
| `POST /rollouts/:id/cancel` | Stops a rollout's pending and withdrawn pushes for good, and shows its progress |
| `DELETE /rollouts/:id` | Removes a past rollout, and ends its retries |
| `PUT`, `DELETE /plans/:name` | Saves or removes a standing plan for up to 10,000 segments |
| `GET /plans/:name`, `GET /plans` | A plan and how its near nights stand. The list is by name, and leaves out `segments` |
| `GET /healthz` | A health check, which needs no token |

A list takes `limit`, and has a `next` if there's more, which you pass as `from`.

## Canceling a rollout
    api /rollouts/1/cancel -X POST

Its pending pushes become `canceled`, and aren't sent again. Those that a rise has `withdrawn` still show as that, but count as canceled too. One that's already on its way may still be confirmed. Controllers keep what they've been sent, so to replace that, start a new rollout. A cancel needs no room in memory, and can't be undone.

**While the disk takes no writes, a cancel gets 507,** and pushing goes on until the service is stopped.

**Crossings still come first.** A canceled push may or may not have reached its controller. So if it's too dark, or the schedule that it was to replace is, now or after a later rise, a correction follows. That raises the segment's latest schedule that isn't canceled, or the too-dark one if they all are. If a cancel leaves a withdrawn push as the latest, a correction sends that one's schedule, even if the minimum has fallen back.

Canceling just a correction therefore starts another. **To stop a mistake that a rise has reached,** cancel it and then each of its corrections, oldest first. Its crossings then go back to their earlier schedule or their plan. If they have neither, roll out the profile that you want.

## Standing plans
A plan says once which profile some segments follow. Without `last_night` it goes on, and without `days` it covers every day.

    api /plans/town -X PUT --json '{"profile": "saver", "segments": ["high-st"], "first_night": "2027-03-01", "last_night": "2027-10-31", "days": ["fri", "sat"]}'
    api /plans/town

A plan with no nights gets 422 `no_nights`, and one that shares a segment and a night with another gets 409 `overlap`.

Within a minute of one of its nights being near, the service starts an ordinary rollout to the plan's segments that have a dusk and no schedule that night. So a rollout by hand always wins, and an edit affects only what hasn't been rolled out. A canceled push doesn't count as a schedule, and nor does its correction, unless its rollout has a `plan`. For each near night, `nights` counts the segments as `scheduled`, `no_dusk` or `waiting`.

**If a night is still `waiting` after a minute,** there's no room (or the disk is full). Delete rollouts whose nights are over, or restart with a higher `STET_MEMORY`, and it's rolled out with no request.

Those rollouts and their corrections have `plan`, and are deleted ten days after their night's date begins in UTC. So a nightly plan keeps eleven nights in memory. For 10,000 segments with 48 steps that's about 150 MB, so give it at least 512M, and more if there's much else.

## Near nights, and room for corrections
A night is *near* from 24 hours before its date begins in UTC until it's over. Near nights' pushes get eight turns in nine, however many later nights are planned.

When a minimum rises or a segment gains a crossing, each night that's planned too dark gets a new rollout that corrects it. Until then, its rollout has `awaits_correction` true, and its too-dark pushes aren't sent. Just after a rise, other rollouts show true as well, until they've been looked at, near nights first. That can also follow a large cancel, an upgrade, or setting the clock back.

Rollouts stay in memory until they're deleted, at about 13 MB for the largest. Once three eighths of the memory limit is in use, a new rollout or a plan gets 507 `no_room`, and plans' nights and later nights' corrections wait. Such a correction is made by itself once there's room, or once its night is near.

**The kept room** is the next three eighths, and only near nights' corrections may use it. Each rise takes one correction for each near night, and a large one needs more while it's being saved. With 512M, there's room for about 300 corrections of 2,000 crossings with four steps, or at least 7 of 10,000 crossings with 48. The room grows with the limit.

**If a near night's rollout still awaits correction after a minute,** the kept room is used up (or the disk is full), and its crossings are too dark. Delete rollouts whose nights are over, or restart with a higher `STET_MEMORY`. The correction is then made within a minute, with no request.

Rises, cancels, deletes and clearing up still work then. Their `idempotency-key` is ignored if there's no room to keep it, so a repeat of a finished delete gets 404. A delete goes in parts, and if it's interrupted, repeating it finishes it. Two limits remain. They all need a disk that takes writes. And if `STET_MEMORY` is lowered until the data takes over nine tenths of it, the service may stop or fail to start, and only a higher limit helps.

If the clock is days fast, tonight counts as over, and isn't corrected. Put the clock right, and it's corrected within a minute, with no request or restart.

## What a controller gets
Each push is a `PUT /segments/:id/schedule` to the gateway. The example's crossing is held at 60%:

    {"rollout":1,"segment":"high-st","night":"2027-03-01","revision":1799315700000,
     "switches":[{"at":"2027-03-01T20:13:52.000Z","level":70},{"at":"2027-03-01T23:13:52.000Z","level":60}]}

The controller confirms by responding, within 8 seconds, with a 2xx and the same JSON. Anything else leaves the segment pending. A push may arrive late or twice, so for each night a controller has to follow the highest `revision` that it has been sent. The log has a `push` line for each try, and then a `confirmed` or an `unconfirmed` one, each with `rollout` and `segment` fields.

## How sure it is
The proofs take Stet's store, job queue, rate limiter and HTTP libraries at their word.

**Proved of schedules and pushes:**
- A schedule's levels are between 0 and 100, and its times strictly increase. Each time is the given dusk plus its step's offset, and each level is its step's, raised only as far as the segment's minimum.
- Planning gives each segment that was asked for its schedule, from its own dusk that night. It fails only if the profile, a segment or a dusk is missing. No switch comes after its night counts as over.
- The decision to push is made only for a pending segment, never a canceled one, with the schedule, night and revision planned for it. It's never made for a schedule that dims a crossing below its class's minimum at that moment. Every push has a turn from the rate limiter, and that decision is made after the wait for it.
- A push succeeds only if the reply repeats the message. Only the code that saves a job's answer can mark a segment as confirmed, and it changes no other segment's status.
- Starting a rollout queues one job for each of its pushes. Any other job only takes the place of one that has ended, and the queue is told never to give up.
- A try ends its job only if the controller confirmed, the push is no longer pending, the job moves to another queue, or the push is too dark. A too-dark push is *held*, and gets a job back if it's let go while it's still pending.
- A job is otherwise removed only to be replaced, or as its rollout is deleted. That each part of a delete removes the right jobs is only tested.
- A cancel leaves its rollout with nothing pending, covers its withdrawn pushes too, and stops no other rollout's. It removes no confirmation, nor a job that may yet bring one. With nothing pending or withdrawn, it changes nothing. A correction is a new rollout, so it can still send a canceled schedule, raised.
- Every route but the health check requires a signed-in caller.

**Proved of every change to the stored data,** whichever route or job makes it, and checked again as each one is saved:
- A new push is pending, belongs to a rollout for its night, and doesn't dim a crossing below its minimum.
- As long as a rollout exists, its night, revision, `plan` and schedules never change, except that it may lose its pushes once its night is over. A confirmation is never undone, a push never becomes pending again, only one that's too dark is withdrawn, and a canceled one can only become confirmed.
- A new rollout has a higher id and revision than any saved before it. It's deleted only once its night is over, along with its pushes.
- A plan's rollout, unless it's a correction, is for a near night, and includes no segment that already has a schedule for it. In a rollout with no `plan`, a canceled push doesn't count as a schedule, even if it shows as withdrawn, and nor does a correction while the push that it corrects exists.
- A correction has the `plan` of the rollout that it corrects.
- Editing a class or a segment, or rolling out a profile, edits none of the stored rollouts.
- Classes, profiles and segments are never removed. A segment's class exists, as do a saved plan's profile and segments.

**Proved of corrections:**

These rules are about what's planned, and not what a controller has. A schedule counts as *replaced* once its segment has a later push for that night that isn't canceled, even if that's only pending. So **a crossing can be too dark while nothing awaits correction,** until its controller confirms the new push. Watch `pending` too.

- A rollout shows `awaits_correction` if it has a too-dark push that's pending, or that isn't replaced and whose night isn't over. That includes canceled pushes. It also shows for a withdrawn push that isn't canceled or replaced, until its night is over. Both hold whatever the clock has said before, but aren't checked at run time.
- When the service *reviews* such a rollout, it withdraws each pending push that's too dark. Unless the night is over, it plans a correction for each of those pushes that isn't replaced, and for no other. Only a canceled rollout's review can be put off for another's, and that it's then made is only tested.
- A correction keeps a schedule's times, and raises only the levels below the minimum. It's made from the segment's latest push that isn't canceled, or if they all are, from the too-dark one. A correction counts as a push of its own, even once the rollout that it corrects is canceled.
- A later night's review that's told there's no room plans nothing, and it's put off only if there's also something to correct. Measuring the room is only tested.

**Proved of plans,** given which nights each one covers, which is only tested:
- The check before a save passes just if the profile and segments exist, the plan has a night, and it shares no segment and night with another plan.
- Each time that a plan is acted on with room, it starts one rollout if any of its near nights has a segment with a dusk and no schedule, and otherwise none. That's for the earliest such night, and to just those segments. Told that there's no room, it changes nothing.
- `nights` has an entry for each of the plan's near nights, and for no other. Each segment counts once, as scheduled, without dusk or waiting, whichever it is.
- Clearing up changes nothing unless the rollout has a `plan` and its ten days have passed, and it removes no other rollout or its pushes.

**Checked at run time:** every input's range, that a rollout begins with as many jobs as pushes and leaves none when it's deleted, that no change removes over 50 pushes, and that no change but an engineer's deletes any of a rollout early, or of one made by hand.

**Only tested:**
- Dusk. By Meeus's fuller method, the sun is then within 0.02° of 6° below the horizon, and a night has no dusk only if the sun doesn't pass that by more. Up to 60 degrees of latitude, that's within 20 seconds. Beyond, it can be a few minutes on nights that barely get dark. Every night of three years is tried from 55 to 66 degrees, and generated ones everywhere. Nothing here was compared with a printed almanac.
- That the queue keeps and runs the jobs, each for the right segment, and that a review that's asked for is run. So it's only tested that confirmations outlast kills, power losses and disk faults, that a resumed rollout pushes exactly the rest, and that a correction reaches its controller. src/model.tests compares generated requests, outages and restarts with a plain model, and test/largest_rollout.py takes the built server through 10,000 segments.
- That near nights are corrected however the rest of memory was filled, and how much the kept room holds (test/full_store.py, test/later_nights.py and test/kept_room.py). That a correction that waits is made in the end, that held pushes are let go, and the count in `awaiting_correction` (src/room.tests).
- That a rise gets through and near nights are corrected within a minute with over 219,000 rollouts stored (slow/many_rollouts.py, which is run by hand), and once a fast clock is put right (src/clock.tests).
- That a crossing's latest uncanceled schedule is then sent, through random rises, cancels and clock faults (src/crossing.tests and src/latest.tests).
- That rises and deletes work with memory full, with a key or without (test/lowered_limit.py and test/used_up_room.py), and that repeating an interrupted delete finishes it (src/deleting.tests).
- That plans are acted on, with their own profile, and cleared up within a minute, through kills and faults (src/nightly.tests and the model), and how they wait for room (src/room.tests and test/largest_plan.py). Clearing up shares a delete's code, but was only tried by hand with real memory full, since a script can't move the clock.
- That no try begins after a cancel's reply, through kills and faults, that a confirmation on its way is saved, and the `canceled` counts and lists (src/canceling.tests and the model). That a cancel works at full size and with memory full (test/largest_cancel.py).
- The spacing of pushes, the pause after a 429, the doubling waits across restarts, that rollouts take turns, and the shares of near, later and past nights. That a night goes ahead as it becomes near, with no push lost or repeated (src/turns.tests).
- That a route saves what was asked for or planned, the routes' replies, what's sent to the gateway, and the log.
- That only an engineer's token signs in, that a stranger's replies don't reveal a rollout, and that no token is logged or saved.
