# Lamp Dimming Profile Rollout

This HTTP service dims a city's street lamps after dusk, and keeps its crossings safe. An engineer writes a *profile*, such as "70% at dusk plus 2 hours, 40% at dusk plus 5 hours". The service works out dusk for each street *segment*, and turns the profile into a *schedule* of that night's switching times. A segment with a crossing never goes below the safety minimum of its road class.

A *rollout* does that for one night and up to 10,000 segments. It *pushes* each schedule through a gateway to the segment's controller, and tries again until the controller confirms it. Confirmations are saved on disk, so after a restart only the unconfirmed segments are pushed.

## Try it
The service needs a gateway to push to. This stand-in confirms whatever it's sent:

```sh
python3 -c '
from http.server import BaseHTTPRequestHandler, HTTPServer
class Gateway(BaseHTTPRequestHandler):
    def do_PUT(self):
        body = self.rfile.read(int(self.headers["content-length"]))
        self.send_response(200); self.end_headers(); self.wfile.write(body)
HTTPServer(("127.0.0.1", 9000), Gateway).serve_forever()'
```

In a second terminal, build the service and start it. The first build takes a few minutes.

```sh
stet build
ENGINEER_TOKENS=ann:[REDACTED] GATEWAY_URL=http://127.0.0.1:9000 GATEWAY_TOKEN=secret tmp/main
```

Once it prints `ready`, use a third terminal to describe one street and roll out a profile to it:

```sh
api() { route=$1; shift; curl -s -w '\n' -H 'authorization: Bearer [REDACTED]' "127.0.0.1:8080$route" "$@"; }
api /classes/arterial -X PUT --json '{"safety_minimum": 60}'
api /segments --json '{"segments": [{"id": "high-st", "latitude": 51.507, "longitude": -0.128, "class": "arterial", "has_crossing": true}]}'
api /profiles/saver -X PUT --json '{"steps": [{"minutes_after_dusk": 120, "level": 70}, {"minutes_after_dusk": 300, "level": 40}]}'
api /rollouts --json '{"profile": "saver", "night": "2027-03-01", "segments": ["high-st"]}'
sleep 1
api /rollouts/1/segments
```

The last two calls show the new rollout, and then its confirmed schedule. The street has a crossing, so its 40% has been raised to 60%.

```json
{"id":1,"profile":"saver","night":"2027-03-01","started_at":"2027-01-08T07:00:00.000Z","planned":1,"confirmed":0,"pending":1,"withdrawn":0,"canceled":0,"awaits_correction":false}
{"segments":[{"id":"high-st","status":"confirmed","switches":[{"at":"2027-03-01T20:13:52.000Z","level":70},{"at":"2027-03-01T23:13:52.000Z","level":60}]}]}
```

Without a gateway, nothing confirms the push, so it stays `pending`. The service's log then has an `unconfirmed` line for each try, with the reason.

## How it works
**Nights.** A night is named by its evening's date, and all times are in UTC. It's *near* from 24 hours before that date begins until 72 hours after it begins, and then it's *over*. Near nights get eight in nine of the gateway's turns, however many later nights are planned.

**Corrections.** If a minimum rises or a segment gains a crossing, a schedule that's already planned can become too dark. The service then starts a *correction*, which is a new rollout of the same times with the levels raised. A too-dark push that wasn't yet confirmed is *withdrawn*, and isn't sent again.

A rollout shows `awaits_correction` until the service has *reviewed* it, and corrected it if need be. Just after a minimum rises, they all do. **A crossing stays too dark until its controller confirms the correction,** so watch `pending` too.

**Canceling.** `POST /rollouts/:id/cancel` stops a rollout's unconfirmed pushes for good, though one that's on its way may still be confirmed. Controllers keep what they've been sent, so to replace that, start a new rollout.

A cancel never leaves a crossing too dark, so canceling just a correction starts another. To stop a mistaken rollout that has been corrected, cancel it and then each of its corrections, oldest first. Its crossings then go back to their earlier schedule or their plan. If they have neither, roll out the profile that you want.

**Standing plans.** A *plan* says which profile some segments follow, night after night. Without `last_night` it goes on, and without `days` it covers every day.

```sh
api /plans/town -X PUT --json '{"profile": "saver", "segments": ["high-st"], "first_night": "2027-03-01", "last_night": "2027-10-31", "days": ["fri", "sat"]}'
```

Within a minute of one of its nights being near, the service rolls it out to the segments that have a dusk and no schedule yet, so a rollout by hand always wins. A plan's rollouts and their corrections have its name as `plan`, and are deleted ten days after their night's date begins in UTC. Other rollouts stay until you delete them.

## Operating it
| Setting | Meaning |
|-|-|
| `ENGINEER_TOKENS` | Who may call the service, as `name:token` pairs with commas between them |
| `GATEWAY_URL`, `GATEWAY_TOKEN` | The gateway and its bearer token. It has to use https unless it's on this machine |
| `GATEWAY_REQUESTS_PER_MINUTE` | The gateway's limit, from 1 to 60,000. The default is 600 |
| `HOST`, `PORT`, `DATA` | Where it listens and keeps its data. The defaults are 127.0.0.1, 8080 and data |
| `STET_MEMORY` | Its memory limit, such as `2G`. The default is the container's or the machine's. The largest rollout or plan needs at least 512M |

| Route | What it does |
|-|-|
| `PUT`, `GET /classes/:name` | Saves or shows a road class and its safety minimum |
| `PUT`, `GET /profiles/:name` | Saves or shows a profile of 1 to 48 steps, in order, each 0 to 1,439 minutes after dusk |
| `POST /segments`, `GET /segments/:id` | Adds or replaces up to 10,000 segments, or shows one |
| `GET /segments/:id/schedule?profile=&night=` | Previews a segment's dusk and switching times |
| `POST /rollouts` | Starts a rollout. Send an `idempotency-key` header to make a retry safe |
| `GET /rollouts`, `GET /rollouts/:id` | Shows progress, as above. The list's `awaiting_correction` counts the rollouts on all pages |
| `GET /rollouts/:id/segments` | Shows each segment's status and schedule. `?status=pending` narrows it |
| `POST /rollouts/:id/cancel` | Cancels a rollout, and shows its progress |
| `DELETE /rollouts/:id` | Removes a rollout whose night is over. If it's interrupted, repeat it |
| `PUT`, `DELETE /plans/:name` | Saves or removes a plan for up to 10,000 segments. Two plans can't share a segment on a night |
| `GET /plans`, `GET /plans/:name` | Shows plans, with how many segments are `scheduled`, `no_dusk` or `waiting` on each near night. The list is by name, and leaves out `segments` |
| `GET /healthz` | Answers a health check, and needs no token |

A list takes a `limit` of up to 1,000, and has a `next` if there's more, which you pass as `from`.

### The gateway's protocol
Each push is a `PUT /segments/:id/schedule` to the gateway:

```json
{"rollout":1,"segment":"high-st","night":"2027-03-01","revision":1799315700000,
 "switches":[{"at":"2027-03-01T20:13:52.000Z","level":70},{"at":"2027-03-01T23:13:52.000Z","level":60}]}
```

The controller confirms by responding within 8 seconds, with a 2xx and the same JSON. A push may arrive late or twice, so for each night a controller has to follow the highest `revision` that it has been sent. The log has a `push` line for each try, and then a `confirmed` or an `unconfirmed` one, each with `rollout` and `segment` fields.

### When memory is full
Rollouts stay in memory until they're deleted. The largest takes about 13 MB, and the largest nightly plan keeps about 150 MB of them.

Once three eighths of the memory limit is in use, a new rollout or plan gets 507 `no_room`, and plans' nights and later nights' corrections wait. The next three eighths is the *kept room*, which only near nights' corrections may use. With 512M, that holds about 300 corrections of 2,000 crossings with four steps, or at least 7 of the largest.

**If a near night still awaits correction after a minute, its crossings are too dark,** because the kept room is used up or the disk is full. **Delete rollouts whose nights are over, or restart with a higher `STET_MEMORY`.** Do the same for `no_room`, or if a plan's night is still `waiting` after a minute. What was waiting is then done by itself.

Raising a minimum, canceling and deleting still work when memory is full, but they need a disk that takes writes. Without one, a cancel gets 507 and pushing goes on until the service is stopped. If `STET_MEMORY` is lowered until the data takes over nine tenths of it, the service may stop or fail to start, and only a higher limit helps.

## What's proved, and what's only tested
`stet prove --thorough` checks the proofs, which take Stet's store, job queue, rate limiter and HTTP libraries at their word. `stet test --thorough --scripts` runs the tests.

### The rules in the brief (SPEC.md)
- **A schedule's levels are between 0 and 100, and its times strictly increase.** This is proved, and so is that each time is dusk plus its step's offset, and each level is its step's, raised only as far as the minimum.
- **A crossing is never dimmed below its minimum.** It's proved that no push is saved too dark, and that the service never decides to send one that's too dark at that moment. One that becomes too dark later is proved to show as awaiting correction if it's pending, or if its night isn't over and no later push that isn't canceled has *replaced* it. That its correction is then made, and reaches the controller, is only tested.
- **A confirmed segment is never pushed again in that rollout.** It's proved that a confirmation is never undone, and that the service decides to send only a pending push, with the schedule planned for it. A push counts as confirmed only if the reply repeats it. That confirmations outlast kills, power losses and disk faults is only tested.
- **A resumed rollout pushes exactly the planned segments minus the confirmed ones,** apart from any that are canceled or too dark. It's proved that each push gets one job, and that a try ends the job only if the push is confirmed, no longer pending, too dark, or given another. That the queue keeps its jobs and runs them after a restart is only tested.

### Also proved
- Every push waits for a turn from the rate limiter, and every route but the health check requires a signed-in caller.
- A rollout's schedules never change. It keeps them until its night is over, and has a higher revision than any before it.
- A review leaves no too-dark push pending. Unless the night is over, it corrects each push that's too dark, or withdrawn and not canceled, if that push isn't replaced. It corrects no other. A review can be put off for lack of room, or behind another if its rollout is canceled, and that it's then made is only tested.
- A correction keeps the times of the segment's latest push that isn't canceled, or of the too-dark one if they all are, and raises only the levels below the minimum.
- A cancel leaves its rollout with nothing pending, stops no other rollout's pushes, and loses no confirmation.
- The check before a plan is saved passes just if its profile and segments exist, it has a night, and it overlaps no other. When a plan is acted on with room, it rolls out its earliest near night that's waiting, to just the segments that have a dusk and no schedule. Which nights a plan covers is only tested.
- The service's clearing up removes only a plan's rollout whose ten days have passed.

The rules in src/rules/ are also checked as each change is saved. Three of them are only checked then: that a rollout begins with as many jobs as pushes and leaves none, that no change removes over 50 pushes, and that no change but an engineer's deletes a rollout made by hand, or a plan's before its ten days.

### Only tested
- Dusk is compared with Meeus's fuller method, but not with a printed almanac. It's within 20 seconds up to 60 degrees of latitude. Beyond that, it can be a few minutes out on nights that barely get dark.
- The real server is run through kills, faults and a clock that's wrong, and generated histories are compared with a plain model. That tests that corrections, plans and clearing up happen in time, that a crossing gets its latest uncanceled schedule, and that no try begins after a cancel's reply.
- The same tests cover the spacing of pushes, their turns and retry waits, what the routes save and reply, the log, and that only an engineer's token signs in and no token is logged or saved.
- The scripts in test/ run the largest rollout, plan and cancel, and fill real memory. Clearing up with real memory full was only tried by hand. slow/many_rollouts.py, which is run by hand, raises a minimum with over 219,000 rollouts stored.

NOTES.md has the rules that must always hold, and the finer ones that this page leaves out.
