# Lamp Dimming Profile Rollout

An HTTP service for a city's lighting department. It works out dusk for each street segment, turns a dimming profile into that night's switching times, and pushes them to the segments' controllers. Confirmations are saved on disk, so after a restart it goes on with only the unconfirmed segments.

## Running it

    stet build
    ENGINEER_TOKENS=ann:[REDACTED] GATEWAY_URL=http://127.0.0.1:9000 GATEWAY_TOKEN=secret tmp/main

| Setting | Meaning |
|-|-|
| `ENGINEER_TOKENS` | Who may call the service, as `name:token` pairs with commas between them |
| `GATEWAY_URL`, `GATEWAY_TOKEN` | The controller gateway and its bearer token. It has to use https unless it's on this machine |
| `GATEWAY_REQUESTS_PER_MINUTE` | The gateway's limit, from 1 to 60,000. The default is 600 |
| `HOST`, `PORT`, `DATA` | Where it listens and keeps its data. The defaults are 127.0.0.1, 8080 and data |

Describe the city, and roll out "70% at dusk plus 2 hours, 40% at dusk plus 5 hours":

    api() { route=$1; shift; curl -s -H 'authorization: Bearer [REDACTED]' "127.0.0.1:8080$route" "$@"; }
    api /classes/arterial -X PUT --json '{"safety_minimum": 60}'
    api /segments --json '{"segments": [{"id": "high-st", "latitude": 51.507, "longitude": -0.128, "class": "arterial", "has_crossing": true}]}'
    api /profiles/saver -X PUT --json '{"steps": [{"minutes_after_dusk": 120, "level": 70}, {"minutes_after_dusk": 300, "level": 40}]}'
    api /rollouts --json '{"profile": "saver", "night": "2027-03-01", "segments": ["high-st"]}'
    api /rollouts/1

| Route | What it does |
|-|-|
| `PUT`, `GET /classes/:name` | A road class and its safety minimum |
| `PUT`, `GET /profiles/:name` | A profile of 1 to 48 steps, in order, each 0 to 1,439 minutes after dusk |
| `POST /segments`, `GET /segments/:id` | Adds or replaces up to 10,000 segments, and shows one |
| `GET /segments/:id/schedule?profile=&night=` | Previews a segment's dusk and switching times |
| `POST /rollouts` | Starts a rollout to up to 10,000 segments. Send an `idempotency-key` header to make a retry safe |
| `GET /rollouts`, `GET /rollouts/:id` | How many segments are planned, confirmed, pending and withdrawn |
| `GET /rollouts/:id/segments` | Each segment's status and schedule. `?status=pending` narrows it |
| `DELETE /rollouts/:id` | Removes a past rollout, and ends its retries |
| `GET /healthz` | A health check, which needs no token |

A list takes `limit`, and has a `next` if there's more, which you pass as `from`. Rollouts stay in memory until they're deleted, at about 13 MB for the largest.

## What a controller gets
Each push is a `PUT /segments/:id/schedule` to the gateway. The example's crossing is held at 60%:

    {"rollout":1,"segment":"high-st","night":"2027-03-01","revision":1799315700000,
     "switches":[{"at":"2027-03-01T20:13:52.000Z","level":70},{"at":"2027-03-01T23:13:52.000Z","level":60}]}

The controller confirms by responding, within 8 seconds, with a 2xx and the same JSON. Anything else leaves the segment pending. A push may arrive late or twice, so for each night a controller has to follow the highest `revision` that it has been sent. The log has a `push` line for each try, and then a `confirmed` or an `unconfirmed` one, each with `rollout` and `segment` fields.

## How sure it is
**Proved,** taking the store and the HTTP client at their word:
- A schedule's levels are between 0 and 100, and its times strictly increase. Each time is the given dusk plus its step's offset, and each level is its step's, raised only as far as the segment's minimum.
- The decision to push is made only for a pending segment, with the schedule planned for it. It's never made for a schedule that dims a crossing below its class's minimum at that moment. Every push follows such a decision.
- A push succeeds only if the reply repeats the message, and recording that changes no other segment's status.
- As long as a rollout exists, its planned schedules never change, and a confirmation is never undone.

**Checked at run time:** every input's range, that a segment's class exists, and that a rollout isn't deleted before its night is over.

**Only tested:**
- Dusk, to within two minutes of a few known times, and three of another formula.
- That confirmations outlast kills, power losses and disk faults, and that a resumed rollout pushes exactly the rest. test/largest_rollout.py does this with the built server and 10,000 segments.
- That a schedule which was already sent is corrected when its segment gains a crossing or its minimum rises.
- The pacing, the log, the routes' replies and the tokens.
