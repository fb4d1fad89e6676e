import tasks
import time
import server/scenarios {
  Peers, becomes_true, day, kill, move_clock, set_disk_fault, set_peer, start, wait,
}
import ./controllers { Controllers, levels, mend_and_forget, segments_of }
import ./scene {
  add_segments, cancel, count_awaiting, count_rollouts, counts, counts_of, engineer, finishes,
  night_after, now, put_segments, roll_out, segment, segments_with, set_minimum, set_up_city,
  set_up_crossing, set_up_town, with_server,
}
import ./schedule { Step }
import ./state { RoadClass, Segment }

with scenarios, Peers = Controllers {}

test "a confirmed schedule is corrected when its segment gains a crossing" {
  with_server(() => {
    set_up_city()
    _ = roll_out(["elm", "high", "oak"])
    expect finishes(1)
    expect levels("elm") == [70, 40]

    _ = put_segments([segment("elm", true)])
    wait(5s)
    expect levels("elm") == [70, 60] and levels("oak") == [70, 40]
    expect segments_with(1, "confirmed") == ["elm", "high", "oak"]
    expect segments_with(2, "confirmed") == ["elm"]
    expect engineer().get("/rollouts/2").int_at("corrects") == 1

    sent = Peers.arrivals.map(it => it.message).filter(it => it.segment == "elm")
    expect sent.size == 2 and sent[0].switches.map(it => it.at) == sent[1].switches.map(it => it.at)
  })
}

test "a correction keeps its times even if the segment has moved, which a new rollout follows" {
  with_server(() => {
    set_up_crossing()
    _ = roll_out(["x"])
    expect finishes(1)
    _ = put_segments([segment("x", true, latitude: 51.5, longitude: -15.0)])
    wait(1m)
    expect count_rollouts() == 1

    set_minimum("arterial", 50)
    wait(1m)
    expect levels("x") == [70, 50]

    _ = roll_out(["x"])
    expect finishes(3)
    times = Peers.arrivals.map(it => it.message.switches.map(switch => switch.at))
    expect times.size == 3 and times[1] == times[0]
    for n in 0..2 { expect 59m < times[2][n] - times[0][n] < 61m }
  })
}

test "a pending schedule that has become too dark is never sent again" {
  with_server(() => {
    set_up_city()
    Peers.offline.add("high")
    _ = roll_out(["elm", "high"])
    wait(2s)
    set_minimum("arterial", 80)
    Peers.arrivals.clear()
    Peers.offline.clear()
    wait(10m)

    expect segments_of(Peers.arrivals) == ["high"] and levels("high") == [80, 80]
    expect segments_with(1, "withdrawn") == ["high"] and finishes(1)
  })
}

test "a push that becomes too dark while it's in line for its turn isn't sent" {
  with_server(() => {
    set_up_city()
    Peers.busy_until = now() + 30s
    _ = roll_out(["high"], night: "2027-03-01")
    _ = roll_out(["high"], night: "2027-02-02")
    wait(10s)
    set_minimum("arterial", 80)
    Peers.arrivals.clear()
    wait(10m)

    expect Peers.arrivals.all(it => it.message.switches.all(switch => switch.level == 80))
    expect segments_with(1, "withdrawn") == ["high"] and segments_with(2, "withdrawn") == ["high"]
  })
}

test "only the latest schedule for each night that isn't over is corrected" {
  with_server(() => {
    set_up_city()
    late = `{"steps":[{"minutes_after_dusk":400,"level":10}]}`
    expect engineer().put("/profiles/late", late).status() == 200
    _ = roll_out(["high"], night: "2027-03-01")
    _ = roll_out(["high"], night: "2027-03-05")
    _ = roll_out(["high"], night: "2027-03-06")
    _ = roll_out(["high"], night: "2027-03-06", profile: "late")
    wait(5s)
    move_clock(day * 4 + 16h)  // It's 01:00 in the night of the 5th.

    set_minimum("express", 65)
    _ = put_segments([segment("high", true, class: "express")])
    wait(5s)
    expect levels("high", "2027-03-01") == [70, 60]
    expect levels("high", "2027-03-05") == [70, 65]
    expect levels("high", "2027-03-06") == [65]
    expect count_rollouts() == 6
  })
}

test "a change that leaves every schedule safe corrects nothing" {
  with_server(() => {
    set_up_city()
    _ = roll_out(["elm", "high"])
    set_minimum("arterial", 30)
    _ = put_segments([segment("elm", true)])
    set_minimum("arterial", 40)
    wait(5s)
    expect count_rollouts() == 1 and segments_with(1, "confirmed") == ["elm", "high"]
  })
}

test "nothing awaits correction before a rise, or once the correction exists" {
  with_server(() => {
    set_up_city()
    set_minimum("arterial", 50)
    expect roll_out(["high"], night: "2027-03-08").json_at("awaits_correction") == "false"
    expect engineer().get("/rollouts/1").json_at("awaits_correction") == "false"

    set_minimum("arterial", 60)
    expect becomes_true(5s, () => count_rollouts() == 2)
    listed = engineer().get("/rollouts")
    for index in 0..2 {
      expect listed.json_at("rollouts.{index}.awaits_correction") == "false"
    }

    expect listed.int_at("awaiting_correction") == 0
  })
}

test "a crossing ends up safe when its minimum rises during a rollout" {
  set_time_limit(5m)
  with_server(() => {
    set_up_city()
    set_peer("gateway", :slow(each(0s, 1s)))
    simulate(only: [], () => {
      _ = tasks.all(() => roll_out(["high"]), () => set_minimum("arterial", 65))
      set_minimum("arterial", 75)
      wait(3s)
    })

    expect levels("high") == [75, 75]
  })
}

test "whatever fails, a minimum that was saved reaches the controller" {
  set_time_limit(10m)
  with_server(() => {
    set_up_city()
    _ = roll_out(["high"])
    expect finishes(1)
    simulate(() => {
      _ = engineer().put("/classes/arterial", `{"safety_minimum":65}`)
      wait(1s)
    })

    minimum = engineer().get("/classes/arterial").int_at("safety_minimum")
    expect becomes_true(10m, () => levels("high") == [70, minimum])
  })
}

// The first is near, and the second is later.
fn any_night() -> Str { each("2027-03-01", "2027-04-01") }

test "canceling a correction starts another, since its crossing is still too dark" {
  with_server(() => {
    set_up_city()
    night = any_night()
    if each(false, true) { Peers.offline.add("high") }  // So the first push is withdrawn.
    _ = roll_out(["high"], night)
    wait(2s)
    Peers.offline.add("high")
    set_minimum("arterial", 75)
    wait(2s)
    expect counts(cancel(2)) == "1 canceled"

    mend_and_forget()
    wait(10m)
    expect Peers.arrivals.map(it => it.message.rollout) == [3] and levels("high", night) == [75, 75]
    expect engineer().get("/rollouts/3").int_at("corrects") == 1
  })
}

test "a schedule that a canceled push was to replace is corrected" {
  with_server(() => {
    set_up_town()
    night = any_night()
    _ = roll_out(["high"], night)
    expect finishes(1)
    Peers.offline.add("high")
    _ = roll_out(["high"], night, "bright")
    raises_first = each(false, true)
    if raises_first { set_minimum("arterial", 75) }
    wait(2s)
    expect counts(cancel(2)) == "1 canceled"
    if not raises_first { set_minimum("arterial", 75) }
    wait(2s)

    Peers.offline.clear()
    expect finishes(3) and levels("high", night) == [75, 75] and count_rollouts() == 3
  })
}

test "a canceled push may have arrived, so it's corrected, from the schedule before it if any" {
  with_server(() => {
    set_up_town()
    night = any_night()
    has_earlier = each(false, true)
    if has_earlier { _ = roll_out(["high"], night, "bright") }
    wait(2s)
    Peers.stalling.add("high")
    id = roll_out(["high"], night).int_at("id")
    wait(2s)
    expect counts(cancel(id)) == "1 canceled" and levels("high", night) == [70, 60]

    Peers.stalling.clear()
    set_minimum("arterial", 75)
    wait(1m)
    expected: List<Int> = if has_earlier { [90] } else { [75, 75] }
    expect levels("high", night) == expected
    expect counts_of(id) == "1 canceled" and count_rollouts() == id + 1
  })
}

test "a cancel that leaves nothing too dark corrects nothing" {
  with_server(() => {
    set_up_town()
    night = any_night()
    _ = roll_out(["high"], night, "bright")
    expect finishes(1)
    Peers.offline.add("high")
    _ = roll_out(["high"], night)
    expect counts(cancel(2)) == "1 canceled"
    expect count_awaiting() == 0

    // Nor does a rise, once another rollout has replaced the canceled push.
    _ = roll_out(["high"], night, "bright")
    set_minimum("arterial", 75)
    wait(2s)
    expect count_rollouts() == 3
  })
}

// One round reaches these in several parts.
const many = reviews.rollouts_per_part + 10

test "a rise reaches every rollout, tonight's first, through a kill and another rise" {
  set_time_limit(5m)
  with_server(() => {
    set_up_city()
    for days in reverse 0..many { _ = roll_out(["high"], night_after(days)) }
    expect finishes(many - 2)

    set_disk_fault(:slow(1s))
    set_minimum("arterial", 65)
    expect count_awaiting() == many
    expect engineer().get("/rollouts/1").json_at("awaits_correction") == "true"
    wait(each(0s, 1500ms))
    kill()
    set_disk_fault(:ok)
    start([])
    set_minimum("arterial", 75)
    wait(1m)

    expect engineer().get("/rollouts/{many + 1}").int_at("corrects") == many
    expect count_awaiting() == 0
    for days in 0..many { expect levels("high", night_after(days)) == [75, 75] }
  })
}

test "a cancel that leaves very many rollouts too dark has them all corrected" {
  set_time_limit(5m)
  with_server(() => {
    set_up_town()
    ids = add_segments(many)
    for id in ids { _ = roll_out([id]) }
    expect finishes(many)
    Peers.offline.extend(ids)
    _ = roll_out(ids, profile: "bright")
    _ = put_segments(ids.map(id => segment(id, true)))
    wait(5s)

    _ = cancel(many + 1)
    Peers.offline.clear()
    wait(1m)
    for id in ids { expect levels(id) == [70, 60] }
  })
}

test "a withdrawn schedule goes out in its own rollout's correction, whichever review comes first" {
  night = time.Date { year: 2027, month: 3, day: 1 }
  var city = State {}, tx = saved_state.fake_tx("", night.start_of_day())
  city.classes.put("lane", RoadClass { safety_minimum: 30 })
  city.segments.put("x", Segment {
    latitude: 51.5,
    longitude: 0.0,
    class: "lane",
    has_crossing: true,
  })

  dim = Schedule.from_steps([Step { minutes_after_dusk: 0, level: 40 }], night.start_of_day(), 0)
  for profile in ["right", "wrong"] {
    _ = starting.start(edit city, edit tx, profile, night, [("x", dim)])
  }

  expect city.rollouts.update(2, it => { it.is_canceled = true })
  city.classes.put("lane", RoadClass { safety_minimum: 50 })

  expect review(edit city, edit tx, 2) fails error.Error { status: 503, .. }
  for id in [1, 2] { review(edit city, edit tx, id) }
  expect city.last_rollout == 3 and city.rollouts.get(3)?.corrects == 1
}
