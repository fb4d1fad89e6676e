// Whose turn it is: the gateway's limit and pauses, and how rollouts and nights share the turns.
import tasks
import server/scenarios {
  Peers, becomes_true, day, kill, move_clock, send_sigterm, set_disk_fault, set_peer, start, wait,
}
import ./controllers { Arrival, Controllers, keeps_to }
import ./scene {
  Ending, add_segments, engineer, finishes, midnight, night_after, now, put_segments, roll_out,
  segment, segments_with, set_minimum, set_up_city, stop, until, with_server,
}

with scenarios, Peers = Controllers {}

fn confirmed(rollout: Int) -> Int { engineer().get("/rollouts/{rollout}").int_at("confirmed") }

fn has_no_repeats() -> Bool {
  pushes = Peers.arrivals.map(it => (it.message.rollout, Text(it.message.segment)))
  Set.of(pushes).size == pushes.size
}

test "two rollouts and their retries share the gateway's limit, and use most of it" {
  with_server(() => {
    set_up_city()
    ids = add_segments(40)
    Peers.offline.extend(ids[..5])
    _ = tasks.map_index(2, _ => roll_out(ids))
    wait(15s)
    expect keeps_to(Peers.arrivals, 10, 1s)
    expect segments_with(1, "confirmed") == ids[5..] and segments_with(2, "confirmed") == ids[5..]
  })
}

test "a low limit is kept across restarts" {
  with_server(() => {
    set_up_city()
    kill()
    start(["GATEWAY_REQUESTS_PER_MINUTE=1"])
    _ = roll_out(["elm", "high", "oak"])
    expect becomes_true(2m, () => Peers.arrivals.size == 1)
    kill()
    start([])
    expect finishes(1)
    expect keeps_to(Peers.arrivals, 1, 1m)
  })
}

test "every push waits when the gateway asks for a pause" {
  with_server(() => {
    set_up_city()
    Peers.busy_until = now() + each(30s, 6m)
    _ = roll_out(["elm", "high", "oak"])
    expect finishes(1)
    expect Peers.arrivals.count(arrival => arrival.at < Peers.busy_until) == 1
  })
}

test "after a restart, one push finds out that the gateway still wants its pause" {
  with_server(() => {
    set_up_city()
    Peers.busy_until = now() + 2m
    _ = roll_out(["elm", "high", "oak"])
    wait(5s)
    stop(each(Ending.all))
    Peers.arrivals.clear()
    start([])
    expect finishes(1)
    expect Peers.arrivals.count(arrival => arrival.at < Peers.busy_until) == 1
  })
}

test "controllers that hang don't hold up the others" {
  with_server(() => {
    set_up_city()
    ids = add_segments(60)
    Peers.stalling.extend(ids[..40])
    _ = roll_out(ids)
    wait(8s)
    expect segments_with(1, "confirmed") == ids[40..]
  })
}

test "a small rollout isn't held up by a large one" {
  with_server(() => {
    set_up_city()
    _ = roll_out(add_segments(300))
    wait(1s)
    _ = roll_out(["elm", "high", "oak"])

    // The large one takes 33 seconds, and has at most 8 seconds' worth of pushes in line.
    wait(8s)
    expect segments_with(2, "confirmed") == ["elm", "high", "oak"]
  })
}

test "two large rollouts take turns" {
  with_server(() => {
    set_up_city()
    ids = add_segments(300)
    for _ in 0..2 { _ = roll_out(ids) }
    wait(45s)

    // Once those that were already in line have gone, each gets a fair part of any hundred turns.
    turns = Peers.arrivals.map(it => it.message.rollout)
    expect turns.size > 400
    for from in 82..300 {
      expect 35 <= turns[from..from + 100].count(id => id == 1) <= 65
    }
  })
}

test "tonight's rollout isn't held up by the next thirty nights" {
  set_time_limit(5m)
  with_server(() => {
    start(["GATEWAY_REQUESTS_PER_MINUTE=1200"])
    set_up_city()
    ids = add_segments(100)
    for days in 1..=30 { _ = roll_out(ids, night_after(days)) }
    _ = roll_out(copy ids[..40])
    wait(20s)
    expect confirmed(31) == 40

    wait(3m)
    for id in 1..=30 { expect confirmed(id) == 100 }
    expect Peers.arrivals.size == 3040 and has_no_repeats() and keeps_to(Peers.arrivals, 20, 1s)
  })
}

test "tonight's correction isn't held up by those for the next thirty nights" {
  set_time_limit(5m)
  with_server(() => {
    start(["GATEWAY_REQUESTS_PER_MINUTE=1200"])
    set_up_city()
    ids = add_segments(40)
    _ = put_segments(ids.map(id => segment(id, true)))
    for days in reverse 0..=30 { _ = roll_out(ids, night_after(days)) }
    wait(80s)
    for id in 1..=31 { expect confirmed(id) == 40 }

    set_minimum("arterial", 65)
    wait(20s)
    expect any id in 32..=62 {
      engineer().get("/rollouts/{id}").int_at("corrects") == 31 and confirmed(id) == 40
    }
  })
}

test "later nights use the whole limit when no near push is due" {
  with_server(() => {
    set_up_city()
    _ = roll_out(add_segments(200), night_after(7))
    wait(23s)
    expect confirmed(1) == 200 and keeps_to(Peers.arrivals, 10, 1s)
  })
}

type LaterNights = Int where 1 <= it <= 20
type PastNights = Int where 0 <= it <= 5
type DaysAhead = Int where -2 <= it <= 1  // the nights that are near as a scene begins

data Competition { later: LaterNights, past: PastNights, later_ones_fail: Bool, restarts: Bool }

fn count_for(arrivals: [Arrival], night: Str) -> Int {
  arrivals.count(it => "{it.message.night}" == night)
}

test "whatever else is planned, a near night gets four turns in five, and nothing starves" (
  competition: Competition,
  near: DaysAhead,
  is_correction: Bool,
) {
  set_time_limit(10m)
  with_server(() => {
    set_up_city()
    ids = add_segments(210)
    (others, own) = (copy ids[..30], copy ids[30..])
    night = night_after(near)
    if is_correction {
      _ = roll_out(own, night)
      wait(21s)
    }

    if competition.later_ones_fail { Peers.offline.extend(others) }
    for days in 0..competition.past { _ = roll_out(others, night_after(-3 - days)) }
    for days in 0..competition.later { _ = roll_out(others, night_after(2 + days)) }
    _ = if is_correction {
      put_segments(own.map(id => segment(id, true)))
    } else {
      roll_out(own, night)
    }

    if competition.restarts {
      kill()
      start([])
    }

    wait(1s)
    since = Peers.arrivals.size
    wait(19s)
    turns = Peers.arrivals[since..]
    expect turns.size >= 170 and count_for(turns, night) * 5 >= turns.size * 4
    expect turns.any(it => "{it.message.night}" >= night_after(2))
    expect turns.any(it => "{it.message.night}" < night_after(-2)) == (competition.past > 0)

    Peers.offline.clear()
    wait(7m)
    rollouts = engineer().get("/rollouts")
    for index in 0..rollouts.int_at("rollouts.size") {
      expect rollouts.int_at("rollouts.{index}.pending") == 0
    }

    expect keeps_to(Peers.arrivals, 10, 1s)
  })
}

test "dead controllers' pushes for past nights don't hold up tonight's rollout" {
  with_server(() => {
    set_up_city()
    ids = add_segments(120)
    (dead, working) = (copy ids[..20], copy ids[20..])
    Peers.offline.extend(dead)
    for date in 1..=10 { _ = roll_out(dead, night: "2027-03-{date.zero_pad(2)}") }
    move_clock(day * 13)

    // With the gateway to itself, it would take 11 seconds.
    _ = roll_out(working, night: "2027-03-14")
    wait(25s)
    expect segments_with(11, "confirmed") == working
  })
}

type Nights = Int where 1 <= it <= 20
type Fault = offline | garbling | stalling

// What dead controllers have left pending, in one rollout for each of some nights that are over.
data Backlog { nights: Nights, fault: Fault, was_planned_in_time: Bool, then: Ending? }

test "whatever is pending from past nights, tonight's pushes go first and the rest still go" (
  backlog: Backlog,
  is_correction: Bool,
) {
  set_time_limit(10m)
  with_server(() => {
    set_up_city()
    ids = add_segments(70)
    (dead, working) = (copy ids[..10], copy ids[10..])
    _ = roll_out(working, night: "2027-03-25")
    expect finishes(1)

    match backlog.fault {
      :offline => Peers.offline.extend(dead)
      :garbling => Peers.garbling.extend(dead)
      :stalling => Peers.stalling.extend(dead)
    }

    month = if backlog.was_planned_in_time { "2027-03" } else { "2027-01" }
    for date in 1..=backlog.nights { _ = roll_out(dead, night: "{month}-{date.zero_pad(2)}") }
    move_clock(day * 24)
    if backlog.then is some(ending) {
      stop(ending)
      start([])
    }

    if is_correction {
      _ = put_segments(working.map(id => segment(id, true)))
    } else {
      _ = roll_out(working, night: "2027-03-25")
    }

    // Those that were already in line may take 9 seconds. Then 60 pushes take 68 turns at most.
    wait(17s)
    expect segments_with(backlog.nights + 2, "confirmed") == working

    Peers.offline.clear()
    Peers.garbling.clear()
    Peers.stalling.clear()
    wait(6m)
    for id in 2..backlog.nights + 2 { expect segments_with(id, "confirmed") == dead }
  })
}

test "pushes for nights that are over get one turn in nine, and any that are spare" {
  with_server(() => {
    set_up_city()
    ids = add_segments(180)
    _ = roll_out(ids)
    _ = roll_out(ids, night: "2027-02-01")
    wait(41s)

    turns = Peers.arrivals.map(it => it.message.rollout)
    expect turns.size == 360 and turns[10..190].count(id => id == 2) == 20
  })
}

test "when no near push is due, past nights get one turn in nine, and later nights the rest" {
  with_server(() => {
    set_up_city()
    ids = add_segments(180)
    _ = roll_out(ids, night_after(7))
    _ = roll_out(ids, night_after(-7))
    wait(41s)
    expect Peers.arrivals.size == 360
    expect count_for(Peers.arrivals[10..190], night_after(-7)) == 20
  })
}

test "a night goes ahead once it's near, whether or not the service was running" {
  set_time_limit(5m)
  with_server(() => {
    set_up_city()
    ids = add_segments(1000)
    move_clock(until(midnight - 2m))
    for days in 2..=19 { _ = roll_out(ids, night_after(days)) }
    if each(false, true) {
      wait(1m)
      send_sigterm()
      wait(6m)
      start([])
    } else {
      wait(2m)
    }

    wait(1m)
    since = Peers.arrivals.size
    expect confirmed(1) < 700
    wait(2m)
    expect confirmed(1) == 1000
    last = Peers.arrivals.find_last_where(it => it.message.rollout == 1) else panic("it was pushed")
    expect count_for(Peers.arrivals[since..=last], night_after(2)) * 5 >= (last + 1 - since) * 4
    expect has_no_repeats() and keeps_to(Peers.arrivals, 10, 1s)
  })
}

test "pushes that are under way as their night becomes near aren't repeated" {
  with_server(() => {
    set_up_city()
    ids = add_segments(100)
    set_peer("gateway", :slow(each(5ms, 7s)))
    move_clock(until(midnight - 3s))
    for days in 2..=4 { _ = roll_out(ids, night_after(days)) }
    if each(false, true) {
      wait(2s)
      set_disk_fault(:full)
      wait(each(23s, 26s, 62s))
      set_disk_fault(:ok)
    }

    for id in 1..=3 { expect finishes(id) }
    expect Peers.arrivals.size == 300 and keeps_to(Peers.arrivals, 10, 1s)
  })
}

test "a night that a fast clock made near goes behind again once the clock is put right" {
  with_server(() => {
    set_up_city()
    ids = add_segments(300)
    _ = roll_out(ids, night_after(7))
    move_clock(24h * 7)
    wait(10s)
    move_clock(24h * -7)
    _ = roll_out(copy ids[..100])
    wait(21s)
    expect confirmed(2) == 100 and finishes(1) and has_no_repeats()
  })
}
