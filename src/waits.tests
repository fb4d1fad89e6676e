// When pushes are made: the waits between tries, and whose turn it is.
import server/scenarios { Peers, becomes_true, day, kill, move_clock, start, wait }
import ./controllers { Controllers }
import ./scene {
  Ending, add_segments, finishes, now, put_segments, roll_out, segment, segments_with, set_up_city,
  stop, with_server,
}

with scenarios, Peers = Controllers {}

const doubling = [1, 2, 4, 8, 16, 32, 64, 128, 256, 300, 300]

// Returns the whole seconds between one try for that segment and the next.
fn waits_of(id: Str) -> List<Int> {
  tries = Peers.arrivals.filter(it => it.message.segment == id)
  List.filled_by(max(tries.size - 1, 0), i => (tries[i + 1].at - tries[i].at).seconds())
}

fn wait_for_waits(id: Str, count: Int) {
  expect becomes_true(20m, () => waits_of(id).size >= count)
}

// Has elm fail five times, and then the gateway ask for a pause that outlasts elm's next wait.
fn hold_up_elm(pause: Duration) {
  set_up_city()
  Peers.offline.add("elm")
  _ = roll_out(["elm"])
  wait_for_waits("elm", 4)
  Peers.busy_until = now() + pause
  _ = roll_out(["oak"])
}

test "the waits between tries double from a second to five minutes" {
  with_server(() => {
    set_up_city()
    Peers.offline.add("elm")
    _ = roll_out(["elm"])
    wait_for_waits("elm", doubling.size)
    expect waits_of("elm") == doubling
  })
}

test "a restart doesn't shorten a wait, or those after it" {
  with_server(() => {
    set_up_city()
    Peers.offline.add("elm")
    _ = roll_out(["elm"])
    wait_for_waits("elm", 4)
    wait(3s)
    stop(each(Ending.all))
    start([])
    wait_for_waits("elm", 6)
    expect waits_of("elm") == doubling[..6]
  })
}

test "the waits go on doubling after a restart that finds a push in line for its turn" {
  with_server(() => {
    hold_up_elm(30s)
    wait(29s)
    ending = each(Ending.all)
    stop(ending)
    wait(1s)
    start([])
    wait_for_waits("elm", 6)

    // SIGTERM ends the try that was in line, which counts as a failure.
    expect waits_of("elm")[4..] == if ending is :sigterm { [29 + 32, 64] } else { [30, 32] }
  })
}

test "the waits go on doubling after the gateway's pause, however long" {
  with_server(() => {
    pause = each(30s, 6m)
    hold_up_elm(pause)
    wait_for_waits("elm", 6)
    expect waits_of("elm")[4..] == [pause.seconds(), 32]
  })
}

test "a push is tried early just once as its night becomes near, and its waits go on doubling" {
  with_server(() => {
    set_up_city()
    Peers.offline.add("elm")
    _ = roll_out(["elm"], night: "2027-03-03")
    count = each(4, 7, 10)
    wait_for_waits("elm", count)
    move_clock(15h)
    wait_for_waits("elm", count + 2)
    if each(false, true) {
      kill()
      start([])
    }

    wait_for_waits("elm", count + 4)
    expect waits_of("elm")[count] <= 15h.seconds() + 5
    for next in count + 1..count + 4 {
      expect 0 <= waits_of("elm")[next] - min(1 << next, 300) <= 1
    }
  })
}

test "after a restart, one push finds out that the gateway still wants its pause" {
  with_server(() => {
    set_up_city()
    Peers.busy_until = now() + 2m
    _ = roll_out(["elm", "high", "oak"])
    wait(5s)
    stop(each(Ending.all))
    Peers.arrivals.clear()
    start([])
    expect finishes(1)
    expect Peers.arrivals.count(arrival => arrival.at < Peers.busy_until) == 1
  })
}

test "a small rollout isn't held up by a large one" {
  with_server(() => {
    set_up_city()
    _ = roll_out(add_segments(300))
    wait(1s)
    _ = roll_out(["elm", "high", "oak"])

    // The large one takes 33 seconds, and has at most 8 seconds' worth of pushes in line.
    wait(8s)
    expect segments_with(2, "confirmed") == ["elm", "high", "oak"]
  })
}

test "two large rollouts take turns" {
  with_server(() => {
    set_up_city()
    ids = add_segments(300)
    for _ in 0..2 { _ = roll_out(ids) }
    wait(45s)

    // Once those that were already in line have gone, each gets a fair part of any hundred turns.
    turns = Peers.arrivals.map(it => it.message.rollout)
    expect turns.size > 400
    for from in 82..300 {
      expect 35 <= turns[from..from + 100].count(id => id == 1) <= 65
    }
  })
}

test "dead controllers' pushes for past nights don't hold up tonight's rollout" {
  with_server(() => {
    set_up_city()
    ids = add_segments(120)
    (dead, working) = (copy ids[..20], copy ids[20..])
    Peers.offline.extend(dead)
    for date in 1..=10 { _ = roll_out(dead, night: "2027-03-{date.zero_pad(2)}") }
    move_clock(day * 13)

    // With the gateway to itself, it would take 11 seconds.
    _ = roll_out(working, night: "2027-03-14")
    wait(25s)
    expect segments_with(11, "confirmed") == working
  })
}

type Nights = Int where 1 <= it <= 20
type Fault = offline | garbling | stalling

// What dead controllers have left pending, in one rollout for each of some nights that are over.
data Backlog { nights: Nights, fault: Fault, was_planned_in_time: Bool, then: Ending? }

test "whatever is pending from past nights, tonight's pushes go first and the rest still go" (
  backlog: Backlog,
  is_correction: Bool,
) {
  set_time_limit(10m)
  with_server(() => {
    set_up_city()
    ids = add_segments(70)
    (dead, working) = (copy ids[..10], copy ids[10..])
    _ = roll_out(working, night: "2027-03-25")
    expect finishes(1)

    match backlog.fault {
      :offline => Peers.offline.extend(dead)
      :garbling => Peers.garbling.extend(dead)
      :stalling => Peers.stalling.extend(dead)
    }

    month = if backlog.was_planned_in_time { "2027-03" } else { "2027-01" }
    for date in 1..=backlog.nights { _ = roll_out(dead, night: "{month}-{date.zero_pad(2)}") }
    move_clock(day * 24)
    if backlog.then is some(ending) {
      stop(ending)
      start([])
    }

    if is_correction {
      _ = put_segments(working.map(id => segment(id, true)))
    } else {
      _ = roll_out(working, night: "2027-03-25")
    }

    // Those that were already in line may take 9 seconds. Then 60 pushes take 68 turns at most.
    wait(17s)
    expect segments_with(backlog.nights + 2, "confirmed") == working

    Peers.offline.clear()
    Peers.garbling.clear()
    Peers.stalling.clear()
    wait(6m)
    for id in 2..backlog.nights + 2 { expect segments_with(id, "confirmed") == dead }
  })
}

test "a push for a night that's over is tried every five minutes" {
  with_server(() => {
    set_up_city()
    Peers.offline.add("elm")
    _ = roll_out(["elm"], night: "2027-02-01")
    wait_for_waits("elm", 3)
    expect waits_of("elm") == [300, 300, 300]
  })
}

test "pushes for nights that are over get one turn in nine, and any that are spare" {
  with_server(() => {
    set_up_city()
    ids = add_segments(180)
    _ = roll_out(ids)
    _ = roll_out(ids, night: "2027-02-01")
    wait(41s)

    turns = Peers.arrivals.map(it => it.message.rollout)
    expect turns.size == 360 and turns[10..190].count(id => id == 2) == 20
  })
}
