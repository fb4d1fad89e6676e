// The waits between the tries of a push that keeps failing.
import server/scenarios { Peers, becomes_true, kill, move_clock, start, wait }
import ./controllers { Controllers }
import ./scene { Ending, now, roll_out, set_up_city, stop, with_server }

with scenarios, Peers = Controllers {}

const doubling = [1, 2, 4, 8, 16, 32, 64, 128, 256, 300, 300]

// Returns the whole seconds between one try for that segment and the next.
fn waits_of(id: Str) -> List<Int> {
  tries = Peers.arrivals.filter(it => it.message.segment == id)
  List.filled_by(max(tries.size - 1, 0), i => (tries[i + 1].at - tries[i].at).seconds())
}

fn wait_for_waits(id: Str, count: Int) {
  expect becomes_true(20m, () => waits_of(id).size >= count)
}

// Has elm fail five times, and then the gateway ask for a pause that outlasts elm's next wait.
fn hold_up_elm(pause: Duration) {
  set_up_city()
  Peers.offline.add("elm")
  _ = roll_out(["elm"])
  wait_for_waits("elm", 4)
  Peers.busy_until = now() + pause
  _ = roll_out(["oak"])
}

test "the waits between tries double from a second to five minutes" {
  with_server(() => {
    set_up_city()
    Peers.offline.add("elm")
    _ = roll_out(["elm"])
    wait_for_waits("elm", doubling.size)
    expect waits_of("elm") == doubling
  })
}

test "a restart doesn't shorten a wait, or those after it" {
  with_server(() => {
    set_up_city()
    Peers.offline.add("elm")
    _ = roll_out(["elm"])
    wait_for_waits("elm", 4)
    wait(3s)
    stop(each(Ending.all))
    start([])
    wait_for_waits("elm", 6)
    expect waits_of("elm") == doubling[..6]
  })
}

test "the waits go on doubling after a restart that finds a push in line for its turn" {
  with_server(() => {
    hold_up_elm(30s)
    wait(29s)
    ending = each(Ending.all)
    stop(ending)
    wait(1s)
    start([])
    wait_for_waits("elm", 6)

    // SIGTERM ends the try that was in line, which counts as a failure.
    expect waits_of("elm")[4..] == if ending is :sigterm { [29 + 32, 64] } else { [30, 32] }
  })
}

test "the waits go on doubling after the gateway's pause, however long" {
  with_server(() => {
    pause = each(30s, 6m)
    hold_up_elm(pause)
    wait_for_waits("elm", 6)
    expect waits_of("elm")[4..] == [pause.seconds(), 32]
  })
}

test "a push is tried early just once as its night becomes near, and its waits go on doubling" {
  with_server(() => {
    set_up_city()
    Peers.offline.add("elm")
    _ = roll_out(["elm"], night: "2027-03-03")
    count = each(4, 7, 10)
    wait_for_waits("elm", count)
    move_clock(15h)
    wait_for_waits("elm", count + 2)
    if each(false, true) {
      kill()
      start([])
    }

    wait_for_waits("elm", count + 4)
    expect waits_of("elm")[count] <= 15h.seconds() + 5
    for next in count + 1..count + 4 {
      expect 0 <= waits_of("elm")[next] - min(1 << next, 300) <= 1
    }
  })
}

test "a push for a night that's over is tried every five minutes" {
  with_server(() => {
    set_up_city()
    Peers.offline.add("elm")
    _ = roll_out(["elm"], night: "2027-02-01")
    wait_for_waits("elm", 3)
    expect waits_of("elm") == [300, 300, 300]
  })
}
