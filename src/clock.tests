// The clock is days fast for a while, so tonight counts as over, and then it's put right.
import server/scenarios { Peers, kill, set_disk_fault, start, wait }
import ./controllers { Controllers, levels }
import ./scene {
  all_rollouts, cancel, count_awaiting, counts_of, engineer, finishes, roll_out, set_clock,
  set_minimum, set_up_crossing, with_server,
}

with scenarios, Peers = Controllers {}

test "a rise while the clock is fast is corrected once it's put right" {
  with_server(() => {
    set_up_crossing()
    if each(false, true) { Peers.offline.add("x") }  // So the push is withdrawn.
    _ = roll_out(["x"])
    wait(2s)
    set_clock("03-05 12:00")
    set_minimum("arterial", 50)
    wait(each(0s, 1m))

    restarts = each(false, true)
    if restarts { kill() }
    Peers.offline.clear()
    set_clock("03-01 13:00")
    if restarts { start([]) }
    wait(1m)
    expect levels("x") == [70, 50] and all_rollouts().size == 2
    expect counts_of(2) == "1 confirmed" and count_awaiting() == 0
  })
}

test "it's shown from the moment that the clock is put right, even if nothing can be saved" {
  with_server(() => {
    set_up_crossing()
    _ = roll_out(["x"])
    expect finishes(1)
    set_clock("03-05 12:00")
    set_minimum("arterial", 50)
    wait(1m)
    expect count_awaiting() == 0

    set_disk_fault(:full)
    set_clock("03-01 13:00")
    expect count_awaiting() == 1
    wait(1m)
    expect count_awaiting() == 1
    expect engineer().get("/rollouts/1").json_at("awaits_correction") == "true"
  })
}

test "a correction that's canceled or deleted while the clock is fast is made again" {
  with_server(() => {
    set_up_crossing()
    _ = roll_out(["x"])
    expect finishes(1)
    Peers.offline.add("x")
    set_minimum("arterial", 50)
    wait(2s)
    set_clock("03-05 12:00")
    if each(false, true) {
      expect cancel(2).status() == 200
    } else {
      expect engineer().delete("/rollouts/2").status() == 204
    }

    wait(2s)
    Peers.offline.clear()
    set_clock("03-01 13:00")
    wait(1m)
    expect counts_of(3) == "1 confirmed" and levels("x") == [70, 50]
  })
}
