// Pushes for near nights go ahead of the rest.
import server/scenarios { Peers, becomes_true, checkpoint, kill, start, wait }
import ./controllers { Controllers, keeps_to }
import ./scene {
  add_segments, engineer, night_after, put_segments, roll_out, segment, set_minimum, set_up_city,
  with_server,
}

with scenarios, Peers = Controllers {}

fn confirmed(rollout: Int) -> Int { engineer().get("/rollouts/{rollout}").int_at("confirmed") }

fn has_no_repeats() -> Bool {
  pushes = Peers.arrivals.map(it => (it.message.rollout, Text(it.message.segment)))
  Set.of(pushes).size == pushes.size
}

test "tonight's rollout isn't held up by the next thirty nights" {
  set_time_limit(5m)
  with_server(() => {
    start(["GATEWAY_REQUESTS_PER_MINUTE=1200"])
    set_up_city()
    ids = add_segments(100)
    for days in 1..=30 { _ = roll_out(ids, night_after(days)) }
    _ = roll_out(copy ids[..40])
    wait(20s)
    expect confirmed(31) == 40

    wait(3m)
    for id in 1..=30 { expect confirmed(id) == 100 }
    expect Peers.arrivals.size == 3040 and has_no_repeats() and keeps_to(Peers.arrivals, 20, 1s)
  })
}

test "tonight's correction isn't held up by those for the next thirty nights" {
  set_time_limit(5m)
  with_server(() => {
    start(["GATEWAY_REQUESTS_PER_MINUTE=1200"])
    set_up_city()
    ids = add_segments(40)
    _ = put_segments(ids.map(id => segment(id, true)))
    for days in reverse 0..=30 { _ = roll_out(ids, night_after(days)) }
    wait(80s)
    for id in 1..=31 { expect confirmed(id) == 40 }

    set_minimum("arterial", 65)
    wait(20s)
    expect any id in 32..=62 {
      engineer().get("/rollouts/{id}").int_at("corrects") == 31 and confirmed(id) == 40
    }
  })
}

test "later nights use the whole limit when no near push is due" {
  with_server(() => {
    set_up_city()
    _ = roll_out(add_segments(200), night_after(7))
    wait(23s)
    expect confirmed(1) == 200 and keeps_to(Peers.arrivals, 10, 1s)
  })
}
