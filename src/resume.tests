// A rollout is terminated partway through, and has to resume where it left off.
import server/scenarios {
  Peers, kill, move_clock, power_loss, send_sigterm, set_disk_fault, set_peer, start, wait,
}
import ./controllers { Controllers, let_delayed_pushes_arrive, segments_of }
import ./scene {
  Ending, add_segments, count_rollouts, engineer, finishes, roll_out, segments_with, set_up_city,
  stop, with_server,
}

with scenarios, Peers = Controllers {}

test "a resumed rollout pushes exactly the planned segments minus the confirmed ones" {
  with_server(() => {
    set_up_city()
    planned = add_segments(12)
    Peers.offline.extend(["s101", "s104", "s105", "s110"])
    _ = roll_out(planned)
    wait(5s)
    confirmed = segments_with(1, "confirmed")
    expect confirmed.size == 8

    stop(each(Ending.all))
    Peers.offline.clear()
    Peers.arrivals.clear()
    start([])
    expect finishes(1)
    wait(10m)
    expect segments_of(Peers.arrivals) == planned.filter(id => not confirmed.has(id))
  })
}

test "SIGTERM lets the pushes that are under way be confirmed, so none is repeated" {
  with_server(() => {
    set_up_city()
    planned = add_segments(30)
    set_peer("gateway", :slow(each(5ms, 2s, 7s)))
    _ = roll_out(planned)
    wait(1s)
    send_sigterm()
    wait(10s)
    expect 0 < Peers.arrivals.size < 15

    start([])
    expect finishes(1)
    expect segments_of(Peers.arrivals) == planned
  })
}

test "a push that a kill cuts off is repeated exactly" {
  with_server(() => {
    set_up_city()
    set_peer("gateway", :slow(2s))
    _ = roll_out(["elm"])
    wait(1s)
    kill()
    start([])
    expect finishes(1)
    expect Peers.arrivals.size == 2 and Peers.arrivals[0].message == Peers.arrivals[1].message
  })
}

test "a full disk doesn't make a segment be pushed again" {
  with_server(() => {
    set_up_city()
    set_peer("gateway", :slow(1s))
    _ = roll_out(["elm", "high", "oak"])
    set_disk_fault(:full)
    wait(2m)
    set_disk_fault(:ok)
    expect finishes(1)
    expect segments_of(Peers.arrivals) == ["elm", "high", "oak"]
  })
}

test "whatever fails, every segment is confirmed, and none is pushed after that's been seen" {
  set_time_limit(10m)
  with_server(() => {
    set_up_city()
    _ = roll_out(["elm", "high", "oak"])
    simulate(() => wait(1s))

    seen = segments_with(1, "confirmed")
    expect seen.all(id => segments_of(Peers.arrivals).has(id))
    power_loss()
    let_delayed_pushes_arrive()
    Peers.arrivals.clear()
    start([])
    expect finishes(1)
    expect segments_of(Peers.arrivals).all(id => not seen.has(id))
    expect segments_with(1, "confirmed") == ["elm", "high", "oak"]
  })
}

test "whatever fails, a request that's repeated with its key starts one whole rollout" {
  set_time_limit(10m)
  with_server(() => {
    set_up_city()
    body = `{"profile":"saver","night":"2027-03-01","segments":["elm","high"]}`
    client = engineer().with_header("idempotency-key", "tonight")
    _ = simulate(() => client.post("/rollouts", body))
    expect client.post("/rollouts", body).int_at("id") == 1
    expect finishes(1)
    expect Set.of(segments_of(Peers.arrivals)).keys() == ["elm", "high"]
    expect count_rollouts() == 1
  })
}

test "whatever fails as a push is put behind tonight's, it keeps exactly one job" {
  set_time_limit(10m)
  with_server(() => {
    set_up_city()
    Peers.offline.add("elm")
    body = `{"profile":"saver","night":"2027-02-27","segments":["elm"]}`
    client = engineer().with_header("idempotency-key", "saturday")
    move_clock(15h - 500ms)  // That night is over between the push's first try and its second.
    simulate(() => {
      _ = client.post("/rollouts", body)
      wait(1500ms)
    })

    expect client.post("/rollouts", body).int_at("id") == 1
    wait(1m)
    Peers.offline.clear()
    Peers.arrivals.clear()
    wait(11m)
    expect segments_of(Peers.arrivals) == ["elm"] and segments_with(1, "confirmed") == ["elm"]
  })
}

test "whatever fails as a night becomes near, each of its pushes keeps exactly one job" {
  set_time_limit(10m)
  with_server(() => {
    set_up_city()
    Peers.offline.extend(["elm", "oak"])
    _ = roll_out(["elm", "high", "oak"], night: "2027-03-03")
    wait(40s)
    move_clock(15h)
    simulate(() => wait(6s))

    wait(1m)
    Peers.offline.clear()
    Peers.arrivals.clear()
    wait(11m)
    expect segments_of(Peers.arrivals) == ["elm", "oak"]
    expect segments_with(1, "confirmed") == ["elm", "high", "oak"]
  })
}
