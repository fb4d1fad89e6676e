import tasks
import server/scenarios {
  Peers, becomes_true, checkpoint, day, kill, move_clock, set_peer, start, stored_rows, wait,
}
import ./controllers { Controllers, keeps_to, segments_of }
import ./scene {
  add_segments, engineer, finishes, now, roll_out, segments_with, set_up_city, with_server,
}

with scenarios, Peers = Controllers {}

test "each segment is pushed its planned schedule once, and that's logged" {
  with_server(() => {
    set_up_city()
    since = checkpoint()
    _ = roll_out(["elm", "high", "oak"])
    expect finishes(1)
    wait(10m)
    expect segments_of(Peers.arrivals) == ["elm", "high", "oak"]

    planned = engineer().get("/rollouts/1/segments")
    for index, arrival in Peers.arrivals.sorted_by(it => it.message.segment[..]) {
      expect json.encode(arrival.message.switches) == planned.json_at("segments.{index}.switches")
      expect arrival.message.rollout == 1 and "{arrival.message.night}" == "2027-03-01"
      expect since.was_logged(`push rollout=1 segment="` + arrival.message.segment)
      expect since.was_logged(`confirmed rollout=1 segment="` + arrival.message.segment)
    }
  })
}

test "a controller that's offline or confirms something else stays pending until it's mended" {
  with_server(() => {
    set_up_city()
    Peers.offline.add("elm")
    Peers.garbling.add("high")
    _ = roll_out(["elm", "high", "oak"])
    wait(day * 5, jumps: 10)
    expect segments_with(1, "pending") == ["elm", "high"]
    expect segments_with(1, "confirmed") == ["oak"]

    Peers.offline.clear()
    Peers.garbling.clear()
    expect finishes(1)
    expect segments_of(Peers.arrivals).count(id => id == "oak") == 1
  })
}

test "a success that doesn't repeat the schedule is no confirmation" {
  with_server(() => {
    set_up_city()
    set_peer("gateway", :status(each(200, 202, 204)))
    _ = roll_out(["elm"])
    wait(10s)
    expect segments_with(1, "pending") == ["elm"]
  })
}

test "a later rollout has a higher revision, even if the clock is set back" {
  with_server(() => {
    set_up_city()
    _ = roll_out(["elm"])
    expect finishes(1)
    move_clock(-1h)
    _ = roll_out(["elm"])
    expect becomes_true(1m, () => Peers.arrivals.size == 2)
    expect Peers.arrivals[0].message.revision < Peers.arrivals[1].message.revision
  })
}

test "two rollouts and their retries share the gateway's limit, and use most of it" {
  with_server(() => {
    set_up_city()
    ids = add_segments(40)
    Peers.offline.extend(ids[..5])
    _ = tasks.map_index(2, _ => roll_out(ids))
    wait(15s)
    expect keeps_to(Peers.arrivals, 10, 1s)
    expect segments_with(1, "confirmed") == ids[5..] and segments_with(2, "confirmed") == ids[5..]
  })
}

test "a low limit is kept across restarts" {
  with_server(() => {
    set_up_city()
    kill()
    start(["GATEWAY_REQUESTS_PER_MINUTE=1"])
    _ = roll_out(["elm", "high", "oak"])
    expect becomes_true(2m, () => Peers.arrivals.size == 1)
    kill()
    start([])
    expect finishes(1)
    expect keeps_to(Peers.arrivals, 1, 1m)
  })
}

test "every push waits when the gateway asks for a pause" {
  with_server(() => {
    set_up_city()
    Peers.busy_until = now() + each(30s, 6m)
    _ = roll_out(["elm", "high", "oak"])
    expect finishes(1)
    expect Peers.arrivals.count(arrival => arrival.at < Peers.busy_until) == 1
  })
}

test "controllers that hang don't hold up the others" {
  with_server(() => {
    set_up_city()
    ids = add_segments(60)
    Peers.stalling.extend(ids[..40])
    _ = roll_out(ids)
    wait(8s)
    expect segments_with(1, "confirmed") == ids[40..]
  })
}

test "a rollout can be deleted once its night is over, which ends its retries alone" {
  with_server(() => {
    set_up_city()
    Peers.offline.extend(["elm", "oak"])
    _ = roll_out(["elm", "high"])
    _ = roll_out(["oak"])
    wait(5s)
    expect engineer().delete("/rollouts/1").text_at("error") == "not_over"

    move_clock(day * 3)
    wait(each(0s, 10m))  // By the later time, the jobs have moved to the queue for late pushes.
    expect engineer().delete("/rollouts/1").status() == 204
    wait(1s)
    Peers.arrivals.clear()
    Peers.offline.clear()
    wait(10m)
    expect segments_of(Peers.arrivals) == ["oak"]
    expect engineer().get("/rollouts/1").status() == 404
    expect stored_rows("pushes").size == 1
    expect roll_out(["elm"]).int_at("id") == 3
  })
}
