import server/scenarios { Peers, becomes_true, checkpoint, day, move_clock, set_peer, wait }
import ./controllers { Controllers, segments_of }
import ./scene { engineer, finishes, roll_out, segments_with, set_up_city, with_server }

with scenarios, Peers = Controllers {}

test "each segment is pushed its planned schedule once, and that's logged" {
  with_server(() => {
    set_up_city()
    since = checkpoint()
    _ = roll_out(["elm", "high", "oak"])
    expect finishes(1)
    wait(10m)
    expect segments_of(Peers.arrivals) == ["elm", "high", "oak"]

    planned = engineer().get("/rollouts/1/segments")
    for index, arrival in Peers.arrivals.sorted_by(it => it.message.segment[..]) {
      expect json.encode(arrival.message.switches) == planned.json_at("segments.{index}.switches")
      expect arrival.message.rollout == 1 and "{arrival.message.night}" == "2027-03-01"
      expect since.was_logged(`push rollout=1 segment="` + arrival.message.segment)
      expect since.was_logged(`confirmed rollout=1 segment="` + arrival.message.segment)
    }
  })
}

test "a controller that's offline or confirms something else stays pending until it's mended" {
  with_server(() => {
    set_up_city()
    Peers.offline.add("elm")
    Peers.garbling.add("high")
    _ = roll_out(["elm", "high", "oak"])
    wait(day * 5, jumps: 10)
    expect segments_with(1, "pending") == ["elm", "high"]
    expect segments_with(1, "confirmed") == ["oak"]

    Peers.offline.clear()
    Peers.garbling.clear()
    expect finishes(1)
    expect segments_of(Peers.arrivals).count(id => id == "oak") == 1
  })
}

test "a success that doesn't repeat the schedule is no confirmation" {
  with_server(() => {
    set_up_city()
    set_peer("gateway", :status(each(200, 202, 204)))
    _ = roll_out(["elm"])
    wait(10s)
    expect segments_with(1, "pending") == ["elm"]
  })
}

test "a later rollout has a higher revision, even if the clock is set back" {
  with_server(() => {
    set_up_city()
    _ = roll_out(["elm"])
    expect finishes(1)
    move_clock(-1h)
    _ = roll_out(["elm"])
    expect becomes_true(1m, () => Peers.arrivals.size == 2)
    expect Peers.arrivals[0].message.revision < Peers.arrivals[1].message.revision
  })
}
