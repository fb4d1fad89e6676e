// A scene has no memory limit, so these fake one. The scripts in test/ fill the real thing.
import server/scenarios {
  Peers, checkpoint, day, kill, move_clock, send_sigterm, set_peer, start, stored_rows, wait,
}
import ./controllers { Controllers, levels, segments_of }
import ./scene {
  add_segments, all_rollouts, cancel, counts, engineer, finishes, night_after, nights_of, now,
  put_plan, put_segments, roll_out, segment, segments_with, set_clock, set_minimum, set_up_city,
  set_up_town, start_town, with_server,
}

locked type FakeMemory { percent_used: Int = 0, more_bytes: Int = 0 }

FakeMemory is Memory {
  fn usage(self) -> Usage? {
    Usage { used: (@percent_used << 20) + @more_bytes, limit: 100 << 20 }
  }
}

with scenarios, Peers = Controllers {}, Memory = FakeMemory {}

// Returns the rollouts that say that they await correction, and checks the count of them.
fn awaiting() -> List<Int> {
  listed = engineer().get("/rollouts")
  ids = List
    .filled_by(listed.int_at("rollouts.size"), index => "rollouts.{index}")
    .filter(path => listed.json_at("{path}.awaits_correction") == "true")
    .map(path => listed.int_at("{path}.id"))
  expect engineer().get("/rollouts?limit=1").int_at("awaiting_correction") == ids.size
  ids.sorted()
}

// Plans the crossing for four nights, and raises its minimum when only the kept room is left. The
// fifth rollout has no crossing.
fn raise_without_room() {
  set_up_city()
  for days in 0..4 { _ = roll_out(["high"], night_after(days)) }
  _ = roll_out(["elm"], night_after(4))
  wait(2s)
  Memory.percent_used = 38
  set_minimum("arterial", 65)
  wait(3s)
}

test "with only the kept room left, near nights are corrected, and later ones are shown" {
  with_server(() => {
    raise_without_room()
    wait(5m)
    expect levels("high") == [70, 65] and levels("high", night_after(1)) == [70, 65]
    expect levels("high", night_after(2)) == [70, 60] and levels("high", night_after(3)) == [70, 60]
    expect awaiting() == [3, 4]
    expect engineer().get("/rollouts/3").json_at("awaits_correction") == "true"
  })
}

test "a correction that's waiting is made once there's room, to the minimum as it is then" {
  with_server(() => {
    raise_without_room()
    set_minimum("arterial", 75)
    if each(false, true) {
      kill()
      start([])
    }

    Memory.percent_used = 37
    wait(3s)
    for days in 0..4 { expect levels("high", night_after(days)) == [75, 75] }
    expect awaiting() == []
  })
}

test "a correction that's waiting is made once its night is near" {
  with_server(() => {
    raise_without_room()
    move_clock(15h - 1m)
    wait(50s)
    expect awaiting() == [3, 4]
    wait(15s)
    expect awaiting() == [4] and levels("high", night_after(2)) == [70, 65]
  })
}

test "a correction that's no longer needed stops waiting" {
  with_server(() => {
    raise_without_room()
    if each(false, true) {
      set_minimum("arterial", 60)
    } else {
      _ = put_segments([segment("high")])
    }

    wait(2s)
    expect awaiting() == [] and levels("high", night_after(2)) == [70, 60]
  })
}

test "a night that's rolled out again stops waiting for room" {
  with_server(() => {
    raise_without_room()
    Memory.percent_used = 37
    expect roll_out(["high"], night_after(3)).status() == 201
    Memory.percent_used = 38
    wait(2s)
    expect awaiting() == [3] and levels("high", night_after(3)) == [70, 65]
  })
}

test "a new rollout is refused from three eighths of the limit" {
  with_server(() => {
    set_up_city()
    Memory.percent_used = 38
    expect roll_out(["elm"], night_after(each(0, 7))).text_at("error") == "no_room"
  })
}

// Leaves 200 crossings and then elm pending in rollout 1, for a night whose correction has no room.
// Rollout 2 has 200 more segments, which are safe.
fn raise_while_pending() -> List<Text> {
  set_up_city()
  ids = add_segments(400)
  crossings = copy ids[..200]
  _ = put_segments(crossings.map(id => segment(id, true)))
  Peers.busy_until = now() + 5s
  _ = roll_out(crossings + ["elm"], night_after(7))
  _ = roll_out(copy ids[200..], night_after(8))
  Memory.percent_used = 38
  set_minimum("arterial", 65)
  wait(1s)
  Peers.arrivals.clear()
  crossings
}

test "pushes that await correction aren't sent, and take no turns from those that are safe" {
  with_server(() => {
    crossings = raise_while_pending()

    // After the pause, the safe ones take 22 seconds, and those that were in line up to 9.
    wait(35s)
    expect engineer().get("/rollouts/2").int_at("confirmed") == 200
    wait(10m)
    expect segments_with(1, "confirmed") == ["elm"] and awaiting() == [1]
    expect segments_of(Peers.arrivals).all(id => not crossings.has(id))
  })
}

type Outcome = gets_room | becomes_near | minimum_falls

test "however a correction's wait ends, each of its crossings is pushed once" {
  with_server(() => {
    crossings = raise_while_pending()
    wait(each(0s, 10s, 10m))
    if each(false, true) {
      send_sigterm()
      start([])
    }

    outcome = each(Outcome.all)
    match outcome {
      :gets_room => Memory.percent_used = 37
      :becomes_near => move_clock(day * 6)
      :minimum_falls => set_minimum("arterial", 60)
    }

    wait(2m)
    expect segments_of(Peers.arrivals).filter(id => crossings.has(id)) == crossings
    expect levels(crossings[0], night_after(7))
      == [70, if outcome is :minimum_falls { 60 } else { 65 }]
    expect awaiting() == [] and finishes(1) and stored_rows("held").is_empty()
  })
}

test "a push that's safe again is sent, though the rest of its rollout still awaits correction" {
  with_server(() => {
    crossings = raise_while_pending()
    wait(1m)
    _ = put_segments([segment(crossings[0])])
    wait(2s)
    expect segments_with(1, "confirmed") == ["elm", crossings[0]] and awaiting() == [1]
  })
}

test "room is set aside for the pushes that are held, in case they get their jobs back" {
  with_server(() => {
    _ = raise_while_pending()
    wait(1m)
    Memory.percent_used = 37
    Memory.more_bytes = (1 << 19) - 1000  // This is just short of three eighths.
    wait(5s)
    expect awaiting() == [1]
  })
}

test "a later night's failures don't take the kept room, and its waits still double" {
  with_server(() => {
    set_up_city()
    Peers.offline.add("elm")
    set_peer("gateway", :slow(50ms))  // so that memory is short by the first failure
    since = checkpoint()
    _ = roll_out(["elm"], night_after(7))
    Memory.percent_used = 38
    for _ in 0..3 { wait(10m) }  // A longer wait would move the clock in jumps.
    expect not since.was_logged("so it will be retried")

    tries = Peers.arrivals.map(it => it.at)
    for n in 0..11 {
      // Each wait is the time so far and a second, so the gateway's delays add to those after them.
      gap = tries[n + 1] - tries[n]
      expect gap >= min(1s * (1 << n), 5m)
      expect gap <= min(tries[n] - Moment.from_ms(since.at) + 1s, 5m) + 250ms
    }
  })
}

test "with only the kept room left, a plan can't be saved, even unchanged, but can be deleted" {
  with_server(() => {
    set_up_city()
    expect put_plan("town", ["elm"], night_after(7)).status() == 200
    Memory.percent_used = 38
    refused = put_plan(each("town", "city"), [each("elm", "oak")], night_after(7))
    expect refused.status() == 507 and refused.text_at("error") == "no_room"
    expect engineer().get("/plans/town").json_at("segments") == `["elm"]`
    expect engineer().delete("/plans/town").status() == 204 and stored_rows("plans").is_empty()
  })
}

test "each of a plan's segments counts once, and one with a schedule counts even without dusk" {
  with_server(() => {
    set_up_city()
    north = segment("north", latitude: 65.0, longitude: 25.0)
    _ = put_segments([north])
    _ = put_plan("town", ["elm", "high", "north", "oak"], "2027-06-21")
    _ = roll_out(["elm", "oak"], "2027-06-21")
    _ = put_segments([segment("oak", latitude: 65.0)])
    Memory.percent_used = 38
    set_clock("06-21 12:00")
    expect nights_of("town") == ["2027-06-21 2 1 1", "2027-06-22 0 2 2"]
  })
}

// Leaves the plan's first night, 03-03, near and waiting for room.
fn plan_without_room() {
  set_up_town()
  _ = put_plan("town", ["high-st", "side-st"], "2027-03-03")
  _ = roll_out(["high-st"])
  Memory.percent_used = 38
  set_clock("03-02 00:00")
  wait(1m)
}

test "a plan's night can't use the kept room, and is rolled out once there's other room" {
  with_server(() => {
    plan_without_room()
    expect all_rollouts().size == 1 and nights_of("town") == ["2027-03-03 0 0 2"]
    expect put_plan("other", ["mews"]).status() == 507

    set_minimum("arterial", 75)
    wait(1m)
    expect levels("high-st") == [75, 75] and all_rollouts().size == 2

    Memory.percent_used = 37
    wait(1m)
    expect levels("high-st", night_after(2)) == [75, 75]
      and nights_of("town") == ["2027-03-03 2 0 0"]
  })
}

test "a plan's night that's over before there's room is never rolled out" {
  with_server(() => {
    plan_without_room()
    set_clock("03-06 00:00")
    Memory.percent_used = 37
    wait(1m)
    expect all_rollouts()[1..].map(it => Text(it[..5])) == ["03-04", "03-05", "03-06", "03-07"]
  })
}

test "when room comes, a plan's near night gets it before a later night's correction" {
  with_server(() => {
    set_up_town()
    _ = roll_out(["high"], "2027-04-01")
    plan_without_room()
    set_minimum("arterial", 75)
    wait(10s + 1s * each(0..5))
    expect awaiting() == [1]

    Memory.percent_used = 37
    wait(1m)
    expect all_rollouts()[3..] == ["03-03 saver high-st,side-st for town", "04-01 saver high"]
  })
}

test "a plan's rollouts are cleared up when there's no room" {
  with_server(() => {
    start_town()
    Memory.percent_used = 80
    set_clock("03-11 00:00")
    wait(1m)
    expect all_rollouts() == ["03-02 saver high-st,side-st for town"]
  })
}

test "a rollout can be canceled when a new one has no room" {
  with_server(() => {
    set_up_city()
    Peers.offline.add("elm")
    _ = roll_out(["elm"])
    Memory.percent_used = 38
    expect roll_out(["oak"]).status() == 507
    expect counts(cancel(1)) == "1 canceled"
  })
}

test "a schedule that a cancel leaves too dark is shown until there's room to correct it" {
  with_server(() => {
    set_up_city()
    _ = roll_out(["high"], night_after(7))
    expect finishes(1)
    Peers.offline.add("high")
    set_minimum("arterial", 65)
    wait(2s)
    Memory.percent_used = 38
    expect counts(cancel(2)) == "1 canceled" and awaiting() == [1]

    Peers.offline.clear()
    wait(1m)
    expect awaiting() == [1]
    Memory.percent_used = 37
    wait(5s)
    expect awaiting() == [] and segments_with(3, "confirmed") == ["high"]
  })
}

test "held pushes that are canceled aren't sent when they're safe again" {
  with_server(() => {
    crossings = raise_while_pending()
    wait(1m)
    expect counts(cancel(1)) == "1 confirmed, 200 canceled"
    set_minimum("arterial", 60)
    wait(10m)
    expect segments_of(Peers.arrivals).all(id => not crossings.has(id))
    expect awaiting() == [] and stored_rows("held").is_empty()
  })
}

test "a withdrawn schedule that a cancel brings back waits for room, unless it's canceled too" {
  with_server(() => {
    set_up_town()
    Peers.offline.add("high")
    for profile in ["saver", "bright"] { _ = roll_out(["high"], night_after(7), profile) }
    set_minimum("arterial", 65)
    wait(2s)
    set_minimum("arterial", 60)
    Memory.percent_used = 38
    expect counts(cancel(2)) == "1 canceled" and awaiting() == [1]

    Peers.offline.clear()
    wait(1m)
    expect awaiting() == [1]
    is_canceled = each(false, true)
    if is_canceled { _ = cancel(1) } else { Memory.percent_used = 37 }
    wait(5s)
    expect awaiting() == [] and all_rollouts().size == if is_canceled { 2 } else { 3 }
    if not is_canceled { expect levels("high", night_after(7)) == [70, 60] }
  })
}
