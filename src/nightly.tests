import tasks
import server/scenarios {
  Peers, becomes_true, kill, power_loss, set_disk_fault, start, stored_rows, wait,
}
import ./controllers {
  Controllers, let_delayed_pushes_arrive, levels, mend_and_forget, segments_of,
}
import ./scene {
  add_segments, all_rollouts, cancel, counts, engineer, nights_of, put_plan, put_segments, roll_out,
  segment, segments_with, set_clock, set_minimum, set_up_town, start_town, with_server,
}

with scenarios, Peers = Controllers {}

// Returns how `all_rollouts` describes the whole of "town" on those nights.
fn town_on(nights: [Str]) -> List<Text> {
  nights.map(night => "{night} saver high-st,side-st for town")
}

fn wait_until(time: Str) {
  set_clock(time)
  wait(1m)
}

test "a plan rolls out each of its nights as it becomes near" {
  with_server(() => {
    start_town()
    expect all_rollouts() == town_on(["03-01", "03-02"])
    expect nights_of("town") == ["2027-03-01 2 0 0", "2027-03-02 2 0 0"]
    expect levels("high-st", "2027-03-01") == [70, 60]
      and levels("side-st", "2027-03-01") == [70, 40]
    for arrival in Peers.arrivals.filter(it => it.message.rollout == 1) {
      times = arrival.message.switches.map(it => "{it.at}")
      expect times == ["2027-03-01T20:13:52.000Z", "2027-03-01T23:13:52.000Z"]
    }

    set_clock("03-01 23:59")
    wait(59s)
    expect all_rollouts().size == 2
    wait(61s)
    expect all_rollouts() == town_on(["03-01", "03-02", "03-03"]) and Peers.arrivals.size == 6
  })
}

test "a plan rolls out only on its days, and ends with its last night" {
  with_server(() => {
    set_up_town()
    _ = put_plan("town", ["high-st", "side-st"], "2027-03-03", "2027-03-08", ["mon", "wed", "sat"])
    for day in 1..=10 { wait_until("03-{day.zero_pad(2)} 12:00") }
    expect all_rollouts() == town_on(["03-03", "03-06", "03-08"])
  })
}

fn has_rollout(id: Int) -> Bool { engineer().get("/rollouts/{id}").end is not :status(404) }

test "after days of being stopped, it rolls out only near nights, and clears up on time" {
  with_server(() => {
    start_town()
    wait_until("03-02 00:01")
    kill()
    set_clock("03-10 12:00")
    start([])
    wait(1m)
    expect all_rollouts()
      == town_on(["03-01", "03-02", "03-03", "03-08", "03-09", "03-10", "03-11"])

    set_clock("03-10 23:59")
    wait(59s)
    expect has_rollout(1)
    wait(61s)
    expect not has_rollout(1) and has_rollout(2)

    kill()
    set_clock("03-13 12:00")
    start([])
    wait(1m)
    expect not has_rollout(2) and not has_rollout(3) and has_rollout(4)
  })
}

test "a rollout by hand wins, whether it comes before the plan's or after" {
  with_server(() => {
    start_town()
    set_clock("03-01 13:00")
    if each(false, true) { Peers.offline.add("high-st") }  // It wins even if it's unconfirmed.
    for night in ["2027-03-01", "2027-03-05"] {
      expect not roll_out(["high-st"], night, "bright").contains(`"plan"`)
    }

    wait_until("03-04 00:00")
    Peers.offline.clear()
    wait(6m)
    expect levels("high-st", "2027-03-01") == [90] and levels("high-st", "2027-03-05") == [90]
    expect all_rollouts().filter(it => it.starts_with("03-05"))
      == ["03-05 bright high-st", "03-05 saver side-st for town"]
    expect nights_of("town").has("2027-03-05 2 0 0")

    wait_until("04-01 12:00")
    expect all_rollouts()[..3]
      == ["03-01 bright high-st", "03-05 bright high-st", "03-30 saver high-st,side-st for town"]
  })
}

test "a canceled push by hand doesn't cost a street its plan's night" {
  with_server(() => {
    set_up_town()
    _ = put_plan("town", ["mews", "side-st"])
    wait_until("03-01 12:59")
    Peers.offline.add("mews")
    id = roll_out(["mews", "side-st"], "2027-03-05", "bright").int_at("id")
    wait(5s)
    if each(false, true) { wait_until("03-04 00:00") }  // It may be canceled once it's near.
    expect counts(cancel(id)) == "1 confirmed, 1 canceled"

    Peers.offline.clear()
    wait_until("03-04 00:00")
    expect all_rollouts().filter(it => it.starts_with("03-05"))
      == ["03-05 bright mews,side-st", "03-05 saver mews for town"]
    expect nights_of("town").has("2027-03-05 2 0 0")
    expect levels("mews", "2027-03-05") == [70, 40] and levels("side-st", "2027-03-05") == [90]
  })
}

test "a correction by hand keeps a plan away only if the push that it corrects isn't canceled" {
  with_server(() => {
    set_up_town()
    _ = put_plan("town", ["high-st"], "2027-03-05")
    Peers.offline.add("high-st")
    _ = roll_out(["high-st"], "2027-03-05", "bright")
    is_canceled = each(false, true)
    if is_canceled { _ = cancel(1) }
    Peers.offline.clear()
    set_minimum("arterial", 95)
    wait(5s)
    expect segments_with(2, "confirmed") == ["high-st"]

    wait_until("03-04 00:00")
    expect all_rollouts().has("03-05 saver high-st for town") == is_canceled
  })
}

test "a correction by hand still keeps a plan away once what it corrects has been deleted" {
  with_server(() => {
    set_up_town()
    _ = roll_out(["high-st"], profile: "bright")
    set_minimum("arterial", 95)
    wait_until("03-01 12:00")
    set_clock("03-04 12:00")
    expect engineer().delete("/rollouts/1").status() == 204

    set_clock("03-01 13:00")  // The clock was fast.
    _ = put_plan("town", ["high-st"], last: "2027-03-01")
    wait(1m)
    expect all_rollouts() == ["03-01 bright high-st"]
  })
}

test "a plan doesn't send again what's been canceled, and clears it up on time" {
  with_server(() => {
    set_up_town()
    Peers.offline.add("mews")
    set_clock("03-01 12:00")
    _ = put_plan("town", ["mews", "side-st"])
    wait(1m)
    set_clock("03-01 13:00")
    expect counts(cancel(1)) == "1 confirmed, 1 canceled"
    mend_and_forget()
    wait(6m)
    kill()
    start([])
    wait(6m)
    expect levels("mews", "2027-03-01") == [] and levels("mews", "2027-03-02") == [70, 40]
    expect all_rollouts().size == 2 and nights_of("town")[0] == "2027-03-01 2 0 0"

    wait_until("03-10 23:58")
    expect has_rollout(1)
    wait_until("03-11 00:00")
    expect not has_rollout(1)
  })
}

test "changing, deleting or renaming a plan affects only what hasn't been rolled out" {
  with_server(() => {
    start_town()
    set_clock("03-01 13:00")
    all_three: List<Text> = ["high-st", "side-st", "mews"]
    expect put_plan("town", all_three, profile: "bright").status() == 200
    wait(1m)
    expect all_rollouts()[2..] == ["03-01 bright mews for town", "03-02 bright mews for town"]

    expect engineer().delete("/plans/town").status() == 204
    expect put_plan("city", all_three, profile: "bright").status() == 200
    wait_until("03-01 23:58")
    expect all_rollouts().size == 4
    wait_until("03-02 00:00")
    expect all_rollouts()[4..] == ["03-03 bright high-st,mews,side-st for city"]
  })
}

test "a night follows its profile as it is when it's rolled out" {
  with_server(() => {
    start_town()
    _ = engineer().put("/profiles/saver", `{"steps":[{"minutes_after_dusk":0,"level":20}]}`)
    wait_until("03-02 00:00")
    expect levels("side-st", "2027-03-02") == [70, 40] and levels("side-st", "2027-03-03") == [20]
  })
}

test "a deleted plan's rollouts carry on, and it starts no more" {
  with_server(() => {
    Peers.offline.add("side-st")
    start_town()
    _ = engineer().delete("/plans/town")
    Peers.offline.clear()
    wait_until("03-02 00:00")
    expect all_rollouts() == town_on(["03-01", "03-02"])
      and levels("side-st", "2027-03-02") == [70, 40]
  })
}

test "a segment without dusk is left out, until it's moved to where there is one" {
  with_server(() => {
    set_up_town()
    _ = put_segments([segment("north", latitude: 65.0, longitude: 25.0)])
    set_clock("06-21 12:00")
    _ = put_plan("town", ["north"], "2027-06-21")
    wait(1m)
    expect all_rollouts().is_empty()

    _ = put_plan("town", ["high-st", "north"], "2027-06-21")
    wait(1m)
    expect all_rollouts() == ["06-21 saver high-st for town", "06-22 saver high-st for town"]
    expect nights_of("town") == ["2027-06-21 1 1 0", "2027-06-22 1 1 0"]
    expect roll_out(["north"], "2027-06-21").text_at("error") == "no_dusk"

    _ = put_segments([segment("north")])
    wait(1m)
    expect all_rollouts()[2..] == ["06-21 saver north for town", "06-22 saver north for town"]
  })
}

test "with several plans, the earliest night goes first" {
  with_server(() => {
    set_up_town()
    for id in ["elm", "oak"] { _ = put_plan(id, [id], "2027-04-01") }
    wait_until("04-02 12:00")
    expect all_rollouts().map(it => Text(it[..5]))
      == ["04-01", "04-01", "04-02", "04-02", "04-03", "04-03"]
  })
}

// Raises high-st's minimum to 75 at 13:00, and to 80 at 14:00.
fn raise_twice() {
  for (time, minimum) in [("03-01 13:00", 75), ("03-01 14:00", 80)] {
    set_clock(time)
    set_minimum("arterial", minimum)
    wait(1m)
    for night in ["2027-03-01", "2027-03-02"] {
      expect levels("high-st", night) == [minimum, minimum]
    }
  }
}

test "a plan's corrections have its name and are cleared up, and a new night needs none" {
  with_server(() => {
    start_town()
    raise_twice()
    corrections: List<Text> = ["03-01 saver high-st for town", "03-02 saver high-st for town"]
    expect all_rollouts()[2..] == corrections + corrections

    wait_until("03-02 00:00")
    expect all_rollouts()[6..] == town_on(["03-03"]) and levels("high-st", "2027-03-03") == [80, 80]

    set_clock("03-05 12:00")
    _ = engineer().delete("/plans/town")
    wait_until("03-10 23:58")
    expect all_rollouts().count(it => it.starts_with("03-01")) == 3
    wait_until("03-11 00:00")
    expect all_rollouts().count(it => it.starts_with("03-01")) == 0
    expect all_rollouts().count(it => it.starts_with("03-02")) == 3
  })
}

test "a correction of a rollout by hand has no plan, though a plan covers its night" {
  with_server(() => {
    start_town()
    _ = roll_out(["high-st"], profile: "bright")
    set_minimum("arterial", 95)
    wait(1m)
    expect all_rollouts()[3..] == ["03-01 bright high-st", "03-02 saver high-st for town"]

    _ = engineer().delete("/plans/town")
    wait_until("04-01 12:00")
    expect all_rollouts() == ["03-01 bright high-st", "03-01 bright high-st"]
  })
}

test "a plan's rollouts are cleared up with their pending pushes" {
  with_server(() => {
    Peers.offline.add("side-st")
    start_town()
    _ = engineer().delete("/plans/town")
    set_clock("03-12 00:00")
    if each(false, true) {
      set_disk_fault(:full)  // A scene's full disk takes no write at all, even from the reserve.
      wait(10m)
      set_disk_fault(:ok)
    }

    wait(1m)
    expect all_rollouts().is_empty() and stored_rows("pushes").is_empty()

    Peers.arrivals.clear()
    wait(10m)
    expect Peers.arrivals.is_empty()
  })
}

test "a plan's rollout can be deleted by hand once its night is over, and doesn't come back" {
  with_server(() => {
    start_town()
    expect engineer().delete("/rollouts/1").text_at("error") == "not_over"
    set_clock("03-04 00:00")
    expect engineer().delete("/rollouts/1").status() == 204
    wait(1m)
    expect all_rollouts() == town_on(["03-02", "03-03", "03-04", "03-05"])
  })
}

test "a night that a fast clock has cleared up is rolled out again once it's put right" {
  with_server(() => {
    start_town()
    _ = roll_out(["high-st"], profile: "bright")
    wait_until("03-11 12:00")
    wait_until("03-01 13:00")
    expect all_rollouts().filter(it => it.starts_with("03-01"))
      == ["03-01 bright high-st", "03-01 saver side-st for town"]
  })
}

test "whatever fails, each night gets one rollout, and no push is sent after it's seen confirmed" {
  set_time_limit(10m)
  with_server(() => {
    set_up_town()
    _ = put_plan("town", ["high-st", "side-st"], "2027-03-04")
    wait(4s)
    set_clock("03-04 12:00")
    simulate(() => wait(2s))

    var seen = List<(Int, Text)>()
    for id in 1..=all_rollouts().size {
      seen.extend(segments_with(id, "confirmed").map(name => (id, name)))
    }

    power_loss()
    let_delayed_pushes_arrive()
    since = Peers.arrivals.size
    start([])
    wait(1m)
    expect all_rollouts() == town_on(["03-04", "03-05"])
    expect Peers.arrivals[since..].all(it => not seen.has((it.message.rollout, it.message.segment)))
    for night in ["2027-03-04", "2027-03-05"] { expect levels("high-st", night) == [70, 60] }
  })
}

test "whatever fails as rollouts are cleared up, just those that are due go, each as a whole" {
  set_time_limit(10m)
  with_server(() => {
    set_up_town()
    _ = put_plan("town", ["high-st", "side-st"], last: "2027-03-02")
    wait(10s)
    _ = roll_out(["mews"])
    wait(4s)
    set_clock("03-11 00:00")
    simulate(() => wait(2s))
    wait(1m)
    expect all_rollouts() == town_on(["03-02"]) + ["03-01 saver mews"]
    expect stored_rows("pushes").size == 3
  })
}

test "a rollout by hand wins when it, an edit and the plan's own rollout come together" {
  set_time_limit(5m)
  with_server(() => {
    set_up_town()
    _ = put_plan("town", ["high-st", "side-st"], "2027-03-03")
    kill()
    set_clock("03-02 00:00")
    simulate(only: [], () => {
      start([])  // It looks at the plans as it starts.
      _ = tasks.all(
        () => roll_out(["high-st"], "2027-03-03", "bright"),
        () => put_plan("town", ["high-st", "side-st", "mews"], "2027-03-03"),
        () => put_plan("city", ["elm"], "2027-03-03"),
      )
    })

    wait(1m)
    expect levels("high-st", "2027-03-03") == [90] and nights_of("town") == ["2027-03-03 3 0 0"]
    for id in ["side-st", "mews", "elm"] {
      expect Peers.arrivals.count(it => it.message.segment == id) == 1
    }
  })
}

test "a large rollout is cleared up in parts, and a kill between them leaves no push without a job" {
  set_time_limit(2m)
  with_server(() => {
    set_up_town()
    ids = add_segments(650)
    Peers.offline.extend(ids[10..])
    _ = put_plan("town", ids, last: "2027-03-01")
    wait(1m)
    expect engineer().get("/rollouts/1").int_at("confirmed") == 10

    set_disk_fault(:slow(1s))
    set_clock("03-11 00:00")
    expect becomes_true(1m, () => engineer().get("/rollouts/1").int_at("planned") < 650)
    kill()
    set_disk_fault(:ok)
    Peers.offline.clear()
    if each(false, true) {
      // If the clock was fast, the plan makes up for the part that's gone.
      set_clock("03-01 13:00")
      Peers.arrivals.clear()
      start([])
      expect engineer().get("/rollouts/1").int_at("pending") > 0
      wait(7m)
      expect segments_of(Peers.arrivals) == ids[10..]
    } else {
      start([])
      wait(1m)
      expect not has_rollout(1) and stored_rows("pushes").is_empty()
    }
  })
}
