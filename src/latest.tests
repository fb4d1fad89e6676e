// Rises and cancels meet on one crossing, which has to get the latest schedule that nobody
// canceled.
import server/scenarios { Peers, Reply, kill, start, wait }
import ./controllers { Controllers, levels_in_force }
import ./scene {
  all_rollouts, count_awaiting, counts_of, engineer, finishes, put_plan, put_segments, segment,
  set_up_crossing, with_server,
}

with scenarios, Peers = Controllers {}

fn roll_out(profile: Str) {
  expect scene.roll_out(["x"], profile: profile).status() == 201
  wait(1s)
}

fn cancel(rollout: Int) {
  expect scene.cancel(rollout).status() == 200
  wait(1m)
}

fn set_minimum(level: Int) {
  scene.set_minimum("arterial", level)
  wait(1m)
}

fn save_town() {
  expect put_plan("town", ["x"], last: "2027-03-01").status() == 200
  wait(1m)
}

// Mends x, and returns the levels that it has once nothing is pending.
fn mend() -> List<Int> {
  wait(20ms)  // A push that had begun arrives in this time.
  Peers.offline.clear()
  Peers.arrivals.clear()
  for id in 1..=all_rollouts().size { expect finishes(id) }
  expect count_awaiting() == 0
  levels_in_force(Peers.arrivals, "x", "2027-03-01")
}

// Returns the progress of the rollout that x follows.
fn followed() -> Reply {
  latest = Peers.arrivals.map(it => it.message.rollout).max() else panic("x has been sent one")
  engineer().get("/rollouts/{latest}")
}

test "a mistake that a rise has reached can be canceled in favor of a plan" {
  with_server(() => {
    set_up_crossing()
    Peers.offline.add("x")
    roll_out("wrong")
    save_town()
    set_minimum(50)
    cancel(1)
    if each(false, true) { cancel(2) }

    expect mend() == [70, 50] and all_rollouts()[2..] == ["03-01 saver x for town"]
    expect counts_of(1) == "1 withdrawn"
  })
}

test "a mistake that a rise has reached can be canceled in favor of the schedule before it" {
  with_server(() => {
    set_up_crossing()
    roll_out("right")
    Peers.offline.add("x")
    roll_out("wrong")
    set_minimum(50)
    cancel(2)
    cancel(3)
    kill()
    start([])
    expect mend() == [80, 50]
  })
}

test "a cancel brings back the latest withdrawn schedule, and not an older one" {
  with_server(() => {
    set_up_crossing()
    is_first_canceled = each(false, true)
    if is_first_canceled { Peers.offline.add("x") }
    roll_out("wrong")
    if is_first_canceled { cancel(1) }

    Peers.offline.add("x")
    roll_out("right")
    if each(false, true) { roll_out("bright") }  // Otherwise rollout 3 is a correction.
    set_minimum(50)
    cancel(3)
    expect mend() == [80, 50] and Peers.arrivals.size == 1
    expect followed().text_at("profile") == "right" and followed().int_at("corrects") == 2
  })
}

test "canceling a plan's correction brings back the plan's schedule, and not a canceled mistake" {
  with_server(() => {
    set_up_crossing()
    Peers.offline.add("x")
    roll_out("wrong")
    cancel(1)
    save_town()
    set_minimum(50)
    cancel(3)
    expect mend() == [70, 50] and followed().text_at("plan") == "town"
  })
}

test "a withdrawn schedule is sent after a cancel, even if it's no longer too dark" {
  with_server(() => {
    set_up_crossing()
    Peers.offline.add("x")
    save_town()
    roll_out("bright")
    set_minimum(50)
    if each(false, true) { _ = put_segments([segment("x")]) } else { set_minimum(30) }
    cancel(2)
    expect mend() == [70, 40]
    expect followed().int_at("corrects") == 1 and followed().text_at("plan") == "town"
  })
}

test "a correction counts until it's canceled itself, even if what it corrects is canceled" {
  with_server(() => {
    set_up_crossing()
    Peers.offline.add("x")
    roll_out("wrong")
    set_minimum(50)
    cancel(1)
    expect counts_of(2) == "1 pending"
    expect mend() == [50, 50] and followed().int_at("id") == 2 and all_rollouts().size == 2
  })
}

test "a correction is named for the rollout that it corrects, wherever its schedule came from" {
  with_server(() => {
    set_up_crossing()
    roll_out("bright")
    expect counts_of(1) == "1 confirmed"
    Peers.offline.add("x")
    roll_out("wrong")
    cancel(2)
    set_minimum(50)
    expect mend() == [90] and followed().int_at("id") == 3
    expect followed().int_at("corrects") == 2 and followed().text_at("profile") == "wrong"
  })
}
