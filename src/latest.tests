// Rises and cancels meet on one crossing, which has to get the latest schedule that nobody
// canceled.
import server/scenarios { Peers, kill, start, wait }
import ./controllers { Controllers, levels_in_force }
import ./scene {
  all_rollouts, count_awaiting, counts_of, engineer, finishes, put_plan, set_up_crossing,
  with_server,
}

with scenarios, Peers = Controllers {}

fn roll_out(profile: Str) {
  expect scene.roll_out(["x"], profile: profile).status() == 201
  wait(1s)
}

fn cancel(rollout: Int) {
  expect scene.cancel(rollout).status() == 200
  wait(1m)
}

fn set_minimum(level: Int) {
  scene.set_minimum("arterial", level)
  wait(1m)
}

fn save_town() {
  expect put_plan("town", ["x"], last: "2027-03-01").status() == 200
  wait(1m)
}

// Mends x, and returns the levels that it has once nothing is pending.
fn mend() -> List<Int> {
  wait(20ms)  // A push that had begun arrives in this time.
  Peers.offline.clear()
  Peers.arrivals.clear()
  for id in 1..=all_rollouts().size { expect finishes(id) }
  expect count_awaiting() == 0
  levels_in_force(Peers.arrivals, "x", "2027-03-01")
}

test "a mistake that a rise has reached can be canceled in favor of a plan" {
  with_server(() => {
    set_up_crossing()
    Peers.offline.add("x")
    roll_out("wrong")
    save_town()
    set_minimum(50)
    cancel(1)
    if each(false, true) { cancel(2) }

    expect mend() == [70, 50] and all_rollouts()[2..] == ["03-01 saver x for town"]
    expect counts_of(1) == "1 withdrawn"
  })
}

test "a mistake that a rise has reached can be canceled in favor of the schedule before it" {
  with_server(() => {
    set_up_crossing()
    roll_out("right")
    Peers.offline.add("x")
    roll_out("wrong")
    set_minimum(50)
    cancel(2)
    cancel(3)
    kill()
    start([])
    expect mend() == [80, 50]
  })
}
