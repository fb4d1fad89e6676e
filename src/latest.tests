// Rises and cancels meet on one crossing, which has to get the latest schedule that nobody
// canceled.
import server/scenarios { Peers, Reply, kill, start, wait }
import ./controllers { Controllers, levels, mend_and_forget }
import ./scene {
  all_rollouts, cancel, count_awaiting, counts_of, engineer, finishes, put_plan, put_segments,
  roll_out, segment, set_minimum, set_up_crossing, with_server,
}

with scenarios, Peers = Controllers {}

fn roll_out_and_wait(profile: Str) {
  expect roll_out(["x"], profile: profile).status() == 201
  wait(1s)
}

fn cancel_and_wait(rollout: Int) {
  expect cancel(rollout).status() == 200
  wait(1m)
}

fn set_minimum_and_wait(level: Int) {
  set_minimum("arterial", level)
  wait(1m)
}

fn save_town_and_wait() {
  expect put_plan("town", ["x"], last: "2027-03-01").status() == 200
  wait(1m)
}

// Mends x, and returns the levels that it has once nothing is pending.
fn mend() -> List<Int> {
  mend_and_forget()
  for id in 1..=all_rollouts().size { expect finishes(id) }
  expect count_awaiting() == 0
  levels("x")
}

// Returns the progress of the rollout that x follows.
fn followed() -> Reply {
  latest = Peers.arrivals.map(it => it.message.rollout).max() else panic("x has been sent one")
  engineer().get("/rollouts/{latest}")
}

test "a mistake that a rise has reached can be canceled in favor of a plan" {
  with_server(() => {
    set_up_crossing()
    Peers.offline.add("x")
    roll_out_and_wait("wrong")
    save_town_and_wait()
    set_minimum_and_wait(50)
    cancel_and_wait(1)
    if each(false, true) { cancel_and_wait(2) }

    expect mend() == [70, 50] and all_rollouts()[2..] == ["03-01 saver x for town"]
    expect counts_of(1) == "1 withdrawn"
  })
}

test "a mistake that a rise has reached can be canceled in favor of the schedule before it" {
  with_server(() => {
    set_up_crossing()
    roll_out_and_wait("right")
    Peers.offline.add("x")
    roll_out_and_wait("wrong")
    set_minimum_and_wait(50)
    cancel_and_wait(2)
    cancel_and_wait(3)
    kill()
    start([])
    expect mend() == [80, 50]
  })
}

test "a cancel brings back the latest withdrawn schedule, and not an older one" {
  with_server(() => {
    set_up_crossing()
    is_first_canceled = each(false, true)
    if is_first_canceled { Peers.offline.add("x") }
    roll_out_and_wait("wrong")
    if is_first_canceled { cancel_and_wait(1) }

    Peers.offline.add("x")
    roll_out_and_wait("right")
    if each(false, true) { roll_out_and_wait("bright") }  // Otherwise rollout 3 is a correction.
    set_minimum_and_wait(50)
    cancel_and_wait(3)
    expect mend() == [80, 50] and Peers.arrivals.size == 1
    expect followed().text_at("profile") == "right" and followed().int_at("corrects") == 2
  })
}

test "canceling a plan's correction brings back the plan's schedule, and not a canceled mistake" {
  with_server(() => {
    set_up_crossing()
    Peers.offline.add("x")
    roll_out_and_wait("wrong")
    cancel_and_wait(1)
    save_town_and_wait()
    set_minimum_and_wait(50)
    cancel_and_wait(3)
    expect mend() == [70, 50] and followed().text_at("plan") == "town"
  })
}

test "a withdrawn schedule is sent after a cancel, even if it's no longer too dark" {
  with_server(() => {
    set_up_crossing()
    Peers.offline.add("x")
    save_town_and_wait()
    roll_out_and_wait("bright")
    set_minimum_and_wait(50)
    if each(false, true) { _ = put_segments([segment("x")]) } else { set_minimum_and_wait(30) }
    cancel_and_wait(2)
    expect mend() == [70, 40]
    expect followed().int_at("corrects") == 1 and followed().text_at("plan") == "town"
  })
}

test "a correction counts until it's canceled itself, even if what it corrects is canceled" {
  with_server(() => {
    set_up_crossing()
    Peers.offline.add("x")
    roll_out_and_wait("wrong")
    set_minimum_and_wait(50)
    cancel_and_wait(1)
    expect counts_of(2) == "1 pending"
    expect mend() == [50, 50] and followed().int_at("id") == 2 and all_rollouts().size == 2
  })
}

test "a correction is named for the rollout that it corrects, wherever its schedule came from" {
  with_server(() => {
    set_up_crossing()
    roll_out_and_wait("bright")
    expect counts_of(1) == "1 confirmed"
    Peers.offline.add("x")
    roll_out_and_wait("wrong")
    cancel_and_wait(2)
    set_minimum_and_wait(50)
    expect mend() == [90] and followed().int_at("id") == 3
    expect followed().int_at("corrects") == 2 and followed().text_at("profile") == "wrong"
  })
}
