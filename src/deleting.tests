// An engineer deletes a past rollout. The scripts in test/ do that with memory full.
import tasks
import server/scenarios {
  Peers, Reply, becomes_true, day, kill, move_clock, set_disk_fault, start, stored_rows, wait,
}
import ./controllers { Controllers, let_pushes_arrive, segments_of }
import ./scene { add_segments, engineer, roll_out, set_minimum, set_up_city, with_server }
import ./state { pushes_per_part }

with scenarios, Peers = Controllers {}

test "a rollout can be deleted once its night is over, which ends its retries alone" {
  with_server(() => {
    set_up_city()
    Peers.offline.extend(["elm", "oak"])
    _ = roll_out(["elm", "high"])
    _ = roll_out(["oak"])
    wait(5s)
    expect engineer().delete("/rollouts/1").text_at("error") == "not_over"

    move_clock(day * 3)
    wait(each(0s, 10m))  // By the later time, the jobs have moved to the queue for late pushes.
    expect engineer().delete("/rollouts/1").status() == 204
    wait(1s)
    Peers.arrivals.clear()
    Peers.offline.clear()
    wait(10m)
    expect segments_of(Peers.arrivals) == ["oak"]
    expect engineer().get("/rollouts/1").status() == 404
    expect stored_rows("pushes").size == 1
    expect roll_out(["elm"]).int_at("id") == 3
  })
}

// A rollout this large is deleted in parts.
const size = 3 * pushes_per_part + 1

// Rollout 1 is over, and most of its pushes are pending.
fn set_up() {
  set_up_city()
  ids = add_segments(size)
  Peers.offline.extend(ids[10..])
  _ = roll_out(ids, "2027-02-01")
  wait(2s)
}

fn delete(key: Str?) -> Reply {
  if key is some(text) {
    engineer().with_header("idempotency-key", text).delete("/rollouts/1")
  } else {
    engineer().delete("/rollouts/1")
  }
}

fn is_all_gone() -> Bool {
  let_pushes_arrive()
  Peers.arrivals.clear()
  wait(6m)
  stored_rows("rollouts").is_empty()
    and stored_rows("pushes").is_empty()
    and Peers.arrivals.is_empty()
}

test "repeating an interrupted delete finishes it" {
  with_server(() => {
    set_up()
    key: Str? = each(none, some("first"))
    set_disk_fault(:slow(1s))
    _ = tasks.all(
      () => delete(key),
      () => {
        expect becomes_true(1m, () => engineer().get("/rollouts/1").int_at("planned") < size)
        kill()
      },
    )

    set_disk_fault(:ok)
    start([])
    expect 0 < engineer().get("/rollouts/1").int_at("planned") < size
    expect delete(key).status() == 204 and is_all_gone()
    expect delete(key).status() == if key is none { 404 } else { 204 }
  })
}

test "of deletes that come together, none replies before the rollout has gone" {
  set_time_limit(5m)
  with_server(() => {
    set_up()
    statuses = simulate(only: [], () => tasks.map_index(2, _ => {
      status = delete(none).status()
      expect engineer().get("/rollouts/1").status() == 404
      status
    }))

    expect statuses.sorted() is [204, 204 | 404] and is_all_gone()
  })
}

test "while there's room, a rise and a delete keep to their idempotency keys" {
  with_server(() => {
    set_up()
    for _ in 0..2 {
      keyed = engineer().with_header("idempotency-key", "used")
      set_minimum("arterial", 61)
      expect keyed.put("/classes/arterial", `{"safety_minimum":70}`).status() == 200
    }

    expect engineer().get("/classes/arterial").int_at("safety_minimum") == 61
    expect delete("used").text_at("error") == "key_reused"
    expect engineer().get("/rollouts/1").int_at("planned") == size
  })
}
