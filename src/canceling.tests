// A rollout that was started by mistake is canceled.
import tasks
import server/scenarios {
  Peers, checkpoint, kill, power_loss, set_disk_fault, start, stored_rows, wait,
}
import ./controllers {
  Controllers, let_delayed_pushes_arrive, let_pushes_arrive, mend_and_forget, segments_of,
}
import ./scene {
  add_segments, cancel, counts, counts_of, engineer, finishes, put_segments, roll_out, segment,
  segments_with, set_clock, set_minimum, set_up_crossing, set_up_town, with_server,
}

with scenarios, Peers = Controllers {}

const all_three: List<Text> = ["lane", "mews", "side-st"]

fn set_up() {
  set_up_town()
  _ = put_segments([segment("lane")])
  set_clock("03-01 12:00")
}

// Mends every controller, and returns whether the gateway then gets nothing for an hour.
fn stays_quiet() -> Bool {
  mend_and_forget()
  wait(1h)
  Peers.arrivals.is_empty()
}

test "a cancel stops the pending pushes for good, and keeps the confirmed ones" {
  with_server(() => {
    set_up()
    Peers.offline.extend(["lane", "mews"])
    _ = roll_out(all_three)
    wait(5s)
    expect counts_of(1) == "1 confirmed, 2 pending" and segments_with(1, "canceled").is_empty()

    reply = cancel(1)
    expect counts(reply) == "1 confirmed, 2 canceled"
    expect segments_with(1, "canceled") == ["lane", "mews"]
      and segments_with(1, "pending").is_empty()
    listed = engineer().get("/rollouts/1/segments")
    expect [0, 1, 2].map(n => listed.text_at("segments.{n}.status"))
      == ["canceled", "canceled", "confirmed"]

    kill()
    start([])
    expect stays_quiet()
    expect cancel(1).body == reply.body
    expect engineer().get("/rollouts").json_at("rollouts.0") == reply.body

    _ = roll_out(all_three, profile: "bright")
    expect finishes(2) and counts_of(2) == "3 confirmed"
  })
}

test "a cancel changes nothing if the rollout is unknown, or has nothing pending or withdrawn" {
  with_server(() => {
    set_up()
    expect cancel(99).status() == 404

    _ = roll_out(all_three)
    expect finishes(1)
    saved = stored_rows("rollouts")
    expect counts(cancel(1)) == "3 confirmed" and stored_rows("rollouts") == saved
  })
}

test "a rollout whose night is over can be canceled, and then deleted" {
  with_server(() => {
    set_up()
    Peers.offline.add("lane")
    _ = roll_out(["lane"], "2027-02-01")
    wait(5s)
    expect counts(cancel(1)) == "1 canceled"
    if each(false, true) { expect stays_quiet() }  // That gives its job time to end.
    expect engineer().delete("/rollouts/1").status() == 204
  })
}

test "a cancel stops the pushes that are in line, and no other rollout's" {
  set_time_limit(5m)
  with_server(() => {
    set_up()
    Peers.offline.add("lane")
    _ = roll_out(add_segments(1000), "2028-03-01")  // A scene has no time to save 10,000.
    _ = roll_out(["lane"])
    wait(1m)
    expect cancel(1).int_at("pending") == 0
    let_pushes_arrive()
    sent = Peers.arrivals.count(it => it.message.rollout == 1)
    since = Peers.arrivals.size
    expect 500 < sent < 600

    wait(15s)
    expect counts_of(1) == "{sent} confirmed, {1000 - sent} canceled"
    expect engineer().delete("/rollouts/1").text_at("error") == "not_over"
    expect segments_of(Peers.arrivals[since..]) == ["lane"] and counts_of(2) == "1 pending"

    Peers.offline.clear()
    expect finishes(2) and counts_of(2) == "1 confirmed"
    expect Peers.arrivals[since..].all(it => it.message.rollout == 2)
  })
}

test "a push that's on its way is confirmed if its controller confirms, and otherwise stays canceled" {
  with_server(() => {
    set_up()
    Peers.delay_ms = 7000
    Peers.offline.add("mews")
    set_clock("03-01 23:59")
    wait(58s)  // So the second of these nights becomes near while its pushes are on their way.
    _ = roll_out(["lane", "mews"], each("2027-03-01", "2027-03-03", "2027-04-01", "2027-02-01"))
    wait(1s)
    expect Peers.arrivals.size == 2 and counts(cancel(1)) == "2 canceled"

    wait(7s)
    expect counts_of(1) == "1 confirmed, 1 canceled" and segments_with(1, "confirmed") == ["lane"]
    expect Peers.arrivals.size == 2 and stays_quiet()
  })
}

test "a withdrawn push stays withdrawn, and a canceled one that becomes too dark stays canceled" {
  with_server(() => {
    set_up()
    Peers.offline.extend(["high-st", "lane"])
    _ = roll_out(["high-st", "lane"])
    set_minimum("arterial", 65)
    wait(5s)
    expect counts(cancel(1)) == "1 withdrawn, 1 canceled" and counts_of(2) == "1 pending"

    _ = put_segments([segment("lane", true)])
    wait(5s)
    expect counts_of(1) == "1 withdrawn, 1 canceled"
  })
}

test "a canceled rollout's segments are listed by status, in pages" {
  with_server(() => {
    set_up_crossing()
    _ = put_segments([segment("a"), segment("b"), segment("c")])
    Peers.offline.extend(["a", "c", "x"])
    _ = roll_out(["a", "b", "c", "x"])
    set_minimum("arterial", 50)
    wait(1m)
    _ = cancel(1)
    wait(1m)

    path = "/rollouts/1/segments?status=canceled&limit=1"
    first = engineer().get(path)
    expect first.int_at("segments.size") == 1 and first.text_at("segments.0.id") == "a"
    second = engineer().get("{path}&from={first.text_at("next")}")
    expect second.int_at("segments.size") == 1 and second.text_at("segments.0.id") == "c"
    expect not second.contains(`"next"`)
    expect segments_with(1, "confirmed") == ["b"] and segments_with(1, "withdrawn") == ["x"]
    expect segments_with(1, "pending").is_empty()
  })
}

test "a cancel ignores its idempotency key" {
  with_server(() => {
    set_up_crossing()
    Peers.offline.add("x")
    _ = roll_out(["x"])
    _ = roll_out(["x"], "2027-03-02", "bright")
    for id in 1..=2 {
      reply = engineer().with_header("idempotency-key", "same").post("/rollouts/{id}/cancel", "")
      expect counts(reply) == "1 canceled" and reply.int_at("id") == id
      wait(1m)
    }
  })
}

test "whatever fails, no canceled push is tried after the cancel's reply" {
  set_time_limit(10m)
  with_server(() => {
    set_up()
    Peers.offline.extend(["lane", "mews"])
    _ = roll_out(all_three)
    wait(500ms)
    had_reply = simulate(() => cancel(1).end is :status(200))
    power_loss()
    let_delayed_pushes_arrive()
    Peers.offline.clear()
    Peers.arrivals.clear()
    start([])
    wait(2m)
    if had_reply or counts_of(1) != "3 confirmed" {
      expect counts_of(1) == "1 confirmed, 2 canceled" and Peers.arrivals.is_empty()
    }
  })
}

test "cancels that come together with pushes and confirmations lose none, and let no more begin" {
  set_time_limit(5m)
  with_server(() => {
    set_up()
    ids = add_segments(8)
    Peers.delay_ms = 200
    for _ in 0..2 { _ = roll_out(ids) }
    wait(300ms)
    set_disk_fault(:slow(each(0s, 300ms)))
    since = simulate(only: [], () => {
      // The one that finds nothing left to change mustn't reply before the other is saved.
      after_replies = tasks.map_index(2, _ => {
        expect cancel(1).int_at("pending") == 0
        checkpoint()
      })

      after_replies.min_by(it => it.at) else panic("there are two")
    })

    expect finishes(2) and counts_of(2) == "8 confirmed"
    expect since.was_logged("push rollout=2") and not since.was_logged("push rollout=1")
    sent = segments_of(Peers.arrivals.filter(it => it.message.rollout == 1))
    expect segments_with(1, "confirmed") == sent
    expect segments_with(1, "canceled") == ids.filter(id => not sent.has(id))
  })
}
