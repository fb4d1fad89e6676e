import tasks
import server/scenarios { kill }
import ./scene {
  count_rollouts, engineer, put_segments, roll_out, segment, set_up_city, with_server,
}

with scenarios

test "a rollout plans each segment as its preview shows, from its own dusk" {
  with_server(() => {
    set_up_city()
    expect put_segments([segment("west", longitude: -3.0)]).status() == 204
    ids: List<Text> = ["elm", "high", "west"]
    expect roll_out(ids).int_at("planned") == 3

    planned = engineer().get("/rollouts/1/segments")
    for index, id in ids {
      preview = engineer().get("/segments/{id}/schedule?profile=saver&night=2027-03-01")
      expect planned.text_at("segments.{index}.id") == id
      expect planned.json_at("segments.{index}.switches") == preview.json_at("switches")
    }

    expect planned.text_at("segments.2.switches.0.at") > planned.text_at("segments.0.switches.0.at")
  })
}

test "a rollout's schedules outlast a kill, and a later edit of its profile" {
  with_server(() => {
    set_up_city()
    _ = roll_out(["elm"])
    dark = `{"steps":[{"minutes_after_dusk":0,"level":0}]}`
    expect engineer().put("/profiles/saver", dark).status() == 200
    kill()
    scenarios.start([])
    expect engineer().get("/rollouts/1/segments").int_at("segments.0.switches.1.level") == 40
  })
}

test "a rollout that can't be planned in full isn't started" {
  with_server(() => {
    set_up_city()
    expect put_segments([segment("fjord", latitude: 69.65)]).status() == 204
    for (id, code) in [
      ("fjord", "no_dusk"),
      ("ash", "unknown_segment"),
      ("elm", "repeated_segment"),
    ] {
      reply = roll_out(["elm", id], night: "2027-06-21")
      expect reply.text_at("error") == code and reply.text_at("field") == "segments[1]"
    }

    expect roll_out(["elm"], profile: "other").text_at("error") == "unknown_profile"
    expect roll_out([]).status() == 400
    expect count_rollouts() == 0
    expect engineer().get("/rollouts/1/segments").status() == 404
  })
}

test "rollouts started together get their own ids, and are listed in pages, newest first" {
  with_server(() => {
    set_up_city()
    ids = simulate(only: [], () => tasks.map_index(3, _ => roll_out(["elm"]).int_at("id")))
    expect ids.sorted() == [1, 2, 3]

    first = engineer().get("/rollouts?limit=2")
    expect first.int_at("rollouts.size") == 2 and first.int_at("rollouts.0.id") == 3
    expect engineer().get("/rollouts?from={first.text_at("next")}").int_at("rollouts.0.id") == 1
  })
}
