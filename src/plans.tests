import tasks
import server/scenarios { day, kill, move_clock, start, stored_rows }
import ./scene { engineer, nights_of, put_plan, roll_out, set_clock, set_up_town, with_server }

with scenarios

test "a plan is saved, outlasts a kill, and is replaced and deleted" {
  with_server(() => {
    set_up_town()
    fields = `"profile":"saver","segments":["side-st","high-st"],"first_night":"2027-04-01"`
    whole = "\{{fields},\"last_night\":\"2027-10-31\",\"days\":[\"sat\",\"fri\"]}"
    saved = engineer().put("/plans/town", whole)
    expect saved.status() == 200 and saved.body == whole

    kill()
    start([])
    shown = engineer().get("/plans/town")
    expect shown.text_at("name") == "town"
    for field in ["profile", "segments", "first_night", "last_night", "days"] {
      expect shown.json_at(field) == saved.json_at(field)
    }

    expect engineer().put("/plans/town", "\{{fields}}").body == "\{{fields}}"
    replaced = engineer().get("/plans/town")
    expect not replaced.contains("last_night") and not replaced.contains("days")

    expect engineer().delete("/plans/town").status() == 204
    expect engineer().get("/plans/town").status() == 404
    expect engineer().delete("/plans/town").status() == 404
  })
}

test "a plan is checked as a rollout is, and a refusal changes nothing" {
  with_server(() => {
    set_up_town()
    _ = put_plan("town", ["mews"], "2027-04-01")
    saved = stored_rows("plans")

    bad_days: List<List<Text>> = [[], ["fri", "fri"], ["Fri"], ["friday"], List.filled(8, "mon")]
    for days in bad_days {
      expect put_plan("town", ["mews"], days: days).status() == 400
    }

    for date in ["1999-12-31", "2100-01-01", "2027-02-29"] {
      expect put_plan("town", ["mews"], date).status() == 400
      expect put_plan("town", ["mews"], last: date).status() == 400
    }

    expect put_plan("town", []).status() == 400
    expect put_plan("town", ["mews"], profile: "other").text_at("error") == "unknown_profile"
    for (id, code) in [("ash", "unknown_segment"), ("mews", "repeated_segment")] {
      reply = put_plan("town", ["mews", id])
      expect reply.status() == 422 and reply.text_at("error") == code
      expect reply.text_at("field") == "segments[1]"
    }

    for reply in [
      put_plan("town", ["mews"], "2027-03-01", "2027-03-06", ["sun"]),
      put_plan("town", ["mews"], "2027-03-02", "2027-03-01"),
    ] {
      expect reply.status() == 422 and reply.text_at("error") == "no_nights"
    }

    expect stored_rows("plans") == saved
  })
}

test "plans may share a segment or a night, but not both" {
  with_server(() => {
    set_up_town()
    for _ in 0..2 {
      expect put_plan("week", ["high-st"], last: "2027-03-04").status() == 200
      expect put_plan("weekend", ["high-st"], days: ["fri", "sat"]).status() == 200
    }

    refused = put_plan("week", ["high-st"], last: "2027-03-05")
    expect refused.status() == 409 and refused.text_at("error") == "overlap"
    expect engineer().get("/plans/week").text_at("last_night") == "2027-03-04"

    // The dates and the days of these two both meet, but not on the same night.
    expect put_plan("fridays", ["mews"], days: ["fri"]).status() == 200
    expect put_plan("brief", ["mews"], last: "2027-03-04", days: ["thu", "fri"]).status() == 200
    expect put_plan("far", ["side-st", "mews"], "2099-12-25").status() == 409
    expect put_plan("far", ["side-st", "mews"], "2099-12-26").status() == 200
  })
}

test "a night that's past overlaps too, until the other plan is deleted" {
  with_server(() => {
    set_up_town()
    _ = put_plan("week", ["high-st"], last: "2027-03-04")
    move_clock(day * 30)
    expect put_plan("town", ["mews", "high-st"], "2027-03-04").status() == 409
    _ = engineer().delete("/plans/week")
    expect put_plan("town", ["mews", "high-st"], "2027-03-04").status() == 200
  })
}

test "of overlapping plans that are sent together, just one is saved" {
  with_server(() => {
    set_up_town()
    statuses = simulate(only: [], () => {
      tasks.map_index(3, index => put_plan("plan{index}", ["mews"], "2027-04-01").status())
    })

    expect statuses.sorted() == [200, 409, 409] and stored_rows("plans").size == 1
  })
}

test "a plan shows just those of its nights that are near, earliest first" {
  with_server(() => {
    set_up_town()
    for night in ["2027-02-27", "2027-03-01", "2027-03-02"] { _ = roll_out(["mews"], night) }
    _ = put_plan("town", ["mews"], "2027-02-01", "2027-03-02", ["fri", "sat", "mon", "tue", "wed"])
    expect nights_of("town") == ["2027-02-27 1 0 0", "2027-03-01 1 0 0", "2027-03-02 1 0 0"]
    set_clock("03-04 23:59")
    expect engineer().get("/plans/town").json_at("nights")
      == `[{"night":"2027-03-02","scheduled":1,"no_dusk":0,"waiting":0}]`
    set_clock("03-05 00:01")
    expect engineer().get("/plans/town").json_at("nights") == "[]"
  })
}

test "plans are listed in pages by name, without their segments" {
  with_server(() => {
    set_up_town()
    for night in ["2027-03-01", "2027-03-02"] { _ = roll_out(["high-st"], night) }
    _ = put_plan("weekend", ["high-st"], days: ["fri", "sat"])
    _ = put_plan("week", ["high-st"], last: "2027-03-04")

    first = engineer().get("/plans?limit=1")
    shown = engineer().get("/plans/week").body.replace(`"segments":["high-st"],`, "")
    expect first.json_at("plans") == "[{shown}]" and first.int_at("plans.0.nights.size") == 2

    second = engineer().get("/plans?limit=1&from={first.text_at("next")}")
    expect second.text_at("plans.0.name") == "weekend" and not second.contains(`"next"`)
    expect engineer().get("/plans?limit=0").status() == 400
  })
}
