import time
import server/scenarios { Reply }
import ./scene { engineer, put_segments, segment, set_up_city, with_server }

with scenarios

fn preview_of(id: Str, night: Str = "2027-12-21") -> Reply {
  engineer().get("/segments/{id}/schedule?profile=saver&night={night}")
}

fn time_at(reply: Reply, path: Str) -> Moment {
  time.parse(reply.text_at(path)) else panic("that's a time")
}

test "a preview times each step from the segment's dusk" {
  with_server(() => {
    set_up_city()
    elm = preview_of("elm")
    expect elm.text_at("dusk").starts_with("2027-12-21T16:3")
    expect time_at(elm, "switches.0.at") == time_at(elm, "dusk") + 2h
    expect time_at(elm, "switches.1.at") == time_at(elm, "dusk") + 5h
    expect elm.int_at("switches.0.level") == 70 and elm.int_at("switches.1.level") == 40
  })
}

test "a crossing stays at its class's minimum" {
  with_server(() => {
    set_up_city()
    high = preview_of("high")
    expect high.int_at("switches.0.level") == 70 and high.int_at("switches.1.level") == 60
  })
}

test "a preview says what it lacks" {
  with_server(() => {
    set_up_city()
    expect put_segments([segment("fjord", latitude: 69.65)]).status() == 204
    expect preview_of("fjord", "2027-06-21").text_at("error") == "no_dusk"
    expect preview_of("nowhere").status() == 404
    expect preview_of("elm", "2100-01-01").status() == 400
    expect engineer().get("/segments/elm/schedule?profile=other&night=2027-12-21").text_at("error")
      == "unknown_profile"
  })
}

test "a batch with a bad segment saves none of them" {
  with_server(() => {
    set_up_city()
    for (bad, status) in [
      (segment("new"), 422),
      (segment("ash", class: "alley"), 422),
      (segment("ash", latitude: 90.5), 400),
      (segment("ash", longitude: -181.0), 400),
      (segment(".."), 400),
      (segment("ash").replace(`,"has_crossing":false`, ""), 400),
    ] {
      reply = put_segments([segment("new"), bad])
      expect reply.status() == status and reply.text_at("field").starts_with("segments[1]")
    }

    expect engineer().get("/segments/new").status() == 404
    expect engineer().get("/segments/high").body == segment("high", true)
  })
}

test "a batch may be empty, and an id may have up to 64 letters" {
  with_server(() => {
    set_up_city()
    expect put_segments([]).status() == 204
    expect put_segments([segment("a".repeat(64))]).status() == 204
    expect put_segments([segment("a".repeat(65))]).status() == 400
  })
}
