import server/scenarios
import ./scene { engineer, put_plan, put_segments, roll_out, segment, set_up_crossing, with_server }

with scenarios

test "an unknown profile is refused in the same words everywhere, and before an unknown segment" {
  with_server(() => {
    set_up_crossing()
    for reply in [
      engineer().get("/segments/x/schedule?profile=other&night=2027-03-01"),
      roll_out(["nowhere"], profile: "other"),
      put_plan("town", ["nowhere"], profile: "other"),
    ] {
      expect reply.status() == 422
      expect reply.body == `{"error":"unknown_profile","message":"that profile doesn't exist"}`
    }
  })
}

test "an unknown segment in a path, or a repeated one, is refused before an unknown profile" {
  with_server(() => {
    set_up_crossing()
    expect engineer().get("/segments/nowhere/schedule?profile=other&night=2027-03-01").status()
      == 404
    expect roll_out(["x", "x"], profile: "other").text_at("error") == "repeated_segment"
  })
}

test "a preview that has no dusk names no field, since its segment is in its path" {
  with_server(() => {
    set_up_crossing()
    _ = put_segments([segment("x", true, latitude: 69.65, longitude: 0.0)])
    reply = engineer().get("/segments/x/schedule?profile=saver&night=2027-06-21")
    expect reply.status() == 422 and reply.text_at("error") == "no_dusk"
    expect not reply.contains(`"field"`)
  })
}
