// Helpers for the tests that run the real server on a simulated network, disk and clock.
import json
import time
import server/scenarios {
  Reply, TestClient, as_user, becomes_true, checkpoint, kill, move_clock, peer_address, power_loss,
  send_sigterm, wait,
}
import ./main

pub const token = "ann-0123456789abcdef"
pub const gateway_token = "gateway-0123456789"

pub fn with_server(scene: fn()) {
  settings: [Str] = [
    "ENGINEER_TOKENS=ann:{token}",
    "GATEWAY_URL={peer_address("gateway")}",
    "GATEWAY_TOKEN={gateway_token}",
  ]

  scenarios.run(main.main, settings: settings, scene)
}

pub type Ending = kill | power_loss | sigterm

pub fn stop(ending: Ending) {
  match ending {
    :kill => kill()
    :power_loss => power_loss()
    :sigterm => send_sigterm()
  }
}

pub fn engineer() -> TestClient {
  as_user("ann").with_header("authorization", "Bearer {token}")
}

pub fn set_minimum(class: Str, level: Int) {
  body = json.object().put("safety_minimum", level).finish()
  expect engineer().put("/classes/{class}", body).status() == 200
}

// By default, a segment is in London.
pub fn segment(
  id: Str,
  has_crossing: Bool = false,
  class: Str = "arterial",
  latitude: F64 = 51.507,
  longitude: F64 = -0.128,
) -> Text {
  json.object()
    .put("id", id)
    .put("latitude", latitude)
    .put("longitude", longitude)
    .put("class", class)
    .put("has_crossing", has_crossing)
    .finish()
}

pub fn put_segments(segments: [Text]) -> Reply {
  engineer().post("/segments", "\{\"segments\":[{segments.join(",")}]}")
}

// Arterial crossings stay at 60%, and the profile "saver" dims to 70% and then 40%. Of the three
// segments, only high has a crossing.
pub fn set_up_city() {
  set_minimum("arterial", 60)
  steps = `{"steps":[{"minutes_after_dusk":120,"level":70},{"minutes_after_dusk":300,"level":40}]}`
  expect engineer().put("/profiles/saver", steps).status() == 200
  expect put_segments([segment("elm"), segment("high", true), segment("oak")]).status() == 204
}

// A scene begins on the morning of 2027-03-01.
pub fn roll_out(ids: List<Text>, night: Str = "2027-03-01", profile: Str = "saver") -> Reply {
  body = json.object().put("profile", profile).put("night", night).put("segments", ids).finish()
  engineer().post("/rollouts", body)
}

pub fn cancel(rollout: Int) -> Reply { engineer().post("/rollouts/{rollout}/cancel", "") }

// Returns a progress's counts that aren't 0, as in "1 confirmed, 2 canceled", and checks their sum.
pub fn counts(progress: Reply) -> Text {
  expect progress.status() == 200
  statuses =
    ["confirmed", "pending", "withdrawn", "canceled"].filter(it => progress.int_at(it) != 0)
  expect statuses.sum(it => progress.int_at(it)) == progress.int_at("planned")
  statuses.map(it => "{progress.int_at(it)} {it}").join(", ")
}

pub fn counts_of(rollout: Int) -> Text { counts(engineer().get("/rollouts/{rollout}")) }

pub fn finishes(rollout: Int) -> Bool {
  becomes_true(10m, () => engineer().get("/rollouts/{rollout}").int_at("pending") == 0)
}

pub fn segments_with(rollout: Int, status: Str) -> List<Text> {
  reply = engineer().get("/rollouts/{rollout}/segments?status={status}")
  List.filled_by(reply.int_at("segments.size"), index => reply.text_at("segments.{index}.id"))
}

// Adds segments named s100, s101 and so on, and returns their ids.
pub fn add_segments(count: Int) -> List<Text> {
  ids = List.filled_by(count, index => "s{100 + index}")
  expect put_segments(ids.map(id => segment(id))).status() == 204
  ids
}

// A scene's first midnight, when the night of 2027-03-03 becomes near.
pub const midnight = time.Date { year: 2027, month: 3, day: 2 }.start_of_day()

// Returns the night that's this many days after the one on which a scene begins.
pub fn night_after(days: Int) -> Text {
  "{time.Date { year: 2027, month: 3, day: 1 }.plus_days(days) else panic("that's a date")}"
}

// Adds what the tests of plans use. high-st is the only crossing, and the profile "bright" is 90%.
pub fn set_up_town() {
  set_up_city()
  bright = `{"steps":[{"minutes_after_dusk":120,"level":90}]}`
  expect engineer().put("/profiles/bright", bright).status() == 200
  streets = [segment("high-st", true), segment("side-st"), segment("mews")]
  expect put_segments(streets).status() == 204
}

pub fn put_plan(
  name: Str,
  ids: List<Text>,
  first: Str = "2027-03-01",
  last: Text? = none,
  days: List<Text>? = none,
  profile: Str = "saver",
) -> Reply {
  body = json.object()
    .put("profile", profile)
    .put("segments", ids)
    .put("first_night", first)
    .put("last_night", last)
    .put("days", days)
  engineer().put("/plans/{name}", body.finish())
}

// Returns each of a plan's near nights, with how many are scheduled, without dusk and waiting.
pub fn nights_of(plan: Str) -> List<Text> {
  reply = engineer().get("/plans/{plan}")
  List.filled_by(reply.int_at("nights.size"), index => {
    fields = ["night", "scheduled", "no_dusk", "waiting"]
    fields.map(field => reply.json_at("nights.{index}.{field}").replace("\"", "")).join(" ")
  })
}

pub fn now() -> Moment { Moment.from_ms(checkpoint().at) }
pub fn until(moment: Moment) -> Duration { moment - now() }

// Sets the clock to a time in 2027, which is given as in "03-01 12:00".
pub fn set_clock(to: Str) {
  moment = time.parse("2027-{to.replace(" ", "T")}:00Z") else panic("that's a time")
  move_clock(until(moment))
}

// Describes each rollout, oldest first, by its night, profile, segments and any plan.
pub fn all_rollouts() -> List<Text> {
  listed = engineer().get("/rollouts")
  newest_first = List.filled_by(listed.int_at("rollouts.size"), index => {
    progress = json.parse(listed.json_at("rollouts.{index}"))
    pushes = engineer().get("/rollouts/{progress.at("id").int()}/segments")
    ids = List.filled_by(progress.at("planned").int(), n => pushes.text_at("segments.{n}.id"))
    what = "{progress.at("night").text()[5..]} {progress.at("profile").text()} {ids.join(",")}"
    if progress.at("plan").opt_text() is some(plan) { "{what} for {plan}" } else { what }
  })

  newest_first.reversed()
}

// Saves the plan "town" on 03-01 at 12:00, and gives it a minute.
pub fn start_town() {
  set_up_town()
  set_clock("03-01 12:00")
  expect put_plan("town", ["high-st", "side-st"]).status() == 200
  wait(1m)
}

// Adds the crossing x, whose minimum is 30, and the profiles "right" and "wrong". It's then noon.
pub fn set_up_crossing() {
  set_up_town()
  set_minimum("arterial", 30)
  right = `{"steps":[{"minutes_after_dusk":120,"level":80},{"minutes_after_dusk":300,"level":40}]}`
  wrong = `{"steps":[{"minutes_after_dusk":60,"level":35},{"minutes_after_dusk":240,"level":30}]}`
  expect engineer().put("/profiles/right", right).status() == 200
  expect engineer().put("/profiles/wrong", wrong).status() == 200
  expect put_segments([segment("x", true, latitude: 51.5, longitude: 0.0)]).status() == 204
  set_clock("03-01 12:00")
}

pub fn count_rollouts() -> Int { engineer().get("/rollouts").int_at("rollouts.size") }
pub fn count_awaiting() -> Int { engineer().get("/rollouts").int_at("awaiting_correction") }
