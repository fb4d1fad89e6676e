import server/scenarios { anonymous }
import ./scene { with_server }

with scenarios

test "only an engineer can see or change anything" {
  with_server(() => {
    stranger = each(anonymous(), anonymous().with_header("authorization", "Bearer a-wrong-guess"))
    expect stranger.get("/classes/arterial").status() == 401
    expect stranger.put("/classes/arterial", `{"safety_minimum":0}`).status() == 401
    expect stranger.get("/profiles/saver").status() == 401
    expect stranger.put("/profiles/saver", "\{}").status() == 401
    expect stranger.post("/segments", `{"segments":[]}`).status() == 401
    expect stranger.get("/segments/elm").status() == 401
    expect stranger.get("/segments/elm/schedule?profile=saver&night=2027-03-01").status() == 401
    expect stranger.post("/rollouts", "\{}").status() == 401
    expect stranger.get("/rollouts").status() == 401
    expect stranger.get("/rollouts/1").status() == 401
    expect stranger.get("/rollouts/1/segments").status() == 401
    expect stranger.delete("/rollouts/1").status() == 401
    expect stranger.get("/healthz").status() == 200
  })
}
