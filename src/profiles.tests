import server/scenarios
import ./scene { engineer, with_server }

with scenarios

test "a profile reads back as it was saved" {
  with_server(() => {
    body = `{"steps":[{"minutes_after_dusk":120,"level":70},{"minutes_after_dusk":300,"level":40}]}`
    expect engineer().put("/profiles/saver", body).status() == 200
    expect engineer().get("/profiles/saver").body == body
  })
}

test "a profile with a bad step is refused" {
  with_server(() => {
    for body in [
      `{"steps":[]}`,
      `{"steps":[{"minutes_after_dusk":60,"level":101}]}`,
      `{"steps":[{"minutes_after_dusk":60,"level":-1}]}`,
      `{"steps":[{"minutes_after_dusk":-1,"level":50}]}`,
      `{"steps":[{"minutes_after_dusk":1440,"level":50}]}`,
      `{"steps":[{"minutes_after_dusk":60,"level":70},{"minutes_after_dusk":60,"level":40}]}`,
      `{"steps":[{"minutes_after_dusk":90,"level":70},{"minutes_after_dusk":60,"level":40}]}`,
    ] {
      expect engineer().put("/profiles/saver", body).status() == 400
    }

    expect engineer().get("/profiles/saver").status() == 404
  })
}
