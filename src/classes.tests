import server/scenarios { power_loss, start }
import ./scene { engineer, with_server }

with scenarios

test "a class outlasts a power loss" {
  with_server(() => {
    expect engineer().get("/classes/arterial").status() == 404
    expect engineer().put("/classes/arterial", `{"safety_minimum":60}`).status() == 200
    power_loss()
    start([])
    expect engineer().get("/classes/arterial").int_at("safety_minimum") == 60
  })
}

test "a class needs a minimum from 0 to 100" {
  with_server(() => {
    for body in [`{"safety_minimum":101}`, `{"safety_minimum":-1}`, `{}`] {
      expect engineer().put("/classes/arterial", body).status() == 400
    }
  })
}

test "a class's name may have up to 64 letters" {
  with_server(() => {
    expect engineer().put("/classes/{"a".repeat(64)}", `{"safety_minimum":30}`).status() == 200
    expect engineer().put("/classes/{"a".repeat(65)}", `{"safety_minimum":30}`).status() == 404
  })
}
