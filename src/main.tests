import server/scenarios {
  Peers, anonymous, checkpoint, count_writes_containing, fill_in_path, served_routes, wait,
}
import server/two_worlds
import ./controllers { Controllers }
import ./scene { engineer, gateway_token, roll_out, set_up_city, token, with_server }

with scenarios, Peers = Controllers {}

test "every route but the health check refuses a stranger, including any that's added later" {
  with_server(() => {
    set_up_city()
    _ = roll_out(["elm"])
    stranger = each(
      anonymous(),
      anonymous().with_header("authorization", "Bearer a-wrong-guess"),
      anonymous().with_header("authorization", "Bearer {gateway_token}"),
    )

    expect stranger.get("/healthz").status() == 200
    routes = served_routes().filter(((_, pattern)) => pattern != "/healthz")
    expect routes.size >= 17
    for (method, pattern) in routes {
      for path in fill_in_path(pattern, ["1", "elm", "saver", "arterial"]) {
        expect stranger.call(method, path, "").status() == 401
      }
    }
  })
}

test "a stranger can't tell that a rollout has been started" {
  two_worlds.run(with_server, worlds => {
    set_up_city()
    _ = worlds.secretly(owner: engineer(), outsiders: [anonymous()], () => roll_out(["elm"]))
  })
}

test "the gateway's token goes only to the gateway, and an engineer's goes nowhere" {
  with_server(() => {
    since = checkpoint()
    set_up_city()
    Peers.offline.add("elm")
    Peers.garbling.add("high")
    _ = roll_out(["elm", "high", "oak"])
    wait(5s)
    expect since.places_reached(gateway_token) == [:peer("gateway")]
    expect since.places_reached(token) == []
    expect count_writes_containing("saver") > 0
    expect count_writes_containing(gateway_token) == 0 and count_writes_containing(token) == 0
  })
}
