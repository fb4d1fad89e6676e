// Runs the server against scripted bytes, for the responses that a scene's peers can't give.
import fake_net
import system { FakeDisk, FakeEnv }
import tasks
import server/fakes { FakeSignal }
import ./main

const token = "ann-0123456789abcdef"

fn environment() -> FakeEnv {
  FakeEnv {
    vars: Map.of_pairs([
      ("ENGINEER_TOKENS", "ann:{token}"),
      ("GATEWAY_URL", "http://127.0.0.1:9000"),
      ("GATEWAY_TOKEN", "[REDACTED]"),
    ]),
  }
}

with fake_net, Env = environment(), Fs, Disk, FileInfo, FileControl = FakeDisk.new()

fn call(route: Str, body: Str = "") -> Text {
  head = "{route} HTTP/1.1\r\nhost: localhost\r\nauthorization: Bearer {token}\r\nconnection: close"
  content = "content-type: application/json\r\ncontent-length: {body.size}\r\n\r\n{body}"
  fakes.send_request(8080, "{head}\r\n{content}", false, 0).0
}

// Takes one push, confirms `message` in reply, and returns what was pushed. `missing` is how many
// of the promised bytes never come.
fn controller(message: Str, missing: Int = 0) -> Text {
  head = "HTTP/1.1 200 OK\r\nconnection: close\r\ncontent-length: {message.size + missing}"
  request = fakes.serve_once(9000, "{head}\r\n\r\n{message}")
  request.cut_text("\r\n\r\n").1 else panic("a push has a body")
}

fn start_rollout() {
  _ = call("PUT /classes/lane", `{"safety_minimum":30}`)
  _ = call("PUT /profiles/saver", `{"steps":[{"minutes_after_dusk":60,"level":50}]}`)
  for id in ["elm", "oak"] {
    place = `"latitude":51.5,"longitude":0,"class":"lane","has_crossing":false`
    _ = call("POST /segments", "\{\"segments\":[\{\"id\":\"{id}\",{place}}]}")
  }

  _ = call("POST /rollouts", `{"profile":"saver","night":"2027-03-01","segments":["elm","oak"]}`)
}

test "a confirmation that's cut short or is another's doesn't count, and is made up after SIGTERM" {
  var pushes = List<Text>()
  with Signal = FakeSignal { at_ms: 30_000 } {
    _ = tasks.all(
      () => {
        _ = tasks.sleep(1s)
        start_rollout()
        pushes = [controller("\{}"), controller("\{}")]
        pushes.sort()
        for _ in 0..2 { _ = controller(pushes[1], missing: 1) }
        for _ in 0..2 { _ = controller(pushes[0]) }
        expect call("GET /rollouts/1").contains(`"confirmed":1,"pending":1`)
      },
      () => main.main(),
    )
  }

  fakes.reset_process()
  with Signal = FakeSignal { at_ms: 120_000 } {
    _ = tasks.all(
      () => {
        expect controller(pushes[1]) == pushes[1]
        _ = tasks.sleep(1s)
        expect call("GET /rollouts/1").contains(`"confirmed":2,"pending":0`)
      },
      () => main.main(),
    )
  }
}

test "a 429 pauses the pushes for its Retry-After, whatever becomes of its body" {
  (length, sent) = each((4, 4), (50, 4), (70_000, 70_000))
  with Signal = FakeSignal { at_ms: 60_000 } {
    _ = tasks.all(
      () => {
        _ = tasks.sleep(1s)
        start_rollout()
        head =
          "HTTP/1.1 429 Busy\r\nretry-after: 20\r\nconnection: close\r\ncontent-length: {length}"
        _ = fakes.serve_once(9000, "{head}\r\n\r\n{"x".repeat(sent)}")
        refused_at = Clock.now()
        _ = controller("\{}")
        expect (Clock.now() - refused_at).seconds() == 20
      },
      () => main.main(),
    )
  }
}

test "a reply that's too long to read is no confirmation, even if it begins with one" {
  with Signal = FakeSignal { at_ms: 30_000 } {
    _ = tasks.all(
      () => {
        _ = tasks.sleep(1s)
        start_rollout()
        pushed = controller("\{}")
        for _ in 0..4 { _ = controller("{pushed}{" ".repeat(70_000)}rejected") }
        expect call("GET /rollouts/1").contains(`"confirmed":0,"pending":2`)
      },
      () => main.main(),
    )
  }
}
