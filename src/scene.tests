// Helpers for the tests that run the real server on a simulated network, disk and clock.
import server/scenarios { TestClient, as_user }
import ./main

const token = "ann-0123456789abcdef"

pub fn with_server(scene: fn()) {
  scenarios.run(main.main, settings: ["ENGINEER_TOKENS=ann:{token}"], scene)
}

pub fn engineer() -> TestClient {
  as_user("ann").with_header("authorization", "Bearer {token}")
}
