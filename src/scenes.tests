// Helpers for tests that run the real server on a simulated network, disk and clock.
import server/scenarios { TestClient, as_user }
import ./main

pub const token = "a-token-for-the-tests"

pub fn with_server(scene: fn()) {
  scenarios.run(main.main, settings: ["ANALYST_TOKENS=ann:{token}"], scene)
}

pub fn analyst() -> TestClient {
  as_user("ann").with_header("authorization", "Bearer {token}")
}
