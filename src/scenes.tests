// Helpers for tests that run the real server on a simulated network, disk and clock.
import json
import server/scenarios { Reply, TestClient, as_user }
import ./experience { YearView }
import ./main

pub const token = "a-token-for-the-tests"

pub fn with_server(scene: fn()) {
  scenarios.run(main.main, settings: ["ANALYST_TOKENS=ann:{token}"], scene)
}

pub fn analyst() -> TestClient {
  as_user("ann").with_header("authorization", "Bearer {token}")
}

// Registers an entity with these years, each with its payroll and losses.
pub fn add_entity(id: Str, years: [(Int, Str, Str)] = []) {
  expect analyst().put("/entities/{id}", `{"name":"A business"}`).status() == 201
  for (year, payroll, losses) in years { expect report(id, year, payroll, losses).status() == 200 }
}

pub fn report(id: Str, year: Int, payroll: Str, losses: Str) -> Reply {
  analyst().put("/entities/{id}/years/{year}", "\{\"payroll\":{payroll},\"losses\":{losses}}")
}

// Shortens a reply's list of years to the form "2022 100.00 5.00, 2023 120.00 0.00".
pub fn years_at(reply: Reply, path: Str) -> Text {
  years = json.decode<List<YearView>>(reply.json_at(path))
  years.map(row => "{row.year} {row.payroll} {row.losses}").join(", ")
}
