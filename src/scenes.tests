// Helpers for tests that run the real server on a simulated network, disk and clock.
import json
import server/scenarios { Checkpoint, Reply, TestClient, as_user }
import ./experience { YearView }
import ./main
import ./ownership { Percent }

pub const token = "a-token-for-the-tests"
const other_token = "another-token-for-the-tests"
pub const analysts_setting: Text = "ANALYST_TOKENS=ann:{token},bo:{other_token}"

pub fn with_server(scene: fn()) {
  scenarios.run(main.main, settings: [analysts_setting], scene)
}

pub fn analyst() -> TestClient {
  as_user("ann").with_header("authorization", "Bearer {token}")
}

pub fn colleague() -> TestClient {
  as_user("bo").with_header("authorization", "Bearer {other_token}")
}

// Registers an entity with these years, each with its payroll and losses.
pub fn add_entity(id: Str, years: [(Int, Str, Str)] = []) {
  expect analyst().put("/entities/{id}", `{"name":"A business"}`).status() == 201
  for (year, payroll, losses) in years { expect report(id, year, payroll, losses).status() == 200 }
}

pub fn report(id: Str, year: Int, payroll: Str, losses: Str) -> Reply {
  analyst().put("/entities/{id}/years/{year}", figures(payroll, losses))
}

pub fn figures(payroll: Str, losses: Str) -> Text { "\{\"payroll\":{payroll},\"losses\":{losses}}" }

// Shortens a JSON list of years to the form "2022 100.00 5.00, 2023 120.00 0.00".
pub fn years_at(reply: Reply, path: Str) -> Text {
  years = json.decode<List<YearView>>(reply.json_at(path))
  years.map(row => "{row.year} {row.payroll} {row.losses}").join(", ")
}

pub fn acquisition(date: Str, predecessor: Str, successor: Str) -> Text {
  handover("acquisition", date, predecessor, successor)
}

pub fn new_start(date: Str, predecessor: Str, successor: Str) -> Text {
  handover("new_start", date, predecessor, successor)
}

fn handover(rule: Str, date: Str, predecessor: Str, successor: Str) -> Text {
  json.object()
    .put("date", date)
    .put("rule", rule)
    .put("predecessor", predecessor)
    .put("successor", successor)
    .finish()
}

pub fn merger(date: Str, predecessors: List<Text>, successor: Str) -> Text {
  json.object()
    .put("date", date)
    .put("rule", "merger")
    .put("predecessors", predecessors)
    .put("successor", successor)
    .finish()
}

pub fn partial_sale(date: Str, predecessor: Str, shares: [(Text, Percent)]) -> Text {
  json.object()
    .put("date", date)
    .put("rule", "partial_sale")
    .put("predecessor", predecessor)
    .put("shares", Map.of_pairs(shares))
    .finish()
}

// Adds a `last_year` to a change. It's given as JSON, so that it needn't be a valid one.
pub fn with_last_year(change: Str, last_year: Str) -> Text {
  "{change.trim_suffix("}")},\"last_year\":{last_year}}"
}

// Records a change that has to be accepted, and returns its id.
pub fn add_change(change: Str) -> Text {
  reply = analyst().post("/changes", change)
  expect reply.status() == 201
  reply.text_at("id")
}

// Returns the field that a 400 names.
pub fn invalid_field(reply: Reply) -> Text {
  expect reply.status() == 400
  reply.text_at("field")
}

pub fn listed_ids() -> List<Text> {
  page = analyst().get("/changes?limit=200")
  List.filled_by(page.int_at("changes.size"), at => page.text_at("changes.{at}.id"))
}

pub fn experience_of(id: Str, as_of: Str) -> Reply {
  analyst().get("/entities/{id}/experience?as_of={as_of}")
}

pub fn carried(id: Str, as_of: Str) -> Text { years_at(experience_of(id, as_of), "carried") }

// The log's lines about rebuilds, from the entity on.
pub fn rebuilds_logged(since: Checkpoint) -> List<Text> {
  since.log_lines().filter_map(line => Text(try line.cut_text("info: rebuilt ").1)).sorted()
}
