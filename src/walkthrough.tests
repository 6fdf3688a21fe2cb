// Two analysts' work on one server. Each part goes on from the records that the last one left.
import json
import server/scenarios { kill, start }
import ./fern { end_of_2024 }
import ./scenes {
  acquisition, add_change, add_entity, analyst, carried, colleague, experience_of, invalid_field,
  listed_ids, partial_sale, with_server, years_at,
}

with scenarios

const whole = "2023 1000.00 100.00"
const half = "2023 500.00 50.00"

test "two analysts reorder changes, date one ahead, reach the limits and repeat a request" {
  with_server(() => {
    reorder_two_changes_of_one_day()
    record_a_future_acquisition()
    list_with_odd_parameters()
    send_the_longest_id_name_and_body()
    repeat_a_request_with_its_key()
  })
}

fn sale_to_o(date: Str) -> Text { partial_sale(date, "n", [("n", 50), ("o", 50)]) }

fn reorder_two_changes_of_one_day() {
  add_entity("m", [(2023, "1000", "100")])
  for id in ["n", "o"] { add_entity(id) }
  sale = add_change(sale_to_o("2024-07-01"))
  purchase = add_change(acquisition("2024-07-01", "m", "n"))
  expect carried("n", end_of_2024) == whole and carried("o", end_of_2024) == ""

  expect analyst().put("/changes/{sale}", sale_to_o("2024-07-02")).status() == 200
  expect carried("o", end_of_2024) == half
  expect analyst().put("/changes/{sale}", sale_to_o("2024-07-01")).status() == 200
  expect carried("o", end_of_2024) == "" and listed_ids() == [sale, purchase]

  expect analyst().delete("/changes/{sale}").status() == 204
  _ = add_change(sale_to_o("2024-07-01"))
  expect carried("n", end_of_2024) == half and carried("o", end_of_2024) == half
}

fn record_a_future_acquisition() {
  for id in ["p", "q"] { add_entity(id) }
  _ = add_change(acquisition("2199-01-01", "o", "p"))
  expect carried("p", "2198-12-31") == ""
  expect experience_of("p", "2198-12-31").json_at("inherited") == "[]"
  expect analyst().get("/entities/o/holders?as_of=2198-12-31").json_at("ended") == "null"

  earlier = analyst().post("/changes", acquisition("2025-01-01", "o", "q"))
  expect earlier.status() == 409
  expect earlier.text_at("error") == "change_after_end" and earlier.text_at("entity") == "o"

  expect carried("p", "2199-01-01") == half and carried("o", "2199-01-01") == ""
  expect years_at(experience_of("o", "2199-01-01"), "inherited.0.years") == half
}

fn list_with_odd_parameters() {
  for (list, size) in [("entities", 5), ("changes", 3)] {
    for limit in [0, 201] {
      expect invalid_field(analyst().get("/{list}?limit={limit}")) == "limit"
    }

    for query in ["limit=200", "from=nonsense", "colour=red"] {
      page = analyst().get("/{list}?{query}")
      expect page.int_at("{list}.size") == size and page.json_at("next") == "null"
    }
  }
}

fn named(name: Str) -> Text { json.object().put("name", name).finish() }

fn send_the_longest_id_name_and_body() {
  path = "/entities/{"a".repeat(64)}"
  expect analyst().put(path, named("é".repeat(200))).status() == 201
  expect invalid_field(analyst().put(path, named("é".repeat(201)))) == "name"

  expect analyst().delete("/entities/q").status() == 405
  expect analyst().put("/entities/q", named("Q").pad_end(65_536)).status() == 200
  expect analyst().put("/entities/q", named("R").pad_end(65_537)).status() == 413
  expect analyst().get("/entities/q").text_at("name") == "Q"
}

fn sale_to_q(date: Str) -> Text { partial_sale(date, "n", [("n", 90), ("q", 10)]) }

fn repeat_a_request_with_its_key() {
  client = analyst().with_header("idempotency-key", "sale")
  sale = sale_to_q("2024-09-01")
  first = client.post("/changes", sale)
  kill()
  start([])
  again = client.post("/changes", sale)
  expect (first.status(), again.status()) == (201, 201) and again.body == first.body

  altered = client.post("/changes", sale_to_q("2024-09-02"))
  expect altered.status() == 409 and altered.text_at("error") == "key_reused"

  // Each analyst has their own keys.
  second = colleague().with_header("idempotency-key", "sale").post("/changes", sale)
  expect second.status() == 409 and second.text_at("error") == "duplicate_change"
  expect carried("q", end_of_2024) == "2023 50.00 5.00"
}
