// Two analysts who correct the same change, each from the copy that they last read.
import random
import tasks
import server/scenarios { Reply, TestClient, kill, start }
import ./fern { add_fern_gale_and_ivy, end_of_2024, sale_to_gale }
import ./scenes {
  acquisition, add_change, add_entity, analyst, carried, colleague, merger, new_start, partial_sale,
  report, with_server,
}

with scenarios

const sale_date = "2024-07-01"

// Returns the path of a sale of 30%, up to 2023.
fn set_up() -> Text {
  add_fern_gale_and_ivy()
  "/changes/{add_change(sale_to_gale(sale_date, 30, "2023"))}"
}

fn etag_at(path: Str) -> Text { analyst().get(path).header("etag") }

fn if_match(client: TestClient, etag: Str) -> TestClient { client.with_header("if-match", etag) }

test "a correction or withdrawal from an old copy is refused" {
  with_server(() => {
    path = set_up()
    etag = etag_at(path)
    expect colleague().get(path).header("etag") == etag
    expect analyst().put("/entities/gale", `{"name":"Gale"}`).status() == 200
    kill()
    start([])
    expect etag_at(path) == etag

    first = if_match(analyst(), etag).put(path, sale_to_gale(sale_date, 30, "2022"))
    expect first.status() == 200 and first.header("etag") != etag
    second = sale_to_gale(sale_date, 40, "2023")
    expect if_match(colleague(), etag).put(path, second).status() == 412
    expect if_match(colleague(), etag).delete(path).status() == 412
    expect carried("gale", end_of_2024) == ""

    expect if_match(colleague(), etag_at(path)).put(path, second).status() == 200
    expect carried("gale", end_of_2024) == "2023 200000.00 36000.00"
    expect analyst().delete(path).status() == 204
  })
}

test "of two corrections that are sent at once with one ETag, just one is made" {
  with_server(() => {
    path = set_up()
    etag = etag_at(path)
    statuses = simulate(only: [], () => tasks.map_index(2, i => {
      client = if_match([analyst(), colleague()][i], etag)
      client.put(path, sale_to_gale(sale_date, 40 + 10 * i, "2023")).status()
    }))

    expect statuses.sorted() == [200, 412]
    expect carried("gale", end_of_2024)
      == if statuses[0] == 200 { "2023 200000.00 36000.00" } else { "2023 250000.00 45000.00" }
  })
}

test "a repeated idempotency key gets its first reply and ETag, though its If-Match is now old" {
  with_server(() => {
    path = set_up()
    client = if_match(analyst(), etag_at(path)).with_header("idempotency-key", "correction")
    for _ in 0..2 {
      reply = client.put(path, sale_to_gale(sale_date, 40, "2023"))
      expect reply.status() == 200 and reply.header("etag") == etag_at(path)
    }
  })
}

test "If-Match may be a list or a star, and is checked after 400 and 404 but before 409" {
  with_server(() => {
    path = set_up()
    (etag, sale) = (etag_at(path), sale_to_gale(sale_date, 30, "2023"))
    for header in ["*", "\"other\", {etag}"] {
      expect if_match(analyst(), header).put(path, sale).status() == 200
    }

    for header in [" ", ",", "\"\"", "W/{etag}", etag.replace("\"", "")] {
      expect if_match(analyst(), header).put(path, sale).status() == 412
    }

    stale = if_match(analyst(), "\"other\"")
    expect stale.put(path, sale.replace(`"fern":`, `"ivy":`)).status() == 400
    expect stale.put("/changes/none", sale).status() == 404
    expect stale.delete("/changes/none").status() == 404
    expect stale.put(path, sale.replace("gale", "unknown")).status() == 412
  })
}

test "without If-Match the later write wins, whatever other conditions it has" {
  with_server(() => {
    path = set_up()
    client = analyst().with_header("if-none-match", "*")
    expect client.put(path, sale_to_gale(sale_date, 40, "2023")).status() == 200
    expect client.get(path).status() == 200
    expect client.delete(path).status() == 204
  })
}

// For each part of a change, two of these differ in that alone.
fn versions() -> List<Text> {
  [
    sale_to_gale(sale_date, 30, "null"),
    sale_to_gale(sale_date, 30, "2022"),
    sale_to_gale(sale_date, 30, "2023"),
    sale_to_gale(sale_date, 31, "null"),
    partial_sale("2024-07-02", "fern", [("fern", 70), ("gale", 30)]),
    partial_sale(sale_date, "fern", [("gale", 30), ("fern", 70)]),
    partial_sale(sale_date, "fern", [("fern", 70), ("ivy", 30)]),
    partial_sale(sale_date, "gale", [("fern", 70), ("gale", 30)]),
    acquisition(sale_date, "fern", "gale"),
    acquisition(sale_date, "fern", "ivy"),
    acquisition(sale_date, "gale", "ivy"),
    new_start(sale_date, "fern", "gale"),
    merger(sale_date, ["gale", "fern"], "ivy"),
    merger(sale_date, ["gale", "hill"], "ivy"),
  ]
}

data Seen { body: Text, etag: Text }

// Checks that it has the same ETag as every earlier reply with the same body, and as no other.
fn see(edit history: List<Seen>, reply: Reply) -> Seen {
  seen = Seen { body: reply.body, etag: reply.header("etag") }
  expect history.all(earlier => (earlier.body == seen.body) == (earlier.etag == seen.etag))
  history.push(seen)
  seen
}

// It has the server replay the change, but doesn't alter it.
fn write_elsewhere(edit rng: random.Rng) {
  expect report("fern", 2023, "{rng.below(1000)}", "0").status() == 200
  id = add_change(partial_sale("2024-01-01", "hill", [("hill", 50), ("fern", 50)]))
  expect analyst().delete("/changes/{id}").status() == 204
}

test "a write with If-Match is made just when the change is as its analyst last saw it" (
  seed: u64,
) {
  set_time_limit(5m)
  with_server(() => {
    for id in ["fern", "gale", "hill", "ivy"] { add_entity(id) }
    (clients, changes) = ([analyst(), colleague()], versions())
    recorded = analyst().post("/changes", changes[0])
    path = "/changes/{recorded.text_at("id")}"
    var rng = random.new(seed), history = List<Seen>()
    var stored = see(edit history, recorded)
    var copies = List.filled(2, stored)
    for _ in 0..30 {
      (who, change) = (rng.below(2), changes[rng.below(changes.size)])
      (client, is_current) = (if_match(clients[who], copies[who].etag), copies[who] == stored)
      match rng.below(10) {
        0 => start([])
        1 => write_elsewhere(edit rng)
        2 => stored = see(edit history, clients[who].put(path, change))
        3 | 4 => copies[who] = see(edit history, clients[who].get(path))
        5 if not is_current => expect client.delete(path).status() == 412
        else => {
          reply = client.put(path, change)
          expect reply.status() == if is_current { 200 } else { 412 }
          if is_current {
            stored = see(edit history, reply)
            copies[who] = stored
          }
        }
      }

      expect see(edit history, analyst().get(path)) == stored
    }

    expect if_match(analyst(), stored.etag).delete(path).status() == 204
  })
}
