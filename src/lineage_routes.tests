import json
import tasks
import server/scenarios { Reply, anonymous, kill, start }
import ./experience { Figures }
import ./fern { end_of_2024, sale_to_gale }
import ./lineage { Drop, Item }
import ./old_release { add_old_change, with_upgraded_server }
import ./scenes {
  acquisition, add_change, add_entity, analyst, carried, experience_of, merger, new_start,
  partial_sale, report, with_last_year, with_server, years_at,
}

with scenarios

fn sources(id: Str, query: Str) -> Reply { analyst().get("/entities/{id}/sources?{query}") }

fn holders(id: Str, query: Str) -> Reply { analyst().get("/entities/{id}/holders?{query}") }

// The letters that these tests call changes by, under the changes' ids.
type Letters = Map<Text, Text>

fn record(edit letters: Letters, letter: Str, change: Str) { letters[add_change(change)] = letter }

fn brief(total: Figures) -> Text {
  "{total.payroll.text().without_trailing_zeros()}/{total.losses.text().without_trailing_zeros()}"
}

// Shortens an answer to the form "acme [S M] 100/5, bolt [M] 20/0 = 120/5".
fn outline(reply: Reply, letters: Letters, list: Str = "sources") -> Text {
  items = json.decode<List<Item>>(reply.json_at(list)).map(item => {
    "{item.entity} [{item.through.map(id => letters[id]).join(" ")}] {brief(item.total)}"
  })

  "{items.join(", ")} = {brief(json.decode<Figures>(reply.json_at("total")))}"
}

// The same for holders, as in "ended null, dropped [N 20/0], held by acme [S] 100/5 = 120/5".
fn whereabouts(reply: Reply, letters: Letters) -> Text {
  drops = json.decode<List<Drop>>(reply.json_at("dropped"))
  dropped = drops.map(drop => "{letters[drop.change]} {brief(drop.total)}").join(", ")
  ended = reply.json_at("ended").trim_chars("\"")
  "ended {ended}, dropped [{dropped}], held by {outline(reply, letters, "holders")}"
}

fn sell_acme_and_merge_bolt() -> Letters {
  add_entity("acme", [(2022, "400000", "10000"), (2023, "500000", "90000")])
  add_entity("bolt", [(2023, "200000", "0")])
  add_entity("core", [(2023, "100000", "5000")])
  add_entity("dune")
  for (id, name) in [("acme", "Acme Tools"), ("bolt", "Bolt"), ("core", "Core")] {
    expect analyst().put("/entities/{id}", json.object().put("name", name).finish()).status() == 200
  }

  var letters = Letters()
  record(edit letters, "S", partial_sale("2024-01-01", "acme", [("acme", 70), ("bolt", 30)]))
  record(edit letters, "M", merger("2024-07-01", ["bolt", "core"], "dune"))
  letters
}

fn with_letters(body: Str, letters: Letters) -> Text {
  var text = Text(body)
  for id, letter in letters { text = text.replace(id, letter) }
  text
}

test "sources name everyone whose history an entity carries, and the changes that brought it" {
  with_server(() => {
    letters = sell_acme_and_merge_bolt()
    expect with_letters(sources("dune", "as_of=2024-07-01").body, letters)
      == `{"entity":"dune","as_of":"2024-07-01","sources":[`
        + `{"entity":"acme","name":"Acme Tools","through":["S","M"],`
        + `"years":[{"year":2022,"payroll":120000.00,"losses":3000.00},`
        + `{"year":2023,"payroll":150000.00,"losses":27000.00}],`
        + `"total":{"payroll":270000.00,"losses":30000.00}},`
        + `{"entity":"bolt","name":"Bolt","through":["M"],`
        + `"years":[{"year":2023,"payroll":200000.00,"losses":0.00}],`
        + `"total":{"payroll":200000.00,"losses":0.00}},`
        + `{"entity":"core","name":"Core","through":["M"],`
        + `"years":[{"year":2023,"payroll":100000.00,"losses":5000.00}],`
        + `"total":{"payroll":100000.00,"losses":5000.00}}],`
        + `"total":{"payroll":570000.00,"losses":35000.00}}`
  })
}

test "sources go by the date and the rating period" {
  with_server(() => {
    letters = sell_acme_and_merge_bolt()
    expect outline(sources("dune", "as_of=2024-06-30"), letters) == " = 0/0"
    expect outline(sources("bolt", "as_of=2024-06-30"), letters)
      == "acme [S] 270000/30000, bolt [] 200000/0 = 470000/30000"
    expect outline(sources("bolt", "as_of=2024-07-01"), letters) == " = 0/0"
    expect outline(sources("dune", "as_of=2024-07-01&last_year=2022"), letters)
      == "acme [S M] 120000/3000 = 120000/3000"
    expect sources("dune", "").text_at("as_of") == "2027-03-01"
  })
}

test "holders say where an entity's own years are, and what a new start dropped" {
  with_server(() => {
    var letters = sell_acme_and_merge_bolt()
    before = sources("dune", "as_of=2024-07-01")
    record(edit letters, "N", new_start("2025-03-01", "acme", "dune"))
    expect whereabouts(holders("acme", "first_year=2023&as_of=2025-02-28"), letters)
      == "ended null, dropped [], held by acme [S] 350000/63000, dune [S M] 150000/27000"
        + " = 500000/90000"
    expect with_letters(holders("acme", "first_year=2023&as_of=2025-03-01").body, letters)
      == `{"entity":"acme","as_of":"2025-03-01","ended":"2025-03-01","holders":[`
        + `{"entity":"dune","name":"A business","through":["S","M"],`
        + `"years":[{"year":2023,"payroll":150000.00,"losses":27000.00}],`
        + `"total":{"payroll":150000.00,"losses":27000.00}}],`
        + `"dropped":[{"change":"N",`
        + `"years":[{"year":2023,"payroll":350000.00,"losses":63000.00}],`
        + `"total":{"payroll":350000.00,"losses":63000.00}}],`
        + `"total":{"payroll":500000.00,"losses":90000.00}}`
    expect sources("dune", "as_of=2025-03-01").json_at("sources") == before.json_at("sources")

    // Bolt's answer leaves out what it inherited from Acme, and Dune has reported nothing.
    expect whereabouts(holders("bolt", ""), letters)
      == "ended 2024-07-01, dropped [], held by dune [M] 200000/0 = 200000/0"
    expect whereabouts(holders("dune", ""), letters) == "ended null, dropped [], held by  = 0/0"
  })
}

test "holders follow a correction, a late report and a withdrawal, and outlast a restart" {
  with_server(() => {
    var letters = sell_acme_and_merge_bolt()
    record(edit letters, "N", new_start("2025-03-01", "acme", "dune"))
    [sale, _, closure] = letters.keys() else panic("three changes were recorded")
    corrected = partial_sale("2024-01-01", "acme", [("acme", 60), ("bolt", 40)])
    expect analyst().put("/changes/{sale}", corrected).status() == 200
    expect report("acme", 2023, "500000", "120000").status() == 200

    query = "first_year=2023&as_of=2025-03-01"
    reply = holders("acme", query)
    expect whereabouts(reply, letters)
      == "ended 2025-03-01, dropped [N 300000/72000], held by dune [S M] 200000/48000"
        + " = 500000/120000"
    kill()
    start([])
    expect holders("acme", query).body == reply.body

    expect analyst().delete("/changes/{closure}").status() == 204
    expect whereabouts(holders("acme", query), letters)
      == "ended null, dropped [], held by acme [S] 300000/72000, dune [S M] 200000/48000"
        + " = 500000/120000"
  })
}

test "drops are in order of effect, whoever held the figures, and an empty one is left out" {
  with_server(() => {
    add_entity("a", [(2022, "0.01", "10")])
    for id in ["b", "c", "d", "fresh"] { add_entity(id) }
    var letters = Letters()
    record(edit letters, "S", partial_sale("2023-01-01", "a", [
      ("b", 70),
      ("c", 29.99),
      ("d", 0.01),
    ]))
    record(edit letters, "B", new_start("2025-01-01", "b", "fresh"))
    record(edit letters, "C", new_start("2024-01-01", "c", "fresh"))
    record(edit letters, "D", new_start("2024-01-01", "d", "fresh"))
    expect whereabouts(holders("a", ""), letters)
      == "ended 2023-01-01, dropped [C 0/3, B 0.01/7], held by  = 0.01/10"
  })
}

test "a new start leaves its successor what it had bought earlier" {
  with_server(() => {
    add_entity("a", [(2022, "100", "100")])
    add_entity("b")
    var letters = Letters()
    record(edit letters, "S", partial_sale("2023-01-01", "a", [("a", 1), ("b", 99)]))
    record(edit letters, "N", new_start("2024-01-01", "a", "b"))
    expect outline(sources("b", ""), letters) == "a [S] 99/99 = 99/99"
    expect whereabouts(holders("a", ""), letters)
      == "ended 2024-01-01, dropped [N 1/1], held by b [S] 99/99 = 100/100"
  })
}

test "queries that race a correction see all of it or none of it" {
  with_server(() => {
    letters = sell_acme_and_merge_bolt()
    corrected = partial_sale("2024-01-01", "acme", [("acme", 60), ("bolt", 40)])
    replies = simulate(only: [], () => tasks.map_index(3, i => match i {
      0 => sources("dune", "last_year=2022")
      1 => analyst().put("/changes/{letters.key_at(0)}", corrected)
      else => holders("acme", "last_year=2022")
    }))

    expect replies[1].status() == 200
    expect outline(replies[0], letters) is "acme [S M] 120000/3000 = 120000/3000"
      | "acme [S M] 160000/4000 = 160000/4000"
    expect outline(
      replies[2],
      letters,
      "holders",
    ) is "acme [S] 280000/7000, dune [S M] 120000/3000 = 400000/10000"
      | "acme [S] 240000/6000, dune [S M] 160000/4000 = 400000/10000"
  })
}

test "a year that hasn't begun isn't listed" {
  with_server(() => {
    add_entity("a", [(2023, "1", "0"), (2024, "2", "0")])
    expect outline(holders("a", "as_of=2023-12-31"), Letters(), "holders") == "a [] 1/0 = 1/0"
    expect outline(holders("a", "as_of=2024-01-01"), Letters(), "holders") == "a [] 3/0 = 3/0"
    expect outline(holders("a", "as_of=0001-01-01"), Letters(), "holders") == " = 0/0"
    expect outline(sources("a", "as_of=2023-12-31"), Letters()) == "a [] 1/0 = 1/0"
  })
}

fn merge_and_halve() -> Letters {
  for id in ["p", "q", "r"] { add_entity(id, [(2023, "100000000000", "100.01")]) }
  for id in ["x", "y", "z", "w"] { add_entity(id) }
  var letters = Letters()
  record(edit letters, "K", merger("2024-01-01", ["p", "q"], "r"))
  record(edit letters, "L", partial_sale("2024-02-01", "r", [("y", 50), ("x", 50)]))
  letters
}

test "a sale's odd cents are drawn from the sources, and come together again in a merger" {
  with_server(() => {
    var letters = merge_and_halve()
    expect carried("x", "2024-02-01") == "2023 150000000000.00 150.02"
    expect outline(sources("x", "as_of=2024-02-01"), letters)
      == "p [K L] 50000000000/50.01, q [K L] 50000000000/50.01, r [L] 50000000000/50"
        + " = 150000000000/150.02"
    expect outline(sources("y", "as_of=2024-02-01"), letters)
      == "p [K L] 50000000000/50, q [K L] 50000000000/50, r [L] 50000000000/50.01"
        + " = 150000000000/150.01"
    expect outline(holders("r", "as_of=2024-02-01"), letters, "holders")
      == "x [L] 50000000000/50, y [L] 50000000000/50.01 = 100000000000/100.01"

    record(edit letters, "J", merger("2024-03-01", ["x", "y"], "z"))
    record(edit letters, "V", new_start("2024-04-01", "z", "w"))
    expect outline(sources("z", "as_of=2024-03-01"), letters)
      == "p [K L J] 100000000000/100.01, q [K L J] 100000000000/100.01, r [L J] 100000000000/100.01"
        + " = 300000000000/300.03"
    expect outline(sources("w", "as_of=2024-04-01"), letters) == " = 0/0"
    expect whereabouts(holders("p", "as_of=2024-04-01"), letters)
      == "ended 2024-01-01, dropped [V 100000000000/100.01], held by  = 100000000000/100.01"
  })
}

test "a change is listed only if it moved some of the listed cents" {
  with_server(() => {
    add_entity("a", [(2021, "0", "0"), (2022, "0.01", "0"), (2023, "10", "0")])
    for id in ["b", "c"] { add_entity(id) }
    var letters = Letters()
    record(edit letters, "S", partial_sale("2023-01-01", "a", [("a", 60), ("b", 40)]))
    record(edit letters, "B", acquisition("2024-01-01", "b", "c"))
    record(edit letters, "A", acquisition("2024-01-01", "a", "c"))
    expect outline(sources("c", ""), letters) == "a [S A] 10.01/0 = 10.01/0"
    expect sources("c", "").int_at("sources.0.years.size") == 2
    expect outline(sources("c", "first_year=2023"), letters) == "a [A] 10/0 = 10/0"
    expect outline(sources("c", "last_year=2021"), letters) == " = 0/0"
  })
}

const sale_date = "2024-01-15"

// The sale stops at 2023, and Fern then has a bad year.
fn sell_to_gale() -> Letters {
  add_entity("fern", [(2023, "500000", "90000")])
  add_entity("gale")
  var letters = Letters()
  record(edit letters, "T", sale_to_gale(sale_date, last_year: "2023"))
  expect report("fern", 2024, "700000", "400000").status() == 200
  letters
}

fn first_inherited(id: Str) -> Text {
  years_at(experience_of(id, end_of_2024), "inherited.0.years")
}

fn expect_2023_alone_is_divided(letters: Letters) {
  expect carried("gale", end_of_2024) == "2023 150000.00 27000.00"
  expect carried("fern", end_of_2024) == "2023 350000.00 63000.00, 2024 700000.00 400000.00"
  expect first_inherited("gale") == "2023 150000.00 27000.00"
  expect first_inherited("fern") == "2023 350000.00 63000.00"
  expect outline(holders("fern", "as_of={end_of_2024}"), letters, "holders")
    == "fern [T] 1050000/463000, gale [T] 150000/27000 = 1200000/490000"
  expect outline(holders("fern", "as_of={end_of_2024}&first_year=2024"), letters, "holders")
    == "fern [] 700000/400000 = 700000/400000"
}

test "a sale divides the years up to its last, which a correction can remove, alter or add" {
  with_server(() => {
    letters = sell_to_gale()
    path = "/changes/{letters.key_at(0)}"
    expect_2023_alone_is_divided(letters)

    for change in [sale_to_gale(sale_date), sale_to_gale(sale_date, last_year: "2030")] {
      reply = analyst().put(path, change)
      expect reply.status() == 200 and reply.contains("last_year") == change.contains("last_year")
      expect carried("gale", end_of_2024) == "2023 150000.00 27000.00, 2024 210000.00 120000.00"
    }

    expect analyst().put(path, sale_to_gale(sale_date, last_year: "2022")).status() == 200
    expect carried("gale", end_of_2024) == "" and first_inherited("gale") == ""

    expect analyst().put(path, sale_to_gale(sale_date, last_year: "2023")).status() == 200
    kill()
    start([])
    expect analyst().get(path).int_at("last_year") == 2023
    expect_2023_alone_is_divided(letters)
  })
}

test "a sale leaves alone the later years that were inherited, and the next sale divides them" {
  with_server(() => {
    var letters = sell_to_gale()
    add_entity("hill", [(2023, "100000", "0.03"), (2024, "4000", "1000")])
    purchase = acquisition("2024-01-10", "hill", "fern")
    record(edit letters, "A", purchase)
    expect carried("gale", end_of_2024) == "2023 180000.00 27000.01"
    expect outline(sources("gale", "as_of={end_of_2024}"), letters)
      == "fern [T] 150000/27000, hill [A T] 30000/0.01 = 180000/27000.01"
    expect carried("fern", end_of_2024) == "2023 420000.00 63000.02, 2024 704000.00 401000.00"
    expect outline(holders("hill", "as_of={end_of_2024}&first_year=2024"), letters, "holders")
      == "fern [A] 4000/1000 = 4000/1000"

    add_entity("ivy")
    record(edit letters, "U", partial_sale("2025-01-01", "fern", [("fern", 50), ("ivy", 50)]))
    expect_ivy_has_half(letters)

    // A correction that's refused changes none of that.
    [sale_id, purchase_id, _] = letters.keys() else panic("three changes were recorded")
    for last_year in ["1899", "2200", "2023.5", `"soon"`] {
      corrected = sale_to_gale(sale_date, last_year: last_year)
      expect analyst().put("/changes/{sale_id}", corrected).status() == 400
    }

    expect analyst().put("/changes/{purchase_id}", with_last_year(purchase, "2023")).status() == 400
    expect_ivy_has_half(letters)
  })
}

fn expect_ivy_has_half(letters: Letters) {
  expect carried("ivy", "2025-01-01") == "2023 210000.00 31500.01, 2024 352000.00 200500.00"
  expect outline(sources("ivy", "as_of=2025-01-01&first_year=2024"), letters)
    == "fern [U] 350000/200000, hill [A U] 2000/500 = 352000/200500"
}

test "an older release's seller that kept no share still holds the years after the sale's last" {
  with_upgraded_server(() => {
    add_entity("a", [(2023, "100", "10"), (2024, "60", "6")])
    for id in ["b", "c"] { add_entity(id) }
    var letters = Letters()
    sale = partial_sale("2024-07-01", "a", [("b", 50), ("c", 50)])
    letters[add_old_change(with_last_year(sale, "2023"))] = "S"
    expect carried("a", end_of_2024) == "2024 60.00 6.00"
    expect carried("b", end_of_2024) == "2023 50.00 5.00"
    expect outline(sources("a", ""), letters) == "a [] 60/6 = 60/6"
    expect whereabouts(holders("a", ""), letters)
      == "ended 2024-07-01, dropped [], held by a [] 60/6, b [S] 50/5, c [S] 50/5 = 160/16"
    expect analyst().post("/changes", acquisition("2025-01-01", "a", "b")).status() == 409
  })
}

test "a bad parameter, an unknown entity and a stranger are refused" {
  with_server(() => {
    add_entity("a")
    refused = [
      "first_year=2024&last_year=2023",
      "first_year=1899",
      "last_year=2200",
      "last_year=soon",
      "first_year=",
      "asof=2024-07-01",
      "as_of=",
      "as_of=2027-02-30",
    ]

    for route in ["sources", "holders"] {
      path = "/entities/a/{route}"
      for query in refused { expect analyst().get("{path}?{query}").status() == 400 }
      expect analyst().get("{path}?first_year=1900&last_year=1900").status() == 200
      expect analyst().get("{path}?first_year=2199&last_year=2199").status() == 200
      expect analyst().get("/entities/b/{route}").status() == 404
      expect anonymous().get(path).status() == 401
    }
  })
}
