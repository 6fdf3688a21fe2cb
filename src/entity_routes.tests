import server/scenarios { anonymous, kill, start }
import ./scenes { add_entity, analyst, report, with_server, years_at }

with scenarios

test "an entity is registered once, and is still there after a crash" {
  with_server(() => {
    expect analyst().put("/entities/acme", `{"name":"Acme"}`).status() == 201
    kill()
    start([])
    renamed = analyst().put("/entities/acme", `{"name":"Acme Tools"}`)
    expect renamed.status() == 200 and renamed.body == `{"id":"acme","name":"Acme Tools","own":[]}`
  })
}

test "an entity needs a well-formed id and a name" {
  with_server(() => {
    for id in ["Acme", "a%20b", "a".repeat(65)] {
      expect analyst().put("/entities/{id}", `{"name":"Acme"}`).status() == 400
    }

    expect analyst().put("/entities/acme", `{"name":" "}`).status() == 400
  })
}

test "only an analyst can register an entity" {
  with_server(() => {
    expect anonymous().put("/entities/acme", `{"name":"Acme"}`).status() == 401
  })
}

test "years are reported, replaced and removed, and a new name keeps them" {
  with_server(() => {
    add_entity("acme", [(2023, "200", "0"), (2021, "50", "1"), (2022, "100", "5")])
    expect report("acme", 2022, "100.10", "7.25").status() == 200
    expect analyst().delete("/entities/acme/years/2021").status() == 204
    expect analyst().delete("/entities/acme/years/2021").status() == 404
    expect analyst().put("/entities/acme", `{"name":"Acme Tools"}`).status() == 200
    expect years_at(analyst().get("/entities/acme"), "own") == "2022 100.10 7.25, 2023 200.00 0.00"
  })
}

test "figures are whole cents from nothing to 100 billion, for a known entity and a likely year" {
  with_server(() => {
    add_entity("acme", [(2022, "100000000000", "0")])
    for amount in ["-0.01", "1.005", "100000000000.01"] {
      expect report("acme", 2022, amount, "0").status() == 400
      expect report("acme", 2022, "0", amount).status() == 400
    }

    expect report("acme", 22, "1", "0").status() == 404
    expect report("nobody", 2022, "1", "0").status() == 404
  })
}

test "entities are listed in pages, by id" {
  with_server(() => {
    for id in ["c", "a", "b"] { add_entity(id) }
    first = analyst().get("/entities?limit=2")
    expect first.int_at("entities.size") == 2 and first.text_at("entities.0.id") == "a"
    second = analyst().get("/entities?limit=2&from={first.text_at("next")}")
    expect second.text_at("entities.0.id") == "c" and second.json_at("next") == "null"
  })
}
