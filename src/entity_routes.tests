import server/scenarios { anonymous, kill, start }
import ./scenes { analyst, with_server }

with scenarios

test "an entity is registered once, and is still there after a crash" {
  with_server(() => {
    expect analyst().put("/entities/acme", `{"name":"Acme"}`).status() == 201
    kill()
    start([])
    renamed = analyst().put("/entities/acme", `{"name":"Acme Tools"}`)
    expect renamed.status() == 200 and renamed.body == `{"id":"acme","name":"Acme Tools"}`
  })
}

test "an entity needs a well-formed id and a name" {
  with_server(() => {
    for id in ["Acme", "a%20b", "a".repeat(65)] {
      expect analyst().put("/entities/{id}", `{"name":"Acme"}`).status() == 400
    }

    expect analyst().put("/entities/acme", `{"name":" "}`).status() == 400
  })
}

test "only an analyst can register an entity" {
  with_server(() => {
    expect anonymous().put("/entities/acme", `{"name":"Acme"}`).status() == 401
  })
}
