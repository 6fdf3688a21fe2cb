import tasks
import server/scenarios { Reply }
import ./fern { add_fern_gale_and_ivy, end_of_2024, sale_of_all, sale_to_gale }
import ./scenes {
  acquisition, add_change, add_entity, analyst, carried, colleague, experience_of, invalid_field,
  listed_ids, merger, new_start, partial_sale, with_last_year, with_server,
}

with scenarios

test "a sale whose seller keeps no share can't have a last year, whatever the year" {
  with_server(() => {
    add_fern_gale_and_ivy()
    sale = sale_of_all("2024-01-15")
    for year in ["2023", "2030"] {
      expect invalid_field(analyst().post("/changes", with_last_year(sale, year))) == "last_year"
    }

    expect listed_ids().is_empty()
    path = "/changes/{add_change(with_last_year(sale, "null"))}"
    expect invalid_field(analyst().put(path, with_last_year(sale, "2023"))) == "last_year"
    expect carried("gale", end_of_2024) == "2023 250000.00 45000.00, 2024 350000.00 200000.00"
    expect analyst().delete(path).status() == 204
  })
}

test "a correction can't take away the seller's share, and keep the last year" {
  with_server(() => {
    add_fern_gale_and_ivy()
    path = "/changes/{add_change(sale_to_gale("2024-07-01", last_year: "2023"))}"
    expect carried("gale", end_of_2024) == "2023 150000.00 27000.00"
    corrected = with_last_year(sale_of_all("2024-07-01"), "2023")
    expect invalid_field(analyst().put(path, corrected)) == "last_year"
    expect carried("gale", end_of_2024) == "2023 150000.00 27000.00"
  })
}

// Returns the id of the sale that a refused one repeats.
fn repeated(reply: Reply) -> Text {
  expect reply.status() == 409
  expect reply.text_at("error") == "duplicate_change" and reply.text_at("entity") == "fern"
  reply.text_at("change")
}

test "a sale isn't recorded twice, however its shares are written and whatever its last year" {
  with_server(() => {
    add_fern_gale_and_ivy()
    id = add_change(sale_to_gale("2024-07-01", last_year: "2023"))
    for shares in [`{"gale":30.00,"fern":70}`, `{"fern":70.0,"gale":30}`] {
      sale =
        `{"date":"2024-07-01","rule":"partial_sale","predecessor":"fern","shares":` + shares + "}"
      for change in [sale, with_last_year(sale, "2022"), with_last_year(sale, "2023")] {
        expect repeated(colleague().post("/changes", change)) == id
      }
    }

    expect listed_ids() == [id] and carried("gale", end_of_2024) == "2023 150000.00 27000.00"
    expect analyst().delete("/changes/{id}").status() == 204
    _ = add_change(sale_to_gale("2024-07-01", last_year: "2023"))
  })
}

test "a correction can't repeat another sale, but may repeat the one that it corrects" {
  with_server(() => {
    add_fern_gale_and_ivy()
    sale = sale_to_gale("2024-07-01", last_year: "2023")
    (id, next_day) = (add_change(sale), add_change(sale_to_gale("2024-07-02", last_year: "2023")))
    expect carried("gale", end_of_2024) == "2023 255000.00 45900.00"
    expect repeated(analyst().put("/changes/{next_day}", sale)) == id
    expect analyst().get("/changes/{next_day}").text_at("date") == "2024-07-02"
    expect analyst().put("/changes/{id}", sale).status() == 200
    expect analyst().delete("/changes/{next_day}").status() == 204
  })
}

test "a sale with another buyer, other shares or another seller isn't a repeat" {
  with_server(() => {
    add_fern_gale_and_ivy()
    _ = add_change(sale_to_gale("2024-07-01", last_year: "2023"))
    _ = add_change(partial_sale("2024-07-01", "fern", [("fern", 70), ("ivy", 30)]))
    _ = add_change(partial_sale("2024-07-01", "fern", [("fern", 30), ("gale", 70)]))
    _ = add_change(partial_sale("2024-07-01", "fern", [("fern", 70.01), ("gale", 29.99)]))
    _ = add_change(partial_sale("2024-07-01", "gale", [("fern", 70), ("gale", 30)]))
  })
}

test "other refusals come before that of a repeat, and an idempotency key gets its first reply" {
  with_server(() => {
    add_fern_gale_and_ivy()
    client = analyst().with_header("idempotency-key", "sale")
    sale = sale_to_gale("2024-07-01", last_year: "2023")
    first = client.post("/changes", sale)
    again = client.post("/changes", sale)
    expect (first.status(), again.status()) == (201, 201) and again.body == first.body

    last = sale_of_all("2024-10-15")
    _ = add_change(last)
    expect invalid_field(analyst().post("/changes", with_last_year(last, "1899"))) == "last_year"
    expect analyst().post("/changes", last).text_at("error") == "change_after_end"
  })
}

test "when two analysts enter the same sale at once, it's charged once" {
  with_server(() => {
    add_fern_gale_and_ivy()
    sale = sale_to_gale("2024-07-01", last_year: "2023")
    statuses = simulate(only: [], () => tasks.map_index(2, i => {
      [analyst(), colleague()][i].post("/changes", sale).status()
    }))

    expect statuses.sorted() == [201, 409]
    expect carried("gale", end_of_2024) == "2023 150000.00 27000.00"
  })
}

test "under every rule, a change's date is from 1900 to 2199" {
  with_server(() => {
    add_fern_gale_and_ivy()
    id = add_change(sale_to_gale("2024-07-01", last_year: "2023"))
    for date in ["0224-07-01", "1899-12-31", "2200-01-01"] {
      for change in [
        sale_to_gale(date, last_year: "2023"),
        acquisition(date, "ivy", "gale"),
        merger(date, ["ivy", "unknown"], "gale"),
        new_start(date, "ivy", "gale"),
      ] {
        expect invalid_field(analyst().post("/changes", change)) == "date"
        expect invalid_field(analyst().put("/changes/{id}", change)) == "date"
      }

      expect experience_of("gale", date).status() == 200
    }

    expect listed_ids() == [id] and carried("gale", end_of_2024) == "2023 150000.00 27000.00"
    for date in ["1900-01-01", "2199-12-31"] {
      accepted = add_change(sale_to_gale(date, last_year: "2023"))
      expect analyst().delete("/changes/{accepted}").status() == 204
    }
  })
}
