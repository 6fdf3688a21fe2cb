import server/scenarios { Reply }
import ./scenes {
  add_change, add_entity, analyst, carried, listed_ids, partial_sale, with_last_year, with_server,
}

with scenarios

const end_of_2024 = "2024-12-31"

fn add_businesses() {
  add_entity("fern", [(2023, "500000", "90000"), (2024, "700000", "400000")])
  for id in ["gale", "ivy"] { add_entity(id) }
}

fn sale_of_all(date: Str) -> Text { partial_sale(date, "fern", [("gale", 50), ("ivy", 50)]) }

fn sale_to_gale(date: Str) -> Text {
  with_last_year(partial_sale(date, "fern", [("fern", 70), ("gale", 30)]), "2023")
}

fn invalid_field(reply: Reply) -> Text {
  expect reply.status() == 400
  reply.text_at("field")
}

test "a sale whose seller keeps no share can't have a last year, whatever the year" {
  with_server(() => {
    add_businesses()
    sale = sale_of_all("2024-01-15")
    for year in ["2023", "2030"] {
      expect invalid_field(analyst().post("/changes", with_last_year(sale, year))) == "last_year"
    }

    expect listed_ids().is_empty()
    path = "/changes/{add_change(with_last_year(sale, "null"))}"
    expect invalid_field(analyst().put(path, with_last_year(sale, "2023"))) == "last_year"
    expect carried("gale", end_of_2024) == "2023 250000.00 45000.00, 2024 350000.00 200000.00"
    expect analyst().delete(path).status() == 204
  })
}

test "a correction can't take away the seller's share, and keep the last year" {
  with_server(() => {
    add_businesses()
    path = "/changes/{add_change(sale_to_gale("2024-07-01"))}"
    expect carried("gale", end_of_2024) == "2023 150000.00 27000.00"
    corrected = with_last_year(sale_of_all("2024-07-01"), "2023")
    expect invalid_field(analyst().put(path, corrected)) == "last_year"
    expect carried("gale", end_of_2024) == "2023 150000.00 27000.00"
  })
}
