// Changes that an older release saved, and that would be refused today.
import server/scenarios { kill, start }
import ./fern { add_fern_gale_and_ivy, end_of_2024, sale_of_all, sale_to_gale }
import ./old_release { add_old_change, with_upgraded_server }
import ./scenes {
  acquisition, add_change, add_entity, analyst, carried, listed_ids, partial_sale, report,
  with_last_year,
}

with scenarios

// A mistyped year, a sale that was entered twice, and one that strands 2024. Returns their ids.
fn save_four_sales() -> List<Text> {
  add_fern_gale_and_ivy()
  repeated = sale_to_gale("2024-07-01", last_year: "2023")
  stranding = with_last_year(sale_of_all("2024-10-15"), "2023")
  [sale_to_gale("0224-07-01"), repeated, repeated, stranding].map(sale => add_old_change(sale))
}

test "they stay in effect until they're corrected or withdrawn" {
  with_upgraded_server(() => {
    ids = save_four_sales()
    kill()
    start([])
    expect listed_ids() == ids
    expect carried("gale", end_of_2024) == "2023 377500.00 67950.00"
    expect carried("ivy", end_of_2024) == "2023 122500.00 22050.00"
    expect carried("fern", end_of_2024) == "2024 700000.00 400000.00"

    expect report("fern", 2023, "500000", "100000").status() == 200
    expect carried("ivy", end_of_2024) == "2023 122500.00 24500.00"

    expect analyst().put("/changes/{ids[3]}", sale_of_all("2024-10-15")).status() == 200
    expect analyst().delete("/changes/{ids[2]}").status() == 204
    expect carried("ivy", end_of_2024) == "2023 175000.00 35000.00, 2024 350000.00 200000.00"
    expect carried("fern", end_of_2024) == ""
  })
}

test "they cause no refusal but that of their own duplicates" {
  with_upgraded_server(() => {
    ids = save_four_sales()
    repeat = sale_to_gale("2024-07-01")
    expect analyst().post("/changes", repeat).text_at("change") == ids[1]
    expect analyst().put("/changes/{ids[1]}", repeat).text_at("change") == ids[2]

    // Other writes to their parties go ahead, even those that have them replayed.
    add_entity("hill", [(2023, "1000", "0")])
    id = add_change(acquisition("2024-01-10", "hill", "fern"))
    _ = add_change(partial_sale("2024-07-01", "fern", [("fern", 70), ("ivy", 30)]))
    expect analyst().put("/entities/fern", `{"name":"Fern"}`).status() == 200
    expect analyst().delete("/changes/{id}").status() == 204
    expect analyst().put("/changes/{ids[1]}", sale_to_gale("2024-06-30")).status() == 200
  })
}

test "a correction has to make one acceptable, and can't leave it as it is" {
  with_upgraded_server(() => {
    ids = save_four_sales()
    for (at, sale, status) in [
      (0, sale_to_gale("0224-07-01"), 400),
      (2, sale_to_gale("2024-07-01", last_year: "2023"), 409),
      (3, with_last_year(sale_of_all("2024-10-15"), "2023"), 400),
      (0, sale_to_gale("2024-01-01"), 200),
    ] {
      path = "/changes/{ids[at]}"
      client = analyst().with_header("if-match", analyst().get(path).header("etag"))
      expect client.put(path, sale).status() == status
    }
  })
}

test "a late report may add to what a sale stranded, and correcting the sale passes it on" {
  with_upgraded_server(() => {
    add_entity("fern", [(2023, "500000", "90000")])
    for id in ["gale", "ivy"] { add_entity(id) }
    sale = sale_of_all("2024-10-15")
    id = add_old_change(with_last_year(sale, "2023"))
    expect report("fern", 2024, "700000", "400000").status() == 200
    expect carried("fern", end_of_2024) == "2024 700000.00 400000.00"
    expect carried("gale", end_of_2024) == "2023 250000.00 45000.00"

    expect analyst().put("/changes/{id}", sale).status() == 200
    expect carried("fern", end_of_2024) == ""
    expect carried("gale", end_of_2024) == "2023 250000.00 45000.00, 2024 350000.00 200000.00"
  })
}
