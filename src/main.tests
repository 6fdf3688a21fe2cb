// Tests of the whole server. Most of this runs random work on both it and a plain model.
import json
import random { Rng }
import server/scenarios { anonymous, checkpoint, kill, served_routes, start }
import ./experience { Dollars, YearView }
import ./model { Business, Day, Deal, Model, Recorded, Year }
import ./ownership
import ./scenes {
  acquisition, add_entity, analyst, experience_of, merger, new_start, partial_sale, rebuilds_logged,
  report, with_server,
}

with scenarios

fn pick<T: Copy + Owned>(edit rng: Rng, choices: [T]) -> T { choices[rng.below(choices.size)] }

// Half of these leave the seller in business, since a run soon has nobody left to trade otherwise.
fn random_deal(edit rng: Rng) -> Deal {
  [x, y, z] = List.filled_by(3, _ => pick(edit rng, Business.all)) else panic("there are three")
  percent = pick(edit rng, [1, 33, 50, 99])
  match rng.below(8) {
    0 => :acquisition(x, y)
    1 => :merger(x, y, z)
    2 => :new_start(x, y)
    3 => :partial_sale(x, percent, y, z)
    else => :partial_sale(x, percent, y, x)
  }
}

fn body_of(day: Day, deal: Deal) -> Text {
  match deal {
    :acquisition(from, to) => acquisition(day.text, from.name, to.name)
    :new_start(from, to) => new_start(day.text, from.name, to.name)
    :merger(first, second, to) => merger(day.text, [first.name, second.name], to.name)
    :partial_sale(from, percent, to, rest_to) => partial_sale(day.text, from.name, [
      (to.name, ownership.Percent(percent)),
      (rest_to.name, ownership.Percent(100 - percent)),
    ])
  }
}

// Keeps the edited model if its records fit together, and returns the status that's due.
fn try_edit(edit model: Model, accepted: Int, make_edit: fn(edit Model)) -> Int {
  var edited = copy model
  make_edit(edit edited)
  if not edited.changes.all(change => change.deal.is_well_formed()) { return 400 }
  if not edited.is_consistent() { return 409 }
  model = edited
  accepted
}

fn report_year(edit model: Model, edit rng: Rng, business: Business, year: Year) {
  (payroll, losses) = (rng.below(100_000), rng.below(10))
  reply = report(business.name, year, "{Dollars.units(payroll)}", "{Dollars.units(losses)}")
  expect reply.status()
    == try_edit(edit model, 200, it => it.own[(business, year)] = [payroll, losses])
}

fn take_step(edit model: Model, edit rng: Rng) {
  (day, deal) = (pick(edit rng, Day.all), random_deal(edit rng))
  (business, year) = (pick(edit rng, Business.all), 2020 + rng.below(3))
  at = rng.below(max(model.changes.size, 1))
  match (rng.below(12), model.changes.get(at)) {
    (0 | 1, _) => report_year(edit model, edit rng, business, year)
    (2, _) => expect analyst().delete("/entities/{business.name}/years/{year}").status()
      == if model.own.swap_remove((business, year)) is none { 404 } else { 204 }
    (3, some(change)) => {
      expect analyst().delete("/changes/{change.id}").status() == 204
      _ = model.changes.remove(at)
    }
    (4 | 5, some(change)) => correct(edit model, at, Recorded { ..change, day })
    (6 | 7, some(change)) => correct(edit model, at, Recorded { ..change, deal })
    else => {
      reply = analyst().post("/changes", body_of(day, deal))
      id = if reply.status() == 201 { reply.text_at("id") } else { "refused" }
      expect reply.status()
        == try_edit(edit model, 201, it => it.changes.push(Recorded { id, day, deal }))
    }
  }
}

fn correct(edit model: Model, at: Int, change: Recorded) {
  reply = analyst().put("/changes/{change.id}", body_of(change.day, change.deal))
  expect reply.status() == try_edit(edit model, 200, it => it.changes[at] = change)
}

fn expect_same_experience(model: Model, as_of: Day) {
  for business in Business.all {
    years = json.decode<List<YearView>>(experience_of(business.name, as_of.text).json_at("carried"))
    for year in 2020..=2022 {
      row = years.first_where(each => each.year == year)
      expect (row?.payroll.units else 0) == model.balances(as_of, year, 0)[Int(business)]
      expect (row?.losses.units else 0) == model.balances(as_of, year, 1)[Int(business)]
    }
  }
}

test "the server agrees with the model after each edit, and after a restart" (seed: u64) {
  set_time_limit(120s)
  with_server(() => {
    var model = Model {}, rng = random.new(seed)
    for business in Business.all {
      add_entity(business.name)
      report_year(edit model, edit rng, business, 2020)
    }

    for _ in 0..40 {
      take_step(edit model, edit rng)
      expect_same_experience(model, :early_2023)
    }

    for day in Day.all { expect_same_experience(model, day) }

    // A restart replays everything, and should find nothing that the edits missed.
    kill()
    since = checkpoint()
    start([])
    expect_same_experience(model, :early_2023)
    expect rebuilds_logged(since).is_empty()
  })
}

test "every route but the health check needs an analyst's token" {
  with_server(() => {
    stranger = anonymous().with_header("authorization", "Bearer [REDACTED]")
    expect served_routes().size > 1
    for (method, path) in served_routes() {
      for client in [anonymous(), stranger] {
        expect client.call(method, path, "").status() == if path == "/healthz" { 200 } else { 401 }
      }
    }
  })
}
