// Tests of the whole server. Most of this runs random work on both it and a plain model.
import random { Rng }
import server/scenarios { anonymous, checkpoint, kill, served_routes, start }
import ./experience { Dollars }
import ./model { Business, Day, Deal, Model, Recorded, Year, all_figures }
import ./model_json { body_of, read_answer, read_lineage }
import ./model_lineage { Lineage, Part, lineages }
import ./old_release { add_old_change, with_upgraded_server }
import ./samples { pick }
import ./scenes { add_entity, analyst, experience_of, rebuilds_logged, report, with_server }

with scenarios

// A third of the time the shares are as even as they can be, which makes for ties.
fn random_shares(edit rng: Rng, owners: [Business]) -> List<(Business, Int)> {
  is_even = rng.below(3) == 0
  var shares = List<(Business, Int)>(), left = 10_000
  for at, owner in owners {
    others = owners.size - at - 1
    share = if is_even or others == 0 { left / (others + 1) } else { 1 + rng.below(left - others) }
    shares.push((owner, share))
    left -= share
  }

  shares
}

fn random_last_year(edit rng: Rng) -> Int? {
  if rng.below(2) == 0 { none } else { some(2019 + rng.below(5)) }
}

// The same deal as another analyst might enter it.
fn reworded(edit rng: Rng, deal: Deal) -> Deal {
  :partial_sale(seller, shares, _) = deal else return deal
  var shuffled = copy shares
  rng.shuffle(edit shuffled)
  :partial_sale(seller, shuffled, random_last_year(edit rng))
}

// Many of these leave the seller in business, since a run soon has nobody left to trade otherwise.
fn random_deal(edit rng: Rng) -> Deal {
  var names = copy Business.all
  rng.shuffle(edit names)
  if rng.below(8) == 0 { names[1] = names[pick(edit rng, [0, 2])] }
  count = 2 + rng.below(4)
  last_year = random_last_year(edit rng)
  match rng.below(8) {
    0 => :acquisition(names[0], names[1])
    1 | 2 => :merger(copy names[1..1 + count], names[0])
    3 => :new_start(names[0], names[1])
    4 => :partial_sale(names[0], random_shares(edit rng, names[1..1 + count]), last_year)
    else => {
      seller = pick(edit rng, names[..count])
      :partial_sale(seller, random_shares(edit rng, names[..count]), last_year)
    }
  }
}

// Keeps the edited model if its records fit together, and returns the status that's due.
fn try_edit(edit model: Model, accepted: Int, make_edit: fn(edit Model)) -> Int {
  var edited = copy model
  make_edit(edit edited)
  if not edited.is_consistent() { return 409 }
  model = edited
  accepted
}

// The same for a change, which replaces any that has its id.
fn try_change(edit model: Model, accepted: Int, change: Recorded) -> Int {
  if not change.deal.is_well_formed() or change.deal.strands_years() { return 400 }
  if model.changes.any(other => change.repeats(other)) { return 409 }
  try_edit(edit model, accepted, it => match it.changes.find_where(each => each.id == change.id) {
    some(at) => it.changes[at] = change
    none => it.changes.push(change)
  })
}

fn report_year(edit model: Model, edit rng: Rng, business: Business, year: Year) {
  (payroll, losses) = (rng.below(100_000), rng.below(10))
  reply = report(business.name, year, "{Dollars.units(payroll)}", "{Dollars.units(losses)}")
  expect reply.status()
    == try_edit(edit model, 200, it => it.own[(business, year)] = [payroll, losses])
}

fn take_step(edit model: Model, edit rng: Rng) {
  (day, deal) = (pick(edit rng, Day.all), random_deal(edit rng))
  (business, year) = (pick(edit rng, Business.all), 2020 + rng.below(3))
  at = rng.below(max(model.changes.size, 1))
  match (rng.below(14), model.changes.get(at)) {
    (0 | 1, _) => report_year(edit model, edit rng, business, year)
    (2, _) => expect analyst().delete("/entities/{business.name}/years/{year}").status()
      == if model.own.swap_remove((business, year)) is none { 404 } else { 204 }
    (3, some(change)) => {
      expect analyst().delete("/changes/{change.id}").status() == 204
      _ = model.changes.remove(at)
    }
    (4 | 5, some(change)) => correct(edit model, Recorded { ..change, day })
    (6 | 7, some(change)) => correct(edit model, Recorded { ..change, deal })
    (8, some(change)) => record(edit model, change.day, reworded(edit rng, change.deal))
    (9, some(change)) => {
      other = pick(edit rng, model.changes)
      correct(edit model, Recorded { ..other, id: change.id, deal: reworded(edit rng, other.deal) })
    }
    else => record(edit model, day, deal)
  }
}

// If it's refused, but an older release would have saved it, then one does.
fn record(edit model: Model, day: Day, deal: Deal) {
  reply = analyst().post("/changes", body_of(day, deal))
  id = if reply.status() == 201 { reply.text_at("id") } else { "refused" }
  change = Recorded { id, day, deal }
  expect reply.status() == try_change(edit model, 201, change)
  if reply.status() != 201
      and deal.is_well_formed()
      and Model { ..model, changes: model.changes + [change] }.is_consistent() {
    model.changes.push(Recorded { ..change, id: add_old_change(body_of(day, deal)) })
  }
}

fn correct(edit model: Model, change: Recorded) {
  reply = analyst().put("/changes/{change.id}", body_of(change.day, change.deal))
  expect reply.status() == try_change(edit model, 200, change)
}

fn expect_same_experience(model: Model, as_of: Day) {
  for at, expected in model.answers(as_of) {
    expect read_answer(experience_of(Business.all[at].name, as_of.text).body) == expected
  }
}

test "the server agrees with the model after each edit, and after a restart" (seed: u64) {
  set_time_limit(5m)
  with_upgraded_server(() => {
    var model = Model {}, rng = random.new(seed)
    for business in Business.all {
      add_entity(business.name)
      report_year(edit model, edit rng, business, 2020)
    }

    for _ in 0..48 {
      take_step(edit model, edit rng)
      expect_same_experience(model, :early_2023)
    }

    for day in Day.all { expect_same_experience(model, day) }

    // A restart replays everything, and should find nothing that the edits missed.
    kill()
    since = checkpoint()
    start([])
    expect_same_experience(model, :early_2023)
    expect rebuilds_logged(since).is_empty()
  })
}

fn ask_lineage(business: Business, query: Str) -> Lineage {
  path = "/entities/{business.name}"
  sources = analyst().get("{path}/sources?{query}")
  read_lineage(sources.body, analyst().get("{path}/holders?{query}").body)
}

fn sum_of(parts: [Part]) -> List<Int> {
  List.filled_by(all_figures.size, at => parts.sum(part => part.cents[at]))
}

// Sources add up to what's carried, holders and drops add up to what was reported, and the two
// queries agree. This reads the server's own answers, and doesn't rest on the model's draws.
fn expect_lineages_add_up(model: Model, as_of: Day) {
  answers = Business.all.map(business => ask_lineage(business, "as_of={as_of.text}"))
  for at, business in Business.all {
    Lineage { sources, holders, dropped, .. } = answers[at]
    expect sum_of(sources) == read_answer(experience_of(business.name, as_of.text).body).carried
    expect sum_of(holders + dropped) == all_figures.map(((year, figure)) => {
      if year <= as_of.year and model.own.get((business, year)) is some(own) {
        own[figure]
      } else {
        0
      }
    })

    for other_at, other in Business.all {
      from_other = sources.first_where(part => part.owner == other.name)
      with_business = answers[other_at].holders.first_where(part => part.owner == business.name)
      expect from_other.map(part => (part.through, part.cents))
        == with_business.map(part => (part.through, part.cents))
    }
  }
}

fn expect_same_lineages(model: Model, as_of: Day, first_year: Year, last_year: Year) {
  query = "as_of={as_of.text}&first_year={first_year}&last_year={last_year}"
  for at, expected in lineages(model, as_of, first_year, last_year) {
    expect ask_lineage(Business.all[at], query) == expected
  }
}

test "sources and holders agree with the model after each edit, and add up" (seed: u64) {
  set_time_limit(5m)
  with_upgraded_server(() => {
    var model = Model {}, rng = random.new(seed)
    for business in Business.all {
      add_entity(business.name)
      for year in [2020, 2020 + rng.below(3)] { report_year(edit model, edit rng, business, year) }
    }

    for _ in 0..48 {
      before = copy model
      take_step(edit model, edit rng)
      if model != before { expect_same_lineages(model, :early_2023, 2020, 2022) }
    }

    for day in Day.all {
      (one, another) = (2020 + rng.below(3), 2020 + rng.below(3))
      expect_same_lineages(model, day, min(one, another), max(one, another))
      expect_lineages_add_up(model, day)
    }
  })
}

test "every route but the health check needs an analyst's token" {
  with_server(() => {
    stranger = anonymous().with_header("authorization", "Bearer [REDACTED]")
    expect served_routes().size > 1
    for (method, path) in served_routes() {
      for client in [anonymous(), stranger] {
        expect client.call(method, path, "").status() == if path == "/healthz" { 200 } else { 401 }
      }
    }
  })
}
