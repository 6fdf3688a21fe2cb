// The corrections that the shutdown tests interrupt. In July 2021, d succeeds a under one of the
// rules. It then sells a part to c and is bought by e, so there are up to three changes to rebuild.
import json
import ./experience { Dollars }
import ./model { Business, Day, Deal, Model, Recorded }
import ./model_json { body_of, read_answer }
import ./scenes { figures }

pub type Rule = acquisition | merger | partial_sale | new_start

// What's wrong with the records of that first change, or for `wrong_last_year`, of the sale to c.
pub type Mistake = wrong_rule | wrong_date | never_happened | unreported_year | wrong_last_year

pub data Case { rule: Rule, mistake: Mistake }

pub fn each_case() -> Case { Case { rule: each(Rule.all), mistake: each(Mistake.all) } }

const businesses: [Business] = [:a, :b, :c, :d, :e]

fn Rule.deal(self) -> Deal {
  match self {
    :acquisition => :acquisition(:a, :d)
    :merger => :merger([:a, :b], :d)
    :partial_sale => :partial_sale(:a, [(:d, 6_000), (:c, 4_000)], none)
    :new_start => :new_start(:a, :d)
  }
}

fn sale_to_c(last_year: Int?) -> Deal { :partial_sale(:d, [(:d, 7_500), (:c, 2_500)], last_year) }

// The records with no mistake, unless it's that the change is there at all. It's recorded last.
fn Rule.records(self) -> Model {
  Model {
    own: Map.of_pairs([
      ((:a, 2020), [100_01, 10_01]),
      ((:a, 2021), [50_00, 5_00]),
      ((:b, 2020), [20_00, 2_00]),
      ((:c, 2021), [3_00, 0]),
    ]),
    changes: [
      Recorded { id: "", day: :early_2023, deal: :acquisition(:d, :e) },
      Recorded { id: "", day: :early_2022, deal: sale_to_c(none) },
      Recorded { id: "", day: :mid_2021, deal: @deal() },
    ],
  }
}

pub data Call { method: Text, path: Text, body: Text = "" }
pub data Outcome { status: Int?, body: Text }

// The call that corrects a mistake, the status that acknowledges it, and the records on each side.
pub data Correction { mistake: Mistake, call: Call, done: Int, before: Model, after: Model }

// Enters the records with their mistake.
pub fn Case.set_up(self, send: fn(Call) -> Outcome) -> Correction {
  var before = @rule.records(), after = @rule.records()
  match @mistake {
    // So each rule is corrected to and from.
    :wrong_rule => before.changes[2].deal = Rule.all[(Int(@rule) + 1) % Rule.all.size].deal()
    :wrong_date => before.changes[2].day = :mid_2022  // This is after the sale to c.
    :never_happened => _ = after.changes.pop()
    :unreported_year => _ = before.own.swap_remove((:a, 2021))
    :wrong_last_year => {
      before.changes[1].deal = sale_to_c(2019)
      after.changes[1].deal = sale_to_c(2020)
    }
  }

  enter(edit before, send)
  for at, edit change in after.changes { change.id = before.changes[at].id }
  path = "/changes/{before.changes[2].id}"
  (call, done) = match @mistake {
    :wrong_rule | :wrong_date => (put(path, body_of(:mid_2021, @rule.deal())), 200)
    :never_happened => (Call { method: "DELETE", path }, 204)
    :unreported_year => (put("/entities/a/years/2021", figures("50", "5")), 200)
    :wrong_last_year =>
      (put("/changes/{before.changes[1].id}", body_of(:early_2022, sale_to_c(2020))), 200)
  }

  Correction { mistake: @mistake, call, done, before, after }
}

fn put(take path: Text, take body: Text) -> Call { Call { method: "PUT", path, body } }

// Sends the records to the server, and gives the changes the ids that it chose.
fn enter(edit records: Model, send: fn(Call) -> Outcome) {
  for business in businesses {
    expect send(put("/entities/{business.name}", `{"name":"A business"}`)).status == 201
  }

  for (business, year), cents in records.own {
    body = figures("{Dollars.units(cents[0])}", "{Dollars.units(cents[1])}")
    expect send(put("/entities/{business.name}/years/{year}", body)).status == 200
  }

  for edit change in records.changes {
    reply = send(Call { method: "POST", path: "/changes", body: body_of(change.day, change.deal) })
    expect reply.status == 201
    change.id = json.parse(reply.body).at("id").text()
  }
}

// Returns whether the stored records have the correction, having checked that all of the experience
// is what those records call for, both between the changes and after them.
pub fn Correction.is_wholly_made(self, send: fn(Call) -> Outcome) -> Bool {
  is_made = @is_stored(send)
  for as_of in [Day.early_2022, :early_2023] {
    expected = (if is_made { @after } else { @before }).answers(as_of)
    for business in businesses {
      reply = send(query(business, as_of))
      expect read_answer(reply.body) == expected[Int(business)]
    }
  }

  is_made
}

pub fn query(business: Business, as_of: Day) -> Call {
  Call { method: "GET", path: "/entities/{business.name}/experience?as_of={as_of.text}" }
}

fn Correction.is_stored(self, send: fn(Call) -> Outcome) -> Bool {
  path = if @mistake is :unreported_year { "/entities/a" } else { @call.path }
  reply = send(Call { method: "GET", path })
  stored = json.parse(reply.body)
  match @mistake {
    :wrong_rule => stored.at("rule").text() == @after.changes[2].deal.rule()
    :wrong_date => stored.at("date").text() == @after.changes[2].day.text
    :never_happened => reply.status == 404
    :unreported_year => stored.at("own").items().count() == 2
    :wrong_last_year => stored.at("last_year").int() == 2020
  }
}

// The shutdown tests take their figures from the model. These were worked out by hand.
test "the model has the right experience for each rule's corrected records" {
  (none_left, b) = ([0, 0, 0, 0, 0, 0], [20_00, 2_00, 0, 0, 0, 0])
  (rule, in_b, in_c, in_e) = each(
    (Rule.acquisition, b, [25_00, 2_50, 15_50, 1_25, 0, 0], [75_01, 7_51, 37_50, 3_75, 0, 0]),
    (Rule.merger, none_left, [30_00, 3_00, 15_50, 1_25, 0, 0], [90_01, 9_01, 37_50, 3_75, 0, 0]),
    (Rule.partial_sale, b, [55_00, 5_50, 30_50, 2_75, 0, 0], [45_01, 4_51, 22_50, 2_25, 0, 0]),
    (Rule.new_start, b, [0, 0, 3_00, 0, 0, 0], none_left),
  )

  answers = rule.records().answers(:early_2023)
  for at, carried in [none_left, in_b, in_c, none_left, in_e] {
    expect answers[at].carried == carried
  }
}
