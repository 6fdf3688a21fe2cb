// Writes the model's changes as requests, and reads the server's replies as the model's answers.
import json { Json }
import ./experience { Figures, YearView }
import ./model { Answer, Day, Deal, Inheritance, all_figures }
import ./model_lineage { Lineage, Part }
import ./ownership
import ./scenes { acquisition, merger, new_start, partial_sale, with_last_year }

pub fn body_of(day: Day, deal: Deal) -> Text {
  match deal {
    :acquisition(from, to) => acquisition(day.text, from.name, to.name)
    :new_start(from, to) => new_start(day.text, from.name, to.name)
    :merger(from, to) => merger(day.text, from.map(each => Text(each.name)), to.name)
    :partial_sale(from, shares, last_year) => {
      percents = shares.map(((to, share)) => (Text(to.name), ownership.Percent.units(share)))
      sale = partial_sale(day.text, from.name, percents)
      if last_year is some(year) { with_last_year(sale, "{year}") } else { sale }
    }
  }
}

data Body is Json { carried: List<YearView>, inherited: List<Item> }

data Item { change: Text, date: Text, rule: Text, predecessors: List<Text>, years: List<YearView> }

pub fn read_answer(body: Str) -> Answer {
  Body { carried, inherited } = json.decode<Body>(body)
  Answer {
    carried: cents_in(carried),
    inherited: inherited.map(item => {
      Item { change, date, rule, predecessors, years } = item
      Inheritance { change, date, rule, predecessors, cents: cents_in(years) }
    }),
  }
}

data SourcesBody is Json { sources: List<Listed>, total: Figures }

data HoldersBody is Json {
  ended: Text?,
  holders: List<Listed>,
  dropped: List<Listed>,
  total: Figures,
}

// A source, a holder or a drop.
data Listed {
  entity: Text = "",
  change: Text = "",
  through: List<Text> = [],
  years: List<YearView>,
  total: Figures,
}

pub fn read_lineage(sources_body: Str, holders_body: Str) -> Lineage {
  SourcesBody { sources, total: carried } = json.decode<SourcesBody>(sources_body)
  HoldersBody { ended, holders, dropped, total } = json.decode<HoldersBody>(holders_body)
  expect_total(sources.flat_map(item => item.years), carried)
  expect_total((holders + dropped).flat_map(item => item.years), total)
  Lineage {
    sources: sources.map(read_part),
    ended,
    holders: holders.map(read_part),
    dropped: dropped.map(read_part),
  }
}

fn read_part(item: Listed) -> Part {
  expect item.years.map(row => row.year) == Set.of(item.years.map(row => row.year)).keys().sorted()
  expect item.years.all(row => row.payroll > 0 or row.losses > 0)
  expect_total(item.years, item.total)
  Part { owner: item.entity + item.change, through: item.through, cents: cents_in(item.years) }
}

fn expect_total(years: [YearView], total: Figures) {
  expect total.payroll.units == years.sum(row => row.payroll.units)
  expect total.losses.units == years.sum(row => row.losses.units)
}

// Reads each of `all_figures` from a reply's list of years, which can have no other years.
fn cents_in(years: [YearView]) -> List<Int> {
  expect years.all(row => 2020 <= row.year <= 2022)
  all_figures.map(((year, figure)) => {
    row = years.first_where(each => each.year == year) else return 0
    if figure == 0 { row.payroll.units } else { row.losses.units }
  })
}
