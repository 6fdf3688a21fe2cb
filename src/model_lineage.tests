// The model's sources and holders, written from README.md and NOTES.md. It replays every change for
// every business, with each path written out, and mustn't call any of the code that it checks.
import ./model { Business, Day, Model, Year, all_figures, divide }

// One item of an answer. `owner` is a business's name, or the id of the new start that dropped it,
// and `cents` has an amount for each of `all_figures`.
pub data Part { owner: Text, through: List<Text>, cents: List<Int> }

pub data Lineage { sources: List<Part>, ended: Text?, holders: List<Part>, dropped: List<Part> }

// Some cents of one figure. `owner` is as in a Part.
data Piece { source: Business, owner: Text, figure: Int, cents: Int, through: Set<Text> }

// Every business's sources and holders.
pub fn lineages(model: Model, as_of: Day, first_year: Year, last_year: Year) -> List<Lineage> {
  var pieces = List<Piece>()
  for figure, (year, _) in all_figures {
    if first_year <= year <= last_year and year <= as_of.year {
      pieces.append(follow(model, as_of, figure))
    }
  }

  changes = model.in_order().filter(change => Int(change.day) <= Int(as_of))
  ids = changes.map(change => change.id)
  Business.all.map(business => {
    own = pieces.filter(piece => piece.source == business)
    held = pieces.filter(piece => piece.owner == business.name)
    ending = changes.first_where(change => {
      (from, to) = change.deal.sides()
      from.has(business) and not to.has(business)
    })

    Lineage {
      sources: Business.all.filter_map(source => {
        gather(source.name, held.filter(piece => piece.source == source), ids)
      }),
      ended: ending.map(change => Text(change.day.text)),
      holders: Business.all.filter_map(holder => {
        gather(holder.name, own.filter(piece => piece.owner == holder.name), ids)
      }),
      dropped: ids.filter_map(id => gather(id, own.filter(piece => piece.owner == id), [])),
    }
  })
}

fn gather(owner: Str, pieces: [Piece], ids: [Text]) -> Part? {
  if pieces.is_empty() { return none }
  Part {
    owner,
    through: ids.filter(id => pieces.any(piece => piece.through.has(id))),
    cents: List.filled_by(all_figures.size, figure => {
      pieces.filter(piece => piece.figure == figure).sum(piece => piece.cents)
    }),
  }
}

// Follows one of `all_figures` up to a day. None of the pieces is empty.
fn follow(model: Model, as_of: Day, figure: Int) -> List<Piece> {
  (year, measure) = all_figures[figure]
  var pieces = model.own.filter_map(((source, own_year), figures) => {
    if own_year != year or figures[measure] == 0 { return none }
    Piece { source, owner: source.name, figure, cents: figures[measure], through: Set() }
  })

  for change in model.in_order() {
    if Int(change.day) > Int(as_of) or change.leaves_alone(year) { continue }
    sellers = change.deal.sides().0.map(from => Text(from.name))
    var moving = pieces.filter(piece => sellers.has(piece.owner))
    pieces.retain(piece => not sellers.has(piece.owner))
    for edit piece in moving { piece.through.add(change.id) }
    pieces.append(match change.deal {
      :acquisition(_, to) | :merger(_, to) => moving.map(piece => Piece { ..piece, owner: to.name })
      :new_start(_, _) => moving.map(piece => Piece { ..piece, owner: change.id })
      :partial_sale(_, shares, _) => sell(moving, shares, figure)
    })
  }

  pieces
}

fn sell(pieces: [Piece], shares: [(Business, Int)], figure: Int) -> List<Piece> {
  by_source = Business.all.map(source => pieces.filter(piece => piece.source == source))
  var undrawn = by_source.map(some_pieces => some_pieces.sum(piece => piece.cents))
  var sold = List<Piece>()
  for (party, amount) in divide(undrawn.sum(), shares).sorted_by(share => Int(share.0)) {
    if amount == 0 { continue }
    left = undrawn.sum()
    var drawn = undrawn.map(cents => amount * cents / left)
    losers = Business.all.sorted_by(each => (-(amount * undrawn[Int(each)] % left), Int(each)))
    for source in losers[..amount - drawn.sum()] { drawn[Int(source)] += 1 }
    for at, cents in drawn {
      undrawn[at] -= cents
      through = Set.of(by_source[at].flat_map(piece => piece.through.keys()))
      if cents > 0 {
        sold.push(Piece { source: Business.all[at], owner: party.name, figure, cents, through })
      }
    }
  }

  sold
}
