// Replays the movements in order of date, and traces a bottling back through the lots that they
// made.
import time { Date }
import ./records { Draw, Fill, Mistake, Movement, Records }
import ./trail { Gap, Litres, Lot, NewMake, Origin, Source, Trail, Vessel }

pub type Ledger {
  step: Size = 0,  // how many draws and arrivals have been replayed
  lots: List<Lot> = [],
  stocks: Map<Text, Stock> = Map(),    // for each container that hasn't been emptied
  bottlings: Map<Text, Size> = Map(),  // each one's position in `lots`
}

// A container's current filling.
data Stock {
  filling: Size,
  lots: List<Size> = [],
  litres: Litres = 0,  // by the books, which don't know of evaporation
  shortfall: Gap? = none,
}

// Movements on the same day happen in the order that they're listed.
pub fn replay(supplied: Records) -> Ledger {
  supplied.validate()
  var order = List.filled_by(supplied.movements.size, at => at)
  order.sort_by_int(at => supplied.movements[at].date().day_number())

  var ledger = Ledger {}
  for at in order {
    ledger.apply(supplied, supplied.movements[at]) catch problem {
      fail Mistake { place: :movement(at), problem }
    }
  }

  ledger
}

fn Ledger.apply(edit self, supplied: Records, movement: Movement) {
  match movement {
    :fill(fill) => @put_in(supplied, fill.into, fill.date, :fill(fill))
    :transfer(transfer) => {
      draw = Draw { from: transfer.from, litres: transfer.litres, empties: transfer.empties }
      sources = @draw_all(supplied, [draw], transfer.date)
      @put_in(supplied, transfer.into, transfer.date, :drawn(sources))
    }
    :blend(blend) => {
      sources = @draw_all(supplied, blend.draws, blend.date)
      @put_in(supplied, blend.into, blend.date, :drawn(sources))
    }
    :bottling(bottling) => {
      sources = @draw_all(supplied, bottling.draws, bottling.date)
      @bottlings[bottling.name] = @lots.size
      @lots.push(Lot {
        container: bottling.name,
        vessel: :tank,
        step: @step,
        filling: @step,
        since: bottling.date,
        sources,
      })

      @step += 1
    }
  }
}

type Inflow = fill(Fill) | drawn(List<Source>)

// Starts a new lot from what goes in and whatever the container still holds.
fn Ledger.put_in(edit self, supplied: Records, container: Str, date: Date, inflow: Inflow) {
  edit stock = @stocks.get_or_insert(container, Stock { filling: @step })
  if stock.litres == 0 and stock.shortfall is none { stock = Stock { filling: @step } }

  var sources = List<Source>(), new_make: NewMake? = none, gap = stock.shortfall
  if stock.litres > 0 {
    sources.push(Source { lot: stock.lots[stock.lots.size - 1], litres: stock.litres })
  }

  match inflow {
    :fill(fill) => {
      new_make = new_make_of(supplied, fill)
      if new_make is none { gap = gap else :no_origin }
      stock.add(container, fill.litres)
    }
    :drawn(drawn) => for source in drawn {
      sources.push(source)
      stock.add(container, source.litres)
    }
  }

  known_vessel = vessel_of(supplied, container)
  if known_vessel is none { gap = gap else :no_type }
  vessel = known_vessel else :tank
  stock.lots.push(@lots.size)
  @lots.push(Lot {
    container,
    vessel,
    step: @step,
    filling: stock.filling,
    since: date,
    new_make,
    sources,
    gap,
  })

  @step += 1
}

fn Stock.add(edit self, container: Str, litres: Litres) {
  @litres = @litres.checked_add(litres) else fail records.Problem.too_much(container)
}

fn Ledger.draw_all(edit self, supplied: Records, draws: [Draw], date: Date) -> List<Source> {
  var sources = List<Source>()
  for draw in draws { sources.push(@draw(supplied, draw, date)) }
  sources
}

fn Ledger.draw(edit self, supplied: Records, draw: Draw, date: Date) -> Source {
  edit stock = @stocks.get_or_insert(draw.from, Stock { filling: @step })
  if stock.lots.is_empty() {
    vessel = vessel_of(supplied, draw.from) else :tank
    stock = Stock { filling: @step, lots: [@lots.size], shortfall: :no_fill }
    @lots.push(Lot {
      container: draw.from,
      vessel,
      step: @step,
      filling: @step,
      since: date,
      gap: :no_fill,
    })
  }

  if draw.litres > stock.litres and stock.shortfall is none {
    // The extra spirit could have gone in at any time, so earlier draws may have had some too.
    stock.shortfall = :overdrawn(date)
    for at in stock.lots { @lots[at].gap = @lots[at].gap else :overdrawn(date) }
  }

  stock.litres = if draw.litres > stock.litres { 0 } else { stock.litres - draw.litres }
  source = Source { lot: stock.lots[stock.lots.size - 1], litres: draw.litres }
  if draw.empties { _ = @stocks.swap_remove(draw.from) }
  @step += 1
  source
}

fn new_make_of(supplied: Records, fill: Fill) -> NewMake? {
  name = try fill.distillery
  site = supplied.distilleries.get(name) else panic("`validate` found every distillery")
  spirit = try fill.spirit
  origin = Origin { distillery: name, region: site.region, country: site.country, spirit }
  NewMake { origin, litres: fill.litres }
}

// This is none if the container's type isn't recorded.
fn vessel_of(supplied: Records, container: Str) -> Vessel? {
  listed = supplied.containers.get(container) else panic("`validate` found every container")
  name = try listed
  container_type = supplied.container_types.get(name) else panic("`validate` found every type")
  if container_type.qualifies { :cask(name) } else { :tank }
}

// Every lot that contributed to a bottling, or none if no bottling has this name.
pub fn Ledger.trace(self, bottling: Str) -> Trail? {
  last = try @bottlings.get(bottling)
  var found = Set.of([last]), waiting: List<Size> = [last]
  while waiting.pop() is some(at) {
    for source in @lots[at].sources {
      if not found.has(source.lot) {
        found.add(source.lot)
        waiting.push(source.lot)
      }
    }
  }

  trail.of_lots(@lots, found.keys().sorted())
}
