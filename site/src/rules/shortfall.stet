// How much a market would leave unmet, without clearing it. This fills a whole route at a time,
// where the market buys one unit, and so is quick enough to ask of every market of a day.
import ./grid { Grid, Plan, blackout_price, fits }
import ./offers { Offer, best_offers }

pub fn shortfall(grid: Grid, demands: [Size]) -> Int {
  require demands.size == grid.junctions.size

  var plan = Plan.idle(grid), unmet = 0
  for junction, demand in demands {
    var lacking: Int = demand
    while lacking > 0 {
      offers = best_offers(grid, plan)
      if offers[junction].price == blackout_price { break }
      lacking -= deliver(edit plan, grid, offers, junction, lacking)
    }

    unmet += lacking
  }

  unmet
}

// Takes up a junction's offer for as many of the wanted units as its generator and its lines have
// room for, and returns how many that is.
fn deliver(edit plan: Plan, grid: Grid, offers: [Offer], junction: Size, wanted: Int) -> Int {
  claim if fits(grid, old plan) { fits(grid, plan) }

  var units = wanted, at = junction, steps = List<(Size, Int)>()
  while offers[at].via is some(k) {
    line = grid.lines[k]
    direction = if at == line.to { 1 } else { -1 }
    units = min(units, line.limit - plan.flows[k] * direction)
    steps.push((k, direction))
    at = line.other_end(at)
  }

  units = min(units, grid.junctions[at].capacity - plan.outputs[at])
  plan.outputs[at] += units
  for (k, direction) in steps { plan.flows[k] += units * direction }
  units
}
