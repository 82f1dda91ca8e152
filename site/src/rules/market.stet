// The market meets demand a unit at a time, and always buys the cheapest unit that can get there.
// The price at a junction is what its next unit would cost.
import ./grid { Grid, Plan, Price, blackout_price }
import ./offers { Offer, best_offers }

pub type Market {
  pub readonly grid: Grid,
  pub readonly demands: List<Size>,
  pub readonly plan: Plan,
  pub readonly offers: List<Offer>,
}

// Meets the demand at each junction.
pub fn Market.new(take grid: Grid, demands: [Size]) -> Market {
  require demands.size == grid.junctions.size

  plan = Plan.idle(grid)
  offers = best_offers(grid, plan)
  var market = Market { grid, demands: List.filled(demands.size, 0), plan, offers }
  while next_in_turn(market.demands, demands) is some(junction) { market.add_unit(junction) }
  market
}

// The junction that has had the smallest share of its turns, so that a shortage is spread around.
fn next_in_turn(taken: [Size], wanted: [Size]) -> Size? {
  var next: Size? = none
  for j in 0..wanted.size {
    if taken[j] >= wanted[j] { continue }
    if next is some(n) and taken[n] * wanted[j] <= taken[j] * wanted[n] { continue }
    next = j
  }

  next
}

pub fn Market.price(self, junction: Size) -> Price { @offers[junction].price }

// Adds one unit to a junction's demand, and takes up its offer.
pub fn Market.add_unit(edit self, junction: Size) {
  @demands[junction] += 1
  if @offers[junction].price == blackout_price {
    @plan.unmet[junction] += 1
    return
  }

  source = carry_unit(edit @plan.flows, @grid, @offers, junction)
  @plan.outputs[source] += 1
  @offers = best_offers(@grid, @plan)
}

// Follows an offer back to its generator, adding a unit to each line on the way, and returns the
// generator's junction.
fn carry_unit(edit flows: List<Int>, grid: Grid, offers: [Offer], junction: Size) -> Size {
  var at = junction
  while offers[at].via is some(k) {
    line = grid.lines[k]
    flows[k] += if at == line.to { 1 } else { -1 }
    at = line.other_end(at)
  }

  at
}
