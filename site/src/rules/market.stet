// The market meets demand a unit at a time, and always buys the cheapest unit that can get there.
// The price at a junction is what its next unit would cost.
import ./grid {
  Grid, Line, Plan, Price, blackout_price, brought, cost_at, fits, imports, is_possible, total_cost,
}
import ./offers { Offer, are_real, are_unbeaten, best_offers }

part market_lemmas

pub type Market {
  pub readonly grid: Grid,
  pub readonly demands: List<Size>,
  pub readonly plan: Plan,
  pub readonly offers: List<Offer>,
}
  // No limit is exceeded, and at every junction the units in equal the units out.
  claim is_possible(@grid, @demands, @plan)
  claim are_real(@grid, @plan, @offers) and are_unbeaten(@grid, @plan, @offers)
  // No generator runs at a loss, and demand only goes unmet at the blackout price.
  claim every j, offer in @offers {
    (@plan.outputs[j] == 0 or @grid.junctions[j].cost <= offer.price)
      and (@plan.unmet[j] == 0 or offer.price == blackout_price)
  }

// Meets the demand at each junction.
pub fn Market.new(take grid: Grid, demands: [Size]) -> Market {
  require demands.size == grid.junctions.size
  claim result.grid == old grid and result.demands == demands
  claim terminates

  plan = Plan.idle(grid)
  offers = best_offers(grid, plan)
  var market = Market { grid, demands: List.filled(demands.size, 0), plan, offers }
  while next_in_turn(market.demands, demands) is some(junction) {
    invariant every j, demand in market.demands { demand <= demands[j] }

    decreases demands.sum() - market.demands.sum()

    market.add_unit(junction)
  }

  market
}

// The junction that has had the smallest share of its turns, so that a shortage is spread around.
// Counting half of the coming turn keeps that from favoring small towns.
fn next_in_turn(taken: [Size], wanted: [Size]) -> Size? {
  proved require taken.size == wanted.size
  claim match result {
    some(j) => j < wanted.size and taken[j] < wanted[j]
    none => every j, demand in wanted { taken[j] >= demand }
  }

  var next: Size? = none
  for j in 0..wanted.size {
    if taken[j] >= wanted[j] { continue }
    if next is some(n) and (2 * taken[n] + 1) * wanted[j] <= (2 * taken[j] + 1) * wanted[n] {
      continue
    }

    next = j
  }

  next
}

pub fn Market.price(self, junction: Size) -> Price { @offers[junction].price }

pub fn Market.has_shortage(self) -> Bool {
  claim result == any unmet in @plan.unmet { unmet > 0 }

  @plan.unmet.sum() > 0
}

// Whether a line between two junctions has room for one more unit, from the first to the second.
pub spec fn could_carry(market: Market, here: Size, next: Size) -> Bool {
  any k, line in market.grid.lines {
    (line.from == here and line.to == next and market.plan.flows[k] < line.limit)
      or (line.to == here and line.from == next and market.plan.flows[k] > -line.limit)
  }
}

// The junctions from this one back to the generator that would make its next unit, if any could.
pub fn Market.route(self, junction: Size) -> List<Size>? {
  claim (result is none) == (@price(junction) == blackout_price)
  claim if result is some(found) {
    source = found[found.size - 1]
    found[0] == junction
      and @plan.outputs[source] < @grid.junctions[source].capacity
      and @grid.junctions[source].cost == @price(junction)
  }

  // Each step follows a line that has room for the unit, and no junction is passed twice.
  claim if result is some(found) {
    every step in 1..found.size { could_carry(self, found[step], found[step - 1]) }
  }

  claim if result is some(found) {
    every later in 0..found.size {
      every earlier in 0..later { found[earlier] != found[later] }
    }
  }

  claim terminates

  if @price(junction) == blackout_price { return none }

  var route: List<Size> = [junction], at = junction
  while @offers[at].via is some(k) {
    invariant route.size > 0 and route[0] == junction and route[route.size - 1] == at
    invariant at < @offers.size and @price(at) == @price(junction)
    invariant every j in route { j < @offers.size and @offers[j].effort >= @offers[at].effort }

    decreases @offers[at].effort

    at = @grid.lines[k].other_end(at)
    route.push(at)
  }

  route
}

// Whether a line has different prices at its two ends, which only a full one can.
pub fn Market.is_bottleneck(self, k: Size) -> Bool {
  claim result == (@price(@grid.lines[k].from) != @price(@grid.lines[k].to))
  claim if result { @plan.flows[k].abs() == @grid.lines[k].limit }

  @price(@grid.lines[k].from) != @price(@grid.lines[k].to)
}

// The numbers of the lines that split the price.
pub fn Market.bottlenecks(self) -> List<Size> {
  claim every k in result { k < @grid.lines.size }
  claim every k, line in @grid.lines { result.has(k) == (@price(line.from) != @price(line.to)) }

  List.filled_by(@grid.lines.size, k => Size(k)).filter(k => @is_bottleneck(k))
}

// Adds one unit to a junction's demand, and takes up its offer.
pub fn Market.add_unit(edit self, junction: Size) {
  require junction < @demands.size
  claim @grid == old @grid
  claim @demands == (old @demands).with_item_at(junction, old @demands[junction] + 1)
  claim total_cost(@grid, @plan) == total_cost(@grid, old @plan) + old @price(junction)

  spec (plan_before, offers_before) = (@plan, @offers)
  @demands[junction] += 1
  if @offers[junction].price == blackout_price {
    @plan.unmet[junction] += 1
    return
  }

  source = carry_unit(edit @plan, @grid, @offers, junction)
  @plan.outputs[source] += 1
  @offers = best_offers(@grid, @plan)
  proof cost_changes_at(@grid, plan_before, @plan, source)

  // The old prices still can't be undercut, so none has fallen, and every generator still pays.
  prove are_unbeaten(@grid, @plan, offers_before)
  prove every j, offer in @offers { offers_before[j].price <= offer.price } by {
    real_offers_cost_no_less(@grid, @plan, @offers, offers_before, j)
  }
}

// Follows an offer back to its generator, adding a unit to each line on the way, and returns the
// generator's junction.
fn carry_unit(edit plan: Plan, grid: Grid, offers: [Offer], junction: Size) -> Size {
  proved require are_real(grid, plan, offers) and are_unbeaten(grid, plan, offers)
  proved require junction < offers.size
  proved require every k, line in grid.lines { -line.limit <= plan.flows[k] <= line.limit }
  claim result < offers.size and offers[result].via is none
  claim offers[result].price == offers[junction].price
  claim plan.outputs == old plan.outputs and plan.unmet == old plan.unmet
  claim has_carried(grid, offers, old plan.flows, plan.flows, result, junction)

  var at = junction
  while offers[at].via is some(k) {
    // The unit has been carried from here on. Effort falls at each step, so no line is used twice.
    invariant has_carried(grid, offers, old plan.flows, plan.flows, at, junction)
    invariant every i, line in grid.lines {
      plan.flows[i] == (old plan.flows)[i]
        or offers[at].effort < max(offers[line.from].effort, offers[line.to].effort)
    }

    decreases offers[at].effort

    line = grid.lines[k]
    spec before = plan.flows
    plan.flows[k] += if at == line.to { 1 } else { -1 }
    proof imports_change(grid.lines, before, plan.flows, k)
    at = line.other_end(at)
  }

  at
}
