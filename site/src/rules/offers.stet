// Finds the cheapest way to get one more unit to every junction, given what's running already.
import ./grid { Grid, Line, Plan, Price, blackout_price, fits }

// The unit would cost `price`, and arrive by the line `via`. With no line, it comes from the
// junction's own generator, or at the blackout price it doesn't come at all. `effort` grows along
// the way, and chooses between routes of one price.
pub data Offer { price: Price, effort: Size = 0, via: Size? = none }

fn Offer.beats(self, other: Offer) -> Bool {
  @price < other.price or (@price == other.price and @effort < other.effort)
}

// Every offer could be taken up: it's made by a generator with a unit to spare, or passed on along
// a line with room by a junction whose own offer is better.
pub spec fn are_real(grid: Grid, plan: Plan, offers: [Offer]) -> Bool {
  fits(grid, plan) and offers.size == grid.junctions.size and every j, offer in offers {
    match offer.via {
      none => offer.price == local_price(grid, plan, j)
      some(k) => k < grid.lines.size
        and grid.lines[k].touches(j)
        and grid.lines[k].has_room(plan.flows[k], j)
        and offers[grid.lines[k].other_end(j)].beats(offer)
    }
  }
}

// Nobody could undercut these prices, from a junction's own generator or along a line with room.
pub spec fn are_unbeaten(grid: Grid, plan: Plan, offers: [Offer]) -> Bool {
  fits(grid, plan)
    and offers.size == grid.junctions.size
    and (every j, offer in offers { offer.price <= local_price(grid, plan, j) })
    and every k, line in grid.lines { is_settled(line, plan.flows[k], offers) }
}

spec fn is_settled(line: Line, flow: Int, offers: [Offer]) -> Bool {
  require line.from < offers.size and line.to < offers.size

  (flow >= line.limit or offers[line.to].price <= offers[line.from].price)
    and (flow <= -line.limit or offers[line.from].price <= offers[line.to].price)
}

// This falls whenever an offer is bettered, which is why the search ends.
spec fn total(offers: [Offer]) -> (Int, Int) {
  (offers.sum(offer => offer.price), offers.sum(offer => offer.effort))
}

pub fn best_offers(grid: Grid, plan: Plan) -> List<Offer> {
  proved require fits(grid, plan)
  claim are_real(grid, plan, result) and are_unbeaten(grid, plan, result)

  var offers = List.filled_by(grid.junctions.size, j => Offer { price: local_price(grid, plan, j) })
  loop {
    decreases (total(offers).0, total(offers).1)

    spec before = offers
    var has_changed = false
    for k, line in grid.lines {
      invariant if has_changed { total(offers) < total(before) } else { offers == before }
      invariant has_changed or every i in 0..k { is_settled(grid.lines[i], plan.flows[i], offers) }

      if pass_on(edit offers, grid, plan, k, line.to) { has_changed = true }
      if pass_on(edit offers, grid, plan, k, line.from) { has_changed = true }
    }

    if not has_changed { return offers }
  }
}

// What a junction's next unit would cost if it had no lines.
fn local_price(grid: Grid, plan: Plan, j: Size) -> Price {
  proved require j < grid.junctions.size and j < plan.outputs.size

  junction = grid.junctions[j]
  if plan.outputs[j] < junction.capacity { junction.cost } else { blackout_price }
}

// Offers a junction what the other end of line `k` has been offered. Returns true if that's better.
fn pass_on(edit offers: List<Offer>, grid: Grid, plan: Plan, k: Size, toward: Size) -> Bool {
  proved require are_real(grid, plan, offers)
    and k < grid.lines.size
    and grid.lines[k].touches(toward)
  claim are_real(grid, plan, offers)
  claim every j, offer in offers { offer.price <= (old offers)[j].price }
  claim if result { total(offers) < total(old offers) } else { offers == old offers }
  claim result
    or not grid.lines[k].has_room(plan.flows[k], toward)
    or offers[toward].price <= offers[grid.lines[k].other_end(toward)].price

  (line, flow) = (grid.lines[k], plan.flows[k])
  source = offers[line.other_end(toward)]
  if source.price > offers[toward].price or not line.has_room(flow, toward) { return false }

  arriving = if toward == line.to { flow } else { -flow }
  offer = Offer { price: source.price, effort: source.effort + effort(line, arriving), via: k }
  if not offer.beats(offers[toward]) { return false }
  offers[toward] = offer
  true
}

// Power favors short, lightly loaded lines, so that it spreads out rather as in a real grid. To
// cancel a flow that runs the other way takes almost no effort, which keeps it from going in
// circles.
fn effort(line: Line, flow: Int) -> Size {
  claim result > 0

  if flow < 0 { return 1 }
  room = max(line.limit - flow, 1)
  (line.length + 1) * (10 + 100 * line.limit / room)
}
