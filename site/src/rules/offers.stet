// Finds the cheapest way to get one more unit to every junction, given what's running already.
import ./grid { Grid, Line, Plan, Price, blackout_price }

// The unit would cost `price`, and arrive by the line `via`. With no line, it comes from the
// junction's own generator, or at the blackout price it doesn't come at all. `effort` grows along
// the way, and chooses between routes of one price.
pub data Offer { price: Price, effort: Size = 0, via: Size? = none }

fn Offer.beats(self, other: Offer) -> Bool {
  @price < other.price or (@price == other.price and @effort < other.effort)
}

pub fn best_offers(grid: Grid, plan: Plan) -> List<Offer> {
  var offers = List.filled_by(grid.junctions.size, j => local_offer(grid, plan, j))
  loop {
    var has_changed = false
    for k, line in grid.lines {
      if pass_on(edit offers, grid, plan, k, line.to) { has_changed = true }
      if pass_on(edit offers, grid, plan, k, line.from) { has_changed = true }
    }

    if not has_changed { return offers }
  }
}

fn local_offer(grid: Grid, plan: Plan, j: Size) -> Offer {
  junction = grid.junctions[j]
  Offer { price: if plan.outputs[j] < junction.capacity { junction.cost } else { blackout_price } }
}

// Offers a junction what the other end of line `k` has been offered. Returns true if that's better.
fn pass_on(edit offers: List<Offer>, grid: Grid, plan: Plan, k: Size, toward: Size) -> Bool {
  (line, flow) = (grid.lines[k], plan.flows[k])
  source = offers[line.other_end(toward)]
  if source.price > offers[toward].price or not line.has_room(flow, toward) { return false }

  arriving = if toward == line.to { flow } else { -flow }
  offer = Offer { price: source.price, effort: source.effort + effort(line, arriving), via: k }
  if not offer.beats(offers[toward]) { return false }
  offers[toward] = offer
  true
}

// Power favors short, lightly loaded lines, so that it spreads out as it would in a real grid. To
// cancel a flow that runs the other way takes almost no effort, which keeps it from going in
// circles.
fn effort(line: Line, flow: Int) -> Size {
  if flow < 0 { return 1 }
  (line.length + 1) * (100 + 400 * flow / (line.limit + 1))
}
