// What's true of every Market, whatever its grid and its demand.
import ./balance { rent, surplus_at, money_balances }
import ./grid { Line, Plan, brought, imports, is_possible, total_cost }
import ./market { Market, could_carry }

part promises_lemmas

// No possible plan meets the same demand for less.
pub proof fn costs_least(market: Market, other: Plan) {
  require is_possible(market.grid, market.demands, other)
  claim total_cost(market.grid, market.plan) <= total_cost(market.grid, other)

  // At the market's prices, both plans send the towns the same bill. No generator or line keeps
  // more of it under the other plan, so no less of it goes on that plan's costs.
  money_balances(market, market.plan)
  money_balances(market, other)
  sum_le(
    range_list(0, market.demands.size),
    j => surplus_at(market, other, j),
    j => surplus_at(market, market.plan, j),
  )
  sum_le(
    range_list(0, market.grid.lines.size),
    k => rent(market, other, k),
    k => rent(market, market.plan, k),
  )
}

// More copper never makes the country as a whole worse off. `wider` has the same lines with limits
// at least as high, and may have new ones after them.
pub proof fn copper_never_costs_more(market: Market, wider: Market) {
  require wider.grid.junctions == market.grid.junctions and wider.demands == market.demands
  require wider.grid.lines.size >= market.grid.lines.size
  require every k, line in market.grid.lines {
    (wider.grid.lines[k].from, wider.grid.lines[k].to) == (line.from, line.to)
      and wider.grid.lines[k].limit >= line.limit
  }

  claim total_cost(wider.grid, wider.plan) <= total_cost(market.grid, market.plan)

  // The old plan is still possible, with the new lines left idle.
  spec kept = Plan {
    ..market.plan,
    flows: List.filled_by(wider.grid.lines.size, k => market.plan.flows.get(k) else 0),
  }

  prove every j in 0..market.demands.size {
    imports(wider.grid.lines, kept.flows, j) == imports(market.grid.lines, market.plan.flows, j)
  } by {
    idle_lines_bring_nothing(
      market.grid.lines, market.plan.flows, wider.grid.lines, kept.flows, j, wider.grid.lines.size,
    )
  }

  costs_least(wider, kept)
}

// Only a bottleneck is worth widening. `wider` has the same lines, and whatever limits it gives to
// those that aren't bottlenecks, it saves nothing.
pub proof fn only_bottlenecks_cost_money(market: Market, wider: Market) {
  require wider.grid.junctions == market.grid.junctions and wider.demands == market.demands
  require wider.grid.lines.size == market.grid.lines.size
  require every k, line in market.grid.lines {
    (wider.grid.lines[k].from, wider.grid.lines[k].to) == (line.from, line.to)
      and (wider.grid.lines[k].limit == line.limit or not market.is_bottleneck(k))
  }

  claim total_cost(market.grid, market.plan) <= total_cost(wider.grid, wider.plan)

  // This goes as `costs_least` does, since a line with one price earns nothing whatever it carries.
  money_balances(market, market.plan)
  money_balances(market, wider.plan)
  sum_le(
    range_list(0, market.demands.size),
    j => surplus_at(market, wider.plan, j),
    j => surplus_at(market, market.plan, j),
  )
  sum_le(
    range_list(0, market.grid.lines.size),
    k => rent(market, wider.plan, k),
    k => rent(market, market.plan, k),
  )
}

// Whether one more unit could travel along these junctions, from the first to the last.
pub spec fn could_deliver(market: Market, path: [Size]) -> Bool {
  path.size > 0
    and (every j in path { j < market.demands.size })
    and every step in 1..path.size { could_carry(market, path[step - 1], path[step]) }
}

// If a generator has a unit to spare and could deliver it, then no costlier one runs at the far
// end, nobody there goes without, and the price there is no more than its cost.
pub proof fn uses_the_cheaper_first(market: Market, path: [Size], idle: Size, far: Size) {
  require could_deliver(market, path) and path[0] == idle and path[path.size - 1] == far
  require market.plan.outputs[idle] < market.grid.junctions[idle].capacity
  claim market.plan.outputs[far] == 0
    or market.grid.junctions[far].cost <= market.grid.junctions[idle].cost
  claim market.plan.unmet[far] == 0
  claim market.price(far) <= market.grid.junctions[idle].cost

  price_never_rises(market, path, path.size - 1)
}

// Prices only differ across a line that's full, and its power runs toward the dearer end.
pub proof fn only_full_lines_split(market: Market, k: Size) {
  require k < market.grid.lines.size

  spec line = market.grid.lines[k]
  claim if market.price(line.from) < market.price(line.to) { market.plan.flows[k] == line.limit }
  claim if market.price(line.from) > market.price(line.to) { market.plan.flows[k] == -line.limit }
}
