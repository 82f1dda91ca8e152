// Why the books balance. These take any plan for a market's grid, and value it at that market's
// prices.
import ./grid { Plan, blackout_price, brought, cost_at, fits, imports, is_balanced, total_cost }
import ./market { Market }

pub spec fn bill(market: Market, j: Int) -> Int {
  require 0 <= j < market.demands.size

  market.demands[j] * market.offers[j].price
}

pub spec fn surplus_at(market: Market, plan: Plan, j: Int) -> Int {
  require fits(market.grid, plan) and 0 <= j < market.demands.size

  price = market.offers[j].price
  plan.outputs[j] * (price - market.grid.junctions[j].cost)
    + plan.unmet[j] * (price - blackout_price)
}

pub spec fn rent(market: Market, plan: Plan, k: Int) -> Int {
  require fits(market.grid, plan) and 0 <= k < market.grid.lines.size

  line = market.grid.lines[k]
  plan.flows[k] * (market.offers[line.to].price - market.offers[line.from].price)
}

pub proof fn money_balances(market: Market, plan: Plan) {
  require is_balanced(market.grid, market.demands, plan)

  spec junctions = range_list(0, market.demands.size)
  claim junctions.sum(j => bill(market, j))
    == total_cost(market.grid, plan)
      + junctions.sum(j => surplus_at(market, plan, j))
      + range_list(0, market.grid.lines.size).sum(k => rent(market, plan, k))

  bills_split(market, plan, market.demands.size)
  imports_pay_the_rents(market, plan)
}

spec fn import_bill(market: Market, plan: Plan, j: Int) -> Int {
  require fits(market.grid, plan) and 0 <= j < market.demands.size

  market.offers[j].price * imports(market.grid.lines, plan.flows, j)
}

// This is 0 out of range, because `sum_by_rows_or_columns` needs an answer for any two numbers.
spec fn paid_to_line(market: Market, plan: Plan, j: Int, k: Int) -> Int {
  if not (0 <= j < market.offers.size and 0 <= k < market.grid.lines.size and k < plan.flows.size) {
    return 0
  }

  market.offers[j].price * brought(market.grid.lines[k], plan.flows[k], j)
}

// Each of the first `count` junctions spends its bill on its costs, its surplus and its imports.
proof fn bills_split(market: Market, plan: Plan, count: Size) {
  require is_balanced(market.grid, market.demands, plan) and count <= market.demands.size

  spec junctions = range_list(0, count)
  claim junctions.sum(j => bill(market, j))
    == junctions.sum(j => cost_at(market.grid, plan, j))
      + junctions.sum(j => surplus_at(market, plan, j))
      + junctions.sum(j => import_bill(market, plan, j))

  if count > 0 { bills_split(market, plan, count - 1) }
}

// What the junctions pay to the lines can be added up by junction or by line.
proof fn imports_pay_the_rents(market: Market, plan: Plan) {
  require fits(market.grid, plan)

  spec (junctions, lines) =
    (range_list(0, market.demands.size), range_list(0, market.grid.lines.size))
  claim junctions.sum(j => import_bill(market, plan, j)) == lines.sum(k => rent(market, plan, k))

  prove every j in junctions {
    import_bill(market, plan, j) == lines.sum(k => paid_to_line(market, plan, j, k))
  } by {
    sum_scaled(
      lines,
      market.offers[j].price,
      k => brought(market.grid.lines[k], plan.flows[k], j),
      k => paid_to_line(market, plan, j, k),
    )
  }

  prove every k in lines {
    rent(market, plan, k) == junctions.sum(j => paid_to_line(market, plan, j, k))
  } by {
    only_its_ends_pay(market, plan, k, market.demands.size)
  }

  sum_by_rows_or_columns(
    junctions,
    lines,
    (j, k) => paid_to_line(market, plan, j, k),
    j => lines.sum(k => paid_to_line(market, plan, j, k)),
    k => junctions.sum(j => paid_to_line(market, plan, j, k)),
  )
}

proof fn only_its_ends_pay(market: Market, plan: Plan, k: Int, count: Size) {
  require fits(market.grid, plan)
    and 0 <= k < market.grid.lines.size
    and count <= market.demands.size

  spec line = market.grid.lines[k]
  claim range_list(0, count).sum(j => paid_to_line(market, plan, j, k))
    == (if line.to < count { paid_to_line(market, plan, line.to, k) } else { 0 })
      + (if line.from < count { paid_to_line(market, plan, line.from, k) } else { 0 })

  if count > 0 { only_its_ends_pay(market, plan, k, count - 1) }
}
