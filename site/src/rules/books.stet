// Who pays and who earns in a market, when every unit changes hands at its junction's price.
import ./balance { bill, money_balances, rent, surplus_at }
import ./grid { blackout_price, cost_at, total_cost }
import ./market { Market }

// `bills` and `profits` have an entry for each junction, and `rents` one for each line. A bill
// counts a unit that's unmet at the blackout price, as the harm of going without. A line's rent is
// what it earns by buying at one end and selling at the other.
pub data Books { cost: Int, bills: List<Int>, profits: List<Int>, rents: List<Int> }

pub fn Books.of(market: Market) -> Books {
  claim result.cost == total_cost(market.grid, market.plan)
  claim result.bills.size == market.demands.size and result.profits.size == market.demands.size
  claim result.rents.size == market.grid.lines.size

  claim every j, amount in result.bills { amount == bill(market, j) }
  claim every j, profit in result.profits { profit == surplus_at(market, market.plan, j) }
  claim every k, earned in result.rents { earned == rent(market, market.plan, k) }

  // Every dollar that's paid is spent or earned, and no generator or line makes a loss.
  claim result.bills.sum() == result.cost + result.profits.sum() + result.rents.sum()
  claim (every profit in result.profits { profit >= 0 })
    and every earned in result.rents { earned >= 0 }

  (grid, plan) = (market.grid, market.plan)
  var books = Books { cost: 0, bills: [], profits: [], rents: [] }
  for j, junction in grid.junctions {
    books.cost += plan.outputs[j] * junction.cost + plan.unmet[j] * blackout_price
    books.bills.push(market.demands[j] * market.price(j))
    books.profits.push(plan.outputs[j] * (market.price(j) - junction.cost))
  }

  for k, line in grid.lines {
    books.rents.push(plan.flows[k] * (market.price(line.to) - market.price(line.from)))
  }

  proof money_balances(market, plan)
  books
}
