// How everyone fares over a run of markets, so that one run can be compared with another.
import ./balance { rent }
import ./books { Books }
import ./grid { blackout_price, total_cost }
import ./market { Market }

// `spent` is on fuel and blackouts. `junctions` has each one's profit less its bill, and `lines` is
// the rent of all the lines together.
pub type Tally {
  pub readonly spent: Int,
  pub readonly junctions: List<Int>,
  pub readonly lines: Int,
}
  // Whatever is spent comes from someone, and anything else that's paid is someone else's income.
  claim @junctions.sum() + @lines == -@spent

// How a junction fares in an hour: what it's paid for the units that it makes, less its fuel, the
// units that it buys, and the harm of those that it goes without.
pub spec fn fortune(market: Market, j: Int) -> Int {
  require 0 <= j < market.demands.size

  (price, made, unmet) = (market.offers[j].price, market.plan.outputs[j], market.plan.unmet[j])
  made * price
    - made * market.grid.junctions[j].cost
    - (market.demands[j] - unmet) * price
    - unmet * blackout_price
}

// What the lines earn in an hour, by buying at one end and selling at the other.
pub spec fn total_rent(market: Market) -> Int {
  range_list(0, market.grid.lines.size).sum(k => rent(market, market.plan, k))
}

pub fn Tally.new(junction_count: Size) -> Tally {
  claim result.spent == 0 and result.lines == 0
  claim result.junctions == List.filled(junction_count, 0)

  Tally { spent: 0, junctions: List.filled(junction_count, 0), lines: 0 }
}

// Counts one more hour.
pub fn Tally.add(edit self, market: Market) {
  require market.demands.size == @junctions.size
  claim @spent == old @spent + total_cost(market.grid, market.plan)
  claim @lines == old @lines + total_rent(market)
  claim @junctions.size == old @junctions.size
  claim every j, total in @junctions { total == (old @junctions)[j] + fortune(market, j) }

  books = Books.of(market)
  for j in 0..@junctions.size {
    invariant @junctions.sum()
      == (old @junctions).sum() + books.profits[..j].sum() - books.bills[..j].sum()

    @junctions[j] += books.profits[j] - books.bills[j]
  }

  @lines += books.rents.sum()
  @spent += books.cost
}

// With the same generator and demand, a junction gains or loses only by its price. One that only
// buys gains all of any fall, and one that only sells never gains by a fall or loses by a rise.
pub proof fn gains_follow_the_price(before: Market, after: Market, j: Size) {
  require j < before.demands.size and j < after.demands.size
  require before.demands[j] == after.demands[j]
    and before.grid.junctions[j] == after.grid.junctions[j]

  spec (gain, rise) = (fortune(after, j) - fortune(before, j), after.price(j) - before.price(j))
  claim if rise == 0 { gain == 0 }
  claim if after.grid.junctions[j].capacity == 0 { gain == -rise * after.demands[j] }
  claim if after.demands[j] == 0 {
    if rise > 0 { gain >= 0 } else { gain <= 0 }
  }
}
