// Who is better or worse off in one run of markets than in another.
import ./balance { rent }
import ./books { Books }
import ./grid { blackout_price, total_cost }
import ./market { Market }

// `saving` is how much less is spent on fuel and blackouts. `junctions` has what each gains by
// smaller bills or larger profits, and `lines` is the rise in the rent of all the lines together.
pub type Gains {
  pub readonly saving: Int,
  pub readonly junctions: List<Int>,
  pub readonly lines: Int,
}
  // Whatever is saved goes to someone, and any other gain is someone else's loss.
  claim @junctions.sum() + @lines == @saving

// How a junction fares in an hour: what it's paid for the units that it makes, less its fuel, the
// units that it buys, and the harm of those that it goes without.
pub spec fn fortune(market: Market, j: Int) -> Int {
  require 0 <= j < market.demands.size

  (price, made, unmet) = (market.offers[j].price, market.plan.outputs[j], market.plan.unmet[j])
  made * price
    - made * market.grid.junctions[j].cost
    - (market.demands[j] - unmet) * price
    - unmet * blackout_price
}

// What the lines earn in an hour, by buying at one end and selling at the other.
pub spec fn total_rent(market: Market) -> Int {
  range_list(0, market.grid.lines.size).sum(k => rent(market, market.plan, k))
}

pub fn Gains.new(junction_count: Size) -> Gains {
  claim result.saving == 0 and result.lines == 0
  claim result.junctions == List.filled(junction_count, 0)

  Gains { saving: 0, junctions: List.filled(junction_count, 0), lines: 0 }
}

// Counts one more hour, as it would have been and as it is.
pub fn Gains.add(edit self, before: Market, after: Market) {
  require before.demands.size == @junctions.size and after.demands.size == @junctions.size
  claim @saving
    == old @saving + total_cost(before.grid, before.plan) - total_cost(after.grid, after.plan)
  claim @lines == old @lines + total_rent(after) - total_rent(before)
  claim @junctions.size == old @junctions.size
  claim every j, gain in @junctions {
    gain == (old @junctions)[j] + fortune(after, j) - fortune(before, j)
  }

  (was, now) = (Books.of(before), Books.of(after))
  for j in 0..@junctions.size {
    invariant @junctions.sum()
      == (old @junctions).sum()
        + was.bills[..j].sum()
        - now.bills[..j].sum()
        + now.profits[..j].sum()
        - was.profits[..j].sum()

    @junctions[j] += was.bills[j] - now.bills[j] + now.profits[j] - was.profits[j]
  }

  @lines += now.rents.sum() - was.rents.sum()
  @saving += was.cost - now.cost
}

// With the same generator and demand, a junction gains or loses only by its price. One that only
// buys gains all of any fall, and one that only sells never gains by a fall or loses by a rise.
pub proof fn gains_follow_the_price(before: Market, after: Market, j: Size) {
  require j < before.demands.size and j < after.demands.size
  require before.demands[j] == after.demands[j]
    and before.grid.junctions[j] == after.grid.junctions[j]

  spec (gain, rise) = (fortune(after, j) - fortune(before, j), after.price(j) - before.price(j))
  claim if rise == 0 { gain == 0 }
  claim if after.grid.junctions[j].capacity == 0 { gain == -rise * after.demands[j] }
  claim if after.demands[j] == 0 {
    if rise > 0 { gain >= 0 } else { gain <= 0 }
  }
}
