// Who is better or worse off in one run of markets than in another.
import ./books { Books }
import ./grid { total_cost }
import ./market { Market }

// `saving` is how much less is spent on fuel and blackouts. `junctions` has what each gains by
// smaller bills or larger profits, and `lines` is the rise in the rent of all the lines together.
pub type Gains {
  pub readonly saving: Int,
  pub readonly junctions: List<Int>,
  pub readonly lines: Int,
}
  // Whatever is saved goes to someone, and any other gain is someone else's loss.
  claim @junctions.sum() + @lines == @saving

pub fn Gains.new(junction_count: Size) -> Gains {
  Gains { saving: 0, junctions: List.filled(junction_count, 0), lines: 0 }
}

// Counts one more hour, as it would have been and as it is.
pub fn Gains.add(edit self, before: Market, after: Market) {
  require before.demands.size == @junctions.size and after.demands.size == @junctions.size
  claim @saving
    == old @saving + total_cost(before.grid, before.plan) - total_cost(after.grid, after.plan)

  (was, now) = (Books.of(before), Books.of(after))
  for j in 0..@junctions.size {
    invariant @junctions.sum()
      == (old @junctions).sum()
        + was.bills[..j].sum()
        - now.bills[..j].sum()
        + now.profits[..j].sum()
        - was.profits[..j].sum()

    @junctions[j] += was.bills[j] - now.bills[j] + now.profits[j] - was.profits[j]
  }

  @lines += now.rents.sum() - was.rents.sum()
  @saving += was.cost - now.cost
}
