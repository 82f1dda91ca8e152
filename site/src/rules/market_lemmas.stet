// Steps of the proof that `Market.add_unit` keeps the rules of a Market.
part of market

// One more unit goes from one junction to another. Only lines between equal prices have changed,
// and those are within their limits.
spec fn has_carried(
  grid: Grid,
  offers: [Offer],
  before: [Int],
  after: [Int],
  from: Int,
  to: Int,
) -> Bool {
  require offers.size == grid.junctions.size and before.size == grid.lines.size

  after.size == before.size
    and (every k, line in grid.lines {
      after[k] == before[k]
        or (-line.limit <= after[k] <= line.limit
          and offers[line.from].price == offers[line.to].price)
    })
    and every j in 0..offers.size {
      imports(grid.lines, after, j) + (if j == from { 1 } else { 0 })
        == imports(grid.lines, before, j) + (if j == to { 1 } else { 0 })
    }
}

proof fn imports_change(lines: [Line], before: [Int], after: [Int], k: Int) {
  require before.size == lines.size and after.size == lines.size and 0 <= k < lines.size
  require every i in 0..lines.size { i == k or before[i] == after[i] }
  claim every j: Size {
    imports(lines, after, j) - brought(lines[k], after[k], j)
      == imports(lines, before, j) - brought(lines[k], before[k], j)
  } by {
    sum_differs_at(
      range_list(0, lines.size),
      k,
      i => brought(lines[i], after[i], j),
      i => brought(lines[i], before[i], j),
    )
  }
}

proof fn cost_changes_at(grid: Grid, before: Plan, after: Plan, j: Int) {
  require fits(grid, before) and fits(grid, after) and 0 <= j < grid.junctions.size
  require every i in 0..grid.junctions.size {
    i == j or (before.outputs[i] == after.outputs[i] and before.unmet[i] == after.unmet[i])
  }

  claim total_cost(grid, after) - cost_at(grid, after, j)
    == total_cost(grid, before) - cost_at(grid, before, j)

  sum_differs_at(
    range_list(0, grid.junctions.size),
    j,
    i => cost_at(grid, after, i),
    i => cost_at(grid, before, i),
  )
}

// An offer that can be taken up is never below a price that can't be undercut.
proof fn real_offers_cost_no_less(
  grid: Grid,
  plan: Plan,
  real: [Offer],
  unbeaten: [Offer],
  j: Int,
) {
  require are_real(grid, plan, real) and are_unbeaten(grid, plan, unbeaten) and 0 <= j < real.size
  decreases (real[j].price, real[j].effort)
  claim unbeaten[j].price <= real[j].price

  if real[j].via is some(k) {
    real_offers_cost_no_less(grid, plan, real, unbeaten, grid.lines[k].other_end(j))
  }
}
