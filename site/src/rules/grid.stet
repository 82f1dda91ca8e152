// The grid as the market sees it, and what it means for a plan to be possible. Everything here is
// counted in whole units of power and whole dollars.

// What a unit of unmet demand counts as costing. Every generator is cheaper than this, so the
// lights only go out where no power can be had.
pub const blackout_price = 300

pub type Cost = Int where 0 <= it < blackout_price
pub type Price = Int where 0 <= it <= blackout_price

// A place where lines meet. Its generator can make up to `capacity` units, at `cost` each.
pub data Junction { capacity: Size = 0, cost: Cost = 0 }

// A line carries up to `limit` units, either way. Its length only chooses between routes that cost
// the same.
pub data Line { from: Size, to: Size, limit: Size, length: Size = 1 } where from != to

pub data Grid { junctions: List<Junction>, lines: List<Line> }
  where lines.all(line => line.from < junctions.size and line.to < junctions.size)

// What each junction makes and goes without, and what each line carries. A flow is negative when it
// runs from the line's `to` back to its `from`.
pub data Plan { outputs: List<Int>, unmet: List<Int>, flows: List<Int> }

pub fn Plan.idle(grid: Grid) -> Plan {
  nothing = List.filled(grid.junctions.size, 0)
  Plan { outputs: nothing, unmet: nothing, flows: List.filled(grid.lines.size, 0) }
}

pub fn Line.touches(self, junction: Int) -> Bool { junction == @from or junction == @to }

pub fn Line.other_end(self, junction: Int) -> Size {
  if junction == @to { @from } else { @to }
}

// Whether a line that carries `flow` could bring one more unit to the junction at one of its ends.
pub fn Line.has_room(self, flow: Int, toward: Int) -> Bool {
  if toward == @to { flow < @limit } else { flow > -@limit }
}

// ## The rules

pub spec fn fits(grid: Grid, plan: Plan) -> Bool {
  plan.outputs.size == grid.junctions.size
    and plan.unmet.size == grid.junctions.size
    and plan.flows.size == grid.lines.size
}

// The units that one line brings to a junction, which is negative if it takes them away.
pub spec fn brought(line: Line, flow: Int, junction: Int) -> Int {
  if junction == line.to { flow } else if junction == line.from { -flow } else { 0 }
}

// The units that reach a junction by all its lines, less those that leave by them.
pub spec fn imports(lines: [Line], flows: [Int], junction: Int) -> Int {
  require flows.size == lines.size

  range_list(0, lines.size).sum(k => brought(lines[k], flows[k], junction))
}

// No line exceeds its limit, no generator exceeds its capacity, and nobody goes without more than
// they asked for.
pub spec fn is_within_limits(grid: Grid, demands: [Size], plan: Plan) -> Bool {
  fits(grid, plan)
    and demands.size == grid.junctions.size
    and (every k, line in grid.lines { -line.limit <= plan.flows[k] <= line.limit })
    and (every j, junction in grid.junctions { 0 <= plan.outputs[j] <= junction.capacity })
    and (every j, demand in demands { 0 <= plan.unmet[j] <= demand })
}

// At every junction, the units in equal the units out.
pub spec fn is_balanced(grid: Grid, demands: [Size], plan: Plan) -> Bool {
  fits(grid, plan) and demands.size == grid.junctions.size and every j, demand in demands {
    plan.outputs[j] + imports(grid.lines, plan.flows, j) == demand - plan.unmet[j]
  }
}

pub spec fn is_possible(grid: Grid, demands: [Size], plan: Plan) -> Bool {
  is_within_limits(grid, demands, plan) and is_balanced(grid, demands, plan)
}

// The cost of a junction's fuel and of its blackout.
pub spec fn cost_at(grid: Grid, plan: Plan, j: Int) -> Int {
  require fits(grid, plan) and 0 <= j < grid.junctions.size

  plan.outputs[j] * grid.junctions[j].cost + plan.unmet[j] * blackout_price
}

pub spec fn total_cost(grid: Grid, plan: Plan) -> Int {
  require fits(grid, plan)

  range_list(0, grid.junctions.size).sum(j => cost_at(grid, plan, j))
}
