import ./grid { Junction }

fn prices(market: Market) -> List<Int> { market.offers.map(offer => Int(offer.price)) }

// Wind at junction 0 is joined to a city at junction 1, which has a gas station of its own.
fn wind_and_gas(limit: Size, demand: Size) -> Market {
  junctions: List<Junction> = [Junction { capacity: 30 }, Junction { capacity: 10, cost: 60 }]
  Market(Grid { junctions, lines: [Line { from: 0, to: 1, limit }] }, [0, demand])
}

test "a line with room to spare gives both ends one price" {
  market = wind_and_gas(20, 15)
  expect market.plan == Plan { outputs: [15, 0], unmet: [0, 0], flows: [15] }
  expect prices(market) == [0, 0]
}

test "a full line splits the price" {
  market = wind_and_gas(20, 25)
  expect market.plan == Plan { outputs: [20, 5], unmet: [0, 0], flows: [20] }
  expect prices(market) == [0, 60]
}

test "the price is of the next unit, and not of the last" {
  expect prices(wind_and_gas(20, 20)) == [0, 60]
  expect prices(wind_and_gas(20, 30)) == [0, blackout_price]
}

test "demand that can't be reached is unmet" {
  expect wind_and_gas(20, 34).plan == Plan { outputs: [20, 10], unmet: [0, 4], flows: [20] }
  expect wind_and_gas(0, 34).plan == Plan { outputs: [0, 10], unmet: [0, 24], flows: [0] }
}

test "a shortage is shared in proportion to demand" {
  junctions: List<Junction> = [Junction { capacity: 30 }, Junction {}, Junction {}]
  lines: List<Line> = [Line { from: 0, to: 1, limit: 50 }, Line { from: 2, to: 0, limit: 50 }]
  expect Market(Grid { junctions, lines }, [0, 40, 20]).plan.unmet == [0, 20, 10]
}

test "towns on one grid each bear their share of a shortage, to within a unit" (
  supply: u8,
  wants: [u8; 3],
) {
  junctions: List<Junction> = [Junction { capacity: supply }, Junction {}, Junction {}, Junction {}]
  lines = List.filled_by(3, town => Line { from: 0, to: town + 1, limit: 255 })
  market = Market(Grid { junctions, lines }, [0, wants[0], wants[1], wants[2]])
  wanted = market.demands.sum()
  for j, demand in market.demands {
    expect (market.plan.unmet[j] * wanted - max(wanted - supply, 0) * demand).abs() <= wanted
  }
}

test "two routes share the load, and the shorter takes more" {
  junctions: List<Junction> = [Junction { capacity: 30 }, Junction {}]
  lines: List<Line> = [
    Line { from: 0, to: 1, limit: 30, length: 20 },
    Line { from: 0, to: 1, limit: 30, length: 10 },
  ]
  flows = Market(Grid { junctions, lines }, [0, 30]).plan.flows
  expect 0 < flows[0] < flows[1]
}

test "a route leads back to the generator that sets the price" {
  expect wind_and_gas(20, 15).route(1) == [1, 0]
  expect wind_and_gas(20, 25).route(1) == [1]
  expect wind_and_gas(20, 30).route(1) is none
}

test "a route goes round a full line, and a full line between equal prices is no bottleneck" {
  junctions: List<Junction> = [Junction { capacity: 30 }, Junction {}, Junction {}]
  lines: List<Line> = [
    Line { from: 0, to: 2, limit: 1 },
    Line { from: 1, to: 0, limit: 10 },
    Line { from: 1, to: 2, limit: 10 },
  ]
  market = Market(Grid { junctions, lines }, [0, 0, 5])
  expect market.plan.flows == [1, -4, 4] and market.route(2) == [2, 1, 0]
  expect not market.is_bottleneck(0) and wind_and_gas(20, 25).is_bottleneck(0)
}

test "an empty grid has nothing to do" {
  expect prices(Market(Grid { junctions: [], lines: [] }, [])) == []
}

// ## Against a search of every plan

type Few = Int where 0 <= it <= 2
type Corner = Int where 0 <= it <= 3
data Stop { capacity: Few, tens: Corner, demand: Few }
data Link { from: Corner, to: Corner, limit: Few }

// Tries every flow on every line from `k` on. `needs` is what each junction still has to find.
fn least_cost(grid: Grid, demands: [Size], needs: [Int], k: Size) -> Int? {
  line = grid.lines.get(k) else return cost_at_home(grid, demands, needs)
  var costs = List<Int>()
  for flow in -line.limit..=line.limit {
    var left = needs.map(need => need)
    left[line.from] += flow
    left[line.to] -= flow
    if least_cost(grid, demands, left, k + 1) is some(cost) { costs.push(cost) }
  }

  costs.min()
}

fn cost_at_home(grid: Grid, demands: [Size], needs: [Int]) -> Int? {
  var cost = 0
  for j, junction in grid.junctions {
    made = min(needs[j], junction.capacity)
    if made < 0 or needs[j] - made > demands[j] { return none }
    cost += made * junction.cost + (needs[j] - made) * blackout_price
  }

  cost
}

fn searched_cost(grid: Grid, demands: [Size]) -> Int {
  least_cost(grid, demands, demands.map(demand => Int(demand)), 0) else panic("idling is possible")
}

test "costs and prices match a search of every plan" (stops: [Stop; 4], links: [Link; 4]) {
  grid = Grid {
    junctions: stops.map(stop => Junction { capacity: stop.capacity, cost: stop.tens * 10 }),
    lines: links
      .filter(link => link.from != link.to)
      .map(link => Line { from: link.from, to: link.to, limit: link.limit }),
  }

  demands = stops.map(stop => Size(stop.demand))
  market = Market(grid, demands)

  var cost = market.plan.unmet.sum() * blackout_price
  for j, junction in grid.junctions { cost += market.plan.outputs[j] * junction.cost }
  expect cost == searched_cost(grid, demands)

  for j in 0..4 {
    var more = copy demands
    more[j] += 1
    expect market.price(j) == searched_cost(grid, more) - cost
  }
}
