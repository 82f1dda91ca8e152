import ./grid { Junction, Line }
import ./market { Market }

type Amount = Int where 0 <= it <= 12
type Corner = Int where 0 <= it <= 5
data Stop { capacity: Amount, tens: Corner, demand: Amount }
data Link { from: Corner, to: Corner, limit: Amount }

test "it's just what the market leaves unmet" (stops: [Stop; 6], links: [Link; 8]) {
  grid = Grid {
    junctions: stops.map(stop => Junction { capacity: stop.capacity, cost: stop.tens * 10 }),
    lines: links
      .filter(link => link.from != link.to)
      .map(link => Line { from: link.from, to: link.to, limit: link.limit }),
  }

  demands = stops.map(stop => Size(stop.demand))
  expect shortfall(grid, demands) == Market(grid, demands).plan.unmet.sum()
}

// The first town takes the cheap generator's power, which is all that the second can reach.
test "power that has been sent can be turned back for a later town" {
  junctions: List<Junction> = [
    Junction { capacity: 10 },
    Junction {},
    Junction {},
    Junction { capacity: 10, cost: 60 },
  ]
  lines: List<Line> = [
    Line { from: 1, to: 0, limit: 4 },
    Line { from: 0, to: 2, limit: 20 },
    Line { from: 3, to: 1, limit: 10 },
  ]
  expect shortfall(Grid { junctions, lines }, [0, 4, 15, 0]) == 1
}
