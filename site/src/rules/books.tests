import ./grid { Grid, Junction, Line }

// A wind farm and a coal station share a line of 20 units to a city, which has a gas station.
fn books_for(demand: Size) -> Books {
  junctions: List<Junction> = [
    Junction { capacity: 15 },
    Junction { capacity: 30, cost: 35 },
    Junction { capacity: 10, cost: 60 },
  ]
  lines: List<Line> = [Line { from: 0, to: 1, limit: 50 }, Line { from: 2, to: 1, limit: 20 }]
  Books.of(Market(Grid { junctions, lines }, [0, 0, demand]))
}

test "a full line earns the difference between its prices" {
  expect books_for(24) == Books {
    cost: 5 * 35 + 4 * 60,
    bills: [0, 0, 24 * 60],
    profits: [15 * 35, 0, 0],
    rents: [0, 20 * 25],
  }
}

test "a blackout is a cost, and makes the last generator rich" {
  books = books_for(32)
  expect books.cost == 5 * 35 + 10 * 60 + 2 * 300
  expect books.profits == [15 * 35, 0, 10 * 240]
}
