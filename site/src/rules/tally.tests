import ./grid { Grid, Junction, Line }

// Wind and coal are in the west, with a small town. A city in the east has only gas.
fn market_with(limit: Size) -> Market {
  junctions: List<Junction> = [
    Junction { capacity: 30 },
    Junction { capacity: 50, cost: 35 },
    Junction {},
    Junction { capacity: 50, cost: 60 },
  ]
  lines: List<Line> = [
    Line { from: 0, to: 2, limit: 99 },
    Line { from: 1, to: 2, limit: 99 },
    Line { from: 2, to: 3, limit },
  ]
  Market(Grid { junctions, lines }, [0, 0, 10, 40])
}

test "a wider line helps the wind farm and the city, and hurts the small town and the line's owner" {
  var narrow = Tally(4), wide = Tally(4)
  narrow.add(market_with(10))
  wide.add(market_with(50))
  expect List.filled_by(4, j => wide.junctions[j] - narrow.junctions[j])
    == [30 * 35, 0, -10 * 35, 40 * 25]
  expect wide.lines - narrow.lines == -10 * 60 and narrow.spent - wide.spent == 30 * 60 - 20 * 35

  narrow.add(market_with(50))
  wide.add(market_with(10))
  expect narrow == wide
}
