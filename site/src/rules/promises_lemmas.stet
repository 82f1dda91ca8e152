// The inductions that the promises rest on.
part of promises

proof fn idle_lines_bring_nothing(
  lines: [Line],
  flows: [Int],
  more_lines: [Line],
  more_flows: [Int],
  j: Int,
  count: Size,
) {
  require flows.size == lines.size
    and lines.size <= more_lines.size
    and more_flows.size == more_lines.size
    and count <= more_lines.size
  require every k in 0..more_lines.size {
    brought(more_lines[k], more_flows[k], j)
      == (if k < lines.size { brought(lines[k], flows[k], j) } else { 0 })
  }

  claim range_list(0, count).sum(k => brought(more_lines[k], more_flows[k], j))
    == range_list(0, min(count, lines.size)).sum(k => brought(lines[k], flows[k], j))

  if count > 0 {
    idle_lines_bring_nothing(lines, flows, more_lines, more_flows, j, count - 1)
  }
}

proof fn price_never_rises(market: Market, path: [Size], step: Size) {
  require could_deliver(market, path) and step < path.size
  claim market.price(path[step]) <= market.price(path[0])

  if step > 0 { price_never_rises(market, path, step - 1) }
}
