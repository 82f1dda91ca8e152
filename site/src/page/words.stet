// The sentences that say what the market is doing.
import ../land/country { Country }
import ../rules/market { Market }

pub fn dollars(amount: Int) -> Text {
  "{if amount < 0 { "−" } else { "" }}${amount.abs().with_commas()}"
}

pub fn bottlenecks(market: Market) -> List<Size> {
  List.filled_by(market.grid.lines.size, k => Size(k)).filter(k => market.is_bottleneck(k))
}

pub fn headline(country: Country, market: Market) -> Text {
  prices = market.offers.map(offer => offer.price)
  (some(lowest), some(highest)) = (prices.min(), prices.max())
    else return "Build a town and a generator, and string a line between them."

  span = "from {dollars(lowest)} to {dollars(highest)}"
  match bottlenecks(market) {
    [] if lowest == highest => "One price everywhere: {dollars(lowest)}."
    [] => "Prices run {span}, in places that no line joins."
    [k] => "One full line splits the country: {both_ends(country, market, k)}."
    full => "{full.size} full lines split the country, and prices run {span}."
  }
}

fn both_ends(country: Country, market: Market, k: Size) -> Text {
  wire = country.wires[k]
  [wire.from, wire.to]
    .sorted_by(j => market.price(j))
    .map(j => "{dollars(market.price(j))} at {country.sites[j].name}")
    .join(", ")
}

pub fn supply(market: Market) -> Text {
  (wanted, unmet) = (market.demands.sum(), market.plan.unmet.sum())
  if unmet > 0 { "Blackout: {unmet} of {wanted} units unmet" } else { "All {wanted} units met" }
}
