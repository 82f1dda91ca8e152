// The sentences that say what the market is doing.
import ../land/country { Country }
import ../rules/market { Market }

pub fn dollars(amount: Int) -> Text {
  "{if amount < 0 { "−" } else { "" }}${amount.abs().with_commas()}"
}

pub fn signed_dollars(amount: Int) -> Text {
  "{if amount > 0 { "+" } else { "" }}{dollars(amount)}"
}

pub fn headline(country: Country, market: Market) -> Text {
  prices = market.offers.map(offer => offer.price)
  (some(lowest), some(highest)) = (prices.min(), prices.max())
    else return "Build a town and a generator, and string a line between them."

  span = "from {dollars(lowest)} to {dollars(highest)}"
  match market.bottlenecks() {
    [] if lowest == highest => "One price everywhere: {dollars(lowest)}."
    [] => "Prices run {span}, in places that no line joins."
    [k] => "One full line splits the country: {both_ends(country, market, k)}."
    full => "{full.size} full lines split the country, and prices run {span}."
  }
}

fn both_ends(country: Country, market: Market, k: Size) -> Text {
  wire = country.wires[k]
  [wire.from, wire.to]
    .sorted_by(j => market.price(j))
    .map(j => "{dollars(market.price(j))} at {country.sites[j].name}")
    .join(", ")
}

pub fn supply(market: Market) -> Text {
  // It tells of a blackout just when somebody goes without, and counts every unit that they lack.
  claim result.starts_with("Blackout") == any unmet in market.plan.unmet { unmet > 0 }
  claim if result.starts_with("Blackout") {
    result.starts_with("Blackout: {market.plan.unmet.sum()} of ")
  }

  (wanted, unmet) = (market.demands.sum(), market.plan.unmet.sum())
  if market.has_shortage() { return "Blackout: {unmet} of {units(wanted)} unmet" }
  if wanted == 0 { "No demand" } else { "All {units(wanted)} met" }
}

// ## One site

pub fn doing(country: Country, market: Market, j: Size) -> Text {
  kind = country.sites[j].kind
  (wanted, unmet) = (market.demands[j], market.plan.unmet[j])
  match kind {
    :pylon => "It passes on every unit that it gets."
    :town if unmet > 0 => "It wants {units(wanted)}, and goes without {unmet}."
    :town => "It wants {units(wanted)}, and lacks none."
    else => "It's making {market.plan.outputs[j]} of the {units(market.grid.junctions[j].capacity)} that it could."
  }
}

pub fn why_price(country: Country, market: Market, j: Size) -> Text {
  route = market.route(j)
    else return "No generator with a unit to spare can reach it, so one more would go unmet."
  (source, price) = (country.sites[route[route.size - 1]], dollars(market.price(j)))
  if route.size == 1 {
    return "One more unit would be made right here, for {price}."
  }

  "One more unit would come from {source.name}, for {price}. No cheaper one is both spare and able to get here."
}

// Whether a generator's profit for the day covers its upkeep.
pub fn paying(profit: Int, upkeep: Int) -> Text {
  if profit < upkeep { return "It falls short by {dollars(upkeep - profit)}." }
  "It pays its way by {dollars(profit - upkeep)}."
}

fn units(count: Int) -> Text { count.with_noun("unit", "units") }

// ## One line

pub fn carrying(country: Country, market: Market, k: Size) -> Text {
  (wire, flow) = (country.wires[k], market.plan.flows[k])
  if flow == 0 { return "It could carry {wire.limit()} units, and is idle." }
  toward = country.sites[if flow > 0 { wire.to } else { wire.from }]
  "It carries {flow.abs()} of {wire.limit()} units toward {toward.name}."
}

pub fn why_gap(market: Market, k: Size) -> Text {
  line = market.grid.lines[k]
  (here, there) = (market.price(line.from), market.price(line.to))
  if here == there {
    return "Both ends pay {dollars(here)}, so more copper here would save nothing just now."
  }

  (low, high) = (min(here, there), max(here, there))
  "It's full. It buys at {dollars(low)} and sells at {dollars(high)}, and so earns {dollars((high - low) * line.limit)} an hour."
}
