import ../land/by_name
import ../land/maps { Start }
import ../land/weather { Weather }

const calm_evening = Weather.new(19, wind: :calm)

fn headline_of(country: Country) -> Text { headline(country, country.market(calm_evening)) }

expect dollars(12345) == "$12,345" and dollars(-5) == "−$5"
expect paying(499, 500) == "It falls short by $1." and paying(500, 500) == "It pays its way by $0."

test "the headline says what splits the country" {
  var country = Start.two_towns.country()
  expect headline_of(country) == "One full line splits the country: $35 at Tarn, $60 at Kingsmouth."
  by_name.cut(edit country, "Tarn", "Kingsmouth")
  expect headline_of(country) == "Prices run from $35 to $300, in places that no line joins."
  for _ in 0..6 { by_name.string(edit country, "Kingsmouth", "Tarn") }
  expect headline_of(country) == "One price everywhere: $60."
  expect headline_of(Start.bare.country()).starts_with("Build a town")
}

test "unmet demand is counted" {
  var country = Start.two_towns.country()
  expect supply(country.market(calm_evening)) == "All 70 units met"
  by_name.cut(edit country, "Tarn", "Kingsmouth")
  expect supply(country.market(calm_evening)) == "Blackout: 5 of 70 units unmet"
}

test "a line's words follow its power, whichever way it was strung" {
  var country = Start.two_towns.country()
  by_name.cut(edit country, "Tarn", "Kingsmouth")
  by_name.string(edit country, "Kingsmouth", "Tarn")
  market = country.market(calm_evening)
  (full, idle) =
    (by_name.line(country, "Tarn", "Kingsmouth"), by_name.line(country, "Gale Head", "Tarn"))
  expect carrying(country, market, full) == "It carries 10 of 10 units toward Kingsmouth."
  expect why_gap(market, full)
    == "It's full. It buys at $35 and sells at $60, and so earns $250 an hour."
  expect headline_of(country) == "One full line splits the country: $35 at Tarn, $60 at Kingsmouth."
  expect carrying(country, market, idle) == "It could carry 60 units, and is idle."
  expect why_gap(market, idle)
    == "Both ends pay $35, so more copper here would save nothing just now."
}

test "a price is traced to the generator at the far end of its route" {
  country = Start.two_towns.country()
  market = country.market(calm_evening)
  expect why_price(country, market, by_name.site(country, "Gale Head"))
    .starts_with("One more unit would come from Blackpit, for $35.")
  expect why_price(country, market, by_name.site(country, "Blackpit"))
    == "One more unit would be made right here, for $35."
}
