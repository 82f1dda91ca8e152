import ../land/maps { Start }
import ../land/weather { Weather }

const calm_evening = Weather.new(19, wind: :calm)

fn headline_of(country: Country) -> Text { headline(country, country.market(calm_evening)) }

expect dollars(12345) == "$12,345" and dollars(-5) == "−$5"

test "the headline says what splits the country" {
  var country = Start.two_towns.country()
  expect headline_of(country) == "One full line splits the country: $35 at Tarn, $60 at Kingsmouth."
  country.cut(2)
  expect headline_of(country) == "Prices run from $35 to $300, in places that no line joins."
  for _ in 0..6 { country.string(3, 2) }
  expect headline_of(country) == "One price everywhere: $60."
  expect headline_of(Start.bare.country()).starts_with("Build a town")
}

test "unmet demand is counted" {
  var country = Start.two_towns.country()
  expect supply(country.market(calm_evening)) == "All 70 units met"
  country.cut(2)
  expect supply(country.market(calm_evening)) == "Blackout: 5 of 70 units unmet"
}
