import ./maps { Start }

test "a forecast follows the hours, and adds up each kind of generator" {
  country = Start.island.country()
  hours = forecast(country, 3, :calm)
  expect hours.size == 24 and hours[19] == country.market(Weather.new(91.5, wind: :calm))
  expect made_by(:solar, country, hours[2]) == 0 and made_by(:solar, country, hours[12]) > 15
  expect made_by(:wind, country, hours[19]) == 0

  // Both oil stations run flat out on a calm evening.
  expect made_by(:oil, country, hours[19]) == 15
}
