import ./by_name
import ./maps { Start }
import ./sites { Units }

test "a forecast follows the hours, and adds up each kind of generator" {
  country = Start.island.country()
  hours = forecast(country, 3, :calm).hours
  expect hours.size == 24 and hours[19] == country.market(Weather.new(91.5, wind: :calm))
  expect made_by(:solar, country, hours[2]) == 0 and made_by(:solar, country, hours[12]) > 15
  expect made_by(:wind, country, hours[19]) == 0

  // Both oil stations run flat out on a calm evening.
  expect made_by(:oil, country, hours[19]) == 15
}

test "an hour's worst shortage is the most that any of its twelve markets leaves unmet" (
  gas: Units,
  day: u8,
  wind: Wind,
) {
  set_time_limit(2m)
  var country = Start.two_towns.country()
  by_name.adjust(edit country, "Saltmarsh", :size(gas))
  unmet = List.filled_by(288, k => {
    country.market(Weather.new(F32(Int(day) * 288 + k) / 12, wind: wind)).plan.unmet.sum()
  })

  expect worst_shortages(country, day, wind)
    == List.filled_by(24, hour => unmet[hour * 12..hour * 12 + 12].max() else 0)
}
