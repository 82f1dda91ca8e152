import ./maps { Start }

test "a forecast follows the hours, and adds up each kind of generator" {
  country = Start.island.country()
  hours = forecast(country, 3, :calm).hours
  expect hours.size == 24 and hours[19] == country.market(Weather.new(91.5, wind: :calm))
  expect made_by(:solar, country, hours[2]) == 0 and made_by(:solar, country, hours[12]) > 15
  expect made_by(:wind, country, hours[19]) == 0

  // Both oil stations run flat out on a calm evening.
  expect made_by(:oil, country, hours[19]) == 15
}

test "another strand never makes the day dearer for the island" (
  a: u8,
  b: u8,
  day: u8,
  wind: Wind,
) {
  var country = Start.two_towns.country()
  before = forecast(country, day, wind)
  if a % 5 == b % 5 { return }
  country.string(a % 5, b % 5) catch :line_at_most { return }
  expect gains(before, forecast(country, day, wind)).saving >= 0
}

test "an hour's worst shortage is the most that any of its twelve markets leaves unmet" (
  gas: Units,
  day: u8,
  wind: Wind,
) {
  set_time_limit(2m)
  var country = Start.two_towns.country()
  country.adjust(4, :size(gas))
  unmet = List.filled_by(288, k => {
    country.market(Weather.new(F32(Int(day) * 288 + k) / 12, wind: wind)).plan.unmet.sum()
  })

  expect worst_shortages(country, day, wind)
    == List.filled_by(24, hour => unmet[hour * 12..hour * 12 + 12].max() else 0)
}

test "a generator that one side lacks earns nothing there, however the rest are numbered" {
  whole = Start.island.country()
  var without = copy whole
  without.demolish(12)
  (before, after) = (forecast(whole, 0, :changing), forecast(without, 0, :changing))
  (lost, won) = (gains(before, after), gains(after, before))
  expect (lost.saving, lost.lines) == (-95_880, 156_600)
  expect (lost.of_site("Saltmarsh"), lost.of_site("Kingsmouth")) == (-32_400, -192_900)
  expect whole.sites.all(site => won.of_site(site.name) == -lost.of_site(site.name))
}
