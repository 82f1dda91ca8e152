import ./by_name
import ./maps { Start }
import ./weather { Wind }

test "another strand never makes the day dearer for the island" (
  a: u8,
  b: u8,
  day: u8,
  wind: Wind,
) {
  var country = Start.two_towns.country()
  before = forecast(country, day, wind)
  if a % 5 == b % 5 { return }
  country.string(a % 5, b % 5) catch :line_at_most { return }
  expect Gains.between(before, forecast(country, day, wind)).saving >= 0
}

test "a generator that one side lacks earns nothing there, however the rest are numbered" {
  whole = Start.island.country()
  var without = copy whole
  by_name.demolish(edit without, "Saltmarsh")
  (before, after) = (forecast(whole, 0, :changing), forecast(without, 0, :changing))
  (lost, won) = (Gains.between(before, after), Gains.between(after, before))
  expect (lost.saving, lost.lines) == (-95_880, 156_600)
  expect (lost.of_site("Saltmarsh"), lost.of_site("Kingsmouth")) == (-32_400, -192_900)
  expect whole.sites.all(site => won.of_site(site.name) == -lost.of_site(site.name))
}
