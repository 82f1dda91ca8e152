import ../land/maps { Start }
import ../land/weather { Weather }

test "pulses run the way that the power does, whichever way the line was strung" {
  var country = Start.two_towns.country(), motion = Motion {}
  (tarn, kingsmouth) = (country.sites[2].at, country.sites[3].at)
  country.cut(2)
  for _ in 0..2 { country.string(3, 2) }
  motion.step(country, country.market(Weather.new(19, wind: :calm)), 0.1)

  // Coal fills the new line, and gas makes the other 30 units that Kingsmouth wants.
  (gas, link) = (cables(country, motion)[2], cables(country, motion)[3])
  expect (link.from, link.to) == (tarn, kingsmouth) and link.from_level < link.to_level
  expect (link.strands, link.load, link.strain) == (2, 2, 1)
  expect gas.to == kingsmouth and (gas.strands, gas.load, gas.strain) == (5, 3, 0)
}
