import ../land/by_name
import ../land/maps { Start }
import ../land/weather { Weather }

test "pulses run the way that the power does, whichever way the line was strung" {
  var country = Start.two_towns.country(), motion = Motion {}
  (tarn, kingsmouth) = (
    country.sites[by_name.site(country, "Tarn")].at,
    country.sites[by_name.site(country, "Kingsmouth")].at,
  )
  by_name.cut(edit country, "Tarn", "Kingsmouth")
  for _ in 0..2 { by_name.string(edit country, "Kingsmouth", "Tarn") }
  motion.step(country, country.market(Weather.new(19, wind: :calm)), 0.1)

  // Coal fills the new line, and gas makes the other 30 units that Kingsmouth wants.
  gas = cables(country, motion)[by_name.line(country, "Saltmarsh", "Kingsmouth")]
  link = cables(country, motion)[by_name.line(country, "Tarn", "Kingsmouth")]
  expect (link.from, link.to) == (tarn, kingsmouth) and link.from_level < link.to_level
  expect (link.strands, link.load, link.strain) == (2, 2, 1)
  expect gas.to == kingsmouth and (gas.strands, gas.load, gas.strain) == (5, 3, 0)
}
