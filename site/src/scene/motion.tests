import ../land/maps { Start }
import ../land/weather { Weather }

const windy = Weather.new(19, wind: :gale)
const calm = Weather.new(19, wind: :calm)

test "a price sweeps to its new level in a second or two" {
  country = Start.two_towns.country()
  var motion = Motion {}
  motion.step(country, country.market(windy), 0.1)
  motion.step(country, country.market(calm), 0.1)
  expect 0 < motion.sites[2].level < palette.level(35) / 2
  motion.step(country, country.market(calm), 2)
  expect (motion.sites[2].level - palette.level(35)).abs() < 0.01
}

test "when a line is cut, the next doesn't take on its glow" {
  var country = Start.two_towns.country(), motion = Motion {}
  motion.step(country, country.market(windy), 0.1)
  expect motion.wires[2].strain == 1
  country.cut(2)
  motion.step(country, country.market(windy), 0.1)
  expect motion.wires[2] == WireMotion { flow: 45, strain: 0 }
}

test "when a cut is undone, the line doesn't take on the next one's pulses" {
  whole = Start.two_towns.country()
  var cut = copy whole, motion = Motion {}
  cut.cut(2)
  motion.step(cut, cut.market(windy), 0.1)
  motion.step(whole, whole.market(windy), 0.1)
  expect motion.wires[2] == WireMotion { flow: 10, strain: 1 }
}
