import shading { vec2 }
import ../land/by_name
import ../land/maps { Start }
import ../land/weather { Weather }

const windy = Weather.new(19, wind: :gale)
const calm = Weather.new(19, wind: :calm)

const two_towns = Start.two_towns.country()
const tarn = by_name.site(two_towns, "Tarn")
const link = by_name.line(two_towns, "Tarn", "Kingsmouth")

test "a price sweeps to its new level in a second or two" {
  country = Start.two_towns.country()
  var motion = Motion {}
  motion.step(country, country.market(windy), 0.1)
  motion.step(country, country.market(calm), 0.1)
  expect 0 < motion.sites[tarn].level < palette.level(35) / 2
  motion.step(country, country.market(calm), 2)
  expect (motion.sites[tarn].level - palette.level(35)).abs() < 0.01
}

test "when a line is cut, the next doesn't take on its glow" {
  var country = Start.two_towns.country(), motion = Motion {}
  motion.step(country, country.market(windy), 0.1)
  expect motion.wires[link].strain == 1
  country.cut(link)
  motion.step(country, country.market(windy), 0.1)
  expect motion.wires[link] == WireMotion { flow: 45, strain: 0 }
}

test "when a cut is undone, the line doesn't take on the next one's pulses" {
  whole = Start.two_towns.country()
  var cut = copy whole, motion = Motion {}
  cut.cut(link)
  motion.step(cut, cut.market(windy), 0.1)
  motion.step(whole, whole.market(windy), 0.1)
  expect motion.wires[link] == WireMotion { flow: 10, strain: 1 }
}

// One of the maps, less some of its lines and sites.
data Remains { start: Start, cuts: List<u8>, demolitions: List<u8> }

fn Remains.country(self) -> Country {
  var country = @start.country()
  for k in @cuts {
    if k < country.wires.size { country.cut(k) }
  }

  for j in @demolitions {
    if j < country.sites.size { country.demolish(j) }
  }

  country
}

fn ends_of(country: Country) -> List<(Vec2, Vec2)> {
  country.wires.map(wire => (country.sites[wire.from].at, country.sites[wire.to].at))
}

test "however the map changes, each site and line is drawn as it was or as it now is" (
  first: Remains,
  second: Remains,
) {
  (before, after) = (first.country(), second.country())
  var was = Motion {}, now = Motion {}
  was.step(before, before.market(windy), 0)
  now.step(after, after.market(calm), 0)
  var shown = copy was
  shown.step(after, after.market(calm), 0)

  for j, site in after.sites {
    own = before.sites.find_where(other => other.at == site.at).map(i => was.sites[i].level)
    expect shown.sites[j].level == now.sites[j].level or shown.sites[j].level == own
  }

  for k, ends in ends_of(after) {
    own = ends_of(before).find(ends).map(i => was.wires[i])
    expect shown.wires[k] == now.wires[k] or shown.wires[k] == own
  }
}

test "new copper doesn't interrupt the sweep" {
  var country = Start.two_towns.country(), motion = Motion {}
  motion.step(country, country.market(windy), 0.1)
  before = copy motion
  _ = country.build(:pylon, vec2(70, 30))
  by_name.string(edit country, "Gale Head", "Fox Hill")
  motion.step(country, country.market(calm), 0)
  expect motion.sites[..5] == before.sites and motion.wires[..4] == before.wires
}
