import shading { vec2 }

// The claims give only upper limits, which a site that wanted or offered nothing would keep.
test "a town always wants over two fifths of its size, and all of it at seven" (minutes: u16) {
  town = Site("Tarn", :town, vec2(58, 56), size: 80)
  expect town.demand(Weather.new(F32(minutes) / 60)) > 32
  expect town.demand(Weather.new(F32(minutes / 1440 * 24 + 19))) == 80
}

test "a wind farm offers nothing in a calm, and nearly all of its size in a gale" (minutes: u16) {
  (farm, hours) = (Site("Gale Head", :wind, vec2(22, 21), size: 80), F32(minutes) / 60)
  expect farm.junction(Weather.new(hours, wind: :calm)).capacity == 0
  expect farm.junction(Weather.new(hours, wind: :gale)).capacity >= 79
}

test "each kind has its own upkeep for a unit, and a town or a pylon has none" {
  expect Kind.all.map(kind => Site("", kind, Vec2.zero(), size: 2).upkeep())
    == [0, 0, 800, 400, 2400, 1800, 1200, 600, 200]
}
