import shading { vec2 }
import ../land/maps { Start }

// Tarn is site 2, at (56, 48), and line 2 runs from there to Kingsmouth at (104, 54).
test "a site comes before its lines, and open ground is nothing" {
  country = Start.two_towns.country()
  expect target_at(country, vec2(58, 48.2), 1) == :site(2)
  expect target_at(country, vec2(80, 52), 1) == :wire(2)
  expect target_at(country, vec2(80, 53), 1) is none
  expect target_at(Start.bare.country(), vec2(80, 52), 1) is none
}

test "a line's end snaps to a site wherever there's no room for a pylon" {
  country = Start.two_towns.country()
  expect site_near(country, vec2(56, 39.1)) == 2
  expect site_near(country, vec2(56, 38.9)) is none
}

test "wherever sites are built, each is picked at its own place" (places: List<(u8, u8)>) {
  var country = Start.two_towns.country()
  for (x, y) in places {
    _ = country.build(:pylon, vec2(F32(x), F32(y)) / 2) catch _ { continue }
  }

  for j, site in country.sites { expect target_at(country, site.at, 0) == :site(j) }
}
