import shading { vec2 }
import ../land/by_name
import ../land/maps { Start }

// Tarn is at (56, 48), and a line runs from there to Kingsmouth at (104, 54).
test "a site comes before its lines, and open ground is nothing" {
  country = Start.two_towns.country()
  expect target_at(country, vec2(58, 48.2), 1) == :site(by_name.site(country, "Tarn"))
  expect target_at(country, vec2(80, 52), 1) == :wire(by_name.line(country, "Tarn", "Kingsmouth"))
  expect target_at(country, vec2(80, 53), 1) is none
  expect target_at(Start.bare.country(), vec2(80, 52), 1) is none
}

// A pylon's radius is 2.4, and at ten pixels to the mile a mouse's slack is 0.6.
test "a press that's exactly the slack away from a disc misses it" {
  var country = Start.bare.country()
  pylon = country.build(:pylon, vec2(50, 36))
  expect target_at(country, vec2(52.9, 36), 0.6) == :site(pylon)
  expect target_at(country, vec2(53, 36), 0.6) is none
}

test "a line's end snaps to a site wherever there's no room for a pylon" {
  country = Start.two_towns.country()
  expect site_near(country, vec2(56, 39.1)) == by_name.site(country, "Tarn")
  expect site_near(country, vec2(56, 38.9)) is none
}

test "wherever sites are built, each is picked at its own place" (places: List<(u8, u8)>) {
  var country = Start.two_towns.country()
  for (x, y) in places {
    _ = country.build(:pylon, vec2(F32(x), F32(y)) / 2) catch _ { continue }
  }

  for j, site in country.sites { expect target_at(country, site.at, 0) == :site(j) }
}

// From a mouse's on a large map to a finger's on the smallest.
const slacks: [F32; 4] = [0.3, 1, 5, 9]

// Going out from a site along its line, the disc ends at its radius.
test "Cut takes a site on its disc, and a line at every other place along that line" {
  (country, slack) = (Start.island.country(), each(slacks))
  for wire in country.wires {
    (from, to) = (country.sites[wire.from], country.sites[wire.to])
    length = country.miles(wire)
    for step in 0..=200 {
      miles = length * F32(step) / 200
      found = cut_target_at(country, from.at.mix(to.at, miles / length), slack)
      if miles < tokens.radius(from) - 0.01 { expect found == :site(wire.from) }
      if length - miles < tokens.radius(to) - 0.01 { expect found == :site(wire.to) }
      if tokens.radius(from) + 0.01 < miles < length - tokens.radius(to) - 0.01 {
        expect found is some(:wire(k))
          and (k == country.wire_between(wire.from, wire.to) or min(miles, length - miles) < 7)
      }
    }
  }
}

// Holm Diesel is at (147, 78), and has a radius of 3.4. Its line leaves to the southwest.
test "Cut takes whichever of a disc and a line a near miss is nearer to" {
  country = Start.island.country()
  (station, line) =
    (by_name.site(country, "Holm Diesel"), by_name.line(country, "Holm Diesel", "Little Holm"))
  expect cut_target_at(country, vec2(142.5, 84), 5) == :wire(line)
  expect cut_target_at(country, vec2(146, 82), 5) == :site(station)
  expect cut_target_at(country, vec2(152, 78), 5) == :site(station)
  expect cut_target_at(country, vec2(152, 78), 1) is none
}
