// Finds what's drawn at a place on the map.
import shading { Vec2, saturate }
import ../land/country { Country, Wire, site_spacing }
import ../land/sites { Site }
import ./tokens
import ./wires

pub type Target = site(Size) | wire(Size)

// `slack` is how many miles the pointer may miss by. Sites are drawn over lines, so they come
// first.
pub fn target_at(country: Country, at: Vec2, slack: F32) -> Target? {
  if site_near(country, at) is some(j) and miles_off(country.sites[j], at, margin: slack) < 0 {
    return :site(j)
  }

  wire_at(country, at, slack)
}

fn wire_at(country: Country, at: Vec2, slack: F32) -> Target? {
  nearest = try country.wires.find_min_by(wire => miles_outside(country, wire, at))
  if miles_outside(country, country.wires[nearest], at) > slack { none } else { :wire(nearest) }
}

// What Cut takes at a place. On a small map the slack around two discs can cover all of the line
// between them, so a press that's off the discs takes whichever is nearer.
pub fn cut_target_at(country: Country, at: Vec2, slack: F32) -> Target? {
  // A press that's on a line never demolishes a site, unless it's on that site's disc.
  claim if result is some(:site(j))
      and any wire in country.wires { miles_outside(country, wire, at) <= 0 } {
    miles_off(country.sites[j], at) <= 0
  }

  // A press on a disc always demolishes, and what it demolishes is a site whose disc it's on.
  claim if any site in country.sites { miles_off(site, at) <= 0 } {
    result is some(:site(j)) and miles_off(country.sites[j], at) <= 0
  }

  if country.sites.find_where(site => miles_off(site, at) <= 0) is some(j) { return :site(j) }
  nearest = try country.sites.find_min_by(site => miles_off(site, at))
  miss = miles_off(country.sites[nearest], at)
  is_line_nearer = country.wires.any(wire => miles_outside(country, wire, at) < miss)
  if 0 < miss < slack and not is_line_nearer and site_near(country, at) is not none {
    return :site(nearest)
  }

  wire_at(country, at, slack)
}

// How far a place is outside a site's disc, and any margin around that.
fn miles_off(site: Site, at: Vec2, margin: F32 = 0) -> F32 {
  (site.at - at).length() - (tokens.radius(site) + margin)
}

// The nearest site, unless there's room to build another here.
pub fn site_near(country: Country, at: Vec2) -> Size? {
  nearest = try country.sites.find_min_by(site => (site.at - at).length())
  if (country.sites[nearest].at - at).length() >= site_spacing { none } else { nearest }
}

pub fn miles_outside(country: Country, wire: Wire, at: Vec2) -> F32 {
  (from, to) = (country.sites[wire.from].at, country.sites[wire.to].at)
  along = saturate((at - from).dot(to - from) / (to - from).length_squared())
  (at - from.mix(to, along)).length() - wires.half_width(F32(wire.strands))
}

// Most lines are nowhere near, and the box around their ends is quicker to rule them out by.
pub fn is_line_within(miles: F32, country: Country, wire: Wire, at: Vec2) -> Bool {
  (from, to) = (country.sites[wire.from].at, country.sites[wire.to].at)
  reach = miles + wires.half_width(F32(wire.strands))
  min(from.x, to.x) - reach < at.x < max(from.x, to.x) + reach
    and min(from.y, to.y) - reach < at.y < max(from.y, to.y) + reach
    and miles_outside(country, wire, at) < miles
}
