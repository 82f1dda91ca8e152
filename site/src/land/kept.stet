// A map as it's written down for another visit. What's read back may have been written by anyone,
// so it's never used as it is. The map is made again from a start, by the moves that a student has.
import json { Json }
import ./country { Country, Refusal, Wire }
import ./maps { Start }
import ./names
import ./sites { Site, most_cost }

// It has all of a Country's fields, and none of its rules.
pub data KeptMap {
  sites: List<Site>,
  wires: List<Wire>,
  all_sites: List<Site>,
  first_wires: List<Wire>,
}

pub KeptMap is Json

pub fn KeptMap.of(country: Country) -> KeptMap {
  KeptMap {
    sites: country.sites,
    wires: country.wires,
    all_sites: country.all_sites,
    first_wires: country.first_wires,
  }
}

// This is none if no student could have made the map.
pub fn KeptMap.country(self) -> Country? {
  claim if result is some(found) { KeptMap.of(found) == self }

  for start in Start.all {
    made = @made_from(start) catch Refusal(_) { continue }
    if made is some(country) and KeptMap.of(country) == self { return country }
  }

  none
}

// If a map comes back, it's the one that was left, with the same start to be judged against.
pub proof fn comes_back_the_same(left: Country) {
  claim if KeptMap.of(left).country() returns some(back) { back == left }
}

// Comes as near to the map as the moves allow, or gives up at one that can't be made.
fn KeptMap.made_from(self, start: Start) -> Country? {
  var country = start.country()
  while not country.wires.is_empty() { country.cut(0) }

  for site in @all_sites {
    if country.site_named(site.name) is some(j) { slide_to(site, edit country, j) }
  }

  for j in reverse 0..country.sites.size {
    if not @sites.any(site => site.name == country.sites[j].name) { country.demolish(j) }
  }

  // Those that are left come first, and the student's own after them.
  for site in @sites[country.sites.size..] {
    if not names.could_be_given(site.name, site.kind) { return none }
    if country.all_sites.any(other => other.name == site.name) { return none }
    j = country.build(site.kind, site.at, name: site.name)
    slide_to(site, edit country, j)
  }

  for wire in @wires {
    if max(wire.from, wire.to) >= country.sites.size { return none }
    for _ in 0..wire.strands { country.string(wire.from, wire.to) }
  }

  country
}

// Uses just the sliders that the site's card has, and only as far as they go.
fn slide_to(wanted: Site, edit country: Country, j: Size) {
  kind = country.sites[j].kind
  if kind != :pylon { country.adjust(j, :size(wanted.size)) }
  if kind.is_generator() and wanted.cost <= most_cost { country.adjust(j, :cost(wanted.cost)) }
}
