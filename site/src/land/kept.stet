// A map as it's written down for another visit. What's read back may have been written by anyone,
// so it's never used as it is. The map is made again from a start, by the moves that a student has.
import json { Json }
import ./country { Country, Refusal, Wire, is_among }
import ./maps { Start }
import ./names
import ./sites { Site, most_cost }

pub data Layout { sites: List<Site>, wires: List<Wire> }
pub Layout is Json

// It has all that a Country has, and none of its rules. One with no baseline is refused.
pub data KeptMap { map: Layout, baseline: Layout? }

pub KeptMap is Json {
  is_saved = true
  version = 2
  fn upgrade(take old: KeptMapV1) -> KeptMap {
    KeptMap {
      map: Layout { sites: old.sites, wires: old.wires },
      baseline: starts.first_where(start => old.began_as(start)),
    }
  }
}

fn Layout.of(country: Country) -> Layout { Layout { sites: country.sites, wires: country.wires } }

pub fn KeptMap.of(country: Country) -> KeptMap {
  KeptMap { map: Layout.of(country), baseline: Layout.of(country.baseline()) }
}

// This is none if no student could have made the baseline, and then the map from that.
pub fn KeptMap.country(self) -> Country? {
  claim if result is some(found) { KeptMap.of(found) == self }

  baseline = try @baseline
  for start in Start.all {
    var country = baseline.made_from(start.country()) else continue
    country.judge_from_here()
    return @map.made_from(country)
  }

  none
}

// If a map comes back, it's the one that was left, with the same baseline.
pub proof fn comes_back_the_same(left: Country) {
  claim if KeptMap.of(left).country() returns some(back) { back == left }
}

// This is none unless the moves lead from the country to exactly this map.
fn Layout.made_from(self, take country: Country) -> Country? {
  made = try (@approach(country) catch Refusal(_) { return none })
  if Layout.of(made) == self { made } else { none }
}

// Comes as near to the map as the moves allow, or gives up at one that can't be made.
fn Layout.approach(self, take from: Country) -> Country? {
  var country = from
  while not country.wires.is_empty() { country.cut(country.wires.size - 1) }

  for j in reverse 0..country.sites.size {
    match @sites.first_where(site => site.name == country.sites[j].name) {
      some(site) => slide_to(site, edit country, j)
      none => country.demolish(j)
    }
  }

  // Those that are left come first, and the new ones after them.
  for site in @sites[country.sites.size..] {
    if not names.could_be_given(site.name, site.kind) { return none }
    if is_among(site.name, country.sites) or is_among(site.name, country.baseline_sites) {
      return none
    }

    j = country.build(site.kind, site.at, name: site.name)
    slide_to(site, edit country, j)
  }

  for wire in @wires {
    if max(wire.from, wire.to) >= country.sites.size { return none }
    for _ in 0..wire.strands { country.string(wire.from, wire.to) }
  }

  country
}

// Uses just the sliders that the site's card has, and only as far as they go.
fn slide_to(wanted: Site, edit country: Country, j: Size) {
  kind = country.sites[j].kind
  if kind != :pylon { country.adjust(j, :size(wanted.size)) }
  if kind.is_generator() and wanted.cost <= most_cost { country.adjust(j, :cost(wanted.cost)) }
}

// ## Maps that were kept before there were baselines

// `first_wires` are its start's lines. Their ends are numbers in `all_sites`, which has the sites
// that stand, and among them the ruin of each demolished one that had such a line.
data KeptMapV1 {
  sites: List<Site>,
  wires: List<Wire>,
  all_sites: List<Site>,
  first_wires: List<Wire>,
}

pub KeptMapV1 is Json

const starts = Start.all.map(start => Layout.of(start.country()))

fn KeptMapV1.began_as(self, start: Layout) -> Bool {
  if @first_wires != start.wires { return false }

  // Such a start leaves no ruins, so once all its sites have gone it passes for bare land.
  if start.wires.is_empty() {
    return @all_sites == @sites
      and (start.sites.is_empty() or @sites.any(site => is_among(site.name, start.sites)))
  }

  // Every site of the other starts has a line, and so is still listed.
  for j, first in start.sites {
    site = @all_sites.get(j) else return false
    if not is_among(site.name, @sites) and not is_ruin_of(first, site) { return false }
  }

  @all_sites[..start.sites.size].filter(site => is_among(site.name, @sites))
      + @all_sites[start.sites.size..]
    == @sites
}

// A generator's ruin kept its sliders' settings, and a town's lost its demand.
fn is_ruin_of(first: Site, ruin: Site) -> Bool {
  if not first.kind.is_generator() { return ruin == Site { ..first, size: 0 } }
  ruin == Site { ..first, size: ruin.size, cost: ruin.cost } and ruin.cost <= most_cost
}
