// The sites and the lines between them, and the ways in which a student can change them.
import json { Json }
import shading { Vec2 }
import ../rules/grid { Grid, Line, total_cost }
import ../rules/market { Market }
import ../rules/promises { copper_never_costs_more }
import ../rules/shortfall { shortfall }
import ./island
import ./names
import ./sites { Kind, Setting, Site, Units }
import ./weather { Weather }

pub const units_per_strand = 10
pub const most_strands = 6
const upkeep_per_mile: F32 = 100

// This leaves room for each site's picture and label, and so limits how many there can be.
pub const site_spacing: F32 = 9

pub type Strands = Int where 1 <= it <= most_strands

// A line of one or more strands of copper, between the sites with these numbers.
pub data Wire { from: Size, to: Size, strands: Strands } where from != to
pub Wire is Json

pub fn Wire.joins(self, a: Size, b: Size) -> Bool {
  claim result == (min(@from, @to) == min(a, b) and max(@from, @to) == max(a, b))

  (@from, @to) == (a, b) or (@from, @to) == (b, a)
}

pub fn Wire.limit(self) -> Size { @strands * units_per_strand }

// A map, and the baseline that it's judged against.
pub type Country {
  pub readonly sites: List<Site>,
  pub readonly wires: List<Wire>,
  pub readonly baseline_sites: List<Site>,
  pub readonly baseline_wires: List<Wire>,
}
  // The page finds a site by its name, and a line by its ends.
  claim have_distinct_names(@sites) and have_distinct_names(@baseline_sites)
  claim are_sound(@wires, @sites.size) and are_sound(@baseline_wires, @baseline_sites.size)
  // A name that's on both maps means one site, which only its sliders have changed.
  claim every site in @sites {
    every other in @baseline_sites {
      site.name != other.name or (site.kind == other.kind and identical(site.at, other.at))
    }
  }
  claim every method except [judge_from_here] {
    identical(@baseline_sites, old @baseline_sites) and @baseline_wires == old @baseline_wires
  }

fn have_distinct_names(sites: [Site]) -> Bool {
  every i, a in sites {
    every j, b in sites { i == j or a.name != b.name }
  }
}

// Every line's ends exist, and a pair of sites has one line at most.
fn are_sound(wires: [Wire], site_count: Size) -> Bool {
  if wires.any(wire => wire.from >= site_count or wire.to >= site_count) { return false }
  every i, a in wires {
    every j, b in wires { i == j or not a.joins(b.from, b.to) }
  }
}

// A new map is its own baseline.
pub fn Country.new(take sites: List<Site>, wires: [Wire]) -> Country {
  require have_distinct_names(sites) and are_sound(wires, sites.size)
  claim identical(result.sites, old sites) and result.wires == wires
  claim identical(result.baseline_sites, old sites) and result.baseline_wires == wires

  Country { sites, wires, baseline_sites: sites, baseline_wires: wires }
}

// The market's junctions and lines have the same numbers as the sites and the wires.
pub fn Country.market(self, weather: Weather) -> Market {
  claim result.demands == @sites.map(site => site.demand(weather))
  claim result.grid.junctions == @sites.map(site => site.junction(weather))
  claim result.grid.lines.size == @wires.size
  claim every k, wire in @wires {
    line = result.grid.lines[k]
    (line.from, line.to, line.limit) == (wire.from, wire.to, wire.strands * 10)
  }

  claim terminates

  Market(@grid(weather), @demands(weather))
}

// The units that the market would leave unmet.
pub fn Country.shortage(self, weather: Weather) -> Int {
  shortfall(@grid(weather), @demands(weather))
}

fn Country.demands(self, weather: Weather) -> List<Size> {
  @sites.map(site => site.demand(weather))
}

fn Country.grid(self, weather: Weather) -> Grid {
  junctions = @sites.map(site => site.junction(weather))
  lines = @wires.map(wire => Line {
    from: wire.from,
    to: wire.to,
    limit: wire.limit(),
    length: Size(@miles(wire).to_int_clamped(0, 1000)),
  })

  Grid { junctions, lines }
}

pub fn Country.miles(self, wire: Wire) -> F32 {
  (@sites[wire.to].at - @sites[wire.from].at).length()
}

// What the copper costs to keep up, in dollars a day. It plays no part in the prices.
pub fn Country.copper_upkeep(self) -> Int {
  @wires.sum(wire => wire.strands * (@miles(wire) * upkeep_per_mile).round().to_int_clamped())
}

pub fn Country.station_upkeep(self) -> Int { @sites.sum(site => site.upkeep()) }

pub fn Country.wire_between(self, a: Size, b: Size) -> Size? {
  claim every k, wire in @wires { wire.joins(a, b) == (result == k) }
  claim if result is some(k) { k < @wires.size }

  @wires.find_where(wire => wire.joins(a, b))
}

pub fn Country.site_named(self, name: Str) -> Size? {
  claim every j, site in @sites { (site.name == name) == (result == j) }
  claim if result is some(j) { j < @sites.size }

  @sites.find_where(site => site.name == name)
}

// ## Its baseline

// The baseline as a map by itself, with its own towns.
pub fn Country.baseline(self) -> Country {
  claim identical(result, Country { ..self, sites: @baseline_sites, wires: @baseline_wires })

  Country { ..self, sites: @baseline_sites, wires: @baseline_wires }
}

// What the map is judged against: the baseline's lines and generators, with today's towns. A
// demolished town still joins its lines there, but wants nothing. New towns come last, with no
// lines.
pub fn Country.baseline_side(self) -> Country {
  claim result.wires == @baseline_wires and result.sites.size >= @baseline_sites.size
  claim every j, site in @baseline_sites {
    if site.kind == :town {
      identical(result.sites[j], Site { ..site, size: @size_of(site.name) })
    } else {
      identical(result.sites[j], site)
    }
  }

  claim identical(
    result.sites[@baseline_sites.size..],
    @sites.filter(site => site.kind == :town and not is_among(site.name, @baseline_sites)),
  )

  // So a map that has the baseline's towns is judged against just what the baseline was.
  claim if have_same_towns(@sites, @baseline_sites) { identical(result.sites, @baseline_sites) }

  sites = @baseline_sites.map(site => if site.kind == :town {
    Site { ..site, size: @size_of(site.name) }
  } else {
    site
  }) + @sites.filter(site => site.kind == :town and not is_among(site.name, @baseline_sites))

  Country { sites, wires: @baseline_wires, baseline_sites: sites, baseline_wires: @baseline_wires }
}

spec fn have_same_towns(ours: [Site], theirs: [Site]) -> Bool {
  (every a in ours {
    a.kind != :town or any b in theirs { identical(a, b) }
  })
    and every b in theirs {
      b.kind != :town or any a in ours { identical(a, b) }
    }
}

// A site that the map lacks counts as having none.
fn Country.size_of(self, name: Str) -> Units {
  claim every site in @sites { site.name != name or result == site.size }
  claim result == 0 or any site in @sites { site.name == name }

  j = @site_named(name) else return 0
  @sites[j].size
}

pub fn is_among(name: Str, sites: [Site]) -> Bool { sites.any(site => site.name == name) }

pub fn Country.judge_from_here(edit self) {
  claim identical(@sites, old @sites) and @wires == old @wires
  claim identical(@baseline_sites, @sites) and @baseline_wires == @wires

  (@baseline_sites, @baseline_wires) = (@sites, @wires)
}

pub fn Country.back_to_baseline(edit self) {
  claim identical(@sites, old @baseline_sites) and @wires == old @baseline_wires

  (@sites, @wires) = (@baseline_sites, @baseline_wires)
}

// ## Changing it

pub type Refusal = too_close | at_sea | off_the_map | line_at_most

pub table explain(refusal: Refusal) -> Str {
  :too_close    => "That's too close to another site."
  :at_sea       => "Only wind farms and pylons can stand in the sea."
  :off_the_map  => "That's off the map."
  :line_at_most => "That line has all the strands that its pylons can hold."
}

// The copper between two sites, which is 0 if they have no line.
spec fn strands_between(wires: [Wire], a: Int, b: Int) -> Int {
  wires.sum(wire => if is_pair(wire.from, wire.to, a, b) { Int(wire.strands) } else { 0 })
}

spec fn is_pair(from: Int, to: Int, a: Int, b: Int) -> Bool {
  (from == a and to == b) or (from == b and to == a)
}

// One pair of sites has gained this many strands, and every other pair has what it had.
spec fn has_gained(before: [Wire], after: [Wire], from: Size, to: Size, count: Int) -> Bool {
  every a: Size {
    every b: Size {
      strands_between(after, a, b)
        == strands_between(before, a, b) + (if is_pair(from, to, a, b) { count } else { 0 })
    }
  }
}

// Adds a strand between two sites, on a new line if they have none.
pub fn Country.string(edit self, from: Size, to: Size) {
  require from != to and from < @sites.size and to < @sites.size
  claim fails == (strands_between(old @wires, from, to) == 6)
  claim if fails { @wires == old @wires } else { has_gained(old @wires, @wires, from, to, 1) }
  claim only_widens(old @wires, @wires)
  claim identical(self, Country { ..old self, wires: @wires })

  k = @wire_between(from, to) else {
    @wires.push(Wire { from, to, strands: 1 })
    return
  }

  @wires[k].strands = Strands.of(@wires[k].strands + 1) else fail Refusal.line_at_most
}

// Each line is where it was, with at least its old copper, and any new ones come after.
spec fn only_widens(before: [Wire], after: [Wire]) -> Bool {
  before.size <= after.size and every k, wire in before {
    (after[k].from, after[k].to) == (wire.from, wire.to) and after[k].strands >= wire.strands
  }
}

// So whatever the weather, the strands that a student strings never make the hour dearer.
pub proof fn strands_never_cost_more(country: Country, strung: Country, weather: Weather) {
  require identical(strung.sites, country.sites) and only_widens(country.wires, strung.wires)
  require country.market(weather) returns _ and strung.market(weather) returns _

  spec (before, after) = (country.market(weather), strung.market(weather))
  claim total_cost(after.grid, after.plan) <= total_cost(before.grid, before.plan)

  copper_never_costs_more(before, after)
}

// Takes a strand off a line. The line goes with its last one.
pub fn Country.cut(edit self, k: Size) {
  require k < @wires.size
  claim has_gained(old @wires, @wires, old @wires[k].from, old @wires[k].to, -1)
  claim identical(self, Country { ..old self, wires: @wires })

  match Strands.of(@wires[k].strands - 1) {
    some(fewer) => @wires[k].strands = fewer
    none => _ = @wires.remove(k)
  }
}

// Returns the new site's number. Unless it's given a name, it gets the next that neither map has.
pub fn Country.build(edit self, kind: Kind, at: Vec2, name: Text? = none) -> Size {
  require @sites.all(site => site.name != name) and @baseline_sites.all(site => site.name != name)
  claim @wires == old @wires
  claim if fails {
    identical(self, old self)
  } else {
    identical(@sites[..result], old @sites) and @sites.size == result + 1
  }

  // It's never taken for a site that's been demolished, even one that stood on its ground.
  claim if succeeds {
    every site in @baseline_sites { site.name != @sites[result].name }
  }

  claim if succeeds {
    @sites[result].kind == kind and identical(@sites[result].at, at)
  }

  if at.max(Vec2.zero()).min(island.size) != at { fail Refusal.off_the_map }
  if kind is not :wind | :pylon and not island.is_land(at) { fail Refusal.at_sea }
  if @sites.any(other => (other.at - at).length() < site_spacing) { fail Refusal.too_close }
  @sites.push(Site(name else names.unused(@sites + @baseline_sites, kind), kind, at))
  @sites.size - 1
}

pub fn Country.adjust(edit self, j: Size, setting: Setting) {
  require j < @sites.size
  claim @wires == old @wires
  claim identical(@sites, (old @sites).with_item_at(j, match setting {
    :size(size) => Site { ..old @sites[j], size }
    :cost(cost) => Site { ..old @sites[j], cost }
  }))

  match setting {
    :size(size) => @sites[j].size = size
    :cost(cost) => @sites[j].cost = cost
  }
}

// Removes a site with its lines. The later sites' numbers each go down by one.
pub fn Country.demolish(edit self, j: Size) {
  require j < @sites.size
  claim identical(@sites, (old @sites)[..j] + (old @sites)[j + 1..])
  claim keeps_the_rest(old @wires, @wires, j)

  _ = @sites.remove(j)
  @wires = without_site(@wires, j)
}

// Every pair of the sites that are left has the copper that it had under their old numbers.
spec fn keeps_the_rest(before: [Wire], after: [Wire], gone: Size) -> Bool {
  every a: Size {
    every b: Size {
      strands_between(after, a, b) == strands_between(
        before,
        if a < gone { a } else { a + 1 },
        if b < gone { b } else { b + 1 },
      )
    }
  }
}

fn without_site(wires: [Wire], gone: Size) -> List<Wire> {
  wires.filter(wire => wire.from != gone and wire.to != gone).map(wire => Wire {
    ..wire,
    from: if wire.from > gone { wire.from - 1 } else { wire.from },
    to: if wire.to > gone { wire.to - 1 } else { wire.to },
  })
}
