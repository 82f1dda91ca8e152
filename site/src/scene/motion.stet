// The market jumps from one answer to the next. The picture follows it smoothly, so that contours
// sweep across the map.
import shading { Vec2, exp, mix }
import ../land/country { Country }
import ../rules/market { Market }
import ./palette

// `level` is a site's place on the scale of prices. The next three are shares of its size: what it
// makes or is given, what it could make, and what it goes without. `turns` grows while it's busy.
pub data SiteMotion { level: F32, busy: F32, ready: F32, unmet: F32, turns: F32 = 0 }

// `strain` is 1 for a full line that splits the price, and 0 for any other.
pub data WireMotion { flow: F32, strain: F32 }

// `seconds` is real time, which goes on moving things while the day is paused. `places` and `ends`
// say which sites and lines these are.
pub data Motion {
  sites: List<SiteMotion> = [],
  wires: List<WireMotion> = [],
  places: List<Vec2> = [],
  ends: List<(Vec2, Vec2)> = [],
  seconds: F32 = 0,
}

pub fn Motion.step(edit self, country: Country, market: Market, seconds: F32) {
  @seconds += seconds
  @forget_the_renumbered(country)
  @move_sites(country, market, seconds)
  @move_wires(market, seconds)
}

// New sites and lines go at the end. Any other change to them, such as a removal or its undoing,
// renumbers the rest, so then they start afresh.
fn Motion.forget_the_renumbered(edit self, country: Country) {
  places = country.sites.map(site => site.at)
  ends = country.wires.map(wire => (places[wire.from], places[wire.to]))
  if not places.starts_with(@places) { @sites.clear() }
  if not ends.starts_with(@ends) { @wires.clear() }
  (@places, @ends) = (places, ends)
}

// The share of the way to its goal that a value goes in this time.
fn catch_up(seconds: F32) -> F32 { 1 - exp(seconds * -3) }

fn Motion.move_sites(edit self, country: Country, market: Market, seconds: F32) {
  for j in 0..market.demands.size {
    goal = site_goal(market, j, F32(max(country.sites[j].size, 1)))
    if j == @sites.size { @sites.push(goal) }
    edit site = @sites[j]
    site.level = mix(site.level, goal.level, catch_up(seconds))
    site.busy = mix(site.busy, goal.busy, catch_up(seconds))
    site.ready = mix(site.ready, goal.ready, catch_up(seconds))
    site.turns += site.busy * seconds

    // A shortage shows at once, however short it is.
    site.unmet = goal.unmet
  }
}

fn site_goal(market: Market, j: Size, size: F32) -> SiteMotion {
  unmet = market.plan.unmet[j]
  SiteMotion {
    level: palette.level(market.price(j)),
    busy: F32(market.plan.outputs[j] + market.demands[j] - unmet) / size,
    ready: F32(market.grid.junctions[j].capacity) / size,
    unmet: F32(unmet) / size,
  }
}

fn Motion.move_wires(edit self, market: Market, seconds: F32) {
  for k, flow in market.plan.flows {
    goal = WireMotion { flow: F32(flow), strain: if market.is_bottleneck(k) { 1 } else { 0 } }
    if k == @wires.size { @wires.push(goal) }
    edit wire = @wires[k]
    wire.flow = mix(wire.flow, goal.flow, catch_up(seconds))
    wire.strain = mix(wire.strain, goal.strain, catch_up(seconds))
  }
}
