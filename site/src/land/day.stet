// A whole day's markets, worked out in advance.
import ../rules/gains { Tally, fortune, total_rent }
import ../rules/grid { total_cost }
import ../rules/market { Market }
import ./country { Country }
import ./sites { Kind, Units }
import ./weather { Weather, Wind }

// Like many real markets, this one is cleared every five minutes.
pub const minutes_per_clearing = 5

// The weather of the market that's cleared this many minutes after the first midnight.
pub fn weather_at(minutes: Int, wind: Wind) -> Weather {
  Weather.new(F32(minutes) / 60, wind: wind)
}

// For each hour of a day, the most that goes unmet in any of its markets. A forecast has only one
// of them, and so can miss a blackout.
pub fn worst_shortages(country: Country, day: Int, wind: Wind) -> List<Int> {
  List.filled_by(24, hour => {
    var worst = 0
    for minute in 0..60 by minutes_per_clearing {
      worst = max(worst, country.shortage(weather_at((day * 24 + hour) * 60 + minute, wind)))
    }

    worst
  })
}

// One market for each hour of a day, at half past. Days are counted from 0. It keeps what it's a
// forecast of, so that it can't be compared with one of other weather.
pub type Forecast {
  pub readonly country: Country,
  pub readonly day: Int,
  pub readonly wind: Wind,
  pub readonly hours: List<Market>,
}
  claim @hours.size == 24 and every market in @hours { market.demands.size == @country.sites.size }
  claim every hour, market in @hours { market == @country.market(half_past(hour, @day, @wind)) }

fn half_past(hour: Int, day: Int, wind: Wind) -> Weather {
  Weather.new(F32(day * 24 + hour) + 0.5, wind: wind)
}

pub fn forecast(country: Country, day: Int, wind: Wind) -> Forecast {
  claim identical(result.country, country) and result.day == day and result.wind == wind

  hours = List.filled_by(24, hour => country.market(half_past(hour, day, wind)))
  Forecast { country, day, wind, hours }
}

// A site's price in each hour.
pub fn Forecast.prices_at(self, j: Size) -> List<Int> {
  require j < @country.sites.size
  claim result.size == 24 and every hour, price in result { price == @hours[hour].price(j) }

  @hours.map(market => Int(market.price(j)))
}

// The units that the generators of one kind are making.
pub fn made_by(kind: Kind, country: Country, market: Market) -> Int {
  var units = 0
  for j, site in country.sites {
    if site.kind == kind { units += market.plan.outputs[j] }
  }

  units
}

// What's spent on fuel and blackouts.
pub spec fn spending(hours: [Market]) -> Int {
  hours.sum(market => total_cost(market.grid, market.plan))
}

// How a site fares in the hours before `end`.
spec fn fortune_until(end: Int, today: Forecast, j: Int) -> Int {
  require 0 <= end <= 24 and 0 <= j < today.country.sites.size

  range_list(0, end).sum(hour => fortune(today.hours[hour], j))
}

pub fn Forecast.tally(self) -> Tally {
  claim result.spent == spending(@hours) and result.lines == @hours.sum(total_rent)
  claim result.junctions.size == @country.sites.size
  claim every j, total in result.junctions { total == fortune_until(24, self, j) }

  var tally = Tally(@country.sites.size)
  for hour, market in @hours {
    invariant every j, total in tally.junctions { total == fortune_until(hour, self, j) }

    tally.add(market)
  }

  tally
}

// ## Comparing two maps

// `saving` is how much less is spent on fuel and blackouts. `sites` has what each site of either
// map gains by smaller bills or larger profits, and `lines` is the rise in the lines' rent. Those
// are all before the rises in upkeep.
pub type Gains {
  pub readonly saving: Int,
  pub readonly sites: Map<Text, Int>,
  pub readonly lines: Int,
  pub readonly copper_upkeep: Int,
  pub readonly station_upkeep: Int,
}
  // Whatever is saved goes to someone, and any other gain is someone else's loss.
  claim @sites.values().sum() + @lines == @saving

pub fn Gains.of_site(self, name: Str) -> Int { @sites.get(name) else 0 }

// What the island as a whole gains.
pub fn Gains.net(self) -> Int { @saving - @copper_upkeep - @station_upkeep }

// How the site of this name fares over the day. One that the map lacks makes and earns nothing.
spec fn fortune_of(name: Str, today: Forecast) -> Int {
  j = today.country.site_named(name) else return 0
  fortune_until(24, today, j)
}

// The same, but counting only the map's first few sites.
spec fn fortune_among(count: Int, name: Str, today: Forecast) -> Int {
  j = today.country.site_named(name) else return 0
  if j < count { fortune_until(24, today, j) } else { 0 }
}

// The name and the size of each town that wants any power.
fn customers(today: Forecast) -> List<(Text, Units)> {
  today.country.sites
    .filter(site => site.kind == :town and site.size > 0)
    .map(town => (town.name, town.size))
}

fn are_comparable(a: Forecast, b: Forecast) -> Bool {
  (ours, theirs) = (customers(a), customers(b))
  a.day == b.day
    and a.wind == b.wind
    and ours.all(town => theirs.has(town))
    and theirs.all(town => ours.has(town))
}

// Who gains over a day from one map's lines and generators in place of another's.
pub fn gains(before: Forecast, after: Forecast) -> Gains {
  require are_comparable(before, after)
  claim result.saving == spending(before.hours) - spending(after.hours)
  claim result.lines == after.hours.sum(total_rent) - before.hours.sum(total_rent)
  claim result.copper_upkeep == after.country.copper_upkeep() - before.country.copper_upkeep()
  claim result.station_upkeep == after.country.station_upkeep() - before.country.station_upkeep()
  claim every name: Text {
    result.of_site(name) == fortune_of(name, after) - fortune_of(name, before)
  }

  (was, now) = (before.tally(), after.tally())
  var sites = Map<Text, Int>()
  for j, site in before.country.sites {
    invariant sites.values().sum() == -was.junctions[..j].sum()
    invariant every name: Text { (sites.get(name) else 0) == -fortune_among(j, name, before) }

    sites.get_or_insert(site.name, 0) -= was.junctions[j]
  }

  for j, site in after.country.sites {
    invariant sites.values().sum() == now.junctions[..j].sum() - was.junctions.sum()
    invariant every name: Text {
      (sites.get(name) else 0) == fortune_among(j, name, after) - fortune_of(name, before)
    }

    sites.get_or_insert(site.name, 0) += now.junctions[j]
  }

  Gains {
    saving: was.spent - now.spent,
    sites,
    lines: now.lines - was.lines,
    copper_upkeep: after.country.copper_upkeep() - before.country.copper_upkeep(),
    station_upkeep: after.country.station_upkeep() - before.country.station_upkeep(),
  }
}

// The gains from one map to a second, and from that to a third, add up to those from first to last.
pub proof fn gains_add_up(a: Forecast, b: Forecast, c: Forecast) {
  require are_comparable(a, b) and are_comparable(b, c) and are_comparable(a, c)
  require gains(a, b) returns _ and gains(b, c) returns _ and gains(a, c) returns _

  spec (first, second, both) = (gains(a, b), gains(b, c), gains(a, c))
  claim both.saving == first.saving + second.saving and both.lines == first.lines + second.lines
  claim both.copper_upkeep == first.copper_upkeep + second.copper_upkeep
  claim both.station_upkeep == first.station_upkeep + second.station_upkeep
  claim both.net() == first.net() + second.net()
  claim every name: Text {
    both.of_site(name) == first.of_site(name) + second.of_site(name)
  }
}

// What the same sites would save on the same day, with other lines.
pub fn Forecast.saving_with(self, rewired: Country) -> Int {
  claim result == spending(@hours) - spending(forecast(rewired, @day, @wind).hours)

  gains(self, forecast(rewired, @day, @wind)).saving
}

// A quote comes true: once the lines are changed, the day's saving has risen by just that much.
pub proof fn quotes_come_true(first: Forecast, today: Forecast, rewired: Country) {
  require are_comparable(first, today) and rewired.sites == today.country.sites
  claim if gains(first, today) returns was {
    if today.saving_with(rewired) returns quoted {
      if gains(first, forecast(rewired, today.day, today.wind)) returns now {
        now.saving == was.saving + quoted
      }
    }
  }
}
