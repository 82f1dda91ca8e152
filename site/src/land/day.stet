// A whole day's markets, worked out in advance.
import ../rules/tally as gains { Tally, fortune, total_rent }
import ../rules/grid { total_cost }
import ../rules/market { Market }
import ./country { Country }
import ./sites { Kind }
import ./weather { Weather, Wind }

// Like many real markets, this one is cleared every five minutes.
pub const minutes_per_clearing = 5

// The weather of the market that's cleared this many minutes after the first midnight.
pub fn weather_at(minutes: Int, wind: Wind) -> Weather {
  Weather.new(F32(minutes) / 60, wind: wind)
}

// For each hour of a day, the most that goes unmet in any of its markets. A forecast has only one
// of them, and so can miss a blackout.
pub fn worst_shortages(country: Country, day: Int, wind: Wind) -> List<Int> {
  List.filled_by(24, hour => {
    var worst = 0
    for minute in 0..60 by minutes_per_clearing {
      worst = max(worst, country.shortage(weather_at((day * 24 + hour) * 60 + minute, wind)))
    }

    worst
  })
}

// One market for each hour of a day, at half past. Days are counted from 0. It keeps what it's a
// forecast of, so that it can't be compared with one of other weather.
pub type Forecast {
  pub readonly country: Country,
  pub readonly day: Int,
  pub readonly wind: Wind,
  pub readonly hours: List<Market>,
}
  claim @hours.size == 24 and every market in @hours { market.demands.size == @country.sites.size }
  claim every hour, market in @hours { market == @country.market(half_past(hour, @day, @wind)) }

fn half_past(hour: Int, day: Int, wind: Wind) -> Weather {
  Weather.new(F32(day * 24 + hour) + 0.5, wind: wind)
}

pub fn forecast(country: Country, day: Int, wind: Wind) -> Forecast {
  claim identical(result.country, country) and result.day == day and result.wind == wind

  hours = List.filled_by(24, hour => country.market(half_past(hour, day, wind)))
  Forecast { country, day, wind, hours }
}

// A site's price in each hour.
pub fn Forecast.prices_at(self, j: Size) -> List<Int> {
  require j < @country.sites.size
  claim result.size == 24 and every hour, price in result { price == @hours[hour].price(j) }

  @hours.map(market => Int(market.price(j)))
}

// The units that the generators of one kind are making.
pub fn made_by(kind: Kind, country: Country, market: Market) -> Int {
  var units = 0
  for j, site in country.sites {
    if site.kind == kind { units += market.plan.outputs[j] }
  }

  units
}

// What's spent on fuel and blackouts.
pub spec fn spending(hours: [Market]) -> Int {
  hours.sum(market => total_cost(market.grid, market.plan))
}

// How a site fares in the hours before `end`.
pub spec fn fortune_until(end: Int, today: Forecast, j: Int) -> Int {
  require 0 <= end <= 24 and 0 <= j < today.country.sites.size

  range_list(0, end).sum(hour => fortune(today.hours[hour], j))
}

pub fn Forecast.tally(self) -> Tally {
  claim result.spent == spending(@hours) and result.lines == @hours.sum(total_rent)
  claim result.junctions.size == @country.sites.size
  claim every j, total in result.junctions { total == fortune_until(24, self, j) }

  var tally = Tally(@country.sites.size)
  for hour, market in @hours {
    invariant every j, total in tally.junctions { total == fortune_until(hour, self, j) }

    tally.add(market)
  }

  tally
}
