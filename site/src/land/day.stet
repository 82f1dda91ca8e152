// A whole day's markets, worked out in advance.
import ../rules/gains { Gains, fortune, total_rent }
import ../rules/grid { total_cost }
import ../rules/market { Market }
import ./country { Country }
import ./sites { Kind }
import ./weather { Weather, Wind }

// Like many real markets, this one is cleared every five minutes.
pub const minutes_per_clearing = 5

// The weather of the market that's cleared this many minutes after the first midnight.
pub fn weather_at(minutes: Int, wind: Wind) -> Weather {
  Weather.new(F32(minutes) / 60, wind: wind)
}

// For each hour of a day, the most that goes unmet in any of its markets. A forecast has only one
// of them, and so can miss a blackout.
pub fn worst_shortages(country: Country, day: Int, wind: Wind) -> List<Int> {
  List.filled_by(24, hour => {
    var worst = 0
    for minute in 0..60 by minutes_per_clearing {
      worst = max(worst, country.shortage(weather_at((day * 24 + hour) * 60 + minute, wind)))
    }

    worst
  })
}

// One market for each hour of a day, at half past. Days are counted from 0. It keeps what it's a
// forecast of, so that it can't be compared with one of other weather.
pub type Forecast {
  pub readonly country: Country,
  pub readonly day: Int,
  pub readonly wind: Wind,
  pub readonly hours: List<Market>,
}
  claim @hours.size == 24 and every market in @hours { market.demands.size == @country.sites.size }
  claim every hour, market in @hours { market == @country.market(half_past(hour, @day, @wind)) }

fn half_past(hour: Int, day: Int, wind: Wind) -> Weather {
  Weather.new(F32(day * 24 + hour) + 0.5, wind: wind)
}

pub fn forecast(country: Country, day: Int, wind: Wind) -> Forecast {
  claim identical(result.country, country) and result.day == day and result.wind == wind

  hours = List.filled_by(24, hour => country.market(half_past(hour, day, wind)))
  Forecast { country, day, wind, hours }
}

// The units that the generators of one kind are making.
pub fn made_by(kind: Kind, country: Country, market: Market) -> Int {
  var units = 0
  for j, site in country.sites {
    if site.kind == kind { units += market.plan.outputs[j] }
  }

  units
}

// What's spent on fuel and blackouts.
pub spec fn spending(hours: [Market]) -> Int {
  hours.sum(market => total_cost(market.grid, market.plan))
}

// How a site fares in the hours before `end`.
spec fn fortune_until(end: Int, today: Forecast, j: Int) -> Int {
  require 0 <= end <= 24 and 0 <= j < today.country.sites.size

  range_list(0, end).sum(hour => fortune(today.hours[hour], j))
}

// Who gains over a day from one set of lines in place of another.
pub fn gains(before: Forecast, after: Forecast) -> Gains {
  require before.day == after.day and before.wind == after.wind
  require before.country.sites == after.country.sites
  claim result.saving == spending(before.hours) - spending(after.hours)
  claim result.lines == after.hours.sum(total_rent) - before.hours.sum(total_rent)
  claim result.junctions.size == after.country.sites.size
  claim every j, gain in result.junctions {
    gain == fortune_until(24, after, j) - fortune_until(24, before, j)
  }

  var total = Gains(after.country.sites.size)
  for hour, market in after.hours {
    invariant total.saving == spending(before.hours[..hour]) - spending(after.hours[..hour])
    invariant total.lines
      == after.hours[..hour].sum(total_rent) - before.hours[..hour].sum(total_rent)
    invariant total.junctions.size == after.country.sites.size
    invariant every j, gain in total.junctions {
      gain == fortune_until(hour, after, j) - fortune_until(hour, before, j)
    }

    total.add(before.hours[hour], market)
  }

  total
}

// What the same sites would save on the same day, with other lines.
pub fn Forecast.saving_with(self, rewired: Country) -> Int {
  claim result == spending(@hours) - spending(forecast(rewired, @day, @wind).hours)

  gains(self, forecast(rewired, @day, @wind)).saving
}

// A quote comes true: once the lines are changed, the day's saving has risen by just that much.
pub proof fn quotes_come_true(first: Forecast, today: Forecast, rewired: Country) {
  require first.day == today.day and first.wind == today.wind
  require first.country.sites == today.country.sites and rewired.sites == today.country.sites
  claim if gains(first, today) returns was {
    if today.saving_with(rewired) returns quoted {
      if gains(first, forecast(rewired, today.day, today.wind)) returns now {
        now.saving == was.saving + quoted
      }
    }
  }
}
