// A whole day's markets, worked out in advance.
import ../rules/gains { Gains }
import ../rules/market { Market }
import ./country { Country }
import ./sites { Kind }
import ./weather { Weather, Wind }

// One market for each hour of a day, at half past. Days are counted from 0.
pub fn forecast(country: Country, day: Int, wind: Wind) -> List<Market> {
  List.filled_by(24, hour => country.market(Weather.new(F32(day * 24 + hour) + 0.5, wind: wind)))
}

// The units that the generators of one kind are making.
pub fn made_by(kind: Kind, country: Country, market: Market) -> Int {
  var units = 0
  for j, site in country.sites {
    if site.kind == kind { units += market.plan.outputs[j] }
  }

  units
}

// Who gains over a day, given two forecasts of it for the same sites.
pub fn gains(country: Country, before: [Market], after: [Market]) -> Gains {
  var total = Gains(country.sites.size)
  for hour, market in after { total.add(before[hour], market) }
  total
}
