// A bar for each hour of today, which shows what meets the demand at half past, over the dearest
// and cheapest prices then. On top of it is the worst shortage at any time in the hour.
import ../land/day
import ../land/sites { Kind }
import ./price_tag { PriceTag }
import ./session

const generators = Kind.all.filter(kind => kind.is_generator())

pub view DayChart() {
  live heights = List.filled_by(
    24,
    hour => session.today.hours[hour].plan.outputs.sum() + session.shortages[hour],
  )
  live most = max(@heights.max() else 0, 1)

  <div class="chart" role="img" aria-label="Today's supply and prices, hour by hour">
    for hour, market in session.today.hours key hour {
      <div class="hour">
        <div class="bar">
          for kind in generators {
            <div
              class="part-{kind.name}"
              style.height="{F64(day.made_by(kind, session.today.country, market)) * 100 / F64(@most)}%"
            ></div>
          }
          if session.shortages[hour] > 0 {
            <div
              class="part-unmet"
              style.height="{F64(session.shortages[hour]) * 100 / F64(@most)}%"
            ></div>
          }
        </div>
        <PriceRange prices={market.offers.map(offer => Int(offer.price))}/>
        <small>
          if hour % 3 == 0 { "{hour.zero_pad(2)}:00" }
        </small>
      </div>
    }
  </div>
}

view PriceRange(prices: List<Int>) {
  for i, price in [prices.max(), prices.min()].filter_map(found => found) key i {
    <PriceTag class="band" price={price}/>
  }
}

pub view Key() {
  <div class="key">
    for kind in generators { <span><i class="part-{kind.name}"></i>{kind.name}</span> }
    <span><i class="part-unmet"></i>"unmet"</span>
  </div>
}
