import test_tabs { css, wait }
import ../land/by_name
import ../land/country { Country }
import ../land/maps { Start }
import ../land/weather { Weather, Wind }
import ./steps {
  amounts, demolish, drag, fit_window, go_to_tomorrow, label, open_card, open_page, place_of,
}

with test_tabs

test "the clock plays, hurries and pauses" {
  tab = open_page()
  wait(5s)
  expect tab.is_visible("Day 1, 17:00")
  tab.click("Fast")
  wait(10s)
  expect tab.has_text(css(".time"), "Day 2, 01:0")
  tab.click("Pause")
  paused_at = tab.texts(css(".time"))
  wait(5s)
  expect tab.texts(css(".time")) == paused_at
}

test "the chart sets the time, and a calm makes the evening's blackout worse" {
  tab = open_page()
  tab.type("Time of day", "1140")
  wait(2s)
  expect tab.is_visible("Day 1, 19:00") and tab.is_visible("Blackout: 3 of 178 units unmet")
  tab.click("Calm")
  expect tab.is_visible("Blackout: 28 of 178 units unmet") and label(tab, "Tarn") == "$35 Tarn"
}

test "the market is cleared every five minutes, and each one's shortage is shown" {
  tab = open_page()
  for minute in 1090..1140 by 5 {
    tab.type("Time of day", "{minute}")
    market = Start.island.country().market(Weather.new(F32(minute) / 60))
    (wanted, unmet) = (market.demands.sum(), market.plan.unmet.sum())
    expect tab.is_visible("Day 1, 18:{(minute % 60).zero_pad(2)}")
    expect tab.is_visible(
      if unmet == 0 {
        "All {wanted} units met"
      } else {
        "Blackout: {unmet} of {wanted} units unmet"
      }
    )
  }
}

test "the chart shows each hour's prices and shortage, and follows new copper" {
  tab = open_page()
  tab.click("Calm")
  expect tab.texts(css(".hour:nth-child(20) .price")) == ["$300", "$35"]
  expect tab.count(css(".bar .part-unmet")) == 5

  // At its worst the east is 28 units short, so it takes three strands.
  for _ in 0..3 { drag(tab, place_of("Tarn"), place_of("Southsea")) }
  expect tab.count(css(".bar .part-unmet")) == 0
}

test "on a later day the map and the chart both follow the clock's weather" {
  set_time_limit(2m)
  tab = open_page()
  go_to_tomorrow(tab)
  tab.type("Time of day", "1170")
  expect tab.is_visible("Day 2, 19:30")
  for wind in Wind.all {
    tab.click(wind.label)
    hours = List.filled_by(
      24,
      hour => Start.island.country().market(Weather.new(24.5 + F32(hour), wind: wind)),
    )
    prices = hours.map(market => market.offers.map(offer => Int(offer.price)).sorted())
    expect amounts(tab, ".chart .price") == prices.flat_map(all => [all[19], all[0]])
    worst = List.filled_by(24, hour => worst_shortage(Start.island.country(), 24 + hour, wind))
    expect tab.count(css(".bar .part-unmet")) == worst.count(units => units > 0)
    expect amounts(tab, ".labels .price") == hours[19].offers.map(offer => Int(offer.price))
  }
}

test "a bar's parts are in proportion to what each kind makes" {
  tab = open_page()
  tab.click("Two towns")
  tab.click("Calm")

  // At 19:30 the towns want 20 and 49. Coal makes Tarn's and a line's worth, and gas the rest.
  wait(1s)
  coal = tab.bounding_box(css(".hour:nth-child(20) .part-coal")).height
  gas = tab.bounding_box(css(".hour:nth-child(20) .part-gas")).height
  expect (coal / gas - 30.0 / 39.0).abs() < 0.02
}

test "the chart shows a blackout that misses the half hour" {
  tab = open_page()
  tab.click("Calm")
  tab.type("Time of day", "1075")
  expect tab.is_visible("Day 1, 17:55") and tab.has_text(css(".supply"), "Blackout: 10 of")

  // At 19:00 it's 28 units.
  wait(1s)
  early = tab.bounding_box(css(".hour:nth-child(18) .part-unmet")).height
  peak = tab.bounding_box(css(".hour:nth-child(20) .part-unmet")).height
  expect 3 <= early < peak and (peak / 48 - 28.0 / 178.0).abs() < 0.01
}

// The most that goes unmet in any of an hour's twelve markets.
fn worst_shortage(country: Country, hour: Int, wind: Wind) -> Int {
  markets =
    List.filled_by(12, k => country.market(Weather.new(F32(hour * 12 + k) / 12, wind: wind)))
  markets.map(market => market.plan.unmet.sum()).max() else 0
}

// The gas goes from too little for most of the day to enough for all of it.
test "an hour of the chart is red just when one of its markets goes short" {
  set_time_limit(2m)
  tab = open_page()
  go_to_tomorrow(tab)
  tab.press_in(css(".site", showing: "Saltmarsh"), "enter")
  for gas in 0..=80 by 16 {
    var country = Start.island.country()
    by_name.adjust(edit country, "Saltmarsh", :size(gas))
    tab.type("Capacity", "{gas}")
    for wind in Wind.all {
      tab.click(wind.label)
      worst = List.filled_by(24, hour => worst_shortage(country, 24 + hour, wind))
      parts = List.filled_by(24, hour => css(".hour:nth-child({hour + 1}) .part-unmet"))
      expect parts.map(part => tab.count(part) == 1) == worst.map(units => units > 0)
    }
  }
}

test "the chart is red in an hour whose only shortage is on the hour" {
  tab = open_page()
  tab.click("Calm")
  open_card(tab, "Saltmarsh")
  tab.type("Capacity", "46")
  tab.type("Time of day", "1260")
  expect tab.is_visible("Day 1, 21:00") and tab.has_text(css(".supply"), "Blackout: 1 of")
  for minute in 1265..1320 by 5 {
    tab.type("Time of day", "{minute}")
    expect tab.count(css(".supply.short")) == 0
  }

  hours = List.filled_by(24, hour => hour)
  expect hours.filter(hour => tab.count(css(".hour:nth-child({hour + 1}) .part-unmet")) == 1)
    == [17, 18, 19, 20, 21]
}

// Cut off, the pylon's price would be $300 all day, and the wind farm's $0.
test "the chart leaves out what's been demolished" {
  tab = open_page()
  tab.click("Gale")
  var country = Start.island.country()
  for name in ["Crow Cross", "Gale Head", "Skua Moor"] {
    demolish(tab, name)
    by_name.demolish(edit country, name)
  }

  hours = List.filled_by(24, hour => country.market(Weather.new(0.5 + F32(hour), wind: :gale)))
  prices = hours.map(market => market.offers.map(offer => Int(offer.price)).sorted())
  expect amounts(tab, ".chart .price") == prices.flat_map(all => [all[16], all[0]])

  // At 19:30 the nuclear station makes 35 and the gas station 45.
  wait(1s)
  nuclear = tab.bounding_box(css(".hour:nth-child(20) .part-nuclear")).height
  gas = tab.bounding_box(css(".hour:nth-child(20) .part-gas")).height
  expect (nuclear / gas - 35.0 / 45.0).abs() < 0.02
}

test "at any width, the chart's prices fit in their hours" {
  set_time_limit(2m)
  tab = open_page()
  tab.type("Time of day", "1140")
  tab.click("Calm")
  for width in 330..1100 by 40 {
    fit_window(tab, width, 600)
    expect not tab.overflows_horizontally(css(".chart .price"))
  }
}
