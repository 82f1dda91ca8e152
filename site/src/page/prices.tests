import shading { vec2 }
import test_tabs { BrowserTab, css, open_tab, wait }
import ../land/by_name
import ../land/country { Country }
import ../land/maps { Start }
import ../land/weather { Weather }
import ./steps { click_at, demolish, open_card, open_page, place_of, slide, string }

with test_tabs

const slider = "Hour of the prices"

fn caption(tab: BrowserTab) -> Text { tab.texts(css(".prices figcaption span")).join(" ") }

fn caption_at(tab: BrowserTab, hour: Int) -> Text {
  tab.type(slider, "{hour}")
  caption(tab)
}

expect steps([0, 60, 15], 60) == "0,100.0 1,100.0 1,0.0 2,0.0 2,75.0 3,75.0"
expect steps([0], 0) == "0,100.0 1,100.0"

test "a card gives any hour's price as it was and as it is, and leaves the clock alone" {
  tab = open_tab("/")
  tab.type("Time of day", "600")
  string(tab, "Tarn", "Southsea")
  expect caption(tab).starts_with("Price at 10:30 ")
  expect caption_at(tab, 12) == "Price at 12:30 was $0 is $10"
  open_card(tab, "Kingsmouth")
  expect caption_at(tab, 12) == "Price at 12:30 was $60 is $60"
  expect caption_at(tab, 18) == "Price at 18:30 was $300 is $120"
  expect tab.attribute(slider, "aria-valuetext") == "18:30, was $300, is $120"
  expect tab.is_visible("Day 1, 10:00")
}

fn calm_prices(country: Country, name: Str) -> List<Int> {
  j = by_name.site(country, name)
  List.filled_by(
    24,
    hour => Int(country.market(Weather.new(F32(hour) + 0.5, wind: :calm)).price(j)),
  )
}

test "both lines are the site's own, for today's towns and wind, though it's been renumbered" {
  set_time_limit(2m)
  tab = open_tab("/")
  tab.click("Calm")
  demolish(tab, "Loch Dam")
  slide(tab, "Kingsmouth", "Peak demand", 50)
  slide(tab, "Saltmarsh", "Cost of a unit", 80)
  var before = Start.island.country()
  by_name.adjust(edit before, "Kingsmouth", :size(50))
  var after = copy before
  by_name.adjust(edit after, "Saltmarsh", :cost(80))
  by_name.demolish(edit after, "Loch Dam")

  // East Gap takes the number of West Gap, whose prices are quite different.
  open_card(tab, "East Gap")
  (was, now) = (calm_prices(before, "East Gap"), calm_prices(after, "East Gap"))
  for hour in 0..24 {
    expect caption_at(tab, hour)
      == "Price at {hour.zero_pad(2)}:30 was ${was[hour]} is ${now[hour]}"
  }

  top = (was + now).max() else 0
  expect tab.attribute(css("polyline.was"), "points") == steps(was, top)
  expect tab.attribute(css("polyline.now"), "points") == steps(now, top)
}

test "a site that the baseline lacks has only today's prices, even a town" {
  tab = open_page()
  tab.click(each("Nuclear station", "Town", "Pylon"))
  click_at(tab, place_of("Kingsmouth") - vec2(0, 10))
  expect tab.count(css(".prices .was")) == 0 and tab.count(css("polyline.now")) == 1
  expect caption_at(tab, 3).starts_with("Price at 03:30 is $")
  tab.click("Judge from here")
  expect tab.count(css(".prices .was")) == 2
}

test "the arrow keys step through the hours, which then stop following the clock" {
  tab = open_page()
  open_card(tab, "Kingsmouth")
  wait(5s)
  expect caption(tab).starts_with("Price at 17:30 ")
  tab.press_in(slider, "right")
  wait(10s)
  expect caption(tab) == "Price at 18:30 was $300 is $300"
  tab.press("home")
  expect caption(tab).starts_with("Price at 00:30 ")
}

test "on a phone, a touch picks the hour that's drawn under it" {
  set_time_limit(2m)
  tab = open_page(width: 320, height: 568, has_touch: true)
  open_card(tab, "Kingsmouth")
  width = tab.bounding_box(css(".prices svg")).width
  for hour in 0..24 {
    tab.finger_down(slider, (F64(hour) + 0.5) * width / 24, 20)
    tab.finger_up()
    expect caption(tab).starts_with("Price at {hour.zero_pad(2)}:30 ")
  }

  expect not tab.overflows_horizontally(css("html, .prices figcaption"))
}
