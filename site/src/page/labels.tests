import test_tabs { css, wait }
import ./steps { canvas, click_at, open_page, pixel_of, place_of }

with test_tabs

test "the page opens on one full line, with a price at every site" {
  tab = open_page()
  expect tab.is_visible("One full line splits the country: $0 at West Gap, $60 at East Gap.")
  expect tab.texts(css(".labels .price"))
    == List<Text>.filled(10, "$0") + List<Text>.filled(10, "$60")
  expect tab.texts(css(".full")) == ["Full · 30"]
  expect tab.count(css(".labels .short")) == 0
}

test "the evening's shortage is shown at the towns that have it, and in all" {
  tab = open_page()
  wait(15s)

  // The east wants 118 units. It has 60 of fuel, 25 of wind and 30 from the west.
  expect tab.is_visible("Blackout: 3 of 178 units unmet")
  expect tab.texts(css(".labels .short")) == ["2 unmet", "1 unmet"]
}

test "a shortage of one unit shows in the bar, at its town, on its card and in the chart" {
  tab = open_page()
  tab.type("Time of day", "1110")
  expect tab.is_visible("Day 1, 18:30")
  expect tab.texts(css(".supply.short")) == ["Blackout: 1 of 175 units unmet"]
  expect tab.texts(css(".labels .short")) == ["1 unmet"]
  expect tab.bounding_box(css(".hour:nth-child(19) .part-unmet")).height >= 3
  click_at(tab, place_of("Kingsmouth"))
  expect tab.texts(css(".doing")) == ["It wants 68 units, and goes without 1."]

  // One more unit of gas ends it.
  click_at(tab, place_of("Saltmarsh"))
  tab.type("Capacity", "46")
  expect tab.texts(css(".supply")) == ["All 175 units met"] and tab.count(css(".short")) == 0
  expect tab.count(css(".hour:nth-child(19) .part-unmet")) == 0
}

test "a label hangs just under its site" {
  tab = open_page()
  (map, tag) = (tab.bounding_box(canvas), tab.bounding_box(css(".site", showing: "Southsea")))
  (x, y) = pixel_of(tab, place_of("Southsea"))
  expect (tag.x + tag.width / 2 - map.x - x).abs() < 2 and 15 < tag.y - map.y - y < 30
}
